#!/bin/sh
# Moves a key that's set between each two of 50,000 include lines, and then their section.
set -eu

awk 'BEGIN { for (n = 0; n < 50000; n++) print "[s]\nk = " n "\n# about " n "\n!include " n }' > my.cnf
cat > changes <<'END'
allow repeats
allow includes
release 0
release 1
rename [s] k to [t] k
release 2
default [t] d from 1 to 2
move [s] to [t]
END
grep -E '^(k =|# about|!)' my.cnf > before

start=$(date +%s)
"$PROGRAM" changes my.cnf --from 0 > out
echo "50,000 include lines took $(( $(date +%s) - start )) s"
grep -E '^(k =|# about|!)' my.cnf | cmp - before
test "$(grep -E -m 1 '^(d =|!)' my.cnf)" = "d = 1"
test "$(grep '^\[' my.cnf | sort -u)" = "[t]"
