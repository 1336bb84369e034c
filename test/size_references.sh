#!/bin/sh
# Follows a chain of 50,000 references, and 50,000 to one long list, and splits a line of 100,000.
set -eu

awk 'BEGIN {
  for (s = 0; s < 2; s++) {
    print "[s" s "]"
    for (n = 0; n < 50000; n++) print "k" n " = %(k" (n + 1) ")s\nlist = " n
    print "k50000 = end"
  }
  print "[s0]"
  for (n = 0; n < 50000; n++) print "user = ${list} ${k0}"
  printf "line = x:"
  for (n = 0; n < 100000; n++) printf "${k%d}${", n
  print ""
}' > chain.conf
awk '/^k50000 / && !done++ { $3 = "other" } 1' chain.conf > differing.conf
cat > changes <<'END'
allow repeats
release 0
release 1
rename [s0] user to [s1] user
split [s0] line at : into head and [s1] rest
move [s0] to [s1]
END

start=$(date +%s)
"$PROGRAM" changes chain.conf --from 0 > out
test "$(grep -c '^user = ' chain.conf)" = 50000
test "$(grep '^\[' chain.conf)" = "[s1]"

# Only the far end of the chain differs.
code=0
"$PROGRAM" changes differing.conf --from 0 2> err || code=$?
test "$code" = 1
grep -qF 'a value refers to [s0] k0,' err

# Each of 5,000 changes is about a key with a reference, in a file that has 50,000 of them.
awk 'BEGIN {
  for (n = 0; n < 50000; n++) print (n % 50 ? "" : "[s" n / 50 "]\nbase = 1\n") "k" n " = %(base)s"
}' > many.conf
awk 'BEGIN {
  print "release 0\nrelease 1"
  for (n = 0; n < 50000; n += 10) print "rename [s" int(n / 50) "] k" n " to new" n
}' > changes
"$PROGRAM" changes many.conf --from 0 > out
test "$(grep -c '^new' many.conf)" = 5000
echo "three files of references took $(( $(date +%s) - start )) s"
