#!/bin/sh
# Takes keys that are set 50,000 times, and values of 100,000 lines, through every kind of change.
set -eu

awk 'BEGIN {
  print "[t]"
  for (n = 0; n < 50000; n++) print "same = " n
  for (n = 0; n < 50000; n++) print "[s]\n# about " n "\nk = " n ":1\nsame = " n " # twin"
}' > repeats.conf
cat > changes <<'END'
allow repeats
release 0
release 1
split [s] k at : into [t] a and b
release 2
convert [s] b from minutes to seconds times 60
move [s] to [t]
release 3
rename [t] a to c
remove [t] b
END

start=$(date +%s)
"$PROGRAM" changes repeats.conf --from 0 > out
seq 0 49999 > numbers
sed -n 's/^c = //p' repeats.conf | cmp - numbers
sed -n 's/^same = //p' repeats.conf | cmp - numbers
test "$(grep -c '^# twin$' repeats.conf)" = 50000
test "$(grep -c '^# b = 60$' repeats.conf)" = 50000

for way in backslash indent; do
  awk 'BEGIN {
    for (k = 0; k < 2; k++) {
      print "k" k " = \\"
      for (n = 0; n < 50000; n++) print "# about " n "\n  " n " \\"
      print "  end"
    }
  }' > long.conf
  printf 'allow %s\nrelease 0\nrelease 1\nrename k0 to [t] a\nremove k1\n' "$way" > changes
  "$PROGRAM" changes long.conf --from 0 > out
  test "$(grep -c '^  ' long.conf)" = 50001
  test "$(grep -c '^#   ' long.conf)" = 50001
  test "$(grep -c '^# about' long.conf)" = 100000
done

echo "three large files took $(( $(date +%s) - start )) s"
