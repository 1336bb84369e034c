#!/bin/sh
# Takes a file of 100,000 lines through 10 releases with 400 changes.
set -eu

awk 'BEGIN {
  for (s = 0; s < 1000; s++) {
    print "[s" s "]"
    for (k = 0; k < 50; k++) print "# about " s " " k "\nk" k " = " k ":" s " # beside"
  }
}' > big.conf
awk 'BEGIN {
  print "release 0"
  for (s = 0; s < 100; s++) {
    if (s % 10 == 0) print "release " (s / 10 + 1)
    print "rename [s" s "] k0 to [t" s "] first"
    print "split [s" s "] k1 at : into a and b"
    print "default [s" s "] d from 1 to 2"
    print "move [s" s "] to [t" s "]"
  }
}' > changes

start=$(date +%s)
"$PROGRAM" changes big.conf --from 0 > out
echo "100,000 lines took $(( $(date +%s) - start )) s"
test "$(grep -c '^# about' big.conf)" = 50000
test "$(grep -c '^\[t' big.conf)" = 100
test "$(grep -c '^d = 1$' big.conf)" = 100
