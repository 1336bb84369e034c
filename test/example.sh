#!/bin/sh
# Runs the built program on the files in examples/.
set -eu
examples=$(dirname "$0")/../examples
changes=$examples/changes.txt

# A dry run changes nothing.
cp "$examples/server.conf" once.conf
"$PROGRAM" "$changes" once.conf --from 1.0 --dry-run > out
grep -qxF '+timeout_seconds = 300' out
cmp "$examples/server.conf" once.conf

# One run keeps the file's permissions, and a second finds nothing to do.
chmod 640 once.conf
"$PROGRAM" "$changes" once.conf --from 1.0 > out
"$PROGRAM" "$changes" once.conf > out
echo 'once.conf is already at release 3.0' | diff - out
diff "$examples/server.upgraded.conf" once.conf
ls -l once.conf | grep -q '^-rw-r-----'

# Two runs give the same text, and a link to the file stays a link.
mkdir real
cp "$examples/server.conf" real/twice.conf
ln -s real/twice.conf link.conf
"$PROGRAM" "$changes" link.conf --from 1.0 --to 2.0 > out
"$PROGRAM" "$changes" link.conf > out
test -L link.conf
diff once.conf real/twice.conf

# A conflict shows both lines and leaves the file alone.
printf '[server]\nmax_conn = 200\nmax_connections = 50\n' > conflict.conf
cp conflict.conf before.conf
code=0
"$PROGRAM" "$changes" conflict.conf --from 1.0 2> err || code=$?
test "$code" = 1
grep -qF 'line 2: [server] max_conn = 200' err
grep -qF 'line 3: [server] max_connections = 50' err
cmp before.conf conflict.conf
