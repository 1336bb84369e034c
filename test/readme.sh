#!/bin/sh
# Runs README.md's example, with the built program in place of its first two lines.
set -eu
readme=$(dirname "$0")/../README.md

block() { sed -n "/^\`\`\`$1\$/,/^\`\`\`\$/p" "$readme" | sed '1d;$d'; }

ln -s "$PROGRAM" upgrade-settings
block sh | sed 1,2d | sh -e > out
block text | diff - out
block ini | diff - app.conf
