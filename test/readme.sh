#!/bin/sh
# Runs the commands in README.md's "Try it", and compares all that they print with what it shows.
set -eu
readme=$(dirname "$0")/../README.md

block() { sed -n "/^\`\`\`$1\$/,/^\`\`\`\$/p" "$readme" | sed '1d; $d'; }

mkdir tmp
ln -s "$PROGRAM" tmp/rewire
block sh > commands
block text > expected

code=0
sh commands > out 2>&1 || code=$?
[ "$code" = 1 ]
diff expected out
