#!/bin/sh
# Runs the built program, $PROGRAM, on real files. It starts in an empty folder.
set -eu
examples=$(dirname "$0")/../examples

"$PROGRAM" init map
"$PROGRAM" run map "$examples/hillside.txt" > out
grep -qx 'survey: committed version 1 (9 sites rechecked)' out

code=0
"$PROGRAM" run map < "$examples/collisions.txt" > out || code=$?
[ "$code" = 1 ]
[ "$(grep -c ': committed version' out)" = 3 ]
[ "$(grep -c 'collides with version' out)" = 3 ]
