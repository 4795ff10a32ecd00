#!/bin/sh
# Eight processes race to hang 400 homes on a wire that has room for 300.
set -eu

"$PROGRAM" init map
printf 's begin\ns transformer T\ns pole P\ns add T P 300\ns commit\n' | "$PROGRAM" run map > first

for crew in a b c d e f g h; do
  for n in $(seq 50); do
    printf '%s\n' "$crew begin" "$crew home $crew$n 1" "$crew add P $crew$n 1" "$crew commit"
  done | "$PROGRAM" run map > "$crew.out" &
done
wait

[ "$(cat ./*.out | grep -c ': committed version')" = 300 ]
[ "$(cat ./*.out | grep -c ': refused: overload: T - P, .* 301 of 300$')" = 100 ]
"$PROGRAM" show map > shown
grep -qx 'version 301' shown
grep -qx 'wire T - P carries 300 of 300' shown

# They race again, to set one home's load from the same version, and each refreshes before it commits.
home=$(awk '$1 == "wire" && $2 == "P" { print $4; exit }' shown)
for crew in a b c d e f g h; do
  printf '%s\n' "$crew begin at 301" "$crew load $home 0" "$crew refresh" "$crew commit" |
    "$PROGRAM" run map > "$crew.out" &
done
wait

[ "$(cat ./*.out | grep -c ': refreshed to version 30[12]$')" = 8 ]
[ "$(cat ./*.out | grep -c ': committed version 302')" = 1 ]
[ "$(cat ./*.out | grep -c ": refused: site $home has been changed since the snapshot$")" = 7 ]
