#!/bin/sh
# Runs every command on a map far larger and deeper than a neighborhood.
set -eu

"$PROGRAM" init map

# 1,000 streets of 50 poles with a home on each, and a single line of 100,000 poles.
awk 'BEGIN {
  print "s begin"
  for (street = 0; street < 1000; street++) {
    feeder = "T" street
    print "s transformer", feeder
    for (n = 0; n < 50; n++) {
      pole = "P" street "." n
      home = "H" street "." n
      print "s pole", pole; print "s add", feeder, pole, 110
      print "s home", home, 2; print "s add", pole, home, 2
      feeder = pole
    }
  }

  print "s transformer L0"
  for (n = 1; n <= 100000; n++) { print "s pole L" n; print "s add L" n - 1, "L" n, 5 }
  print "s home far 5"; print "s add L100000 far 5"; print "s commit"
}' | "$PROGRAM" run map > out
grep -qx 's: committed version 1 (201,002 sites rechecked)' out

# Each street has room for one more home, and two crews try to add it.
awk 'BEGIN {
  for (street = 0; street < 1000; street++) {
    print "a begin"; print "b begin"
    print "a home A" street, 6; print "a add P" street ".9 A" street, 6
    print "b home B" street, 6; print "b add P" street ".19 B" street, 6
    print "b check"; print "a commit"; print "b commit"
  }
}' > plans
code=0
"$PROGRAM" run map plans > out || code=$?
[ "$code" = 1 ]
[ "$(grep -c '^a: committed version [0-9]* (12 sites rechecked)$' out)" = 1000 ]
[ "$(grep -c '^b: sound' out)" = 1000 ]
[ "$(grep -c '^b: refused: overload: .* would carry 112 of 110$' out)" = 1000 ]

# The culprit is a thousand commits back.
printf 'c begin at 1\nc home C 6\nc add P0.0 C 6\nc commit\n' | "$PROGRAM" run map > out || true
grep -qx '  collides with version 2, committed by a' out

# So it is for a plan that affects every street and the long line. Others wait while it's refused.
awk 'BEGIN {
  print "c begin at 1"; print "c home C 6"; print "c add P0.0 C 6"
  for (street = 0; street < 1000; street++) {
    ends = "P" street ".49 H" street ".49"
    print "c remove", ends; print "c add", ends, 4
  }

  print "c remove L100000 far"; print "c add L100000 far 6"; print "c commit"
}' > plans
timeout 20 "$PROGRAM" run map plans > out || true
grep -qx '  collides with version 2, committed by a' out

# Feeding the long line from its other end turns every wire around.
printf 'd begin\nd transformer U\nd remove L0 L1\nd add U L1 5\nd commit\n' > plans
printf 'd begin\nd transformer V\nd remove U L1\nd add V far 5\nd commit\n' >> plans
"$PROGRAM" run map plans > out
[ "$("$PROGRAM" path map L1 | wc -l)" = 100002 ]
[ "$("$PROGRAM" show map | grep -c '^wire')" = 201001 ]
[ "$("$PROGRAM" show map --at 1 | grep -c '^wire')" = 200001 ]
[ "$("$PROGRAM" log map | grep -c '^version')" = 1003 ]

# Every street's homes get a new load, and its transformer a rating that just covers them.
awk 'BEGIN {
  print "e begin"
  for (street = 0; street < 1000; street++) {
    print "e rate T" street, 56
    for (n = 0; n < 50; n++) print "e load H" street "." n, 1
  }

  print "e commit"
  print "f begin at 1003"; print "f home F 1"; print "f add T0 F 1"; print "f check"; print "f commit"
}' > plans
timeout 20 "$PROGRAM" run map plans > out || true
grep -qx 'e: committed version 1004 (101,000 sites rechecked)' out
grep -qx 'f: sound on its snapshot' out
grep -qx 'f: refused: overload: transformer T0 would supply 57 of 56' out
grep -qx '  collides with version 1004, committed by e' out

# One plan fells the long line, and adds and retires as many poles again.
awk 'BEGIN {
  print "g begin"; print "g remove L100000 far"
  for (n = 1; n <= 100000; n++) print "g pole N" n
  for (n = 1; n <= 100000; n++) {
    if (n < 100000) print "g remove L" n, "L" n + 1
    print "g retire L" n; print "g retire N" n
  }

  print "g commit"
}' > plans
timeout 20 "$PROGRAM" run map plans > out
[ "$("$PROGRAM" log map | grep -c 'is retired$')" = 100000 ]
[ "$("$PROGRAM" show map | grep -c '^pole')" = 50000 ]
[ "$("$PROGRAM" show map --at 1004 | grep -c '^pole')" = 150000 ]

# A plan on version 1 moves every street's homes to their transformer, and is refreshed past all that
# to the newest. It's refreshed again after each of 100 commits, and 10,000 times with nothing newer.
awk 'BEGIN {
  print "h begin at 1"
  for (street = 0; street < 1000; street++) {
    for (n = 0; n < 49; n++) {
      print "h remove P" street "." n, "H" street "." n; print "h add T" street, "H" street "." n, 2
    }
  }

  print "h refresh"
  for (n = 0; n < 100; n++) { print "i begin"; print "i pole I" n; print "i commit"; print "h refresh" }
  for (n = 0; n < 10000; n++) print "h refresh"
  print "h check"; print "h commit"
}' > plans
timeout 40 "$PROGRAM" run map plans > out
[ "$(grep -c '^h: refreshed to version 1105$' out)" = 10001 ]
grep -qx 'h: sound on its snapshot' out
[ "$("$PROGRAM" log map | grep -cx 'version 1106 by h, planned on version 1105')" = 1 ]
[ "$("$PROGRAM" show map | grep -c '^wire T[0-9]* - H')" = 49000 ]

# A plan disconnects those homes, while another crew thickens their wires. Each of the 49,000 clashes
# is reported and settled, and its edit made again.
awk 'function wire(at,  street) {
  street = int(at / 49)
  return "T" street " H" street "." at % 49
}

BEGIN {
  print "j begin"
  for (at = 0; at < 49000; at++) print "j remove", wire(at)
  print "k begin"
  for (at = 0; at < 49000; at++) { print "k remove", wire(at); print "k add", wire(at), 3 }
  print "k commit"; print "j refresh"

  # The last edit takes the place of one that is settled, so it is reported next.
  print "j check"; print "j add", wire(0), 3
  for (at = 48999; at > 0; at--) { print "j check"; print "j add", wire(at), 3 }

  for (at = 0; at < 49000; at++) print "j remove", wire(at)
  print "j commit"
}' > plans
timeout 20 "$PROGRAM" run map plans > out
[ "$(grep -c '^j: unsound on its snapshot: wire .* has been changed' out)" = 49000 ]
[ "$("$PROGRAM" show map | grep -c '^home H.*, not connected$')" = 49000 ]
