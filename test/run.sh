#!/bin/bash
# Runs the built program, $PROGRAM, on real pipes and links. It starts in an empty folder.
set -eu

printf 'limit 1A\ncoil 1A\npulse 1ms\nturn 40ms\npanel 2x1 dots 2\n' > wall
printf 'P1 2 1 00 P1 2 1 11' > frames

"$PROGRAM" wall - < frames > out
grep -q '^2 frames' out

"$PROGRAM" wall <(cat frames) --wav out.wav --gif >(cat > out.gif) > out
wait $!
[ "$(head -c 6 out.gif)" = GIF89a ]
[ "$(head -c 4 out.wav)" = RIFF ]

ln -s frames link
code=0
"$PROGRAM" wall frames --gif link 2> err || code=$?
[ "$code" = 2 ]
grep -q 'writing link would replace frames' err

code=0
"$PROGRAM" wall - --gif frames < frames 2> err || code=$?
[ "$(cat frames)" = 'P1 2 1 00 P1 2 1 11' ]
[ "$code" = 2 ]
grep -q 'writing frames would replace standard input' err

code=0
"$PROGRAM" wall frames --pulses out > out 2> err || code=$?
[ "$code" = 2 ]
grep -q 'writing out would replace the report' err

# A pipe may pause anywhere.
for piece in P '1 0' '2 1 0' '0 #' $'x\nP1 2 1 11'; do printf %s "$piece"; sleep 0.4; done |
  "$PROGRAM" wall - > out
"$PROGRAM" wall frames | cmp - out
