#!/bin/sh
# Runs the built program, $PROGRAM, in an empty folder.
set -eu

printf 'limit 1A\ncoil 1A\npulse 1ms\nturn 40ms\npanel 2x1 dots 2\n' > wall
printf 'P1 2 1 00 P1 2 1 11' | "$PROGRAM" wall - > out
grep -q '^2 frames' out
