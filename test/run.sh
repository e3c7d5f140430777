#!/bin/sh
# Runs the built program, $PROGRAM, in an empty folder.
set -eu

printf 'P1 2 1 00 P1 2 1 11' | "$PROGRAM" - > out
grep -q '^2 frames' out
