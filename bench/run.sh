#!/bin/bash
# Times a build on a five-minute show. From the project's top: bench/run.sh tmp/main [SCENES]
set -eu

scenes=${2:-30}
folder=$(mktemp -d)
trap 'rm -r "$folder"' EXIT
python3 bench/frames.py "$scenes" > "$folder/show.pbm"
play=("$1" bench/wall.txt "$folder/show.pbm" --fps 30 --mark "$(seq -s , 300 300 $((300 * scenes)))")

TIMEFORMAT='report alone: %R s'
time "${play[@]}" > "$folder/out.txt"
TIMEFORMAT='GIF and WAV:  %R s'
time "${play[@]}" --gif "$folder/out.gif" --wav "$folder/out.wav" > /dev/null
TIMEFORMAT='pulses:       %R s'
time "${play[@]}" --pulses "$folder/out.csv" > /dev/null
(cd "$folder" && cksum out.*)
