# Notes

## Open questions about the spec

- **May a pulse cross a dot that already shows the pulse's face?** On real panels that only wastes
  current. "Disturb no other dots" is read strictly here, so it may not.
- **When is a frame late?** Every disc takes the same time to turn, so that delay isn't counted. A
  frame is late if its last pulse ends after the next frame is due.
- **What can a panel do only a few of at once?** Pulse dots, since a disc draws no current once its
  pulse is over. To limit how many are turning, give the wall a `pulse` as long as its `turn`.
- **For how long does a marked frame have to appear?** For `--hold`, with every disc at rest.
- **Where should the report go if an output shares standard output?** It's always printed there. So
  `--pulses /dev/stdout` ends with lines that aren't CSV, and `--pulses out > out` loses the report.
  It could go to standard error, or such a run could be refused.
- **May a pulse span a whole large panel?** It stays within one block of 64 by 64 dots, so a row of
  128 takes two pulses even if the wiring allows one, and that can make a frame late.
- **How loud should a sparse show be?** The sound is scaled as if the largest set of pulses were
  fired without a break. With short pulses that's too cautious: one dot that keeps blinking is 5 dB
  quieter at 200us than at 1ms, and 17 dB at 10us. Measuring the busiest moment would mean playing
  every show twice.

## Rules that must always hold

1. A dot that is already correct never flips, and a pulse reaches no dot but those it is meant for.
2. No dot is pulsed again while it is turning.
3. The wall never draws more current than its limit, and no panel drives more than it is wired for.
4. Every marked frame appears complete, in order, and stays long enough to be in the animation.
5. The wall ends on the last frame, and every frame that was late or skipped is reported.
6. The animation and the sound show what the pulses did, at the time that they did it.

## Other rules that a user would notice

- When power is short, the panels with the most left to do get it first, and those that are close
  take turns. The last to be served gets a smaller pulse, from what's left.
- Grouping doesn't always find the fewest pulses.
- A frame that changes nothing doesn't wait for a hold to end. An ordinary frame that would disturb
  a hold is skipped if the next is due by the time that it ends.
- The show lasts until the last frame's time is up and its hold is over. The GIF rounds that up to
  20ms, and loops.
- A frame's dots that fall in a gap between panels are ignored.
- In the list of pulses, panels are numbered from 1 in the order of the wall's file, and a `repeat`
  goes across and then down. Rows and columns are numbered from 0 within their panel.
- A dot is drawn 1 to 16 pixels wide by default, as large as fits in 1,024 pixels.
- The sound is scaled for each show, so loudness can't be compared between shows.
- Before anything is written, a show is refused if its GIF would be over 65,535 pixels either way,
  its WAV over 4 GB, or an output would replace an input or another output. That includes a file
  that's redirected to `-`. A device such as /dev/null can take several outputs.
- If an output can't be written, those before it are still saved, in the order GIF, WAV, pulses.
- A run that's interrupted leaves the old outputs, and a hidden `.saving~` file beside each, which
  the next run to write that output removes.
- Files of raw frames are checked first, and read again as they're played. If one changes in
  between, the run stops as for bad input, and saves no file that it hadn't finished.
- The same inputs always give the same outputs, on any number of cores.
