# Notes

## Rules that must always hold

1. A dot that is already correct never flips. A pulse reaches no dot but those it is meant for, not
   even one that already shows its face, where it would only waste current.
2. No dot is pulsed again while it is turning.
3. The wall never draws more current than its limit, and no panel drives more than it is wired for.
4. Every marked frame appears complete, in order, and stays long enough to be in the animation, at
   any `--gif-fps`. No hold is cut short, by a cue, by a shorter hold or by the end of the show.
5. The wall ends on the last frame, and every frame that was late or skipped is reported.
6. The animation and the sound show what the pulses did, at the time that they did it. For the
   animation, that's as of each picture.
7. A cue that's reported on time is complete, with every disc at rest, at its time.
8. The ordinary frames since the last marked one never make a cue late, or later.
9. `--gif-fps N` changes only which pictures the GIF has, and never what the wall does, the report,
   the sound or the list of pulses. At 0s and every 1/N of a second until it ends, that GIF shows
   what the full one shows, and both last equally long.
10. No output replaces an input, another output, the report or a file of frames. Such a run is
    refused before it's played, and any run that's refused by then leaves every file as it was.

## Other rules that a user would notice

### Pulses and power

- A panel's limits are on the dots that it pulses at once, since a disc draws no current after its
  pulse. To limit how many are turning, give the wall a `pulse` as long as its `turn`.
- When power is short, the panels with the most left to do get it first, and those that are close
  take turns. The last to be served gets a smaller pulse, from what's left.
- Grouping doesn't always find the fewest pulses.
- A frame's dots that fall in a gap between panels are ignored.

### Holds and cues

- A frame that changes nothing doesn't wait for a hold to end. If it's a cue, it lands at its time,
  or as soon afterward as the wall is at rest.
- An ordinary frame that would disturb a hold is skipped if the next is due when the hold ends.
- A cue's own hold replaces `--hold`, even if it's shorter, and the frame is in `--mark` or is last.
- A cue's pulses never come before 0s, before an earlier marked frame has appeared, or during a
  hold. One that can't land in time begins as soon as it can.
- A cue that begins while discs still turn may pause for them, or before its last pulses so as not
  to land early. Otherwise its pulses run without a pause.
- The ordinary frames before a cue are judged in order, so a later one may fit after one is skipped.
  One that's due after the cue's first pulse is skipped, even if it changes nothing.
- The show lasts until the last frame's time is up and every hold is over.

### Inputs

- A cue sheet is refused, with the line's number, for a malformed line, a frame that doesn't exist,
  or a cue whose order, time or hold README.md rules out.
- Files of raw frames are checked first, and read again as they're played. If one changes in
  between, the run stops as for bad input, and saves no file that it hadn't finished. A change that
  keeps the file's size and modification time is missed.

### Outputs

- The GIF rounds the show's length up to 20ms at any `--gif-fps`, and loops.
- A lighter GIF's extra picture is taken only if no regular one is while the wall rests on the
  frame, which may be for longer than its hold. It's the full GIF's first picture of that rest, and
  stays until the next. So a show with many marked frames can have more than N pictures a second.
- A dot is drawn 1 to 16 pixels wide by default, as large as fits in 1,024 pixels.
- The sound is scaled for each show, as if its largest set of pulses were fired without a break. So
  loudness can't be compared between shows, and a sparse one with short pulses is quiet.
- In the list of pulses, panels are numbered from 1 in the order of the wall's file, and a `repeat`
  goes across and then down. Rows and columns are numbered from 0 within their panel.
- Before anything is written, a show is refused if its GIF would be over 65,535 pixels either way,
  or its WAV over 4 GB.
- For rule 10, a file that's redirected to `-` is an input, and a hard link to the report's file is
  the report. A symbolic link to that file is treated as `/dev/stdout`, and a device such as
  /dev/null can take several outputs. An old output that isn't empty and can't be read might hold
  frames, so it's kept, and the run exits with 3 before anything is written.
- If an output can't be written, those before it are still saved, in the order GIF, WAV, pulses.
- A run that's interrupted leaves the old outputs, and a hidden `.saving~` file beside each, which
  the next run to write that output removes.
- The same inputs always give the same outputs, on any number of cores.
