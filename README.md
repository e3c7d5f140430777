# flipdot

Plays black-and-white frames on a simulated wall of flip dots. It groups each frame's changes into
row and column pulses, and runs all the panels within one power limit. It writes what you'd see as a
GIF and what you'd hear as a WAV, and prints the frames that were late.

    stet build
    python3 demo/frames.py | tmp/main demo/wall.txt - --fps 12 --mark 10,75 --gif tmp/demo.gif --wav tmp/demo.wav

The demo's ripples ask for more than its supply can give:

    100 frames on 12 panels in 8.352666s: 87 on time, 12 late, 1 skipped
    49,484 flips in 9,405 pulses, drawing at most 6A of 6A
    frame 63: 1.666ms late
    ...
    frame 74: skipped
    frame 75 (marked): 25.666ms late

## The command

`tmp/main [options] WALL FRAMES...`

Frames are PBM pictures (P1 or P4), any number to a file, and `-` is standard input. White is a
disc's bright face. They're numbered from 1, and have to be the size of the wall. A picture in any
other format is refused at once, without reading the rest. The wall's file and the cue sheet may
each have up to 100,000,000 bytes, and a larger one is refused as too large.

| Option | Meaning |
|-|-|
| `--fps N` | Frames a second, such as 29.97. The default is 10. |
| `--mark 1,12,30-35` | Frames that have to appear complete. The last frame always does. |
| `--hold TIME` | How long those stay with every disc at rest, from 20ms to 1h. The default is 100ms. |
| `--cues PATH` | A cue sheet, of frames that have to land at set times. A second one is refused. |
| `--from PATH` | The wall starts with the last picture of this PBM file, and not dark. |
| `--gif PATH` | Writes the animation. |
| `--gif-fps N` | Pictures a second in the GIF: 1, 2, 5, 10, 25 or 50. The default is 50. |
| `--dot PIXELS` | How wide a dot is in the GIF, up to 256. |
| `--wav PATH` | Writes the clatter, in stereo. |
| `--pulses PATH` | Lists every pulse as CSV: its time, frame, panel, face, rows and columns. |

It exits with 0 even if frames were late, with 2 for bad input, and with 3 if it can't write.

An output is refused, before anything is written, if it would replace an input, another output, the
file that the report is going to, or a file of frames. That's any file that begins with `P1` or
`P4`, whatever its name, and through links too. Any other old file is replaced without a warning,
even artwork in another format. A pipe or a device is never read to find out, so it isn't protected.
An output to `/dev/stdout` is followed by the report, even if that's redirected to a file.

## The wall

    limit 6A      # the most that the whole wall may draw
    coil 250mA    # what one dot draws during a pulse
    pulse 1ms     # how long a pulse lasts
    turn 70ms     # from the start of a pulse until the disc is at rest
    panel 28x16 repeat 4x2 dots 8
    panel 112x16 at 0,32 dots 16 rows 2 columns 8

A `panel` line gives a width and height. `at` is its top left corner, and `repeat` lays out copies
across and down. A panel fires one pulse at a time, which reaches every crossing of the rows and
columns that it switches on. `dots`, and optionally `rows` and `columns`, say how many of each its
driver can take. Whatever they allow, a pulse stays within one block of 64 by 64 dots, counted from
the panel's corner, so a row of 128 takes two. Panels can't overlap, but may leave gaps.

## When the wall falls behind

A frame's pulses start when it's due, and it's late if they end after the next is due. The next
frame goes ahead while discs still turn, except on those discs. A wall that's behind finishes the
frame that it has begun, and then jumps to the newest that's due, but never past a marked one. An
ordinary frame is dropped half done if a marked one falls due, and counts as skipped. Cues have
their own rules, below.

## Landing on the beat

A cue sheet says when pictures have to be there. This is demo/cues.txt:

    # The music has two beats a second.
    10 at 1s hold 400ms  # FLIP
    75 at 7s hold 1s     # DOTS
    100 at 9.5s          # The curtain is shut.

Each line is `FRAME at TIME`, and optionally `hold TIME` in place of `--hold`. Times are written as
for `--hold`, and a cue's is from 0s to 24h. The cues go in frame order, and each has to be later
than when the frame before it is due.

    python3 demo/frames.py | tmp/main demo/wall.txt - --fps 12 --cues demo/cues.txt --gif tmp/demo.gif

A cued frame is marked, and is due at its time. Later frames follow from there at `--fps`. Its
pulses go early, so that it lands exactly then, with its pulses over and every disc at rest, and its
hold runs from its landing. If an earlier marked frame, a hold or the start of the show is in the
way, it lands late. The report has a line for every cue:

    frame 10 (cue): on time, no pulses
    ...
    frame 75 (cue): on time, first pulse at 6.827s
    frame 100 (cue): on time, no pulses

The ordinary frames before a cue give way to it. One is sent whole if the cue can then land on time,
or no later than it would have. Otherwise it's skipped without a pulse.

While earlier discs still turn, a cue tries only two starts: the one that would do from rest, and
the earliest. If neither lands in time, the cue is taken to be unable to. That limit can skip an
ordinary frame that some third start had room for, but never makes a cue late.

## A lighter GIF

The demo's GIF takes 3.75 MB. At `--gif-fps 10` it takes 1.11 MB:

    python3 demo/frames.py | tmp/main demo/wall.txt - --fps 12 --mark 10,75 --gif tmp/draft.gif --gif-fps 10

A picture is taken at 0s and every 1/N of a second. Each shows what the full GIF does at that
moment, turning discs included, and stays until the next. Both GIFs play at the show's true speed
and last equally long, so the last picture may be a short one. The report, the sound and the pulses
don't change.

Marked frames, cues and the last frame still appear complete. If those pictures would miss one, it
gets an extra picture, within 20ms of the wall's coming to rest on it. That never happens if every
hold is at least 1/N of a second.

## Known limits

- An ordinary frame before the last marked one can still make a cue late, since it can delay that
  marked frame and its hold.
- A bare CR doesn't end a line, though LF and CRLF do. So in a cue sheet whose lines end in CR, a
  comment hides the cues after it.
- A P4 header has to end in just one blank. One that ends in CRLF is usually refused, but is
  sometimes played a byte out of step.
- Outputs to named pipes are written one after another, so they have to be read in that order: the
  GIF, the WAV and then the pulses.

## Speed

`bench/run.sh tmp/main` plays five minutes of lettering, shapes, dithered video and wipes on 448x256
dots, which takes 16.5 million pulses. On four cores with AVX-512:

| Output | Time | Memory |
|-|-|-|
| The report alone | 0.26 s | 4 MB |
| With the GIF and the WAV (441 MB) | 1.3 s | 35 MB |
| With the pulses (622 MB) | 0.45 s | 20 MB |

Planning is quickest if no panel is over 32 dots wide or 16 high. Raw frames are read from their
files as they're played. Plain or tiny ones, and those from a pipe, are held at a bit for each dot.

Each cue is rehearsed first. Counting dots shows whether most of the frames before it fit, and it's
rehearsed again for each frame that's left in doubt. With a cue every second, the bench's report
takes about twice as long. Ten minutes of a moving dot on `448x256 dots 1`, with two cues that turn
the whole wall over, take 0.4 s.

Three kinds of show leave many frames in doubt, and are still slow if a cue's pulses last a minute
or so. Each time here is for one cue that turns the wall over, with 1ms pulses of 250mA and 30
frames a second. Longer pulses or more frames a second make it slower still.

| Slow with cues | For example | Time |
|-|-|-|
| Very large panels that pulse several dots at once | `1904x1088 dots 8` | 38 s |
| Large panels that have to take turns for power | `476x272 repeat 4x4 dots 8` on 6A | 10 s |
| Frames that build up the cue's picture at just the wall's top speed, with no time to spare | A wipe on `448x256 dots 1` | 31 s |

## What's proved

These hold of all the pulses that are planned, on any wall. None rests on a check at run time.
Reading the inputs and writing the outputs, including the list of pulses, are only tested.

- A pulse crosses only dots that are wrong for the frame that's being sent, and gives them that
  frame's face.
- No dot is pulsed again until `turn` has passed since the start of its last pulse.
- The pulses that are fired together draw no more than the limit, and end before the next begin.
- A panel fires one pulse at a time, within its own `dots`, `rows` and `columns`.
- A frame that isn't skipped gets every pulse that it needs. It doesn't count as sent until it's due
  and those are over. An ordinary frame may still never be seen whole, since the next can begin
  while its discs turn.
- Only a cue is pulsed before it's due.
- A cue doesn't count as landed until its time has come, it's complete, its pulses are over and
  every disc is at rest.
- A marked frame, a cue or the last frame is never skipped. All its discs come to rest, and then for
  its own hold, or else `--hold`, no pulse is fired and the show doesn't end.

Of the GIF, only the rule for when to take a picture is proved:

- After the opening picture, there's one every 1/N of a second. If those miss a stretch of 20ms or
  more in which the wall rests on a marked frame or the last, it gets an extra one. There are no
  others.

The rules for pulses are in src/rules.stet and src/show.stet, and the GIF's is in src/shutter.stet.

## What's only tested

The proofs stop there, so these are left to tests:

- Reading the options, the wall, the frames and the cue sheet, and refusing panels that overlap.
- Loading the right picture for each frame, and working out when one that isn't a cue is due.
- That a cue is on time when it can be, and its last disc doesn't come to rest early. That the
  ordinary frames since the last marked one never make it late or later, and are sent whole or not
  at all. That counting dots judges such a frame as rehearsing it would.
- That a show gets to its end, and promptly. A planner that overlooked a dot would panic or hang,
  and not give a wrong picture. Nothing proves that it uses the power well, or that a frame is late
  or skipped only when it has to be.
- That the GIF, the WAV, the list of pulses and the report show what was planned.
- That every marked frame is in the GIF. That takes finding when the wall rests on it, and drawing
  and joining the pictures.
- That a lighter GIF shows what the full one does, lasts as long, and changes no other output.
- That no output replaces an input, another output, the report or a file of frames.

A plain wall that works a dot at a time referees random shows pulse by pulse, on small panels, large
ones and many at once, and their marked frames are looked for in their GIFs. On the small walls,
every picture is compared with a plain drawing, and the sound is checked for clicks at the landings
and silence between. Those shows are played with cues and without, and each cue is compared with
skipping straight to it. Their lighter GIFs are compared with the full one, at every rate. The
player, the planner, the GIF's compression, the sound and the lines of CSV each have to agree
exactly with a plain version. Reading the inputs and the report are tested by examples, and scripts
run the demo, a wall of two million dots, long shows with cues on slow walls, huge inputs of the
wrong kind, and outputs named through links.
