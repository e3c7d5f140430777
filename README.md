# flipdot

A flip-dot wall is a grid of small discs, each with a dark face and a bright one. A disc stays as it
is without power, but it takes a pulse of current to flip it, and a wall can pulse only a few discs
at once. So an animation may ask for more than the wall can do in time.

This program shows an artist how an animation would play on such a wall. You give it black-and-white
frames and a description of the wall. It plans every pulse within the wall's limits, writes what
you'd see as a GIF and what you'd hear as a WAV file, and prints a report of the frames that were
late or skipped.

## Your first show

Run `stet build` in this folder, which makes the program as tmp/main. The commands below run from
this folder too.

First describe a wall. This one is a single panel of 5 by 5 dots, which can pulse two at a time.

```sh
cat > tmp/wall.txt <<'EOF'
limit 1A          # the most that the whole wall may draw
coil 250mA        # what one dot draws during a pulse
pulse 10ms        # how long a pulse lasts
turn 50ms         # from the start of a pulse until the disc is at rest
panel 5x5 dots 2  # its width and height, and the most dots in one pulse
EOF
```

Then draw the frames, as PBM pictures. Each begins with `P1` and the wall's width and height, and
then has a digit for each dot. A `0` is white, which is the bright face, and a `1` is dark.

```sh
cat > tmp/frames.pbm <<'EOF'
P1 5 5  # a dot
1 1 1 1 1
1 1 1 1 1
1 1 0 1 1
1 1 1 1 1
1 1 1 1 1

P1 5 5  # a cross
1 1 0 1 1
1 1 0 1 1
0 0 0 0 0
1 1 0 1 1
1 1 0 1 1

P1 5 5  # a box
0 0 0 0 0
0 1 1 1 0
0 1 1 1 0
0 1 1 1 0
0 0 0 0 0
EOF
```

Now play them at two frames a second, on a wall that starts dark.

```sh
tmp/main tmp/wall.txt tmp/frames.pbm --fps 2 --gif tmp/show.gif --wav tmp/show.wav
```
```text
3 frames on 1 panel in 1.5s: 3 on time, 0 late, 0 skipped
26 flips in 14 pulses, drawing at most 0.5A of 1A
```

Open tmp/show.gif to watch the discs turn, and tmp/show.wav to hear them click. For a show of your
own, change the panel's size and draw frames to match, or export them as PBM from a paint program.

### Keeping a frame from being skipped

At 200 frames a second this wall falls behind, and skips the cross to catch up.

```sh
tmp/main tmp/wall.txt tmp/frames.pbm --fps 200
```
```text
3 frames on 1 panel in 240ms: 0 on time, 2 late, 1 skipped
18 flips in 10 pulses, drawing at most 0.5A of 1A
frame 1: 5ms late
frame 2: skipped
frame 3: 85ms late
```

A **marked frame** is one that you don't allow to be skipped. It appears complete, however late, and
then stays with every disc at rest for a time that's called its **hold**. You mark frames by their
numbers, which start at 1. The last frame always appears and is held, as if it were marked. The
others are **ordinary** frames.

```sh
tmp/main tmp/wall.txt tmp/frames.pbm --fps 200 --mark 2
```
```text
3 frames on 1 panel in 420ms: 0 on time, 3 late, 0 skipped
26 flips in 14 pulses, drawing at most 0.5A of 1A
frame 1: 5ms late
frame 2 (marked): 40ms late
frame 3: 265ms late
```

### Landing a frame on the beat

A **cue** is a marked frame that has to be there at a set time, such as a beat of the music. Its
pulses go early, so that it **lands** exactly then, with its pulses over and every disc at rest. You
list the cues in a file, the cue sheet. This one lands the box at two seconds, and holds it for one.

```sh
echo '3 at 2s hold 1s' > tmp/cues.txt
tmp/main tmp/wall.txt tmp/frames.pbm --fps 2 --cues tmp/cues.txt --gif tmp/show.gif
```
```text
3 frames on 1 panel in 3s: 3 on time, 0 late, 0 skipped
26 flips in 14 pulses, drawing at most 0.5A of 1A
frame 3 (cue): on time, first pulse at 1.87s
```

### A larger show

The demo has twelve panels, and a script that draws its frames. Its ripples ask for more than its
supply can give.

```sh
python3 demo/frames.py | tmp/main demo/wall.txt - --fps 12 --mark 10,75 --gif tmp/demo.gif --wav tmp/demo.wav
```
```text
100 frames on 12 panels in 8.352666s: 87 on time, 12 late, 1 skipped
49,484 flips in 9,405 pulses, drawing at most 6A of 6A
frame 63: 1.666ms late
...
frame 74: skipped
frame 75 (marked): 25.666ms late
```

It also has a cue sheet, demo/cues.txt, which lands its two titles and its last frame on the beat.

```sh
python3 demo/frames.py | tmp/main demo/wall.txt - --fps 12 --cues demo/cues.txt --gif tmp/demo.gif
```
```text
...
frame 10 (cue): on time, no pulses
...
frame 75 (cue): on time, first pulse at 6.827s
frame 100 (cue): on time, no pulses
```

## The command

The command is `tmp/main [options] WALL FRAMES...`. The frames are PBM pictures of the wall's size,
either plain (P1) or raw (P4). A file may hold any number of them, and `-` is standard input.

| Option | Meaning |
|-|-|
| `--fps N` | Plays this many frames a second, such as 29.97. The default is 10. |
| `--mark 1,12,30-35` | Marks these frames. |
| `--hold TIME` | Sets the hold, from 20ms to 1h. The default is 100ms. |
| `--cues PATH` | Reads a cue sheet. |
| `--from PATH` | Starts the wall with the last picture of this PBM file, and not dark. |
| `--gif PATH` | Writes the animation. |
| `--gif-fps N` | Gives the GIF 1, 2, 5, 10, 25 or 50 pictures a second. The default is 50. |
| `--dot PIXELS` | Sets how wide a dot is in the GIF, up to 256. |
| `--wav PATH` | Writes the clatter, in stereo. |
| `--pulses PATH` | Lists every pulse as CSV: its time, frame, panel, face, rows and columns. |

A second `--mark` adds to the first, and a second `--cues` is refused, even of the same sheet. Any
other option has the last value that it's given.

The program exits with 0 even if frames were late, with 2 for bad input, and with 3 if it can't
write.

### The wall

A wall's file gives `limit`, `coil`, `pulse` and `turn`, as in the first show, and then one or more
lines of panels:

    panel 28x16 repeat 4x2 dots 8
    panel 112x16 at 0,32 dots 16 rows 2 columns 8

A `panel` line gives a width and height. `at` is its top left corner, and `repeat` lays out copies
across and down. A panel fires one pulse at a time, which reaches every crossing of the rows and
columns that it switches on. `dots`, and optionally `rows` and `columns`, say how many of each its
driver can take. Whatever they allow, a pulse stays within one block of 64 by 64 dots, counted from
the panel's corner, so a row of 128 takes two. Panels can't overlap, but may leave gaps.

### When the wall falls behind

A frame's pulses start when it's due, and it's late if they end after the next is due. The time that
its discs take to turn doesn't count, and the next frame goes ahead meanwhile, except on those
discs. A wall that's behind finishes the frame that it has begun, and then jumps to the newest
that's due, but never past a marked one. An ordinary frame is dropped half done if a marked one
falls due, and counts as skipped. Cues have their own rules, below.

### Cues

Each line of a cue sheet is `FRAME at TIME`, and optionally `hold TIME` in place of `--hold`. A `#`
begins a comment. Times are written as for `--hold`, and a cue's is from 0s to 24h. The cues go in
frame order, and each has to be later than when the frame before it is due.

A cue is due at its time, and later frames follow from there at `--fps`. Its hold runs from its
landing. If an earlier marked frame, a hold or the start of the show is in the way, it lands late.
The report has a line for every cue.

The ordinary frames before a cue give way to it. One is sent whole if the cue can then land on time,
or no later than it would have. Otherwise it's skipped without a pulse. That goes only for those
since the last marked frame. An ordinary frame before that one can delay it and its hold, and so can
still make the cue late.

While earlier discs still turn, a cue tries only two starts: the one that would do from rest, and
the earliest. If neither lands in time, the cue is taken to be unable to. That limit can skip an
ordinary frame that some third start had room for, but never makes a cue late.

### A lighter GIF

The demo's GIF takes 3.75 MB. At `--gif-fps 10` it takes 1.11 MB:

    python3 demo/frames.py | tmp/main demo/wall.txt - --fps 12 --mark 10,75 --gif tmp/draft.gif --gif-fps 10

A picture is taken at 0s and every 1/N of a second. Each shows what the full GIF does at that
moment, turning discs included, and stays until the next. Both GIFs play at the show's true speed
and last equally long, so the last picture may be a short one. The report, the sound and the pulses
don't change.

Marked frames, cues and the last frame still appear complete. If the regular pictures would miss
one, it gets an extra picture, within 20ms of the wall's coming to rest on it. That never happens if
every hold is at least 1/N of a second.

## What's proved

Stet's compiler proves that these hold of all the pulses that are planned, on any wall. None rests
on a check at run time. Reading the inputs and writing the outputs, including the list of pulses,
are only tested.

- A pulse crosses only dots that are wrong for the frame that's being sent, and gives them that
  frame's face.
- No dot is pulsed again until `turn` has passed since the start of its last pulse.
- The pulses that are fired together draw no more than the limit, and end before the next begin.
- A panel fires one pulse at a time, within its own `dots`, `rows` and `columns`.
- A frame that isn't skipped gets every pulse that it needs. It doesn't count as sent until it's due
  and those are over. An ordinary frame may still never be seen whole, since the next can begin
  while its discs turn.
- Only a cue is pulsed before it's due.
- A cue doesn't count as landed until its time has come, it's complete, its pulses are over and
  every disc is at rest.
- A marked frame, a cue or the last frame is never skipped. All its discs come to rest, and then for
  its own hold, or else `--hold`, no pulse is fired and the show doesn't end.

Of the GIF, only the rule for when to take a picture is proved:

- After the opening picture, there's one every 1/N of a second. If those miss a stretch of 20ms or
  more in which the wall rests on a marked frame or the last, it gets an extra one. There are no
  others.

The rules for pulses are in src/rules.stet and src/show.stet, and the GIF's is in src/shutter.stet.

## What's only tested

The proofs stop there. Tests check the following, on examples and on random shows.

- The options, the wall, the frames and the cue sheet are read correctly, and panels that overlap
  are refused.
- The right picture is loaded for each frame, and one that isn't a cue is due at the right time.
- A cue is on time when it can be, and its last disc doesn't come to rest early. The ordinary frames
  since the last marked one never make it late or later, and are sent whole or not at all. The
  shortcuts for judging such a frame give the same answer as trying it would.
- A show gets to its end, and promptly. A planner that overlooked a dot would panic or hang, and not
  give a wrong picture. Nothing proves that it uses the power well, or that a frame is late or
  skipped only when it has to be.
- The GIF, the WAV, the list of pulses and the report show what was planned.
- Every marked frame is in the GIF. That takes finding when the wall rests on it, and drawing and
  joining the pictures.
- A lighter GIF shows what the full one does, lasts as long, and changes no other output.
- No output replaces an input, another output, the report or a file of frames.

A plain wall that works a dot at a time referees random shows pulse by pulse, on small panels, large
ones and many at once, and their marked frames are looked for in their GIFs. On the small walls,
every picture is compared with a plain drawing, and the sound is checked for clicks at the landings
and silence between. Those shows are played with cues and without, and each cue is compared with
skipping straight to it. Their lighter GIFs are compared with the full one, at every rate. The
player, the planner, the GIF's compression, the sound and the lines of CSV each have to agree
exactly with a plain version.

Reading the inputs and the report are tested by examples. The scripts in test/ run this page's
first show, the demo, a wall of two million dots, long shows with cues on slow walls, huge inputs of
the wrong kind, real pipes, and outputs named through links.

To check it all, run `stet prove --thorough`, and then `stet test --thorough --scripts`.

## The fine print on files

A picture in any format but PBM is refused at once, without reading the rest. The wall's file and
the cue sheet may each have up to 100,000,000 bytes, and a larger one is refused as too large.

A line of those two files ends with LF or CRLF, but not with a bare CR. So in a cue sheet whose
lines end in CR, a comment hides the cues after it. A P4 header has to end in just one blank. One
that ends in CRLF is usually refused, but is sometimes played a byte out of step.

An output is refused, before anything is written, if it would replace an input, another output, the
file that the report is going to, or a file of frames. That's any file that begins with `P1` or
`P4`, whatever its name, and through links too. Any other old file is replaced without a warning,
even artwork in another format. A pipe or a device is never read to find out, so it isn't protected.

The report always goes to standard output. An output to `/dev/stdout` is followed by the report,
even if that's redirected to a file. Outputs to named pipes are written one after another, so they
have to be read in that order: the GIF, the WAV and then the pulses.

NOTES.md has the remaining rules, such as what becomes of the outputs when a run is interrupted.

## Speed

`bench/run.sh tmp/main` plays five minutes of lettering, shapes, dithered video and wipes on 448x256
dots, which takes 16.5 million pulses. These times are from four cores with AVX-512.

| Output | Time | Memory |
|-|-|-|
| The report alone | 0.26 s | 4 MB |
| With the GIF and the WAV (441 MB) | 1.3 s | 35 MB |
| With the pulses (622 MB) | 0.45 s | 20 MB |

Planning is quickest if no panel is over 32 dots wide or 16 high. Raw frames are read from their
files as they're played. Plain or tiny ones, and those from a pipe, are held at a bit for each dot.

Each cue is rehearsed first, which means that its pulses are tried on a copy of the wall. Counting
dots shows whether most of the frames before it fit, and it's rehearsed again for each frame that's
left in doubt. With a cue every second, the bench's report takes about twice as long. Ten minutes of
a moving dot on `448x256 dots 1`, with two cues that turn the whole wall over, take 0.4 s.

Three kinds of show leave many frames in doubt, and are still slow if a cue's pulses last a minute
or so. Each time here is for one cue that turns the wall over, with 1ms pulses of 250mA and 30
frames a second. Longer pulses or more frames a second make it slower still.

| Slow with cues | For example | Time |
|-|-|-|
| Very large panels that pulse several dots at once | `1904x1088 dots 8` | 38 s |
| Large panels that have to take turns for power | `476x272 repeat 4x4 dots 8` on 6A | 10 s |
| Frames that build up the cue's picture at just the wall's top speed, with no time to spare | A wipe on `448x256 dots 1` | 31 s |
