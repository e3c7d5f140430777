# Reviews

## 2027-01-08, at eeed28f

I found one bug, which is a matter of speed. No pulse, picture or report broke a rule.

### Bug: cues take minutes to plan on a large wall that pulses few dots at once

The show is ten minutes of one moving dot, with two cues that each turn the whole wall over. The
wall is the bench's size, and its driver pulses one dot at a time.

    cat > frames.py <<'END'
    import sys
    for ground, dot, after in (b"\xff", b"\x7f", b"\0"), (b"\0", b"\x80", b"\xff"):
        for i in range(1, 9001):
            dots = (ground * (i % 56) + dot).ljust(14336, ground) if i < 9000 else after * 14336
            sys.stdout.buffer.write(b"P4 448 256\n" + dots)
    END
    python3 frames.py > show.pbm
    printf 'limit 400A\ncoil 250mA\npulse 1ms\nturn 70ms\npanel 448x256 dots 1\n' > wall.txt
    printf '9000 at 300s\n18000 at 600s\n' > cues.txt
    tmp/main wall.txt show.pbm --fps 30 --cues cues.txt

**Right answer:** the report within seconds. With `--mark 9000,18000` in place of the cues, the show
has about as many pulses (250,000) and takes 0.13 s. SPEC.md is about large walls that "can turn
only a few dots at once". README.md says that just the frames "shortly before" a cue are rehearsed,
and that the bench takes about four times as long with a cue every second.

**What it did:** it printed nothing for 3 min 49 s, some 1,700 times as long, and then reported both
cues on time. An earlier closing note mentions this cost, but README.md and NOTES.md don't.

Other walls are slow too. These shows have small changes at 30 a second, and end on one such cue:

| Panels | Limit | Frames | No cue | One cue |
|-|-|-|-|-|
| `28x16 repeat 16x16 dots 8` (the bench's, which is fine) | 400A | 9,000 | 0.08 s | 0.10 s |
| `28x16 repeat 16x16 dots 1` | 1A | 9,000 | 0.14 s | 13 s |
| `28x16 repeat 68x68 dots 8` | 6A | 3,600 | 0.46 s | 70 s |
| `24x15 repeat 80x72 dots 1` | 20A | 1,800 | 0.37 s | 73 s |

### For the owner to decide

I saw each of these, with exit 0 and no warning. I don't count them as bugs.

1. **Piped frames can be overwritten.** `cat f.pbm | tmp/main wall.txt - --gif f.pbm` replaces the
   frames with the GIF. With `< f.pbm` it's refused, but a pipe can't be traced to its file.
2. **A second `--cues` drops the first sheet,** though a second `--mark` adds to the first. With
   `--cues a --cues b`, the frames in `a` are neither cued nor marked.
3. **A cue sheet whose lines end in a bare CR is read as empty, if it starts with a comment,** as in
   `# hi\r2 at 1s\r3 at 2s`. CRLF works.
4. **A change to a file of raw frames is missed if it keeps the size and modification time.** I
   overwrote one during a run and put its time back, and got a show that mixed old and new frames.
   NOTES.md says that a change stops the run. Renaming another file over the one that's playing
   doesn't stop it either, but then the outputs are exactly the old file's.
5. **The report can be lost, or mixed into an output.** `--pulses out > out` loses it, and
   `--pulses /dev/stdout` ends with lines that aren't CSV. The owner has settled that the report
   stays on standard output, but the first could be refused.
6. **An ordinary frame before the last marked one can make a cue late,** which rule 8 leaves open.
   Take `panel 4x1 dots 1`, a 10ms pulse, a 50ms turn, the P1 frames 0000, 1110 and 0001,
   `--fps 25 --mark 2 --hold 80ms` and the cue `3 at 260ms`. It's reported 20ms late. If frame 1
   changes nothing (1111), it's on time.

### What I tried

- About 9,600 random shows against my own referee and GIF decoder: gaps, mixed wiring, panels over
  64 dots, pulses longer than the turn, marks, cues, the shortest holds and every `--gif-fps`. It
  checked each pulse, the holds, lateness, the resting discs in the GIF, marked frames in the
  lighter GIF, the extra pictures, and the WAV's length and clicks.
- 4,000 cues against the same show with stills for its ordinary frames. None was made later. In 90 s
  of searching small walls, I found no frame that a cue's limit of two starts had cost.
- Odd times, cue sheets and options, huge numbers, frames that are cut short, and `-` twice.
- Outputs through links, descriptors and a full device, with very long names, and over inputs.
- Frames cut, overwritten, replaced or removed during a run, a run that's killed, and two at once.
- A wall 65,535 dots wide, two million dots, 9,000 files, a 25-hour show, and README.md's demo.

## 2027-01-08, a second review, at ad43647

I looked where the review above didn't, and found one small bug, in how bad frames are refused. No
pulse, picture, sound or report broke a rule. The code hasn't changed, so the bug above is still open.

### Bug: frames in the wrong format are all read into memory before they're refused

The artist exports the bench's five minutes in color by mistake, which makes 3.1 GB. The `ulimit`
stands in for a machine with 2 GB.

    cat > color.py <<'END'
    import sys
    for _ in range(9000):
        sys.stdout.buffer.write(b"P6 448 256 255\n" + bytes(448 * 256 * 3))
    END
    (ulimit -d 2000000; python3 color.py | tmp/main bench/wall.txt - --fps 30)

**Right answer:** "picture 1: it isn't a PBM picture", at once, since the first two bytes show that.
README.md says that bad input exits with 2. The bench's real frames, piped in under the same limit,
play in 0.6 s and 146 MB.

**What it did:** it stopped with "The program ran out of memory", a stack trace and exit 102, and
said nothing of the format. With no limit it gives the right message, but only once the input has
ended, and after taking 2,956 MB. A file that's named by mistake, such as the video itself, does the
same: 5 GB of zeros took 5,122 MB and 7 s, or exit 102 under the limit.

### For the owner to decide

I saw each of these, with no warning. I don't count them as bugs.

1. **Forgetting an output's name destroys a frame.** `tmp/main wall.txt --gif frames/*.pbm` replaces
   the first frame's file with a GIF of the others, and exits with 0. That file isn't an input of
   the run, so it isn't protected. An output that would replace a PBM file could be refused.
2. **Grouping can make a plain rectangle late,** which NOTES.md allows. On `panel 28x16 dots 16`
   with a 10ms pulse and ample power, lighting the left nine columns takes 16 pulses, and is 60ms
   late at 10 frames a second. On a weaker panel, with `columns 1` added, it takes 9 and is on time.
   Likewise, a random picture took 15 pulses on `7x28 dots 28`, and 7 when both lay on their side.
3. **A raw picture whose header ends in CRLF can be played a byte out of step.** It isn't valid PBM,
   and is refused unless the byte left over looks like a blank or a comment. But the 8x2 picture
   `P4\r\n8 2\r\n\xff\x20` exits with 0, and lights six dots of the top row for seven of the bottom.
4. **Outputs to named pipes are written one after another.** With `--gif pipe1 --wav pipe2`, a reader
   that opens the second before it has drained the first, as it would to join them, waits for good.

### What I tried

- About 36,000 random shows against my own scheduler, on rows of panels that pulse one dot at a
  time, with marks, cues, holds and `--from`. The skipped frames, each frame's lateness and the
  show's length all agreed exactly.
- About 2,300 GIFs read by Go's decoder, and compared pixel by pixel with a drawing of the list of
  pulses, turning discs included. They had `--dot` from 1 to 256, up to 65,535 pixels either way, and
  up to 20 million in all.
- 1,400 shows as mixed P1 and P4, with long comments and dots that look like headers or blanks. Each
  gave the same pulses from a file, a pipe, a redirection and several files.
- The sound's left and right, its peaks, and a streamed WAV against a saved one. A WAV just under
  4 GB was written, and one a second longer refused.
- The demo on one to four cores, and under valgrind, which has no AVX-512. The bytes were the same.
- Time and memory for each output on twelve walls without cues, including 114,688 panels of one dot,
  a 1us pulse and a 70s turn. A minute's frames took at most 12 s and 307 MB.
- 54,000 files, byte-order marks, names that aren't UTF-8, inputs from `<(...)`, a standard input
  that's partly read, closed streams, a limit on file size, and an interrupt while writing by a link.
