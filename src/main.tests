// These tests run the real main on a simulated machine. The helpers come first, and then the tests
// of each subject. What needs real pipes, streams or sizes is tested by the scripts in test/.
import file_details
import server/scenarios { CommandResult, read_file, read_file_bytes, run_command, write_file }
import ./gif_reader

// The supply is enough for only one of the wall's two dots at a time.
const wall_text = "limit 300mA\ncoil 250mA\npulse 10ms\nturn 40ms\npanel 1x1 repeat 2x1 dots 1\n"

// blink.pbm has a dark frame and then a bright one.
fn with_tool(scene: fn()) {
  scenarios.run(
    main,
    autostart: false,
    files: [("wall", wall_text), ("blink.pbm", "P1 2 1 11 P1 2 1 00")],
    scene,
  )
}

const row_wall = "limit 1A\ncoil 250mA\npulse 10ms\nturn 50ms\npanel 4x1 dots 1\n"

// Plays frames of four dots, given as PBM's digits, on a wall that pulses one at a time.
fn run_row(frames: Str, options: Str) -> CommandResult {
  write_file("row", row_wall)
  write_file("row.pbm", frames.words().map(dots => "P1 4 1 {dots}\n").join(""))
  run_command("row row.pbm {options}")
}

fn run_cued(frames: Str, sheet: Str, options: Str = "") -> CommandResult {
  write_file("cues", sheet)
  run_row(frames, "--cues cues {options}")
}

// Plays a PBM file's text on other panels, whose coils and discs are those of `row_wall`.
fn run_panels(limit: Str, panels: Str, frames: Str, options: Str = "") -> CommandResult {
  write_file("panels", "limit {limit}\ncoil 250mA\npulse 10ms\nturn 50ms\n{panels}\n")
  write_file("panels.pbm", frames)
  run_command("panels panels.pbm {options}")
}

fn printed(lines: [Str]) -> CommandResult { CommandResult { stdout: lines.join("\n") + "\n" } }

fn refusal(message: Str) -> CommandResult {
  CommandResult { exit_code: 2, stderr: "flipdot: {message}\n" }
}

const artwork = "P1 4 1 0111\nP1 4 1 0011\nP1 4 1 0001\n"

fn artwork_report() -> CommandResult {
  printed([
    "3 frames on 1 panel in 350ms: 3 on time, 0 late, 0 skipped",
    "3 flips in 3 pulses, drawing at most 0.25A of 1A",
  ])
}

// Returns the lines of out.csv, after its header.
fn listed_pulses() -> List<Text> {
  list = read_file("out.csv") else panic("there's no list")
  list.lines()[1..].map(line => "{line}")
}

// Returns how long each of out.gif's pictures stays, in hundredths of a second.
fn gif_delays() -> List<Int> {
  file = read_file_bytes("out.gif") else panic("there's no GIF")
  gif_reader.read(file).map(picture => picture.centiseconds)
}

// --- Frames and walls ---

test "frames come from files and from standard input" with scenarios {
  with_tool(() => {
    expect run_command("wall blink.pbm -", input: "P1 2 1 01") == CommandResult {
      stdout: "3 frames on 2 panels in 340ms: 3 on time, 0 late, 0 skipped\n"
        + "3 flips in 3 pulses, drawing at most 0.25A of 0.3A\n",
    }
  })
}

test "frames that can't be read are refused" with scenarios {
  with_tool(() => {
    expect run_command("wall lost.pbm") == refusal("lost.pbm: no such file or folder")
    expect run_command("wall -", input: "P1 1 1 0 P1 1 1 x")
      == refusal("-: picture 2: a dot has to be 0 or 1")
    expect run_command("wall blink.pbm -", input: "P1 1 1 0")
      == refusal("-: picture 1 is 1x1, but the first frame is 2x1")
  })
}

test "a color picture among the frames is refused by its number" with scenarios {
  with_tool(() => {
    write_file("row", row_wall)
    expect run_command("row -", input: "P1 4 1 0111\nP6 4 1 255\nAAABBBCCCDDD")
      == refusal("-: picture 2: it isn't a PBM picture, which starts with P1 or P4")
  })
}

test "a wall that already holds the picture flips nothing" with scenarios {
  with_tool(() => {
    expect run_command("wall - --from blink.pbm", input: "P1 2 1 00").stdout.contains("\n0 flips")
    expect run_command("wall blink.pbm --from blink.pbm").stdout.contains("\n4 flips")
    write_file("small.pbm", "P1 1 1 0")
    expect run_command("wall blink.pbm --from small.pbm")
      == refusal("small.pbm: picture 1 is 1x1, but the first frame is 2x1")
  })
}

test "the wall starts with the last picture that --from has" with scenarios {
  with_tool(() => {
    write_file("start.pbm", "P1 4 1 1100\nP1 4 1 0011\n")
    expect run_row("0011 0001", "--from start.pbm") == printed([
      "2 frames on 1 panel in 250ms: 2 on time, 0 late, 0 skipped",
      "1 flip in 1 pulse, drawing at most 0.25A of 1A",
    ])
  })
}

test "a mistake in the wall is refused, with its line if it has one" with scenarios {
  with_tool(() => {
    write_file("typo", "limit 1A\ncoils 1A")
    expect run_command("typo blink.pbm") == refusal("typo: line 2: unknown word 'coils'")
    expect run_command("wall -", input: "P1 3 1 000")
      == refusal("wall: the panels span 2x1, less than the frames")
  })
}

test "panels that overlap are refused" with scenarios {
  with_tool(() => {
    expect run_panels("1A", "panel 3x1 dots 1\npanel 2x1 at 2,0 dots 1", "P1 4 1 0000\n")
      == refusal("panels: line 6: this panel overlaps another")
  })
}

// --- Options ---

test "a bad option is refused" with scenarios {
  with_tool(() => {
    expect run_command("wall blink.pbm --mark 3")
      == refusal("--mark names frame 3, but they run from 1 to 2")
    expect run_command("wall blink.pbm --mark x")
      == refusal("--mark has to be a list of frames, such as 1,12,30-35")
    for option in ["--fps 0", "--fps 1.0001", "--hold 19ms", "--hold 61m"] {
      result = run_command("wall blink.pbm {option}")
      expect result.exit_code == 2 and result.stderr.contains("has to be from")
    }
  })
}

test "a repeated option other than --mark or --cues has the last value that it's given"
    with scenarios {
  with_tool(() => {
    last = "--fps 5 --hold 1s --from blink.pbm --dot 2 --gif-fps 5 --gif g --wav w --pulses p"
    earlier = "--fps 1 --hold 2s --from lost --dot 3 --gif-fps 1 --gif x --wav x --pulses x"
    result = run_command("wall blink.pbm {earlier} {last}")
    files = ["g", "w", "p"].map(name => read_file_bytes(name))
    expect result.exit_code == 0 and read_file_bytes("x") is none
    expect run_command("wall blink.pbm {last}") == result
    expect ["g", "w", "p"].map(name => read_file_bytes(name)) == files
  })
}

// --- Late, skipped and marked frames ---

test "at a rate that's too high, a frame is skipped unless it's marked" with scenarios {
  with_tool(() => {
    expect run_command("wall blink.pbm blink.pbm --fps 200").stdout.lines()[2..]
      == ["frame 2: 15ms late", "frame 3: skipped", "frame 4: 5ms late"]
    expect run_command("wall blink.pbm blink.pbm --fps 200 --mark 3 --mark 1 --hold 1s").stdout
        .lines()[2..]
      == ["frame 2: skipped", "frame 4: 1.01s late"]
  })
}

test "late frames are reported to the microsecond, with their marks" with scenarios {
  with_tool(() => {
    options = "--fps 29.97 --hold 20ms --mark 1-2 --mark 4"
    expect run_row("0111 0011 0001 0000 1000", options) == printed([
      "5 frames on 1 panel in 290ms: 1 on time, 3 late, 1 skipped",
      "5 flips in 5 pulses, drawing at most 0.25A of 1A",
      "frame 2 (marked): 13.267ms late",
      "frame 3: skipped",
      "frame 4 (marked): 26.534ms late",
      "frame 5: 63.167ms late",
    ])
  })
}

// --- Cues ---

test "a cue lands on its beat, and its own hold follows" with scenarios {
  with_tool(() => {
    sheet = "# The first chord.\n\n2 at 2468.75ms hold 250ms  # then it fades\n"
    expect run_cued("0111 0000 1000 1100 1110", sheet, "--fps 10") == printed([
      "5 frames on 1 panel in 2.91875s: 4 on time, 0 late, 1 skipped",
      "7 flips in 7 pulses, drawing at most 0.25A of 1A",
      "frame 2 (cue): on time, first pulse at 2.39875s",
      "frame 3: skipped",
    ])
  })
}

test "still frames give way to a cue's early pulses" with scenarios {
  with_tool(() => {
    sheet = "7 at 120ms\n"
    expect run_cued("1111 1111 1111 1111 1111 1111 0000", sheet, "--fps 50") == printed([
      "7 frames on 1 panel in 220ms: 4 on time, 0 late, 3 skipped",
      "4 flips in 4 pulses, drawing at most 0.25A of 1A",
      "frames 4-6: skipped",
      "frame 7 (cue): on time, first pulse at 40ms",
    ])
  })
}

test "a frame that fits before a cue is sent, after one that doesn't" with scenarios {
  with_tool(() => {
    sheet = "4 at 100ms\n"
    expect run_cued("1111 1000 0111 0011", sheet, "--fps 50") == printed([
      "4 frames on 1 panel in 200ms: 3 on time, 0 late, 1 skipped",
      "2 flips in 2 pulses, drawing at most 0.25A of 1A",
      "frame 2: skipped",
      "frame 4 (cue): on time, first pulse at 50ms",
    ])
  })
}

test "a cue is late if an earlier frame's hold is in its way" with scenarios {
  with_tool(() => {
    sheet = "3 at 200ms\n"
    expect run_cued("0000 0000 1111 1111 0111", sheet, "--fps 10 --mark 1") == printed([
      "5 frames on 1 panel in 550ms: 4 on time, 1 late, 0 skipped",
      "9 flips in 9 pulses, drawing at most 0.25A of 1A",
      "frame 3 (cue): 60ms late, first pulse at 180ms",
    ])
  })
}

test "a cue with no pulses lands during a hold, and doesn't shorten it" with scenarios {
  with_tool(() => {
    sheet = "1 at 0s hold 2s\n2 at 1s hold 20ms\n3 at 2s hold 1s\n4 at 2.5s hold 20ms\n"
    expect run_cued("0011 0011 1111 1111", sheet, "--fps 10") == printed([
      "4 frames on 1 panel in 3.12s: 2 on time, 2 late, 0 skipped",
      "4 flips in 4 pulses, drawing at most 0.25A of 1A",
      "frame 1 (cue): 60ms late, first pulse at 0s",
      "frame 2 (cue): on time, no pulses",
      "frame 3 (cue): 120ms late, first pulse at 2.06s",
      "frame 4 (cue): on time, no pulses",
    ])
  })
}

test "a cue may be marked too, and begin before the frame before it is due" with scenarios {
  with_tool(() => {
    sheet = "3 at 210ms hold 20ms\n4 at 1s\n"
    expect run_cued("0111 0011 0011 1100", sheet, "--fps 5 --mark 3") == printed([
      "4 frames on 1 panel in 1.2s: 3 on time, 0 late, 1 skipped",
      "6 flips in 6 pulses, drawing at most 0.25A of 1A",
      "frame 2: skipped",
      "frame 3 (cue): on time, first pulse at 160ms",
      "frame 4 (cue): on time, first pulse at 920ms",
    ])
  })
}

test "a cue at a time of several words lands on panels that fire together" with scenarios {
  with_tool(() => {
    write_file("cues", "2 at 1m 30s\n")
    frames = "P1 8 1 11111111\nP1 8 1 00000000\n"
    expect run_panels("1A", "panel 4x1 repeat 2x1 dots 2", frames, "--cues cues") == printed([
      "2 frames on 2 panels in 90.1s: 2 on time, 0 late, 0 skipped",
      "8 flips in 4 pulses, drawing at most 1A of 1A",
      "frame 2 (cue): on time, first pulse at 89.94s",
    ])
  })
}

// --- Cue sheets ---

test "an empty cue sheet changes nothing" with scenarios {
  with_tool(() => {
    result = run_cued("0000 1111 0101 0000", "# To do.\n", "--fps 100 --mark 3")
    expect result == run_command("row row.pbm --fps 100 --mark 3") and result.exit_code == 0
  })
}

test "a bad cue sheet is refused with its line, before anything is written" with scenarios {
  with_tool(() => {
    expect run_cued("0111 0011 0001 0000", "2 at 1s\n4 at 1.1s\n", "--fps 10 --gif out.gif")
      == refusal("cues: line 2: the time has to be later than 1.1s, when frame 3 is due")
    expect read_file_bytes("out.gif") is none
    expect run_command("wall blink.pbm --cues lost") == refusal("lost: no such file or folder")
  })
}

test "a second cue sheet is refused" with scenarios {
  with_tool(() => {
    write_file("a.txt", "2 at 1s\n")
    write_file("b.txt", "3 at 2s\n")
    result = run_row("0111 0011 0001", "--cues a.txt --cues b.txt")
    expect result.exit_code == 2 and result.stdout == "" and result.stderr.contains("--cues")
  })
}

test "every cue sheet that's named is played, or else nothing is" with scenarios {
  uses = ["", "--cues a ", "--cues=a ", "--cues empty "]
  (first, second, third) = (each(uses), each(uses), each("", "--cues a "))
  given = [first, second, third].filter(use => use != "")
  with_tool(() => {
    write_file("a", "2 at 1s\n")
    write_file("empty", "")
    result = run_command("{first}wall {second}blink.pbm {third}--pulses out")
    if given.size > 1 {
      expect result.exit_code == 2 and result.stderr.contains("--cues") and read_file("out") is none
    } else {
      expect result.exit_code == 0
      expect result.stdout.contains("frame 2 (cue)") == given.any(use => use.ends_with("a "))
    }
  })
}

test "a file that's named --cues isn't a second sheet" with scenarios {
  with_tool(() => {
    write_file("--cues", "P1 4 1 0000")
    expect run_cued("0111", "2 at 1s", "--from=--cues -- --cues").exit_code == 0
  })
}

// --- The list of pulses ---

test "the pulses can be listed" with scenarios {
  with_tool(() => {
    expect run_command("wall blink.pbm --pulses out.csv").exit_code == 0
    expect read_file("out.csv")
      == "start_us,frame,panel,face,rows,columns\n100000,2,1,bright,0,0\n110000,2,2,bright,0,0\n"
    expect run_command("wall blink.pbm --pulses lost/out.csv").exit_code == 3
  })
}

test "a checkerboard is listed as two pulses each way" with scenarios {
  with_tool(() => {
    frames = "P1 4 4 0101 1010 0101 1010\nP1 4 4 1111 1111 1111 1111\n"
    expect run_panels("4A", "panel 4x4 dots 16", frames, "--pulses out.csv") == printed([
      "2 frames on 1 panel in 260ms: 2 on time, 0 late, 0 skipped",
      "16 flips in 4 pulses, drawing at most 1A of 4A",
    ])
    expect listed_pulses() == [
      "0,1,1,bright,0 2,0 2",
      "10000,1,1,bright,1 3,1 3",
      "100000,2,1,dark,0 2,0 2",
      "110000,2,1,dark,1 3,1 3",
    ]
  })
}

test "the last panel to get power has a smaller pulse in the list" with scenarios {
  with_tool(() => {
    panels = "panel 4x1 repeat 3x1 dots 4"
    expect run_panels("2.5A", panels, "P1 12 1 000000000000\n", "--pulses out.csv") == printed([
      "1 frame on 3 panels in 160ms: 1 on time, 0 late, 0 skipped",
      "12 flips in 4 pulses, drawing at most 2.5A of 2.5A",
    ])
    expect listed_pulses() == [
      "0,1,1,bright,0,0 1 2 3",
      "0,1,2,bright,0,0 1 2 3",
      "0,1,3,bright,0,0 1",
      "10000,1,3,bright,0,2 3",
    ]
  })
}

test "each panel's pulses keep to its own rows and columns, and a gap gets none" with scenarios {
  with_tool(() => {
    panels = "panel 2x2 dots 4 rows 1\npanel 2x2 at 3,0 dots 4 columns 1"
    expect run_panels("2A", panels, "P1 5 2 00000 00000\n", "--pulses out.csv") == printed([
      "1 frame on 2 panels in 160ms: 1 on time, 0 late, 0 skipped",
      "8 flips in 4 pulses, drawing at most 1A of 2A",
    ])
    expect listed_pulses() == [
      "0,1,1,bright,0,0 1",
      "0,1,2,bright,0 1,0",
      "10000,1,1,bright,1,0 1",
      "10000,1,2,bright,0 1,1",
    ]
  })
}

test "early pulses are listed when they happen, with the cued frame's number" with scenarios {
  with_tool(() => {
    expect run_cued("0111 0001", "2 at 1s", "--pulses out.csv").exit_code == 0
    expect listed_pulses() == ["0,1,1,bright,0,0", "940000,2,1,bright,0,1", "950000,2,1,bright,0,2"]
  })
}

// --- The GIF ---

test "a GIF that can't be written ends the run with 3, and no report" with scenarios {
  with_tool(() => {
    expect run_row("0000", "--gif lost/out.gif")
      == CommandResult { exit_code: 3, stderr: "flipdot: lost/out.gif: no such file or folder\n" }
  })
}

test "the animation is written at the size that's asked for" with scenarios {
  with_tool(() => {
    for (option, size) in [("", 16), ("--dot 3", 3)] {
      expect run_command("wall blink.pbm --gif out.gif {option}").exit_code == 0
      pictures = gif_reader.read(read_file_bytes("out.gif") else panic("there's no GIF"))
      expect pictures[0].rows.size == size and pictures[0].rows[0].size == 2 * size
      expect pictures.sum(picture => picture.centiseconds) == 26
    }
  })
}

test "a wall that's too wide for a GIF can still be planned" with scenarios {
  with_tool(() => {
    write_file("wide", wall_text.replace("2x1", "256x1"))
    write_file("wide.pbm", "P1 256 1 " + "1".repeat(256))
    expect run_command("wide wide.pbm --dot 256").exit_code == 0
    expect run_command("wide wide.pbm --dot 256 --gif out.gif")
      == refusal("the animation would be over 65,535 pixels wide or high, which a GIF can't be")
  })
}

test "the GIF has 50 pictures a second by default" with scenarios {
  with_tool(() => {
    result = run_row("0101 1010", "--fps 10 --hold 20ms --gif out.gif --gif-fps 50")
    expect result == printed([
      "2 frames on 1 panel in 200ms: 2 on time, 0 late, 0 skipped",
      "6 flips in 6 pulses, drawing at most 0.25A of 1A",
    ])
    expect run_row("0101 1010", "--fps 10 --hold 20ms --gif default.gif") == result
    expect read_file_bytes("out.gif") == read_file_bytes("default.gif")
  })
}

test "a lighter GIF lasts as long as the full one" with scenarios {
  with_tool(() => {
    expect run_row("0111 0011 0001 0000", "--fps 10 --gif out.gif --gif-fps 10") == printed([
      "4 frames on 1 panel in 450ms: 4 on time, 0 late, 0 skipped",
      "4 flips in 4 pulses, drawing at most 0.25A of 1A",
    ])
    expect gif_delays() == [10, 10, 10, 10, 6]
  })
}

test "a lighter GIF leaves the report, the sound and the pulses as they were" with scenarios {
  with_tool(() => {
    frames = "0000 1111 0000 1111 0111 0011"
    options = "--fps 50 --hold 40ms --mark 4 --gif out.gif"
    result = run_row(frames, "{options} --wav out.wav --pulses out.csv --gif-fps 25")
    expect result == printed([
      "6 frames on 1 panel in 280ms: 1 on time, 3 late, 2 skipped",
      "10 flips in 10 pulses, drawing at most 0.25A of 1A",
      "frame 1: 20ms late",
      "frame 2: skipped",
      "frame 4 (marked): 20ms late",
      "frame 5: skipped",
      "frame 6: 80ms late",
    ])
    expect gif_delays() == [4, 4, 4, 4, 4, 4, 4]
    expect run_row(frames, "{options} --wav full.wav --pulses full.csv") == result
    for kind in ["wav", "csv"] {
      expect read_file_bytes("out.{kind}") == read_file_bytes("full.{kind}")
    }
  })
}

test "a show with cues can have a lighter GIF" with scenarios {
  with_tool(() => {
    options = "--fps 10 --hold 200ms --gif out.gif --dot 3 --gif-fps 5"
    expect run_cued("0111 0000 1000 1110", "2 at 1s hold 400ms\n", options) == printed([
      "4 frames on 1 panel in 1.67s: 2 on time, 1 late, 1 skipped",
      "7 flips in 7 pulses, drawing at most 0.25A of 1A",
      "frame 2 (cue): on time, first pulse at 930ms",
      "frame 3: skipped",
      "frame 4: 130ms late",
    ])
    expect gif_delays() == [20, 80, 60, 8]
  })
}

test "a lighter GIF keeps time through a pause of twenty minutes" with scenarios {
  with_tool(() => {
    options = "--fps 10 --hold 1s --gif out.gif --gif-fps 1"
    expect run_cued("0011 1100", "2 at 1200s\n", options) == printed([
      "2 frames on 1 panel in 1201s: 2 on time, 0 late, 0 skipped",
      "6 flips in 6 pulses, drawing at most 0.25A of 1A",
      "frame 2 (cue): on time, first pulse at 1199.92s",
    ])
    expect gif_delays() == [100, 65_500, 54_400, 100]
  })
}

test "without a GIF, a good --gif-fps does nothing" with scenarios {
  with_tool(() => {
    expect run_row("0111 0011", "--fps 10 --hold 500ms --gif-fps 2") == printed([
      "2 frames on 1 panel in 650ms: 2 on time, 0 late, 0 skipped",
      "2 flips in 2 pulses, drawing at most 0.25A of 1A",
    ])
  })
}

test "a --gif-fps that isn't offered is refused, before anything is written" with scenarios {
  with_tool(() => {
    for rate in ["30", "0", "4", "20", "100", "-5", "2.5", "ten", "99999999999999999999"] {
      for gif in ["--gif out.gif ", ""] {
        result = run_row("0111 0011", "--fps 10 {gif}--gif-fps {rate}")
        expect result.exit_code == 2 and result.stdout == ""
        expect result.stderr.contains("has to be 1, 2, 5, 10, 25 or 50")
      }
    }

    expect read_file_bytes("out.gif") is none
  })
}

// --- The sound ---

test "the sound is written, unless the show is too long for a WAV file" with scenarios {
  with_tool(() => {
    expect run_command("wall blink.pbm --wav out.wav").exit_code == 0
    expect read_file_bytes("out.wav")?.size == 44 + 4 * 11_025
    expect run_command("wall {"blink.pbm ".repeat(13)}--fps 0.001 --wav long.wav")
      == refusal("the show lasts 26000s, which is too long for a WAV file")
    expect read_file_bytes("long.wav") is none
  })
}

test "a cue's time or hold can make a show too long for a WAV file" with scenarios {
  with_tool(() => {
    expect run_cued("0000", "1 at 6h hold 1h", "--wav out.wav")
      == refusal("the show lasts 25200s, which is too long for a WAV file")
  })
}

// --- Writing several outputs ---

test "outputs that are made together are the same as those made alone" with scenarios {
  with_tool(() => {
    show = "wall {"blink.pbm ".repeat(3)}"
    together = run_command("{show}--gif all.gif --wav all.wav --pulses all.pulses")
    for kind in ["gif", "wav", "pulses"] {
      expect run_command("{show}--{kind} alone") == together and together.exit_code == 0
      expect read_file_bytes("alone") == read_file_bytes("all.{kind}")
    }
  })
}

test "several outputs can be thrown away" with scenarios {
  with_tool(() => {
    expect run_command("wall blink.pbm --gif /dev/null --wav /dev/null")
      == run_command("wall blink.pbm")
  })
}

test "the outputs before one that can't be written are saved, and those after aren't"
    with scenarios {
  with_tool(() => {
    expect run_command("wall blink.pbm --gif out.gif --wav lost/out.wav --pulses out.csv")
      == CommandResult { exit_code: 3, stderr: "flipdot: lost/out.wav: no such file or folder\n" }
    expect read_file_bytes("out.gif") is not none and read_file_bytes("out.csv") is none
  })
}

test "the outputs before one whose path can't even be looked up are saved" with scenarios {
  with_tool(() => {
    expect run_command("wall blink.pbm --gif out.gif --wav wall/out.wav")
      == CommandResult { exit_code: 3, stderr: "flipdot: wall/out.wav: it isn't a folder\n" }
    expect read_file_bytes("out.gif") is not none
  })
}

// --- Files that an output must not replace ---

test "an output never replaces an input" with scenarios {
  with_tool(() => {
    expect run_command("wall blink.pbm --pulses ./wall")
      == refusal("writing ./wall would replace wall")
    expect run_command("wall blink.pbm --pulses blink.pbm").exit_code == 2
    expect run_command("wall blink.pbm --gif out --pulses out")
      == refusal("writing out would replace out")
    expect read_file("wall") == wall_text
  })
}

test "an output never replaces the cue sheet" with scenarios {
  with_tool(() => {
    expect run_cued("0111 0011", "2 at 1s\n", "--fps 10 --pulses cues")
      == refusal("writing cues would replace cues")
    expect read_file("cues") == "2 at 1s\n"
  })
}

test "an output doesn't replace another through a link to a file that isn't there yet"
    with scenarios {
  with_tool(() => {
    file_details.make_symlink("out", "link")
    expect run_command("wall blink.pbm --gif link --wav out")
      == refusal("writing out would replace link")
    expect read_file_bytes("out") is none
  })
}

test "forgetting the GIF's name doesn't cost the first frame" with scenarios {
  with_tool(() => {
    write_file("row", row_wall)
    for index, frame in artwork.lines() { write_file("{index + 1}.pbm", frame) }
    expect run_command("row --gif 1.pbm 2.pbm 3.pbm")
      == refusal("writing 1.pbm would replace a file of frames")
    expect run_command("row 1.pbm 2.pbm 3.pbm") == artwork_report()
  })
}

test "frames that are piped in aren't replaced" with scenarios {
  with_tool(() => {
    write_file("row", row_wall)
    write_file("artwork", artwork)
    expect run_command("row - --gif new.gif --wav artwork", input: artwork)
      == refusal("writing artwork would replace a file of frames")
    expect read_file("artwork") == artwork and read_file_bytes("new.gif") is none
  })
}

test "an old output is replaced, even if it's named like frames" with scenarios {
  with_tool(() => {
    write_file("old.pbm", "start_us,frame,panel,face,rows,columns\n")
    expect run_row("0111 0011 0001", "--pulses old.pbm") == artwork_report()
    expect read_file("old.pbm") is some(list) and list.lines().size == 4
  })
}

test "an old output that can't be read is kept, and nothing is written" with scenarios {
  with_tool(() => {
    write_file("old", "an earlier output")
    file_details.chmod("old", 0o200)
    expect run_command("wall blink.pbm --gif new.gif --wav old")
      == CommandResult { exit_code: 3, stderr: "flipdot: old: access is denied\n" }
    file_details.chmod("old", 0o600)
    expect read_file("old") == "an earlier output" and read_file_bytes("new.gif") is none
  })
}

const frame_files: List<Text> = ["P1", "P4", artwork, "P4 8 1\n\u{0}", "P1 damaged", "P44"]
const other_files: List<Text> = ["", "P", "P6 1 1 255\nabc", "p1 1 1 0", " P1 1 1 0", "1P4"]

test "what a file begins with decides whether it's replaced, however it's reached" with scenarios {
  (option, path) = (each("gif", "wav", "pulses"), each("old", "link", "chain", "twin"))
  others = ["gif", "wav", "pulses"].filter(kind => kind != option)
  command = "wall blink.pbm --dot 1 {others.map(kind => "--{kind} new.{kind}").join(" ")}"
  with_tool(() => {
    file_details.make_symlink("old", "link")
    file_details.make_symlink("link", "chain")
    for contents in frame_files + other_files {
      write_file("old", contents)
      io.remove("twin")
      file_details.make_hard_link("old", "twin")
      result = run_command("{command} --{option} {path}")
      is_kept = io.read("./{path}") == contents.bytes
      if frame_files.has(contents) {
        expect result == refusal("writing {path} would replace a file of frames") and is_kept
        expect others.all(kind => read_file_bytes("new.{kind}") is none)
      } else {
        expect result.exit_code == 0 and not is_kept
      }
    }
  })
}
