// These tests run the real main on a simulated machine.
import file_details
import server/scenarios { CommandResult, read_file, read_file_bytes, run_command, write_file }
import ./gif_reader

// The supply is enough for only one of the wall's two dots at a time.
const wall_text = "limit 300mA\ncoil 250mA\npulse 10ms\nturn 40ms\npanel 1x1 repeat 2x1 dots 1\n"

// blink.pbm has a dark frame and then a bright one.
fn with_tool(scene: fn()) {
  scenarios.run(
    main,
    autostart: false,
    files: [("wall", wall_text), ("blink.pbm", "P1 2 1 11 P1 2 1 00")],
    scene,
  )
}

fn refusal(message: Str) -> CommandResult {
  CommandResult { exit_code: 2, stderr: "flipdot: {message}\n" }
}

test "frames come from files and from standard input" with scenarios {
  with_tool(() => {
    expect run_command("wall blink.pbm -", input: "P1 2 1 01") == CommandResult {
      stdout: "3 frames on 2 panels in 340ms: 3 on time, 0 late, 0 skipped\n"
        + "3 flips in 3 pulses, drawing at most 0.25A of 0.3A\n",
    }
  })
}

test "frames that can't be read are refused" with scenarios {
  with_tool(() => {
    expect run_command("wall lost.pbm") == refusal("lost.pbm: no such file or folder")
    expect run_command("wall -", input: "P1 1 1 0 P1 1 1 x")
      == refusal("-: picture 2: a dot has to be 0 or 1")
    expect run_command("wall blink.pbm -", input: "P1 1 1 0")
      == refusal("-: picture 1 is 1x1, but the first frame is 2x1")
  })
}

test "a mistake in the wall is refused, with its line if it has one" with scenarios {
  with_tool(() => {
    write_file("typo", "limit 1A\ncoils 1A")
    expect run_command("typo blink.pbm") == refusal("typo: line 2: unknown word 'coils'")
    expect run_command("wall -", input: "P1 3 1 000")
      == refusal("wall: the panels span 2x1, less than the frames")
  })
}

test "at a rate that's too high, a frame is skipped unless it's marked" with scenarios {
  with_tool(() => {
    expect run_command("wall blink.pbm blink.pbm --fps 200").stdout.lines()[2..]
      == ["frame 2: 15ms late", "frame 3: skipped", "frame 4: 5ms late"]
    expect run_command("wall blink.pbm blink.pbm --fps 200 --mark 3 --mark 1 --hold 1s").stdout
        .lines()[2..]
      == ["frame 2: skipped", "frame 4: 1.01s late"]
  })
}

test "a wall that already holds the picture flips nothing" with scenarios {
  with_tool(() => {
    expect run_command("wall - --from blink.pbm", input: "P1 2 1 00").stdout.contains("\n0 flips")
    expect run_command("wall blink.pbm --from blink.pbm").stdout.contains("\n4 flips")
    write_file("small.pbm", "P1 1 1 0")
    expect run_command("wall blink.pbm --from small.pbm")
      == refusal("small.pbm: picture 1 is 1x1, but the first frame is 2x1")
  })
}

test "a bad option is refused" with scenarios {
  with_tool(() => {
    expect run_command("wall blink.pbm --mark 3")
      == refusal("--mark names frame 3, but they run from 1 to 2")
    expect run_command("wall blink.pbm --mark x")
      == refusal("--mark has to be a list of frames, such as 1,12,30-35")
    for option in ["--fps 0", "--fps 1.0001", "--hold 19ms", "--hold 61m"] {
      result = run_command("wall blink.pbm {option}")
      expect result.exit_code == 2 and result.stderr.contains("has to be from")
    }
  })
}

test "the pulses can be listed" with scenarios {
  with_tool(() => {
    expect run_command("wall blink.pbm --pulses out.csv").exit_code == 0
    expect read_file("out.csv")
      == "start_us,frame,panel,face,rows,columns\n100000,2,1,bright,0,0\n110000,2,2,bright,0,0\n"
    expect run_command("wall blink.pbm --pulses lost/out.csv").exit_code == 3
  })
}

test "an output never replaces an input" with scenarios {
  with_tool(() => {
    expect run_command("wall blink.pbm --pulses ./wall")
      == refusal("writing ./wall would replace wall")
    expect run_command("wall blink.pbm --pulses blink.pbm").exit_code == 2
    expect run_command("wall blink.pbm --gif out --pulses out")
      == refusal("writing out would replace out")
    expect read_file("wall") == wall_text
  })
}

test "an output doesn't replace another through a link to a file that isn't there yet"
    with scenarios {
  with_tool(() => {
    file_details.make_symlink("out", "link")
    expect run_command("wall blink.pbm --gif link --wav out")
      == refusal("writing out would replace link")
    expect read_file_bytes("out") is none
  })
}

test "the animation is written at the size that's asked for" with scenarios {
  with_tool(() => {
    for (option, size) in [("", 16), ("--dot 3", 3)] {
      expect run_command("wall blink.pbm --gif out.gif {option}").exit_code == 0
      pictures = gif_reader.read(read_file_bytes("out.gif") else panic("there's no GIF"))
      expect pictures[0].rows.size == size and pictures[0].rows[0].size == 2 * size
      expect pictures.sum(picture => picture.centiseconds) == 26
    }
  })
}

test "a wall that's too wide for a GIF can still be planned" with scenarios {
  with_tool(() => {
    write_file("wide", wall_text.replace("2x1", "256x1"))
    write_file("wide.pbm", "P1 256 1 " + "1".repeat(256))
    expect run_command("wide wide.pbm --dot 256").exit_code == 0
    expect run_command("wide wide.pbm --dot 256 --gif out.gif")
      == refusal("the animation would be over 65,535 pixels wide or high, which a GIF can't be")
  })
}

test "the sound is written, unless the show is too long for a WAV file" with scenarios {
  with_tool(() => {
    expect run_command("wall blink.pbm --wav out.wav").exit_code == 0
    expect read_file_bytes("out.wav")?.size == 44 + 4 * 11_025
    expect run_command("wall {"blink.pbm ".repeat(13)}--fps 0.001 --wav long.wav")
      == refusal("the show lasts 26000s, which is too long for a WAV file")
    expect read_file_bytes("long.wav") is none
  })
}

test "outputs that are made together are the same as those made alone" with scenarios {
  with_tool(() => {
    show = "wall {"blink.pbm ".repeat(3)}"
    together = run_command("{show}--gif all.gif --wav all.wav --pulses all.pulses")
    for kind in ["gif", "wav", "pulses"] {
      expect run_command("{show}--{kind} alone") == together and together.exit_code == 0
      expect read_file_bytes("alone") == read_file_bytes("all.{kind}")
    }
  })
}

test "the outputs before one that can't be written are saved, and those after aren't"
    with scenarios {
  with_tool(() => {
    expect run_command("wall blink.pbm --gif out.gif --wav lost/out.wav --pulses out.csv")
      == CommandResult { exit_code: 3, stderr: "flipdot: lost/out.wav: no such file or folder\n" }
    expect read_file_bytes("out.gif") is not none and read_file_bytes("out.csv") is none
  })
}

test "they're saved too if its path can't even be looked up" with scenarios {
  with_tool(() => {
    expect run_command("wall blink.pbm --gif out.gif --wav wall/out.wav")
      == CommandResult { exit_code: 3, stderr: "flipdot: wall/out.wav: it isn't a folder\n" }
    expect read_file_bytes("out.gif") is not none
  })
}

test "several outputs can be thrown away" with scenarios {
  with_tool(() => {
    expect run_command("wall blink.pbm --gif /dev/null --wav /dev/null")
      == run_command("wall blink.pbm")
  })
}
