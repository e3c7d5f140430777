// These tests run the real main on a simulated machine.
import server/scenarios { CommandResult, run_command, write_file }

// The supply is enough for only one of the wall's two dots at a time.
const wall_text = "limit 300mA\ncoil 250mA\npulse 10ms\nturn 40ms\npanel 1x1 repeat 2x1 dots 1\n"

fn with_tool(scene: fn()) {
  scenarios.run(
    main,
    autostart: false,
    files: [("wall", wall_text), ("blink.pbm", "P1 2 1 00 P1 2 1 11")],
    scene,
  )
}

fn refusal(message: Str) -> CommandResult {
  CommandResult { exit_code: 2, stderr: "flipdot: {message}\n" }
}

test "frames come from files and from standard input" with scenarios {
  with_tool(() => {
    expect run_command("wall blink.pbm -", input: "P1 2 1 01")
      == CommandResult { stdout: "3 frames on 2 panels\n" }
  })
}

test "frames that can't be read are refused" with scenarios {
  with_tool(() => {
    expect run_command("wall lost.pbm") == refusal("lost.pbm: no such file or folder")
    expect run_command("wall -", input: "P1 1 1 0 P1 1 1 x")
      == refusal("-: picture 2: a dot has to be 0 or 1")
    expect run_command("wall blink.pbm -", input: "P1 1 1 0")
      == refusal("-: picture 1 is 1x1, but the first frame is 2x1")
  })
}

test "a mistake in the wall is refused, with its line if it has one" with scenarios {
  with_tool(() => {
    write_file("typo", "limit 1A\ncoils 1A")
    expect run_command("typo blink.pbm") == refusal("typo: line 2: unknown word 'coils'")
    expect run_command("wall -", input: "P1 3 1 000")
      == refusal("wall: the panels span 2x1, less than the frames")
  })
}
