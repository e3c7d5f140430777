// These tests run the real main on a simulated machine.
import server/scenarios { CommandResult, run_command }

fn with_tool(scene: fn()) {
  scenarios.run(main, autostart: false, files: [("blink.pbm", "P1 2 1 00 P1 2 1 11")], scene)
}

fn refusal(message: Str) -> CommandResult {
  CommandResult { exit_code: 2, stderr: "flipdot: {message}\n" }
}

test "frames come from files and from standard input" with scenarios {
  with_tool(() => {
    expect run_command("blink.pbm -", input: "P1 2 1 01") == CommandResult { stdout: "3 frames\n" }
  })
}

test "frames that can't be read are refused" with scenarios {
  with_tool(() => {
    expect run_command("lost.pbm") == refusal("lost.pbm: no such file or folder")
    expect run_command("-", input: "P1 1 1 0 P1 1 1 x")
      == refusal("-: picture 2: a dot has to be 0 or 1")
  })
}
