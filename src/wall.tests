const supply = "limit 2A\ncoil 250mA\npulse 1ms\nturn 40ms\n"

// The panels' lines start at line 5.
fn with_panels(lines: Str) -> Wall { Wall.parse(supply + lines, 70, 4) }

test "a wall may mix panels, repeat them and leave gaps" {
  wall = with_panels("""
    # The two small panels have weaker drivers.
    panel 2x2 repeat 1x2 dots 2 rows 1

    panel 66x3 columns 8 at 4,1 dots 16  # The order of the pairs doesn't matter.
    """)
  weak = Wiring { dots: 2, rows: 1, columns: 2 }
  expect wall == Wall {
    width: 70,
    height: 4,
    panels: [
      Panel { x: 0, y: 0, width: 2, height: 2, wiring: weak },
      Panel { x: 0, y: 2, width: 2, height: 2, wiring: weak },
      Panel { x: 4, y: 1, width: 66, height: 3, wiring: Wiring { dots: 16, rows: 3, columns: 8 } },
    ],
    limit: 2_000_000,
    coil: 250_000,
    pulse: 1ms,
    turn: 40ms,
  }
}

test "panels can't overlap, even by one dot" {
  expect with_panels("panel 69x2 dots 1\npanel 2x3 at 68,1 dots 1") fails Error {
    line: some(6),
    problem: :overlap,
  }
}

test "the panels have to span the frames exactly" {
  expect with_panels("panel 35x4 at 1,0 repeat 2x1 dots 1") fails Error {
    problem: :outside_frames,
    ..,
  }

  expect with_panels("panel 70x5 dots 1") fails Error { problem: :outside_frames, .. }
  expect with_panels("panel 1000000000x1 repeat 1000000000x1000000000 dots 1") fails Error {
    problem: :outside_frames,
    ..,
  }

  expect with_panels("panel 70x3 dots 1") fails Error { problem: :smaller_than_frames(70, 3), .. }
  expect with_panels("panel 69x4 dots 1") fails Error { problem: :smaller_than_frames(69, 4), .. }
}

test "a malformed panel is refused" {
  line =
    each("panel", "panel 70 dots 1", "panel 70x4 dots", "panel 70x4 dots 0", "panel 1x1 at -1,0")
  expect with_panels(line) fails Error { line: some(5), problem: :bad_panel }
}

// Returns the message for a wall of one dot.
fn complaint(text: Str) -> Text {
  _ = Wall.parse(text, 1, 1) catch e { return e.problem.message() }
  "none"
}

test complaint {
  "limit 1A"                           => "'coil' is missing"
  "limit 1A\ncoil 1A"                  => "'pulse' is missing"
  "limit 1A\ncoil 1A\npulse 1s"        => "'turn' is missing"
  "panel 1x1 repeat 1x2 dots 1"        => "this panel reaches outside the frames"
  "panel 1x1 dots 1\npanel 1x1 dots 1" => "this panel overlaps another"
  "volts 24"                           => "unknown word 'volts'"
  "panel 1x1 wires 3"                  => "unknown word 'wires'"
  "limit 1A\nlimit 2A"                 => "'limit' is given twice"
  "panel 1x1 dots 1 dots 1"            => "'dots' is given twice"
  "panel 1x1"                          => "'dots' is missing"
  "panel 1x1 dots 1"                   => "'limit' is missing"
  supply                               => "'panel' is missing"
  "coil 1 A"                           => "expected a current from 1uA to 1000000A, such as 250mA"
  "turn 0ms"                           => "expected a time from 1us to 3600s, such as 1.5ms"
}

test "a supply that can't pulse one coil is refused" {
  rest = "\ncoil 1A\npulse 1ms\nturn 1ms\npanel 1x1 dots 1"
  expect Wall.parse("limit 999mA" + rest, 1, 1) fails Error {
    line: none,
    problem: :limit_below_coil,
  }

  expect Wall.parse("limit 1A" + rest, 1, 1) succeeds
}
