import ./bitmap { Bitmap }
import ./matrix { Face }
import ./show { Show }
import ./stage { Staged }
import ./wall { Wall }

test "lines are numbered within their panel, past its first word too" {
  supply = "limit 9A\ncoil 1A\npulse 1.5ms\nturn 40ms\n"
  wall = Wall.parse(supply + "panel 2x1 dots 9\npanel 70x3 at 2,1 dots 9", 72, 4)
  dark = Bitmap.dark(72, 4)
  var lit = Bitmap.dark(72, 4)
  lit.light(68, 1, 0b101)
  lit.light(68, 3, 0b101)
  lit.light(0, 0, 0b10)
  show = Show { wall, start: dark, is_marked: [false, false], rate: 10_000, hold: 20ms }
  out = Staged { show, frames: [lit, dark] }.file([:pulses])
  expect out.utf8_lossy().lines() == [
    "start_us,frame,panel,face,rows,columns",
    "0,1,1,bright,0,1",
    "0,1,2,bright,0 2,66 68",
    "100000,2,1,dark,0,1",
    "100000,2,2,dark,0 2,66 68",
  ]
}

fn plain_field(lines: u64, first: Int) -> Text {
  var numbers = List<Text>()
  for line in 0..64 {
    if (lines >> line) & 1 == 1 { numbers.push("{first + line}") }
  }

  numbers.join(" ")
}

type SomeLines = u64 where it != 0

test "any pulses are listed as they would be plainly" (
  drawn: List<(SomeLines, SomeLines, u8, Face)>,
  frame: Size,
  micros: Size,
) {
  supply = "limit 1A\ncoil 1A\npulse 1ms\nturn 1ms\n"
  wall = Wall.parse(supply + "panel 1x1 repeat 12x1 dots 1\npanel 1000x65 at 0,1 dots 1", 1000, 66)
  tiles = tiles_of(wall)
  var pulses = List<Pulse>(), expected = "", page = Page { bytes: [] }
  for (rows, columns, number, face) in drawn {
    index = Int(number) % tiles.size
    pulses.push(Pulse { rows, columns, tile: u32(index), face })
    (tile, panel) = (tiles[index], wall.panels[tiles[index].panel])
    expected.add("{micros},{frame + 1},{tile.panel + 1},{face.name},")
    expected.add("{plain_field(rows, tile.y - panel.y)},{plain_field(columns, tile.x - panel.x)}\n")
  }

  Lister(wall).add_volley(frame, micros * 1us, pulses, edit page)
  expect page.bytes[..page.size] == expected.bytes
}
