import ./wall { Wall }

test "lines are numbered within their panel, past its first word too" {
  supply = "limit 9A\ncoil 1A\npulse 1.5ms\nturn 40ms\n"
  wall = Wall.parse(supply + "panel 2x1 dots 9\npanel 70x3 at 2,1 dots 9", 72, 4)
  dark = Bitmap.dark(72, 4)
  var lit = Bitmap.dark(72, 4), out = List<u8>()
  lit.light(68, 1, 0b101)
  lit.light(68, 3, 0b101)
  lit.light(0, 0, 0b10)
  show = Show { wall, start: dark, is_marked: [false, false], rate: 10_000, hold: 20ms }
  write(show, (index, edit picture) => { picture = [lit, dark][index] }, bytes => out.extend(bytes))
  expect out.utf8_lossy().lines() == [
    "start_us,frame,panel,face,rows,columns",
    "0,1,1,bright,0,1",
    "0,1,2,bright,0 2,66 68",
    "100000,2,1,dark,0,1",
    "100000,2,2,dark,0 2,66 68",
  ]
}
