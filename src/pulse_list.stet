// Lists a show's pulses as CSV, for whoever wants to drive a real wall with them.
import ./bitmap { Bitmap }
import ./matrix
import ./show { Show }
import ./tile { tiles_of }

// Frames and panels are numbered from 1. A panel's rows and columns are numbered from 0.
pub fn write<E>(show: Show, load: fn(Size, edit Bitmap) fails E, add: fn([u8]) fails E) {
  add("start_us,frame,panel,face,rows,columns\n")
  tiles = tiles_of(show.wall)
  var text = ""
  _ = show.play(load, (frame, start, volley) => {
    text.clear()
    for pulse in volley {
      (tile, lines) = (tiles[pulse.tile], pulse.lines())
      panel = show.wall.panels[tile.panel]
      text.add("{start.micros()},{frame + 1},{tile.panel + 1},{lines.face.name}")
      add_field(edit text, lines.rows, tile.y - panel.y)
      add_field(edit text, lines.columns, tile.x - panel.x)
      text.push('\n')
    }

    add(text)
  })
}

// Adds the numbers of the lines that are on, with spaces between them.
fn add_field(edit text: Text, lines: u64, first: Int) {
  var separator: Ascii = ','
  matrix.each_one(lines, line => {
    text.push(separator)
    text.add_int(first + line)
    separator = ' '
  })
}
