fn decode(file: [u8]) -> List<Bitmap> {
  var pictures = List<Bitmap>()
  _ = decode_part(file, true, edit pictures)
  pictures
}

// Draws each picture as text, with # for a bright dot and / between rows.
fn drawn(file: [u8]) -> List<Text> {
  decode(file).map(picture => {
    rows = List.filled_by(picture.height, y => {
      var row = ""
      for x in 0..picture.width {
        row.push(if picture.dots_at(x, y, 1) == 1 { '#' } else { '.' })
      }

      row
    })

    rows.join("/")
  })
}

test "plain pictures may have comments, and need no spaces between their dots" {
  expect drawn("P1 # a title\n3 2\n0 1 1\r\n# more\n101\nP1 1 1 0\n\n") == ["#../.#.", "#"]
}

test "a raw picture's bytes may look like blanks or a comment" {
  expect drawn("P4 8 3\n\n #") == ["####.#.#/##.#####/##.###.."]
  expect drawn("P4 8 1# a comment\n P1 1 1 1") == ["##.#####", "."]
}

type Width = Int where 1 <= it <= 140

test "raw and plain pictures agree at any width" (width: Width, seed: u64) {
  var plain = "P1 {width} 2\n", raw = copy "P4 {width} 2\n".bytes, state = seed
  for _ in 0..2 {
    for x in 0..width by 8 {
      state = state *% 6364136223846793005 +% 1
      byte = u8(state >> 56)
      raw.push(byte)
      for bit in 0..min(8, width - x) { plain.add("{(byte >> (7 - bit)) & 1}") }
    }
  }

  expect drawn(concat([raw, raw])) == drawn(plain + plain)
}

test "a damaged file is refused, with the number of the picture" {
  expect decode("") fails Error { picture: 1, problem: :not_pbm }
  expect decode("P1 1 1 0 P5 1 1 255 a") fails Error { picture: 2, problem: :not_pbm }
  expect decode("P1 0 1 ") fails Error { picture: 1, problem: :bad_size }
  expect decode("P1 2 -1 00") fails Error { picture: 1, problem: :bad_size }
  expect decode("P4 8 1xx") fails Error { picture: 1, problem: :bad_size }
  expect decode("P1 2 1 02") fails Error { picture: 1, problem: :bad_dot }
  expect decode("P1 2 1 0   ") fails Error { picture: 1, problem: :cut_short }
  expect decode("P4 9 2\nabc") fails Error { picture: 1, problem: :cut_short }
  expect decode("P4 9") fails Error { picture: 1, problem: :cut_short }
}

test "a huge size in a header takes no memory" {
  expect decode("P4 4000000000000 4000000000000\nabc") fails Error { problem: :cut_short, .. }
}

test "a file may be cut into parts anywhere" {
  file = "P1 # a title\n12 1\n0110 0110 1111 # P1\nP4 8 2\n# P1 1 1 0\n".bytes
  var pictures = List<Bitmap>()
  used = decode_part(file[..each(0..=file.size)], false, edit pictures)
  _ = decode_part(file[used..], true, edit pictures)
  expect pictures.size == 3 and pictures == decode(file)
}

fn mistake_in(part: [u8], is_last: Bool) -> Error? {
  var pictures = List<Bitmap>()
  _ = decode_part(part, is_last, edit pictures) catch e { return e }
  none
}

test "a part is refused for any mistake that the rest can't mend, and for no other" (
  picks: List<u8>,
) {
  pieces = ["P1 1 1 0", "P4 01 001\n", "P1 2 ", "P1", "P", "6", "0", "1 ", " ", "#", "\n", "x"]
  file = (picks.map(pick => pieces[pick % 12]).join("") + "??").into_bytes()
  whole = mistake_in(file, true)
  expect mistake_in(file, false) == if whole?.problem == :cut_short { none } else { whole }
  for size in 0..file.size {
    if mistake_in(file[..size], false) is some(early) { expect early == whole }
  }
}
