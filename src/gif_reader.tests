// A slow, plain GIF reader, written from the format's description, for GIFs with a global palette.

pub data Picture { centiseconds: Int, rows: List<List<u8>> }

fn number_at(file: [u8], at: Int) -> Int { Int(file[at]) + 256 * Int(file[at + 1]) }

// Returns the whole screen after each image, as indexes into the palette. A pixel that no image
// has painted is 255.
pub fn read(file: [u8]) -> List<Picture> {
  expect file.starts_with("GIF89a") and file[10] & 0x80 != 0
  var screen = List.filled(number_at(file, 8), List.filled(number_at(file, 6), u8(255)))
  var at = 13 + 3 * (2 << Int(file[10] & 7)), pictures = List<Picture>()
  var centiseconds = 0, transparent: u8? = none
  while file[at] != 0x3b {
    if file[at] == 0x21 {
      is_control = file[at + 1] == 0xf9
      at += 2
      extension = read_blocks(file, edit at)
      if is_control {
        expect (extension[0] >> 2) & 7 == 1
        centiseconds = number_at(extension, 1)
        transparent = if extension[0] & 1 == 1 { extension[3] } else { none }
      }

      continue
    }

    expect file[at] == 0x2c and file[at + 9] == 0
    (left, top) = (number_at(file, at + 1), number_at(file, at + 3))
    (width, height) = (number_at(file, at + 5), number_at(file, at + 7))
    color_bits = Int(file[at + 10])
    at += 11
    pixels = expand(read_blocks(file, edit at), color_bits)
    expect pixels.size == width * height
    for i, pixel in pixels {
      if transparent != pixel { screen[top + i / width][left + i % width] = pixel }
    }

    pictures.push(Picture { centiseconds, rows: screen })
  }

  expect at == file.size - 1
  pictures
}

fn read_blocks(file: [u8], edit at: Int) -> List<u8> {
  var bytes = List<u8>()
  loop {
    size = Int(file[at])
    bytes.extend(file[at + 1..at + 1 + size])
    at += 1 + size
    if size == 0 { return bytes }
  }
}

fn expand(bytes: [u8], color_bits: Int) -> List<u8> {
  reset = 1 << color_bits
  var strings = List.filled_by(reset + 2, code => List.filled(1, u8(code)))
  var previous = List<u8>(), out = List<u8>(), at = 0, width = color_bits + 1
  loop {
    var code = 0
    for bit in 0..width {
      code += Int((bytes[(at + bit) / 8] >> ((at + bit) % 8)) & 1) << bit
    }

    at += width
    if code == reset + 1 {
      expect at.ceil_div(8) == bytes.size
      return out
    }

    if code == reset {
      strings.truncate(reset + 2)
      previous.clear()
      width = color_bits + 1
      continue
    }

    string = if code == strings.size { previous + [previous[0]] } else { copy strings[code] }
    if not previous.is_empty() and strings.size < 4096 { strings.push(previous + [string[0]]) }
    if strings.size == 1 << width and width < 12 { width += 1 }
    out.extend(string)
    previous = string
  }
}
