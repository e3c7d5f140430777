import random
import system { FakeDisk, FakeStdin }

with Fs, Disk, FileInfo, FileControl = FakeDisk.new(), Stdin = FakeStdin.new("")

// Returns a raw picture of 67x60 random dots, which is large enough to be stored.
fn noise(seed: u64, header: Str = "P4 67 60\n") -> List<u8> {
  var rng = random.new(seed)
  concat([header, List.filled_by(9 * 60, _ => u8(rng.below(256)))])
}

fn decode(file: [u8]) -> List<Bitmap> {
  var pictures = List<Bitmap>()
  _ = pbm.decode_part(file, true, edit pictures)
  pictures
}

fn source_of(name: Str, bytes: [u8]) -> Source {
  io.save("./{name}", bytes)
  Source.open("./{name}")
}

fn Reel.picture(self, edit cursor: Cursor, index: Size) -> Bitmap {
  var picture = Bitmap.dark(67, 60)
  @load(edit cursor, index, edit picture)
  picture
}

test "stored and held pictures are loaded in any order" {
  raw = concat([noise(1), " \n# between\n", noise(2, "P4\n# a title\n67 60 "), noise(3), "\n"])
  mixed = concat([noise(4), "P1 67 60 ", "01".repeat(67 * 30)])
  wordy = concat([noise(5), noise(6, "P4 #{"!".repeat(longest_header)}\n67 60\n")])
  var reel = Reel(), cursor = Cursor()
  for index, bytes in [raw, mixed, wordy, raw] { reel.add(source_of("{index}.pbm", bytes)) }
  expect reel.sources.map(source => source is :stored(_)) == [true, false, false, true]

  pictures = decode(concat([raw, mixed, wordy, raw]))
  expect reel.count == pictures.size
  for index in [0, 2, 3, 4, 6, 8, 9, 1, 7, 5, 9] {
    expect reel.picture(edit cursor, index) == pictures[index]
  }
}

test "a mistake anywhere in a file is found when it's opened" {
  good = concat([noise(1), noise(2)])
  expect source_of("a", good[..good.size - 1]) fails pbm.Error { picture: 2, problem: :cut_short }
  expect source_of("a", concat([good, " x"])) fails pbm.Error { picture: 3, problem: :not_pbm }
  expect source_of("a", concat([" ", good])) fails pbm.Error { picture: 1, problem: :not_pbm }
  expect source_of("a", "P4 4000000000000 4000000000000\nabc") fails pbm.Error {
    problem: :cut_short,
    ..,
  }
}

test "a raw picture keeps its own size, even if it has as many bytes as the one before" {
  source = source_of("a", concat([noise(1), noise(2, "P4 66 60\n")]))
  expect source.size_of(0) == (67, 60) and source.size_of(1) == (66, 60)
}

test "a long input is decoded a part at a time" {
  bytes = "P1 2 2 01 10 # {"a long comment ".repeat(40)}\n".repeat(300)
  expect source_of("a", bytes) is :held(pictures) and pictures == decode(bytes)
}

test "a file that changes while it's played is refused" {
  var reel = Reel(), cursor = Cursor()
  reel.add(source_of("a", concat([noise(1), noise(2)])))
  io.save("a", noise(3).repeat(each(1, 3)))
  expect reel.picture(edit cursor, 1) fails io.Error { reason: :changed, .. }
}
