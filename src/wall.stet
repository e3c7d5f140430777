// A wall's description: where its panels are, how they're wired, and what powers them.
import ./bitmap { Bitmap, low_bits }
import ./units { Interval, Microamps }

pub type Count = Int where 1 <= it <= 1_000_000_000

// The most that a panel's driver can switch on in one pulse.
pub data Wiring { dots: Count, rows: Count, columns: Count }

pub data Panel { x: Size, y: Size, width: Count, height: Count, wiring: Wiring }

// Returns the most dots that one pulse can reach, which is never more than 64 each way.
pub fn Panel.largest_pulse(self) -> Count {
  rows = min(min(@wiring.rows, @height), 64)
  columns = min(min(@wiring.columns, @width), 64)
  min(@wiring.dots, rows * columns)
}

// No two panels overlap. There may be gaps between them, which have no discs.
pub data Wall {
  width: Size,
  height: Size,
  panels: List<Panel>,
  limit: Microamps,  // The most that the whole wall may draw.
  coil: Microamps,   // What one dot draws during a pulse.
  pulse: Interval,   // How long a pulse lasts.
  turn: Interval,    // How long a disc takes to come to rest, from the start of its pulse.
} where coil <= limit

pub type Problem =
  | unknown_word(Text)
  | repeated(Text)
  | missing(Text)
  | bad_current
  | bad_interval
  | bad_panel
  | overlap
  | outside_frames
  | smaller_than_frames(width: Int, height: Int)
  | limit_below_coil

// A problem with the file as a whole has no line.
pub data Error { line: Int?, problem: Problem }

pub fn Problem.message(self) -> Text {
  match self {
    :unknown_word(word) => "unknown word '{word}'"
    :repeated(word) => "'{word}' is given twice"
    :missing(word) => "'{word}' is missing"
    :bad_current => "expected a current from 1uA to 1000000A, such as 250mA"
    :bad_interval => "expected a time from 1us to 3600s, such as 1.5ms"
    :bad_panel => "expected a panel such as 'panel 28x16 at 0,0 repeat 3x2 dots 8 rows 4'"
    :overlap => "this panel overlaps another"
    :outside_frames => "this panel reaches outside the frames"
    :smaller_than_frames(width, height) => "the panels span {width}x{height}, less than the frames"
    :limit_below_coil => "the limit is too low to pulse even one coil"
  }
}

// What the lines so far have said.
type Draft {
  covered: Bitmap,
  panels: List<Panel> = [],
  limit: Microamps? = none,
  coil: Microamps? = none,
  pulse: Interval? = none,
  turn: Interval? = none,
}

// Reads the description of a wall that has to show frames of the given size.
pub fn Wall.parse(text: Str, width: Size, height: Size) -> Wall {
  var draft = Draft { covered: Bitmap.dark(width, height) }
  for index, line in text.lines() {
    words = line.cut('#').0.words().list()
    if words.is_empty() { continue }
    draft.read_line(words[0], words[1..]) catch problem { fail Error { line: index + 1, problem } }
  }

  draft.finish() catch problem { fail Error { line: none, problem } }
}

fn Draft.read_line(edit self, name: Str, values: [Str]) {
  match name {
    "limit" => set_once(edit @limit, name, current(values))
    "coil" => set_once(edit @coil, name, current(values))
    "pulse" => set_once(edit @pulse, name, interval(values))
    "turn" => set_once(edit @turn, name, interval(values))
    "panel" => @read_panels(values)
    else => fail Problem.unknown_word(name)
  }
}

// Reads a size, and then pairs of a word and its value.
fn Draft.read_panels(edit self, words: [Str]) {
  if words.size % 2 == 0 { fail Problem.bad_panel }
  (width, height) = counts(words[0])
  var corner: (Size, Size)? = none, repeat: (Count, Count)? = none
  var dots: Count? = none, rows: Count? = none, columns: Count? = none
  for i in 1..words.size by 2 {
    (name, value) = (words[i], words[i + 1])
    match name {
      "at" => set_once(edit corner, name, position(value))
      "repeat" => set_once(edit repeat, name, counts(value))
      "dots" => set_once(edit dots, name, count(value))
      "rows" => set_once(edit rows, name, count(value))
      "columns" => set_once(edit columns, name, count(value))
      else => fail Problem.unknown_word(name)
    }
  }

  wiring = Wiring {
    dots: dots else fail Problem.missing("dots"),
    rows: rows else height,
    columns: columns else width,
  }

  (left, top) = corner else (0, 0)
  (across, down) = repeat else (1, 1)
  if left + across * width > @covered.width or top + down * height > @covered.height {
    fail Problem.outside_frames
  }

  for row in 0..down {
    for column in 0..across {
      @mount(Panel { x: left + column * width, y: top + row * height, width, height, wiring })
    }
  }
}

fn Draft.mount(edit self, panel: Panel) {
  right = panel.x + panel.width
  for y in panel.y..panel.y + panel.height {
    for x in panel.x..right by 64 {
      span = min(right - x, 64)
      if @covered.dots_at(x, y, span) != 0 { fail Problem.overlap }
      @covered.light(x, y, low_bits(span))
    }
  }

  @panels.push(panel)
}

fn Draft.finish(self) -> Wall {
  limit = @limit else fail Problem.missing("limit")
  coil = @coil else fail Problem.missing("coil")
  pulse = @pulse else fail Problem.missing("pulse")
  turn = @turn else fail Problem.missing("turn")
  width = @panels.map(panel => panel.x + panel.width).max() else fail Problem.missing("panel")
  height = @panels.map(panel => panel.y + panel.height).max() else fail Problem.missing("panel")
  if width < @covered.width or height < @covered.height {
    fail Problem.smaller_than_frames(width, height)
  }

  if limit < coil { fail Problem.limit_below_coil }
  Wall { width, height, panels: @panels, limit, coil, pulse, turn }
}

fn set_once<T>(edit slot: T?, name: Str, take value: T) {
  if slot is not none { fail Problem.repeated(name) }
  slot = value
}

fn current(values: [Str]) -> Microamps {
  [text] = values else fail Problem.bad_current
  units.parse_current(text) else fail Problem.bad_current
}

fn interval(values: [Str]) -> Interval {
  [text] = values else fail Problem.bad_interval
  units.parse_interval(text) else fail Problem.bad_interval
}

fn position(text: Str) -> (Size, Size) {
  (x, some(y)) = text.cut(',') else fail Problem.bad_panel
  (number(x), number(y))
}

fn counts(text: Str) -> (Count, Count) {
  (across, some(down)) = text.cut('x') else fail Problem.bad_panel
  (count(across), count(down))
}

fn count(text: Str) -> Count { Count.of(number(text)) else fail Problem.bad_panel }

fn number(text: Str) -> Size {
  value = text.parse_digits(10) else fail Problem.bad_panel
  Size.of(value) else fail Problem.bad_panel
}
