// Exact decimal quantities, such as 1.5A and 500us. They're all kept as whole millionths.

pub const million = 1_000_000

// The upper ends of these ranges are far beyond any wall, and only keep the arithmetic exact.
pub type Microamps = Int where 1 <= it <= million * million
pub type Interval = Duration where 1us <= it <= 1h

pub fn parse_current(text: Str) -> Microamps? { Microamps.of(try parse_quantity(text, "A")) }

pub fn parse_interval(text: Str) -> Interval? {
  Interval.of(try Duration.checked_from_micros(try parse_quantity(text, "s")))
}

pub fn current_text(microamps: Size) -> Text { "{decimal_text(microamps, 6)}A" }

// Reads a number, then m, u or no prefix, and then the unit.
fn parse_quantity(text: Str, unit: Str) -> Int? {
  number = try text.strip_suffix(unit)
  if number.strip_suffix("m") is some(thousandths) { return parse_decimal(thousandths, 3) }
  if number.strip_suffix("u") is some(millionths) { return parse_decimal(millionths, 0) }
  parse_decimal(number, 6)
}

// Returns the number times 10 to the power of `places`, or none if it has more places than that.
pub fn parse_decimal(text: Str, places: u8) -> Int? {
  (whole, after_point) = text.cut('.')
  fraction = after_point else ""
  if whole.is_empty() or fraction.size > places { return none }
  "{whole}{fraction.pad_end(places, '0')}".parse_digits(10)
}

// Undoes parse_decimal, and leaves out zeros at the end of the fraction.
pub fn decimal_text(number: Size, places: u8) -> Text {
  scale = 10.pow(places)
  if number % scale == 0 { return "{number / scale}" }
  "{number / scale}.{(number % scale).zero_pad(places).trim_end_chars("0")}"
}
