// Draws six frames, with ! for each marked one.
fn marked(list: Str) -> Text {
  var frames = List.filled(6, false)
  apply(list, edit frames)
  frames.map(is_marked => if is_marked { "!" } else { "." }).join("")
}

test marked {
  "1"       => "!....."
  "6,2-3"   => ".!!..!"
  "1-6,4-4" => "!!!!!!"
}

test "a bad list is refused" {
  expect marked(each("", "1,", "3-2", "2-", "-2", "1-2-3", "one")) fails :malformed
  expect marked("0") fails :no_such_frame(0)
  expect marked("5-7") fails :no_such_frame(7)
}
