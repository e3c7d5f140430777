test parse_current {
  "4A"                    => 4_000_000
  "0.25A"                 => 250_000
  "12.5mA"                => 12_500
  "7uA"                   => 7
  "1000000A"              => 1_000_000_000_000
  "1000001A"              => none
  "0A"                    => none
  "0.5uA"                 => none
  "-1A"                   => none
  "1.-5A"                 => none
  ".5A"                   => none
  "mA"                    => none
  "4"                     => none
  "4ms"                   => none
  "99999999999999999999A" => none
}

test parse_interval {
  "1.5ms" => 1500us
  "250us" => 250us
  "3600s" => 1h
  "3601s" => none
  "0s"    => none
}

test "a current reads back as it was written" (current: Microamps) {
  expect parse_current(current_text(current)) == current
}

expect current_text(2_050_000) == "2.05A" and current_text(0) == "0A"
