test parse {
  "00:00:00"  => 0
  "5:07:09"   => 18_429
  "21:50"     => 78_600
  "25:10:00"  => 90_600
  "100:00:00" => 360_000
}

test "what isn't a time is refused" {
  text =
    each("", "21", "21:5", "21:60", "21:50:60", "21:50:", ":50", "-1:00", "+1:00", "1:00:00:00")
  expect parse(text) is none
  expect parse("1000:00:00") is none and parse("9223372036854775807:00") is none
}

test "times after midnight don't wrap" {
  expect for_feed(90_600) == "25:10:00"
  expect for_people(90_600) == "25:10" and for_people(90_601) == "25:10:01"
  expect for_people(day) == "24:00" and for_people(0) == "00:00"
}

test "a time reads back as it was written" (time: ServiceTime) {
  expect parse(for_feed(time)) == time
  expect parse(for_people(time)) == time
}
