import ./fixtures { patched, plan_with, riverton, with_replaced }

// Patches the example, and then replaces some text in one of the new feed's files.
fn accepts(file: Str, text: Str, replacement: Str) -> Bool {
  fields = `"delays":[{"trip":"R-2350","minutes":20}]`
  feed = with_replaced(patched(riverton(), fields), file, text, replacement)
  is_same_except(read_timetable(riverton()), read_timetable(feed), plan_with(fields).date)
}

test "a change to match night alone is accepted" {
  expect accepts("stop_times.txt", "24:25:00", "24:26:00")
}

test "a change to any other date is caught" {
  expect not accepts("calendar_dates.txt", "WEEKDAY_except_20270316,20270326,2\n", "")
  expect not accepts("calendar_dates.txt", "20270316,1", "20270317,1")
  expect not accepts("calendar.txt", "except_20270316,1,1", "except_20270316,0,1")
  expect not accepts("trips.txt", "RAIL,match_night_20270316", "RAIL,DAILY")
  expect not accepts("stop_times.txt", "24:14:00", "24:15:00")
  expect not accepts("stop_times.txt", "HILLTOP", "PARKWAY")
}
