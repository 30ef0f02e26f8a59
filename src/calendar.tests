import ./fixtures { riverton }

fn on(text: Str) -> Date { Date.read(text) else panic("a test's date is valid") }

fn weekday_service(exceptions: Str) -> Service {
  feed = riverton([("calendar_dates.txt", "service_id,date,exception_type\n" + exceptions)])
  read_services(feed).get("WEEKDAY") else panic("the example has that service")
}

test "a service runs on its weekdays, from its first date to its last" {
  service = weekday_service("")
  expect service.runs_on(on(each("2027-01-01", "2027-03-15", "2027-03-19", "2027-12-31")))
  expect not service.runs_on(on(each("2026-12-31", "2027-03-20", "2027-03-21", "2028-01-03")))
}

test "an exception overrides the weekly pattern" {
  service = weekday_service("WEEKDAY,20270316,2\nWEEKDAY,20270320,1\nWEEKDAY,99991231,1\n")
  expect not service.runs_on(on("2027-03-16"))
  expect service.runs_on(on(each("2027-03-17", "2027-03-20", "9999-12-31")))
}

test "an exception that can't be right is refused" {
  rows = each("X,20270230,1", "X,2027031,1", "X,20270316,3", "X,20270316,1\nX,20270316,2")
  expect weekday_service(rows) fails feed.FeedError { file: "calendar_dates.txt", .. }
}

test "services may differ on the one date, and on no other" {
  plain = weekday_service("")
  changed = weekday_service("WEEKDAY,20270316,2\n")
  expect plain.is_same_except(changed, on("2027-03-16"))
  expect not plain.is_same_except(changed, on("2027-03-17"))
  expect not changed.is_same_except(plain, on("2027-03-17"))
  expect not plain.is_same_except(Service {}, on("2027-03-16"))
}

test "a date reads back as it was written" (date: Date) {
  expect parse_date(date_for_feed(date)) == date
}
