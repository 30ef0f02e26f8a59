// Times as GTFS counts them: from the start of the day on which a service began. They don't wrap at
// midnight, so 25:10:00 is ten past one on the next morning.

pub const minute = 60
pub const hour = 60 * minute
pub const day = 24 * hour

// In seconds. GTFS writes two digits of hours, and feeds with trips of several days use a third.
pub type ServiceTime = Int where 0 <= it < 1000 * hour

// Reads H:MM:SS or H:MM.
pub fn parse(text: Str) -> ServiceTime? {
  (hour_digits, some(rest)) = text.cut(':') else return none
  (minute_digits, second_digits) = rest.cut(':')
  if hour_digits.size > 3 { return none }
  hours = try hour_digits.parse_digits(10)
  minutes = try parse_sixtieths(minute_digits)
  seconds = try parse_sixtieths(second_digits else "00")
  ServiceTime.of(hours * hour + minutes * minute + seconds)
}

fn parse_sixtieths(digits: Str) -> Int? {
  number = try digits.parse_digits(10)
  if digits.size == 2 and number < 60 { number } else { none }
}

// Writes HH:MM:SS, as a feed does.
pub fn for_feed(time: Int) -> Text {
  require time >= 0

  "{(time / hour).zero_pad(2)}:{(time / minute % 60).zero_pad(2)}:{(time % minute).zero_pad(2)}"
}

// Leaves out the seconds if there are none.
pub fn for_people(time: Int) -> Text {
  require time >= 0

  text = for_feed(time)
  if time % minute == 0 { text.trim_suffix(":00") } else { text }
}
