// The dates on which a service runs, from calendar.txt and calendar_dates.txt.
import time { Date }
import ./feed { Feed, Row }

// `weekdays` has 1 for Monday, and 7 for Sunday.
pub data Weekly { weekdays: List<Int>, first: Date, last: Date }

// An exception is true if the service is added on that date, and false if it's removed.
pub data Service { weekly: Weekly? = none, exceptions: Map<Date, Bool> = Map() }

pub fn Service.runs_on(self, date: Date) -> Bool {
  if @exceptions.get(date) is some(is_added) { return is_added }
  weekly = @weekly else return false
  weekly.first <= date <= weekly.last and weekly.weekdays.has(date.weekday())
}

// Whether the two are written the same, apart from an exception on `date`.
pub fn Service.is_same_except(self, other: Service, date: Date) -> Bool {
  claim if result {
    every day: Date {
      if day != date { @runs_on(day) == other.runs_on(day) }
    }
  }

  @weekly == other.weekly
    and @exceptions.all((day, is_added) => day == date or other.exceptions.get(day) == is_added)
    and other.exceptions.all((day, _) => day == date or @exceptions.has(day))
}

// The values of exception_type.
pub const added = 1
pub const removed = 2

const weekday_columns = [
  "monday", "tuesday", "wednesday", "thursday", "friday", "saturday", "sunday",
]

pub fn read_services(feed: Feed) -> Map<Text, Service> {
  var services = Map<Text, Service>()
  feed.each_row("calendar.txt", row => {
    id = row.required("service_id")
    if services.has(id) { fail row.invalid("service_id", "unique") }
    services[id] = Service { weekly: read_weekly(row) }
  })

  feed.each_row("calendar_dates.txt", row => {
    date = read_date(row, "date")
    is_added = row.required_number("exception_type", added, removed) == added
    edit service = services.get_or_insert(row.required("service_id"), Service {})
    if service.exceptions.get(date) == (not is_added) {
      fail row.error("the service is both added and removed on {date}")
    }

    service.exceptions[date] = is_added
  })

  services
}

fn read_weekly(row: Row) -> Weekly {
  var weekdays = List<Int>()
  for index, column in weekday_columns {
    if row.required_number(column, 0, 1) == 1 { weekdays.push(index + 1) }
  }

  Weekly { weekdays, first: read_date(row, "start_date"), last: read_date(row, "end_date") }
}

pub fn read_date(row: Row, column: Str) -> Date {
  parse_date(row.required(column).trim()) else fail row.invalid(column, "a date such as 20270316")
}

fn parse_date(digits: Str) -> Date? {
  if digits.size != 8 { return none }
  number = try digits.parse_digits(10)
  Date.of(number / 10_000, number / 100 % 100, number % 100)
}

pub fn date_for_feed(date: Date) -> Text { "{date}".replace("-", "") }
