// What a feed says about where and when vehicles run.
import time { Date }
import tzdata
import zone { Zone }
import ./calendar { Service }
import ./feed { Feed, FeedError, Row }
import ./references
import ./service_time { ServiceTime }
import ./transfer_terms { read_kind }

pub data Timetable {
  zone: Zone,
  agency_ids: List<Text> = [],
  stops: List<Stop> = [],
  stop_ids: Map<Text, StopId> = Map(),
  route_names: Map<Text, Text> = Map(),
  services: Map<Text, Service> = Map(),
  trips: Map<Text, Trip> = Map(),
  links: Map<Text, List<Text>> = Map(),  // The trips that a trip's vehicle goes on as.
}

pub type StopId = index of Timetable.stops

// Vehicles call only at platforms, which include plain bus stops. `station` is a platform's parent,
// or the stop itself if it has none.
pub data Stop { id: Text, name: Text, kind: StopKind, station: StopId }

// In the order of location_type's values.
pub type StopKind = platform | station | entrance | node | boarding_area

// A trip with headways is a template, which is repeated through each of them.
pub data Trip {
  route: Text,
  service: Text,
  block: Text = "",
  calls: List<Call> = [],
  headways: List<Headway> = [],
}

// `stop` is none for on-demand service, and `times` where the feed leaves them to be estimated.
pub data Call { sequence: Int, stop: StopId?, times: Times?, picks_up: Bool, drops_off: Bool }

pub data Times { arrival: ServiceTime, departure: ServiceTime }

pub data Headway { start: ServiceTime, end: ServiceTime, interval: Interval, is_exact: Bool }
  where start < end

pub type Interval = ServiceTime where it > 0

pub fn Timetable.runs_on(self, trip: Trip, date: Date) -> Bool {
  @services.get(trip.service) is some(service) and service.runs_on(date)
}

// What runs under this id on a service day, whatever its service is called.
pub spec fn Timetable.running(self, id: Text, day: Date) -> Trip? {
  trip = try @trips.get(id)
  service = try @services.get(trip.service)
  if service.runs_on(day) { Trip { ..trip, service: "" } } else { none }
}

// Whether `stop` is `place`, or one of its platforms.
pub fn Timetable.is_at(self, stop: StopId, place: StopId) -> Bool {
  stop == place or @stops[stop].station == place
}

// Whether it's a station, or a plain stop that stands for one.
pub fn Timetable.is_station(self, place: StopId) -> Bool {
  @stops[place].kind is :platform | :station and @stops[place].station == place
}

const required_files = ["agency.txt", "stops.txt", "routes.txt", "trips.txt", "stop_times.txt"]

pub fn read_timetable(feed: Feed) -> Timetable {
  claim if succeeds { references.check_references(feed) returned _ }

  for file in required_files {
    if not feed.files.has(file) { fail FeedError { file, line: none, message: "it's missing" } }
  }

  references.check_references(feed)
  var timetable = Timetable { zone: read_zone(feed), services: calendar.read_services(feed) }
  feed.each_row("agency.txt", row => timetable.agency_ids.push(row.cell("agency_id")))
  timetable.read_stops(feed)
  feed.each_row("routes.txt", row => timetable.add_route(row))
  feed.each_row("trips.txt", row => timetable.add_trip(row))
  feed.each_row("stop_times.txt", row => timetable.add_call(row))
  feed.each_row("frequencies.txt", row => timetable.add_headway(row))
  feed.each_row("transfers.txt", row => timetable.add_link(row))
  for id, edit trip in timetable.trips {
    trip.calls.sort_by(call => call.sequence)
    check_order(id, trip.calls)
    check_ends(id, trip.calls)
  }

  timetable
}

// GTFS requires all of a feed's agencies to be in one time zone.
fn read_zone(feed: Feed) -> Zone {
  var found: Zone? = none
  feed.each_row("agency.txt", row => {
    if found is not none { return }
    found = tzdata.load(row.required("agency_timezone").trim())
      else fail row.invalid("agency_timezone", "a time zone such as Europe/London")
  })

  found else fail FeedError { file: "agency.txt", line: none, message: "it has no agency" }
}

// Returns the stop that a row names in `column`, or none if that cell is empty.
pub fn Timetable.stop_in(self, row: Row, column: Str) -> StopId? {
  id = row.cell(column)
  if id.is_empty() { return none }
  @stop_ids.get(id) else panic("the feed's references have been checked")
}

fn Timetable.trip_in(self, row: Row) -> edit Trip fails FeedError {
  @trips.get(row.required("trip_id")) else panic("the feed's references have been checked")
}

fn Timetable.read_stops(edit self, feed: Feed) {
  // A station may come after its platforms, so every stop is numbered first.
  feed.each_row("stops.txt", row => {
    id = row.required("stop_id")
    if @stop_ids.has(id) { fail row.invalid("stop_id", "unique") }
    @stop_ids[id] = StopId(@stop_ids.size)
  })

  feed.each_row("stops.txt", row => {
    kind = StopKind.all[row.number("location_type", 0, StopKind.all.size - 1) else 0]
    parent = if kind is :platform { @stop_in(row, "parent_station") } else { none }
    station = parent else StopId(@stops.size)
    @stops.push(Stop { id: row.cell("stop_id"), name: row.cell("stop_name"), kind, station })
  })

  feed.each_row("stops.txt", row => {
    if @stops[@stop_ids[row.cell("stop_id")]].kind is not :platform { return }
    parent = @stop_in(row, "parent_station") else return
    if @stops[parent].kind is not :station { fail row.invalid("parent_station", "a station") }
  })
}

fn Timetable.add_route(edit self, row: Row) {
  id = row.required("route_id")
  if @route_names.has(id) { fail row.invalid("route_id", "unique") }
  names = [row.cell("route_short_name"), row.cell("route_long_name")]
  @route_names[id] = names.first_where(name => not name.is_blank()) else id
}

fn Timetable.add_trip(edit self, row: Row) {
  id = row.required("trip_id")
  if @trips.has(id) { fail row.invalid("trip_id", "unique") }
  @trips[id] = Trip {
    route: row.required("route_id"),
    service: row.required("service_id"),
    block: row.cell("block_id"),
  }
}

// The value of pickup_type or drop_off_type for a stop that isn't served.
const not_served = 1

fn Timetable.add_call(edit self, row: Row) {
  call = Call {
    sequence: row.required_number("stop_sequence", 0, Int.max_value()),
    stop: @platform_called_at(row),
    times: read_times(row),
    picks_up: row.number("pickup_type", 0, 3) != not_served,
    drops_off: row.number("drop_off_type", 0, 3) != not_served,
  }

  @trip_in(row).calls.push(call)
}

// Returns none for on-demand service, which has a booking window or an area.
fn Timetable.platform_called_at(self, row: Row) -> StopId? {
  if not row.cell("start_pickup_drop_off_window").is_blank() { return none }
  stop = @stop_in(row, "stop_id") else {
    if row.cell("location_id").is_empty() and row.cell("location_group_id").is_empty() {
      fail row.error("stop_id is missing")
    }

    return none
  }

  if @stops[stop].kind is not :platform { fail row.invalid("stop_id", "a stop or platform") }
  stop
}

// If only one of the two times is given, it stands for both.
fn read_times(row: Row) -> Times? {
  arrival = read_time(row, "arrival_time")
  departure = read_time(row, "departure_time")
  Times { arrival: try (arrival else departure), departure: try (departure else arrival) }
}

fn read_time(row: Row, column: Str) -> ServiceTime? {
  text = row.cell(column).trim()
  if text.is_empty() { return none }
  service_time.parse(text) else fail row.invalid(column, "a time such as 25:10:00")
}

fn Timetable.add_headway(edit self, row: Row) {
  start = read_time(row, "start_time") else fail row.error("start_time is missing")
  end = read_time(row, "end_time") else fail row.error("end_time is missing")
  if end <= start {
    fail row.invalid("end_time", "after start_time. After midnight, write 25:10:00")
  }

  headway = Headway {
    start,
    end,
    interval: Interval.of(row.required_number("headway_secs", 1, Int.max_value()))
      else fail row.invalid("headway_secs", "under 1,000 hours"),
    is_exact: row.number("exact_times", 0, 1) == 1,
  }

  @trip_in(row).headways.push(headway)
}

fn Timetable.add_link(edit self, row: Row) {
  // A type that can't be read is refused later, along with the rest of its rule.
  kind = read_kind(row) catch _ { return }
  (from, to) = (row.cell("from_trip_id"), row.cell("to_trip_id"))
  if kind.is_link() and not from.is_empty() and not to.is_empty() {
    @links.get_or_insert(from, []).push(to)
  }
}

// A feed that wraps 24:10 to 00:10 is caught here, as a trip that goes back in time.
fn check_order(trip: Str, calls: [Call]) {
  var latest = 0
  for index, call in calls {
    if index > 0 and calls[index - 1].sequence == call.sequence {
      fail call_error(trip, call, "has two rows for")
    }

    times = call.times else continue
    if not latest <= times.arrival <= times.departure {
      fail call_error(trip, call, "goes back in time at")
    }

    latest = times.departure
  }
}

// A stop without times is placed by the timed stops around it, so it can't be the first or the
// last.
fn check_ends(trip: Str, calls: [Call]) {
  if calls.is_empty() { return }
  for call in [calls[0], calls[calls.size - 1]] {
    if call.stop is not none and call.times is none {
      fail call_error(trip, call, "needs a time at")
    }
  }
}

fn call_error(trip: Str, call: Call, problem: Str) -> FeedError {
  message = "trip \"{trip}\" {problem} stop_sequence {call.sequence}"
  FeedError { file: "stop_times.txt", line: none, message }
}
