// What the planner asks for, as it's written in the plan's file. README.md describes each field.
import json { Json }
import time { Date }
import ./service_time { ServiceTime, hour, minute }
import ./timetable { StopId, Timetable, Trip }

pub data Plan is Json {
  date: Date,
  whistles: Map<Name, PlanTime>,
  stadium_walk_minutes: Map<Text, Minutes>,
  transfer_minutes: Minutes,
  night_ends: PlanTime = PlanTime { seconds: 28 * hour },
  delays: List<Delay> = [],
  extra_trips: List<ExtraTrips> = [],
  shuttles: List<Shuttle> = [],
  walking: Walking? = none,
}
  where whistles.size > 0, "whistles needs at least one time",
    stadium_walk_minutes.size > 0, "stadium_walk_minutes needs at least one stop",
    whistles.all((_, time) => time.seconds <= night_ends.seconds), "a whistle is after night_ends"

pub fn Plan.first_whistle(self) -> Int {
  @whistles.map((_, time) => time.seconds).min() else panic("a plan has a whistle")
}

pub data Delay is Json {
  trip: Text,
  at: Text?,
  minutes: Minutes,
  make_up_minutes: MakeUpMinutes??,  // A null is read as some(none), so that it can be refused.
}
  where minutes > 0, "a delay has to be at least a minute",
    make_up_minutes is not some(none), "make_up_minutes must be 1 to 30"

pub type MakeUpMinutes = Int where 1 <= it <= 30

// The most that the trip gains on one stretch.
pub fn Delay.make_up_seconds(self) -> ServiceTime {
  if @make_up_minutes is some(some(minutes)) { minutes * minute } else { 0 }
}

pub data ExtraTrips is Json { like: Text, at: Text?, departures: Departures }

// A new bus route.
pub data Shuttle is Json {
  name: Name,
  agency: Text?,
  stops: List<ShuttleStop>,
  departures: Departures,
} where stops.size >= 2, "a shuttle needs at least two stops"

// `minutes` counts from the shuttle's departure.
pub data ShuttleStop is Json { stop: Text, minutes: Minutes }

pub data Walking is Json {
  metres_per_minute: PlanMetres,
  change_metres: PlanMetres,
  last_metres: PlanMetres? = none,
  never_between: List<(Text, Text)> = [],
}

pub type PlanMetres = Int where 1 <= it <= 2000

// GTFS allows no tab or line break in a cell.
pub type Name = Text
  where not it.is_blank() and it.bytes.all(byte => byte >= ' '), "must be one line of text"

pub type Departures = List<PlanTime> where it.size > 0, "needs at least one time"

// A time on match night's clock. Someone who writes 00:15 means 24:15, but GTFS would run that trip
// a day early, so the small hours are refused.
pub data PlanTime { seconds: ServiceTime }

pub const earliest_plan_time = 6 * hour

pub PlanTime is Shown {
  fn text(self) -> Text { service_time.for_people(@seconds) }
}

pub PlanTime is FromText {
  misfit = "must be a time from 06:00 on, such as 22:45. After midnight, write 24:15"

  fn read(text: Str) -> PlanTime? {
    seconds = try service_time.parse(text)
    if seconds >= earliest_plan_time { PlanTime { seconds } } else { none }
  }
}

// Any more would take a time past the end of ServiceTime.
pub type Minutes = Int where 0 <= it < 1000 * hour / minute

// The plan can't be read, or asks for something that its feed doesn't allow.
pub data PlanError { message: Text }

pub PlanError is Shown {
  fn text(self) -> Text { @message }
}

// An unknown field is refused, since a misspelled "delays" would otherwise do nothing.
pub fn read_plan(source: [u8]) -> Plan {
  json.decode_strict<Plan>(source) catch e { fail PlanError { message: "{e}" } }
}

pub fn find_stop(timetable: Timetable, id: Str) -> StopId {
  timetable.stop_ids.get(id) else fail PlanError { message: "stop \"{id}\" isn't in the feed" }
}

pub fn find_trip(timetable: Timetable, id: Str) -> read Trip {
  trip = timetable.trips.get(id) else fail trip_error(id, "isn't in the feed")
  if trip.calls.any(call => call.stop is none) { fail trip_error(id, "runs on demand") }
  trip
}

// Returns the position of the call at which a trip leaves `at`, or else its first stop. If it
// leaves there more than once, as a loop may, that's the last time.
pub fn find_departure(timetable: Timetable, id: Str, at: Text?) -> Size {
  calls = timetable.trips[id].calls
  if calls.size < 2 { fail trip_error(id, "has fewer than two stops") }
  var position = 0
  if at is some(name) {
    place = find_stop(timetable, name)
    position = calls[..calls.size - 1].find_last_where(call => {
      call.stop is some(stop) and timetable.is_at(stop, place)
    }) else fail trip_error(id, "doesn't leave from \"{name}\"")
  }

  if calls[position].times is none {
    fail trip_error(id, "has no time at stop_sequence {calls[position].sequence}")
  }

  position
}

pub fn trip_error(id: Str, problem: Str) -> PlanError {
  PlanError { message: "trip \"{id}\" {problem}" }
}

pub const out_of_range = "would have a time before 00:00 or after 999:59"
