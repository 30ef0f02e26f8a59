// Puts every vehicle that fans could board on one clock, that of match night's service day.
import time { Date, TimeOfDay }
import zone { LocalTime, Zone }
import ./service_time { ServiceTime, day }
import ./timed_transfer { Timing }
import ./timetable { Call, StopId, Timetable, Trip }

// One vehicle's pass along a trip.
pub data Run { trip: Text, route: Text, visits: List<Visit>, timing: Timing }

// `arrival` is none if fans can't get off, and `departure` if they can't get on during the night.
pub data Visit { stop: StopId, station: StopId, arrival: Int?, departure: Int? }

// When vehicles can be boarded. It includes both ends.
pub data Window { opens: Int, closes: Int }

// Other service days count too, as the next one's 00:30 is on the road at this one's 24:30.
// `timings` has the plan's new trips, and any other trip runs as it was published.
pub fn runs_in(
  timetable: Timetable,
  date: Date,
  window: Window,
  timings: Map<Text, Timing>,
) -> List<Run> {
  days = nearby_days(timetable, date, window)
  var runs = List<Run>()
  for id, trip in timetable.trips {
    (first, last) = span(trip) else continue
    for (service_day, day_offset) in days {
      if not timetable.runs_on(trip, service_day) { continue }
      for (start, uncertainty) in starts(trip, first) {
        offset = day_offset + start - first
        if last + offset < window.opens or first + offset > window.closes { continue }
        visits = visits_of(timetable, trip, offset, uncertainty, window)
        timing = timings.get(id) else :published
        runs.push(Run { trip: id, route: trip.route, visits, timing })
      }
    }
  }

  runs
}

// The service days that could have a vehicle in the window, each with the time at which it begins.
fn nearby_days(timetable: Timetable, date: Date, window: Window) -> List<(Date, Int)> {
  claim every (other, begins) in result { begins == day_start(timetable.zone, date, other) }

  // No such day is missed, as long as the clocks haven't moved by more than a day.
  claim every distance: Int {
    if date.plus_days(distance) is some(other) {
      begins = day_start(timetable.zone, date, other)
      if (begins - distance * day).abs() <= day and has_vehicle_in(timetable, window, begins) {
        result.has((other, begins))
      }
    }
  }

  // There's a day to spare at each end, for a change of the clocks.
  var days = List<(Date, Int)>()
  for distance in (window.opens - latest_time(timetable)) / day - 1..window.closes / day + 2 {
    other = date.plus_days(distance) else continue
    days.push((other, day_start(timetable.zone, date, other)))
  }

  days
}

// Whether a service day that begins at this time would have a vehicle on the road in the window.
spec fn has_vehicle_in(timetable: Timetable, window: Window, begins: Int) -> Bool {
  any _, trip in timetable.trips {
    span(trip) is some((first, last)) and any start: ServiceTime {
      may_start(trip, first, start)
        and begins + start <= window.closes
        and window.opens <= begins + start + last - first
    }
  }
}

spec fn may_start(trip: Trip, first_departure: Int, start: Int) -> Bool {
  if trip.headways.is_empty() { return start == first_departure }
  any headway in trip.headways { headway.start <= start < headway.end }
}

// No vehicle leaves a stop later than this, on its own service day's clock.
fn latest_time(timetable: Timetable) -> Int {
  claim every _, trip in timetable.trips { is_over_by(trip, result) }

  var latest = 0
  for _, trip in timetable.trips { latest = max(latest, latest_time_of(trip)) }
  latest
}

fn latest_time_of(trip: Trip) -> Int {
  claim is_over_by(trip, result)

  (first, last) = span(trip) else return 0
  var latest = last
  for headway in trip.headways { latest = max(latest, headway.end + last - first) }
  latest
}

spec fn is_over_by(trip: Trip, time: Int) -> Bool {
  (first, last) = span(trip) else return true
  last <= time and every headway in trip.headways { headway.end + last - first <= time }
}

// When the service day `other` begins, on the clock of `date`.
pub fn day_start(place: Zone, date: Date, other: Date) -> Int {
  (noon(place, other) - noon(place, date)).seconds()
}

// GTFS counts a day's times from 12 hours before noon, so days are 23 or 25 hours apart when the
// clocks change.
fn noon(place: Zone, date: Date) -> Moment {
  match place.to_moment(LocalTime {
    date,
    time: TimeOfDay { hour: 12, minute: 0, second: 0, ms: 0 },
  }) {
    :unique(moment) | :ambiguous(moment, _) | :skipped(moment, _) => moment
  }
}

// A trip's first and last departure times.
fn span(trip: Trip) -> (Int, Int)? {
  first = try trip.calls.first_where(call => call.times is not none)?.times
  last = try trip.calls.last_where(call => call.times is not none)?.times
  (first.departure, last.departure)
}

// When each of a trip's vehicles starts, and the uncertainty of that time. Where the feed gives
// just a headway, fans may have to wait for all of it, and the service may end before then.
fn starts(trip: Trip, first_departure: Int) -> List<(Int, Int)> {
  // Fans who come for a vehicle find one: it's on time, or the service lasts for their whole wait,
  // or it's only just beginning.
  claim every (start, uncertainty) in result {
    trip.headways.is_empty() or any headway in trip.headways {
      headway.start <= start < headway.end
        and uncertainty == (if headway.is_exact { 0 } else { headway.interval })
        and (start + uncertainty <= headway.end or start == headway.start)
    }
  }

  if trip.headways.is_empty() { return [(first_departure, 0)] }
  var found = List<(Int, Int)>()
  for headway in trip.headways {
    uncertainty = if headway.is_exact { 0 } else { headway.interval }
    for start in headway.start..headway.end by headway.interval {
      may_have_gone = start > headway.start and start + uncertainty > headway.end
      if not may_have_gone { found.push((start, uncertainty)) }
    }
  }

  found
}

// At a stop without times, fans are taken to need the worst case: the vehicle leaves as early as it
// left the last timed stop, and arrives as late as it gets to the next.
pub fn earliest_departure(calls: [Call], index: Size) -> ServiceTime? {
  calls[..index + 1].last_where(call => call.times is not none)?.times?.departure
}

pub fn latest_arrival(calls: [Call], index: Size) -> ServiceTime? {
  calls[index..].first_where(call => call.times is not none)?.times?.arrival
}

fn visits_of(
  timetable: Timetable,
  trip: Trip,
  offset: Int,
  uncertainty: Int,
  window: Window,
) -> List<Visit> {
  var visits = List<Visit>()
  for index, call in trip.calls {
    stop = call.stop else continue
    var visit = Visit {
      stop,
      station: timetable.stops[stop].station,
      arrival: none,
      departure: none,
    }

    if call.drops_off and latest_arrival(trip.calls, index) is some(time) {
      visit.arrival = time + offset + uncertainty
    }

    if call.picks_up and earliest_departure(trip.calls, index) is some(time) {
      departure = time + offset
      if window.opens <= departure <= window.closes { visit.departure = departure }
    }

    visits.push(visit)
  }

  visits
}
