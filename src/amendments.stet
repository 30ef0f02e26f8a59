// Turns a plan into the trips that have to be added to the feed.
import time { Date }
import ./calendar
import ./delays { held_trips }
import ./handover { Fleet }
import ./plan {
  ExtraTrips, Plan, PlanError, PlanTime, Shuttle, find_departure, find_stop, find_trip,
  out_of_range, trip_error,
}
import ./retiming
import ./service_time { minute }
import ./timed_transfer { Timing, held_timing }
import ./timetable { Call, Times, Timetable }

pub data Amendments { date: Date, routes: List<NewRoute> = [], trips: List<NewTrip> = [] }

pub data NewRoute { id: Text, name: Text, agency: Text }

// A trip that runs on match night alone.
pub data NewTrip { id: Text, source: Source, calls: List<Call> }

pub type Source =
  | delayed(original: Text, misses_next_trip: Bool)  // It runs in place of the original.
  | extra(original: Text)                            // It runs as well as the original.
  | shuttle(route: Text)

pub fn amendments_for(plan: Plan, timetable: Timetable) -> Amendments {
  var amendments = Amendments { date: plan.date }
  held = held_trips(plan, timetable)
  fleet = Fleet(timetable, plan.date, held)
  for id, calls in held {
    amendments.add_trip(id, :delayed(id, fleet.misses_next_trip(id)), calls, timetable)
  }

  for extra in plan.extra_trips { amendments.add_extra_trips(extra, timetable) }
  for shuttle in plan.shuttles { amendments.add_shuttle(shuttle, timetable) }
  amendments
}

// The new trips that copy each original, by its id.
pub type Copies = Map<Text, List<read NewTrip>>

pub fn Amendments.copies(self) -> Copies {
  var copies = Copies()
  for trip in @trips {
    if trip.source is :delayed(original, _) | :extra(original) {
      copies.get_or_insert(original, []).push(trip)
    }
  }

  copies
}

// How each new trip stands to the published `timetable`, by its id.
pub fn Amendments.timings(self, timetable: Timetable) -> Map<Text, Timing> {
  Map.of(@trips, trip => {
    timing: Timing = match trip.source {
      :delayed(original, _) => held_timing(timetable, timetable.trips[original].calls, trip.calls)
      :extra(_) | :shuttle(_) => :added
    }

    (trip.id, timing)
  })
}

// The original can belong to any service, so a Saturday's late trip can be run on a Tuesday.
fn Amendments.add_extra_trips(edit self, extra: ExtraTrips, timetable: Timetable) {
  trip = find_trip(timetable, extra.like)
  anchor = find_departure(timetable, extra.like, extra.at)
  for departure in extra.departures {
    calls = retiming.leaving_at(trip.calls, anchor, departure.seconds)
      else fail trip_error(extra.like, out_of_range)
    @add_trip(timed_stem(extra.like, departure), :extra(extra.like), calls, timetable)
  }
}

fn Amendments.add_shuttle(edit self, shuttle: Shuttle, timetable: Timetable) {
  route = @fresh_id("shuttle", id => {
    timetable.route_names.has(id) or @routes.any(added => added.id == id)
  })

  @routes.push(NewRoute { id: route, name: shuttle.name, agency: find_agency(timetable, shuttle) })
  pattern = shuttle_pattern(timetable, shuttle)
  for departure in shuttle.departures {
    calls = retiming.leaving_at(pattern, 0, departure.seconds)
      else fail shuttle_error(shuttle, out_of_range)
    @add_trip(timed_stem("shuttle", departure), :shuttle(route), calls, timetable)
  }
}

fn find_agency(timetable: Timetable, shuttle: Shuttle) -> Text {
  if shuttle.agency is some(id) {
    if timetable.agency_ids.has(id) { return id }
    fail shuttle_error(shuttle, "has the agency \"{id}\", which isn't in the feed")
  }

  [only] = timetable.agency_ids
    else fail shuttle_error(shuttle, "needs an \"agency\", since the feed has several")
  only
}

// The calls of a shuttle that would leave at 00:00.
fn shuttle_pattern(timetable: Timetable, shuttle: Shuttle) -> List<Call> {
  minutes = shuttle.stops.map(stop => stop.minutes)
  if minutes[0] != 0 or not minutes.is_sorted() {
    fail shuttle_error(shuttle, "needs minutes that start at 0 and never go down")
  }

  var calls = List<Call>()
  for index, planned in shuttle.stops {
    stop = find_stop(timetable, planned.stop)
    if timetable.stops[stop].kind is not :platform {
      fail shuttle_error(
        shuttle,
        "can't call at \"{planned.stop}\", which isn't a stop or platform",
      )
    }

    times = Times { arrival: planned.minutes * minute, departure: planned.minutes * minute }
    calls.push(Call { sequence: index + 1, stop, times, picks_up: true, drops_off: true })
  }

  calls
}

fn shuttle_error(shuttle: Shuttle, problem: Str) -> PlanError {
  PlanError { message: "shuttle \"{shuttle.name}\" {problem}" }
}

fn timed_stem(name: Str, departure: PlanTime) -> Text { name + "_{departure}".replace(":", "") }

fn Amendments.add_trip(edit self, stem: Str, source: Source, calls: [Call], timetable: Timetable) {
  id = @fresh_id(stem, id => timetable.trips.has(id) or @trips.any(trip => trip.id == id))
  @trips.push(NewTrip { id, source, calls })
}

// Names something new after `stem` and the date, and numbers it if that name is taken.
pub fn Amendments.fresh_id(self, stem: Str, is_taken: fn(Str) -> Bool) -> Text {
  plain = "{stem}_{calendar.date_for_feed(@date)}"
  var id = plain, number = 1
  while is_taken(id) {
    number += 1
    id = "{plain}_{number}"
  }

  id
}
