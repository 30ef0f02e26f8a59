// Turns a plan into the trips that have to be added to the feed.
import time { Date }
import ./calendar
import ./delays { held_trips }
import ./handover { Handover }
import ./plan {
  ExtraTrips, Plan, PlanError, PlanTime, Shuttle, find_departure, find_stop, find_trip,
  out_of_range, trip_error,
}
import ./retiming
import ./service_time { minute }
import ./timed_transfer { Timing, held_timing }
import ./timetable { Call, Times, Timetable }

pub data Amendments { date: Date, routes: List<NewRoute> = [], trips: List<NewTrip> = [] }

pub data NewRoute { id: Text, name: Text, agency: Text }

// A trip that runs on match night alone. A delayed one leaves its block if its vehicle would be
// late for another trip, since a block's trips can't overlap.
pub data NewTrip {
  id: Text,
  source: Source,
  calls: List<Call>,
  timing: Timing,
  misses_next_trip: Bool = false,
}

pub type Source =
  | delayed(original: Text)  // It runs in place of the original.
  | extra(original: Text)    // It runs as well as the original.
  | shuttle(route: Text)

pub fn amendments_for(plan: Plan, timetable: Timetable) -> Amendments {
  var amendments = Amendments { date: plan.date }
  for id, calls in held_trips(plan, timetable) {
    amendments.add_trip(id, :delayed(id), calls, timetable)
  }

  amendments.release_late_vehicles(timetable)
  for extra in plan.extra_trips { amendments.add_extra_trips(extra, timetable) }
  for shuttle in plan.shuttles { amendments.add_shuttle(shuttle, timetable) }
  amendments
}

// Returns the trip that runs in place of `original` on match night, if it's delayed.
pub fn Amendments.replacement(self, original: Str) -> read NewTrip? {
  @trips.first_where(trip => trip.source is :delayed(id) and id == original)
}

fn Amendments.release_late_vehicles(edit self, timetable: Timetable) {
  blocks = @delayed_blocks(timetable)
  for index in 0..@trips.size {
    :delayed(id) = @trips[index].source else continue
    block = blocks[timetable.trips[id].block]
    @trips[index].misses_next_trip = @misses_next_trip(id, @trips[index].calls, block, timetable)
  }
}

// The trips of each delayed trip's block. The empty block_id has none.
fn Amendments.delayed_blocks(self, timetable: Timetable) -> Map<Text, List<Text>> {
  var blocks = Map<Text, List<Text>>()
  for trip in @trips {
    if trip.source is :delayed(id) { blocks[timetable.trips[id].block] = [] }
  }

  for id, trip in timetable.trips {
    if not trip.block.is_empty() and edit blocks.get(trip.block) is some(ids) { ids.push(id) }
  }

  blocks
}

// Whether running trip `id` at the times `late` makes its vehicle miss a trip of its block, or one
// that it's linked to.
fn Amendments.misses_next_trip(
  self,
  id: Str,
  late: [Call],
  block: [Text],
  timetable: Timetable,
) -> Bool {
  original = timetable.trips[id]
  misses_block = block.any(next_id => {
    if next_id == id { return false }
    next = timetable.trips[next_id]
    @misses(Handover.in_block(original.calls, next.calls, @date), late, next_id, timetable)
  })

  misses_block or (timetable.links.get(id) else []).any(next_id => {
    next = timetable.trips[next_id]
    handover = Handover.by_link(original.calls, next.calls, @date, timetable.zone)
    @misses(handover, late, next_id, timetable)
  })
}

fn Amendments.misses(
  self,
  handover: Handover,
  late: [Call],
  next_id: Str,
  timetable: Timetable,
) -> Bool {
  next = timetable.trips[next_id]
  if not timetable.runs_on(next, handover.day) { return false }
  if handover.day == @date and @replacement(next_id) is some(delayed) {
    return handover.is_broken_by(late, delayed.calls)
  }

  handover.is_broken_by(late, next.calls)
}

// The original can belong to any service, so a Saturday's late trip can be run on a Tuesday.
fn Amendments.add_extra_trips(edit self, extra: ExtraTrips, timetable: Timetable) {
  trip = find_trip(timetable, extra.like)
  anchor = find_departure(timetable, extra.like, extra.at)
  for departure in extra.departures {
    calls = retiming.leaving_at(trip.calls, anchor, departure.seconds)
      else fail trip_error(extra.like, out_of_range)
    @add_trip(timed_stem(extra.like, departure), :extra(extra.like), calls, timetable)
  }
}

fn Amendments.add_shuttle(edit self, shuttle: Shuttle, timetable: Timetable) {
  route = @fresh_id("shuttle", id => {
    timetable.route_names.has(id) or @routes.any(added => added.id == id)
  })

  @routes.push(NewRoute { id: route, name: shuttle.name, agency: find_agency(timetable, shuttle) })
  pattern = shuttle_pattern(timetable, shuttle)
  for departure in shuttle.departures {
    calls = retiming.leaving_at(pattern, 0, departure.seconds)
      else fail shuttle_error(shuttle, out_of_range)
    @add_trip(timed_stem("shuttle", departure), :shuttle(route), calls, timetable)
  }
}

fn find_agency(timetable: Timetable, shuttle: Shuttle) -> Text {
  if shuttle.agency is some(id) {
    if timetable.agency_ids.has(id) { return id }
    fail shuttle_error(shuttle, "has the agency \"{id}\", which isn't in the feed")
  }

  [only] = timetable.agency_ids
    else fail shuttle_error(shuttle, "needs an \"agency\", since the feed has several")
  only
}

// The calls of a shuttle that would leave at 00:00.
fn shuttle_pattern(timetable: Timetable, shuttle: Shuttle) -> List<Call> {
  minutes = shuttle.stops.map(stop => stop.minutes)
  if minutes[0] != 0 or not minutes.is_sorted() {
    fail shuttle_error(shuttle, "needs minutes that start at 0 and never go down")
  }

  var calls = List<Call>()
  for index, planned in shuttle.stops {
    stop = find_stop(timetable, planned.stop)
    if timetable.stops[stop].kind is not :platform {
      fail shuttle_error(
        shuttle,
        "can't call at \"{planned.stop}\", which isn't a stop or platform",
      )
    }

    times = Times { arrival: planned.minutes * minute, departure: planned.minutes * minute }
    calls.push(Call { sequence: index + 1, stop, times, picks_up: true, drops_off: true })
  }

  calls
}

fn shuttle_error(shuttle: Shuttle, problem: Str) -> PlanError {
  PlanError { message: "shuttle \"{shuttle.name}\" {problem}" }
}

fn timed_stem(name: Str, departure: PlanTime) -> Text { name + "_{departure}".replace(":", "") }

fn Amendments.add_trip(edit self, stem: Str, source: Source, calls: [Call], timetable: Timetable) {
  id = @fresh_id(stem, id => timetable.trips.has(id) or @trips.any(trip => trip.id == id))
  timing: Timing = match source {
    :delayed(original) => held_timing(timetable, timetable.trips[original].calls, calls)
    :extra(_) | :shuttle(_) => :added
  }

  @trips.push(NewTrip { id, source, calls, timing })
}

// Names something new after `stem` and the date, and numbers it if that name is taken.
pub fn Amendments.fresh_id(self, stem: Str, is_taken: fn(Str) -> Bool) -> Text {
  plain = "{stem}_{calendar.date_for_feed(@date)}"
  var id = plain, number = 1
  while is_taken(id) {
    number += 1
    id = "{plain}_{number}"
  }

  id
}
