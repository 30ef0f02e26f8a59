// Checks that a patched timetable runs what the plan says on match night. It works from the plan
// itself, and shares no code with the modules that carry the plan out.
import time { Date }
import ./plan { Delay, Plan, Shuttle }
import ./service_time { ServiceTime, minute }
import ./timetable { Call, Timetable, Trip }

// One trip that the plan asks for.
type Order =
  | delayed(Delay)
  | extra(like: Text, at: Text?, departure: ServiceTime)
  | shuttle(Shuttle, departure: ServiceTime)

pub fn runs_plan(before: Timetable, after: Timetable, plan: Plan) -> Bool {
  claim if result { keeps_all_but_delayed(before, after, plan) }
  claim if result { leaves_nobody_behind(before, after, plan.date) }

  are_old_trips_right(before, after, plan) and are_new_trips_right(before, after, plan)
}

// Of the original's trips, those that are delayed don't run, and the rest run just as before.
pub spec fn keeps_all_but_delayed(before: Timetable, after: Timetable, plan: Plan) -> Bool {
  every id, _ in before.trips {
    is_delayed = any delay in plan.delays { delay.trip == id }
    after.running(id, plan.date) == if is_delayed { none } else { before.running(id, plan.date) }
  }
}

// Whoever comes for a trip that used to run finds one that serves the same stops, and hasn't left.
pub spec fn leaves_nobody_behind(before: Timetable, after: Timetable, date: Date) -> Bool {
  every _, was in before.trips {
    if before.runs_on(was, date) { has_stand_in(after, was, date) }
  }
}

spec fn has_stand_in(after: Timetable, was: Trip, date: Date) -> Bool {
  any _, now in after.trips { after.runs_on(now, date) and stands_in_for(now, was) }
}

spec fn stands_in_for(now: Trip, was: Trip) -> Bool {
  now.route == was.route
    and now.headways == was.headways
    and now.calls.size == was.calls.size
    and every i in 0..was.calls.size {
      now.calls[i] == (Call { ..was.calls[i], times: now.calls[i].times })
        and if was.calls[i].times is some(published) {
          now.calls[i].times is some(times) and times.departure >= published.departure
        }
    }
}

fn are_old_trips_right(before: Timetable, after: Timetable, plan: Plan) -> Bool {
  claim if result { keeps_all_but_delayed(before, after, plan) }

  delayed = Set.of(plan.delays.map(delay => delay.trip))
  delayed.size == plan.delays.size and before.trips.all((id, was) => {
    should_run = before.runs_on(was, plan.date) and not delayed.has(id)
    after.trips.get(id) is some(now)
      and now == (Trip { ..was, service: now.service })
      and after.runs_on(now, plan.date) == should_run
  })
}

// They have to come in the plan's order: delays, extra trips, and then shuttles.
fn are_new_trips_right(before: Timetable, after: Timetable, plan: Plan) -> Bool {
  claim if result {
    every delay in plan.delays {
      before.trips.get(delay.trip) is some(was) and has_stand_in(after, was, plan.date)
    }
  }

  orders = orders_in(plan)
  added = after.trips.keys().filter(id => not before.trips.has(id))
  added.size == orders.size and every i, order in orders {
    order.is_met_by(after.trips[added[i]], before, after, plan.date)
  }
}

fn orders_in(plan: Plan) -> List<Order> {
  claim every delay in plan.delays { result.has(:delayed(delay)) }

  var orders = plan.delays.map(delay => Order.delayed(delay))
  for extra in plan.extra_trips {
    for time in extra.departures { orders.push(:extra(extra.like, extra.at, time.seconds)) }
  }

  for shuttle in plan.shuttles {
    for time in shuttle.departures { orders.push(:shuttle(shuttle, time.seconds)) }
  }

  orders
}

fn Order.is_met_by(self, trip: Trip, before: Timetable, after: Timetable, date: Date) -> Bool {
  after.runs_on(trip, date) and match self {
    :delayed(delay) => is_delayed_copy(trip, delay, before, date)
    :extra(like, at, departure) => is_extra_copy(trip, like, at, departure, before)
    :shuttle(shuttle, departure) =>
      not before.route_names.has(trip.route) and is_shuttle(trip, shuttle, departure, after)
  }
}

fn is_delayed_copy(trip: Trip, delay: Delay, before: Timetable, date: Date) -> Bool {
  claim if result {
    before.trips.get(delay.trip) is some(was) and stands_in_for(trip, was)
  }

  was = before.trips.get(delay.trip) else return false
  hold = departure_from(was, delay.at, before) else return false
  before.runs_on(was, date)
    and was.headways.is_empty()
    and trip.headways.is_empty()
    and (trip.block == was.block or trip.block.is_empty())
    and is_moved(was, trip, lateness(was, delay, hold), hold)
}

// How late a delayed trip is at each call, from its departure at `hold` on.
fn lateness(was: Trip, delay: Delay, hold: Size) -> List<Int> {
  claim every late_by in result { late_by >= 0 }

  var seconds = List<Int>(), gained = 0, left: ServiceTime? = none
  for i, call in was.calls {
    if i >= hold and call.times is some(times) {
      if left is some(departure) {
        gained += min(delay.make_up_seconds(), (times.arrival - departure) / (2 * minute) * minute)
      }

      left = times.departure
    }

    seconds.push(max(delay.minutes * minute - gained, 0))
  }

  seconds
}

fn is_extra_copy(trip: Trip, like: Str, at: Text?, departure: Int, before: Timetable) -> Bool {
  was = before.trips.get(like) else return false
  anchor = departure_from(was, at, before) else return false
  times = was.calls.get(anchor)?.times else return false
  offsets = List.filled(was.calls.size, departure - times.departure)
  is_one_off(trip) and is_moved(was, trip, offsets, hold: none)
}

fn is_shuttle(trip: Trip, shuttle: Shuttle, departure: Int, after: Timetable) -> Bool {
  after.route_names.get(trip.route) == shuttle.name
    and is_one_off(trip)
    and trip.calls.size == shuttle.stops.size
    and every i, call in trip.calls {
      call.picks_up
        and call.drops_off
        and call.stop is some(stop)
        and after.stop_ids.get(shuttle.stops[i].stop) == stop
        and call.times is some(times)
        and times.arrival == departure + shuttle.stops[i].minutes * minute
        and times.departure == times.arrival
    }
}

fn is_one_off(trip: Trip) -> Bool { trip.block.is_empty() and trip.headways.is_empty() }

// The last call at which a trip leaves the stop or station `at`, or else its first call.
fn departure_from(trip: Trip, at: Text?, timetable: Timetable) -> Size? {
  name = at else return 0
  place = try timetable.stop_ids.get(name)
  for i in reverse 0..trip.calls.size - 1 {
    stop = trip.calls[i].stop else continue
    if stop == place or timetable.stops[stop].station == place { return i }
  }

  none
}

// Whether `now` is `was`, with each call moved by its `seconds` from the departure at `hold` on, or
// else all the way.
fn is_moved(was: Trip, now: Trip, seconds: [Int], hold: Size?) -> Bool {
  first_moved: Int = hold else -1
  now.route == was.route and now.calls.size == was.calls.size and every i, call in now.calls {
    call == (Call { ..was.calls[i], times: call.times })
      and if was.calls[i].times is some(published) {
        call.times is some(times)
          and times.arrival - published.arrival == (if i > first_moved { seconds[i] } else { 0 })
          and times.departure - published.departure
            == (if i >= first_moved { seconds[i] } else { 0 })
      } else {
        call.times is none
      }
  }
}
