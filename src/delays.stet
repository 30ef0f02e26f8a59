// Works out the times of the trips that a plan delays, and refuses a delay that can't be made.
import ./plan {
  Delay, Plan, PlanTime, earliest_plan_time, find_departure, find_trip, out_of_range, trip_error,
}
import ./retiming
import ./service_time { ServiceTime, for_people, minute }
import ./timetable { Call, Timetable }

// Each delayed trip's calls on match night, by its id and in the plan's order.
pub type HeldTrips = Map<Text, List<Call>>

pub fn held_trips(plan: Plan, timetable: Timetable) -> HeldTrips {
  var held = HeldTrips()
  for delay in plan.delays {
    if held.has(delay.trip) { fail trip_error(delay.trip, "is delayed twice") }
    hold = find_hold(delay, plan, timetable)
    published = timetable.trips[delay.trip].calls
    held[delay.trip] = retiming.held(
      published,
      hold,
      delay.minutes * minute,
      delay.make_up_seconds(),
    ) else fail trip_error(delay.trip, out_of_range)
  }

  held
}

// Returns the position of the call where the trip is held, which has to be one of the night's own
// departures.
fn find_hold(delay: Delay, plan: Plan, timetable: Timetable) -> Size {
  trip = find_trip(timetable, delay.trip)
  if not timetable.runs_on(trip, plan.date) {
    fail trip_error(delay.trip, "doesn't belong to the service day {plan.date}")
  }

  if not trip.headways.is_empty() {
    fail trip_error(delay.trip, "repeats by frequencies.txt, so it has no one departure to delay")
  }

  hold = find_departure(timetable, delay.trip, delay.at)
  times = trip.calls[hold].times else panic("find_departure finds a call with times")
  if why_not_tonight(times.departure, plan.night_ends) is some(reason) {
    fail trip_error(delay.trip, "leaves at {for_people(times.departure)}, {reason}")
  }

  hold
}

// The report shows a daily 00:30 at 24:30, and a daily 46:30 at 22:30. But those vehicles belong to
// other service days, so holding match day's own would hold the wrong one.
fn why_not_tonight(departure: ServiceTime, night_ends: PlanTime) -> Text? {
  if departure < earliest_plan_time {
    "on the morning before the match. "
      + "That night it belongs to the next service day, so add an extra trip instead"
  } else if departure > night_ends.seconds {
    "after the night ends at {night_ends}, so that isn't one of match night's departures"
  } else {
    none
  }
}
