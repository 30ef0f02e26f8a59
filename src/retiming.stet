// Moves a trip's calls in time. Each function returns none if a time would leave ServiceTime's
// range.
import ./service_time { ServiceTime, minute }
import ./timetable { Call, Times }

// Keeps the vehicle waiting at `calls[hold]` for longer, so that the rest of its trip is late too.
// It then gains up to `make_up` seconds on each stretch between two stops with times.
pub fn held(
  calls: [Call],
  hold: Size,
  seconds: ServiceTime,
  make_up: ServiceTime = 0,
) -> List<Call>? {
  require hold < calls.size and calls[hold].times is not none
  claim if make_up == 0 and result is some(late) {
    late.size == calls.size and every i in 0..calls.size {
      is_moved(
        calls[i],
        late[i],
        arrival_by: if i > hold { seconds } else { 0 },
        departure_by: if i >= hold { seconds } else { 0 },
      )
    }
  }

  // It's on time until the hold, and stands at each later stop for as long as before.
  claim if result is some(late) {
    late.size == calls.size
      and every i in 0..calls.size { stands_as_planned(calls[i], late[i], i - hold, seconds) }
  }

  // No stretch gains more than `make_up` or half of its time, and each gains all that it may.
  claim if result is some(late) {
    every to in 0..calls.size {
      every from in hold..to {
        if is_stretch(calls, from, to) { gains_what_it_may(calls, late, from, to, make_up) }
      }
    }
  }

  // Nobody who comes for the published time misses the trip.
  claim if result is some(late) {
    every i in 0..calls.size {
      if calls[i].times is some(was) {
        late[i].times is some(now) and now.departure >= was.departure
      }
    }
  }

  var late = List<Call>(), lateness: Size = 0, last_departure: ServiceTime = 0
  spec var last_timed = 0
  for i, call in calls {
    // After the hold, the stretch that's under way began at `last_timed`, and left it `lateness`
    // late.
    invariant if i <= hold {
      lateness == 0
    } else {
      hold <= last_timed < i
        and (make_up > 0 or lateness == seconds)
        and (every j in last_timed + 1..i { calls[j].times is none })
        and calls[last_timed].times is some(was)
        and late[last_timed].times is some(now)
        and was.departure == last_departure
        and now.departure == last_departure + lateness
    }

    if call.times is some(times) {
      lateness -= gain(Size(times.arrival - last_departure), make_up, lateness)
      last_departure = times.departure
      spec last_timed = i
    }

    arrival_by = lateness
    if i == hold { lateness = seconds }
    late.push(try moved(call, arrival_by, departure_by: lateness))
  }

  late
}

// The seconds that a trip gains on a stretch that's timetabled to take `stretch`. It never gets
// ahead of its timetable, or it would leave without the fans who come on time.
fn gain(stretch: Size, make_up: Size, lateness: Size) -> Size {
  spare_minutes = stretch / 2 / minute
  min(min(make_up, spare_minutes * minute), lateness)
}

// Moves the whole trip, so that it leaves `calls[anchor]` at `departure`.
pub fn leaving_at(calls: [Call], anchor: Size, departure: ServiceTime) -> List<Call>? {
  require anchor < calls.size
  claim if result is some(copied) {
    calls[anchor].times is some(was) and copied.size == calls.size and every i in 0..calls.size {
      is_moved(calls[i], copied[i], departure - was.departure, departure - was.departure)
    }
  }

  offset = departure - (try calls[anchor].times).departure
  var copied = List<Call>()
  for call in calls { copied.push(try moved(call, offset, offset)) }
  copied
}

fn moved(call: Call, arrival_by: Int, departure_by: Int) -> Call? {
  times = call.times else return call
  arrival = try ServiceTime.of(times.arrival + arrival_by)
  departure = try ServiceTime.of(times.departure + departure_by)
  Call { ..call, times: Times { arrival, departure } }
}

// `position` counts calls from the hold.
spec fn stands_as_planned(before: Call, after: Call, position: Int, seconds: Int) -> Bool {
  if position <= 0 {
    return is_moved(before, after, 0, if position == 0 { seconds } else { 0 })
  }

  slip = (after.times?.arrival else 0) - (before.times?.arrival else 0)
  is_moved(before, after, slip, slip)
}

// Whether `to` is the next call with times after `from`, which has them too.
spec fn is_stretch(calls: [Call], from: Int, to: Int) -> Bool {
  calls[from].times is not none
    and calls[to].times is not none
    and every i in from + 1..to { calls[i].times is none }
}

spec fn gains_what_it_may(calls: [Call], late: [Call], from: Int, to: Int, make_up: Int) -> Bool {
  (some(left), some(arrived)) = (calls[from].times, calls[to].times) else return false
  (some(leaves), some(arrives)) = (late[from].times, late[to].times) else return false
  (had, has) = (arrived.arrival - left.departure, arrives.arrival - leaves.departure)
  is_back_on_time = arrives.arrival == arrived.arrival
  has_no_minute_to_spare = (had - has) % minute == 0 and 2 * (has - minute) < had
  0 <= had - has <= make_up
    and 2 * has >= had
    and (had - has == make_up or is_back_on_time or has_no_minute_to_spare)
}

// The sums are exact, so a time that passes 24:00 stays on its service day.
spec fn is_moved(before: Call, after: Call, arrival_by: Int, departure_by: Int) -> Bool {
  if after != (Call { ..before, times: after.times }) { return false }
  was = before.times else return after.times is none
  after.times is some(now)
    and now.arrival == was.arrival + arrival_by
    and now.departure == was.departure + departure_by
}
