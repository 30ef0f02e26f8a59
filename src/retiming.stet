// Moves a trip's calls in time. Each function returns none if a time would leave ServiceTime's
// range.
import ./service_time { ServiceTime, minute }
import ./timetable { Call, Times }

// Keeps the vehicle waiting at `calls[hold]` for longer, so that the rest of its trip is late too.
// It then gains up to `make_up` seconds on each run between two stops with times.
pub fn held(
  calls: [Call],
  hold: Size,
  seconds: ServiceTime,
  make_up: ServiceTime = 0,
) -> List<Call>? {
  claim if make_up == 0 and result is some(late) {
    late.size == calls.size and every i in 0..calls.size {
      is_moved(
        calls[i],
        late[i],
        arrival_by: if i > hold { seconds } else { 0 },
        departure_by: if i >= hold { seconds } else { 0 },
      )
    }
  }

  // Nobody who comes for the published time misses the trip.
  claim if result is some(late) {
    every i in 0..calls.size {
      if calls[i].times is some(was) {
        late[i].times is some(now) and now.departure >= was.departure
      }
    }
  }

  var late = List<Call>(), lateness: Size = 0, last_departure: ServiceTime = 0
  for i, call in calls {
    if call.times is some(times) {
      lateness -= gain(Size(times.arrival - last_departure), make_up, lateness)
      last_departure = times.departure
    }

    arrival_by = lateness
    if i == hold { lateness = seconds }
    late.push(try moved(call, arrival_by, departure_by: lateness))
  }

  late
}

// The seconds that a trip gains on a run that's timetabled to take `run`. It never gets ahead of
// its timetable, or it would leave without the fans who come on time.
fn gain(run: Size, make_up: Size, lateness: Size) -> Size {
  spare_minutes = run / 2 / minute
  min(min(make_up, spare_minutes * minute), lateness)
}

// Moves the whole trip, so that it leaves `calls[anchor]` at `departure`.
pub fn leaving_at(calls: [Call], anchor: Size, departure: ServiceTime) -> List<Call>? {
  require anchor < calls.size
  claim if result is some(copied) {
    calls[anchor].times is some(was) and copied.size == calls.size and every i in 0..calls.size {
      is_moved(calls[i], copied[i], departure - was.departure, departure - was.departure)
    }
  }

  offset = departure - (try calls[anchor].times).departure
  var copied = List<Call>()
  for call in calls { copied.push(try moved(call, offset, offset)) }
  copied
}

fn moved(call: Call, arrival_by: Int, departure_by: Int) -> Call? {
  times = call.times else return call
  arrival = try ServiceTime.of(times.arrival + arrival_by)
  departure = try ServiceTime.of(times.departure + departure_by)
  Call { ..call, times: Times { arrival, departure } }
}

// The sums are exact, so a time that passes 24:00 stays on its service day.
spec fn is_moved(before: Call, after: Call, arrival_by: Int, departure_by: Int) -> Bool {
  if after != (Call { ..before, times: after.times }) { return false }
  was = before.times else return after.times is none
  after.times is some(now)
    and now.arrival == was.arrival + arrival_by
    and now.departure == was.departure + departure_by
}
