// Whether a timed transfer can still be counted on. It's a promise about the published times, so
// nobody waits for a trip that the plan adds, or where a delay leaves fans less time.
import ./night { earliest_departure, latest_arrival }
import ./service_time { ServiceTime }
import ./timetable { Call, StopId, Timetable }

// How a trip stands to the published timetable. A held one has a slip for each stop that it calls
// at, and for each of their stations.
pub type Timing = published | held(Map<StopId, Slip>) | added

// How much later than published a trip is at a place. If it calls there more than once, these are
// the worst cases: the most that an arrival has moved, and the least that a departure has.
pub data Slip { arrival: Int, departure: Int }

// `exit` and `door` are the stops or stations that the timed transfer names.
pub fn stays_timed(from: Timing, exit: StopId, to: Timing, door: StopId) -> Bool {
  claim if result { from is not :added and to is not :added }

  from is not :added and to is not :added and from.slip(exit).arrival <= to.slip(door).departure
}

fn Timing.slip(self, place: StopId) -> Slip {
  if self is :held(slips) and slips.get(place) is some(slip) { return slip }
  Slip { arrival: 0, departure: 0 }
}

pub fn held_timing(timetable: Timetable, published: [Call], tonight: [Call]) -> Timing {
  require published.size == tonight.size
  claim result is :held(found) and has_slips(found, timetable, published, tonight, tonight.size)

  var slips = Map<StopId, Slip>()
  for index, call in tonight {
    invariant has_slips(slips, timetable, published, tonight, index)

    stop = call.stop else continue
    slip = slip_at(published, tonight, index)
    add_slip(edit slips, stop, slip)
    add_slip(edit slips, timetable.stops[stop].station, slip)
  }

  :held(slips)
}

fn add_slip(edit slips: Map<StopId, Slip>, place: StopId, slip: Slip) {
  slips[place] = slip.worst(slips.get(place) else slip)
}

fn Slip.worst(self, other: Slip) -> Slip {
  Slip { arrival: max(@arrival, other.arrival), departure: min(@departure, other.departure) }
}

// At a stop without times, these are the slips at the end of the stretch and at its start. The feed
// doesn't say where in between the time is gained, so the worse end counts.
fn slip_at(published: [Call], tonight: [Call], index: Size) -> Slip {
  arrival = later_by(latest_arrival, published, tonight, index)
  departure = later_by(earliest_departure, published, tonight, index)
  if tonight[index].times is not none { return Slip { arrival, departure } }
  Slip { arrival: max(arrival, departure), departure: min(arrival, departure) }
}

fn later_by(
  time_at: fn([Call], Size) -> ServiceTime?,
  published: [Call],
  tonight: [Call],
  index: Size,
) -> Int {
  (some(was), some(now)) = (time_at(published, index), time_at(tonight, index))
    else panic("a trip that can be held has times at both ends")
  now - was
}

// One of the two trips in a change, and the stop or station where fans get off it or on it.
pub data Meeting { place: StopId, published: [Call], tonight: [Call], timing: Timing }

// If a transfer stays timed, fans have as long as they had, whichever two calls they change
// between.
pub proof fn leaves_as_long(timetable: Timetable, from: Meeting, to: Meeting) {
  require from.has_true_timing(timetable) and to.has_true_timing(timetable)
  require stays_timed(from.timing, from.place, to.timing, to.place)

  claim every i in 0..from.tonight.size {
    every j in 0..to.tonight.size {
      if calls_at(timetable, from.tonight[i], from.place)
          and calls_at(timetable, to.tonight[j], to.place) {
        if time_between(from.published, i, to.published, j) is some(had) {
          if time_between(from.tonight, i, to.tonight, j) is some(has) { has >= had }
        }
      }
    }
  }

  // If the onward trip isn't held, or isn't named, that means they arrive no later.
  claim if to.timing is :published {
    every i in 0..from.tonight.size {
      if calls_at(timetable, from.tonight[i], from.place)
          and latest_arrival(from.published, i) is some(was) {
        if latest_arrival(from.tonight, i) is some(now) { now <= was }
      }
    }
  }
}

spec fn time_between(from: [Call], exit: Size, to: [Call], door: Size) -> Int? {
  (try earliest_departure(to, door)) - (try latest_arrival(from, exit))
}

spec fn Meeting.has_true_timing(self, timetable: Timetable) -> Bool {
  @published.size == @tonight.size and match @timing {
    :published => @tonight == @published
    :held(slips) => has_slips(slips, timetable, @published, @tonight, @tonight.size)
    :added => true
  }
}

// None of the first `count` calls is worse than the slip of its stop, or that of its station.
spec fn has_slips(
  slips: Map<StopId, Slip>,
  timetable: Timetable,
  published: [Call],
  tonight: [Call],
  count: Int,
) -> Bool {
  every index: Size, place: StopId {
    if index < count and calls_at(timetable, tonight[index], place) {
      slips.get(place) is some(worst) and is_within(worst, published, tonight, index)
    }
  }
}

spec fn is_within(slip: Slip, published: [Call], tonight: [Call], index: Size) -> Bool {
  (if latest_arrival(published, index) is some(was)
      and latest_arrival(tonight, index) is some(now) {
    now - was <= slip.arrival
  })
    and (if earliest_departure(published, index) is some(was)
        and earliest_departure(tonight, index) is some(now) {
          now - was >= slip.departure
        })
}

spec fn calls_at(timetable: Timetable, call: Call, place: StopId) -> Bool {
  call.stop is some(stop) and timetable.is_at(stop, place)
}
