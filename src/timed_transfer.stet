// Whether a timed transfer can still be counted on. It's a promise about the published times, so
// nobody waits for a trip that the plan adds, or where a delay leaves fans less time.
// timed_transfer_proof.stet shows that the rest leave them as long as they had.
part timed_transfer_proof

import ./night { earliest_departure, latest_arrival }
import ./service_time { ServiceTime }
import ./timetable { Call, StopId, Timetable }

// How a trip stands to the published timetable. A held one has a slip for each stop that it calls
// at, and for each of their stations.
pub type Timing = published | held(Map<StopId, Slip>) | added

// How much later than published a trip is at a place. If it calls there more than once, these are
// the worst cases: the most that an arrival has moved, and the least that a departure has.
pub data Slip { arrival: Int, departure: Int }

// `exit` and `door` are the stops or stations that the timed transfer names.
pub fn stays_timed(from: Timing, exit: StopId, to: Timing, door: StopId) -> Bool {
  claim if result { from is not :added and to is not :added }

  from is not :added and to is not :added and from.slip(exit).arrival <= to.slip(door).departure
}

fn Timing.slip(self, place: StopId) -> Slip {
  if self is :held(slips) and slips.get(place) is some(slip) { return slip }
  Slip { arrival: 0, departure: 0 }
}

pub fn held_timing(timetable: Timetable, published: [Call], tonight: [Call]) -> Timing {
  require published.size == tonight.size
  claim result is :held(found) and has_slips(found, timetable, published, tonight, tonight.size)

  var slips = Map<StopId, Slip>()
  for index, call in tonight {
    invariant has_slips(slips, timetable, published, tonight, index)

    stop = call.stop else continue
    slip = slip_at(published, tonight, index)
    add_slip(edit slips, stop, slip)
    add_slip(edit slips, timetable.stops[stop].station, slip)
  }

  :held(slips)
}

fn add_slip(edit slips: Map<StopId, Slip>, place: StopId, slip: Slip) {
  slips[place] = slip.worst(slips.get(place) else slip)
}

fn Slip.worst(self, other: Slip) -> Slip {
  Slip { arrival: max(@arrival, other.arrival), departure: min(@departure, other.departure) }
}

// At a stop without times, these are the slips at the end of the stretch and at its start. The feed
// doesn't say where in between the time is gained, so the worse end counts.
fn slip_at(published: [Call], tonight: [Call], index: Size) -> Slip {
  arrival = later_by(latest_arrival, published, tonight, index)
  departure = later_by(earliest_departure, published, tonight, index)
  if tonight[index].times is not none { return Slip { arrival, departure } }
  Slip { arrival: max(arrival, departure), departure: min(arrival, departure) }
}

fn later_by(
  time_at: fn([Call], Size) -> ServiceTime?,
  published: [Call],
  tonight: [Call],
  index: Size,
) -> Int {
  (some(was), some(now)) = (time_at(published, index), time_at(tonight, index))
    else panic("a trip that can be held has times at both ends")
  now - was
}
