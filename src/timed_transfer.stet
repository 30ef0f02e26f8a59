// Whether a delay leaves fans less time for a change. A timed transfer is a promise about the
// published times, so it can't be counted on after such a delay.
import ./night { earliest_departure, latest_arrival }
import ./service_time { ServiceTime }
import ./timetable { Call, StopId, Timetable }

// One of the two trips in a change, and the stop or station where fans get off it or on it. It has
// no calls if the rule names no trip.
pub data Meeting { place: StopId, published: [Call], tonight: [Call] }
  where published.size == tonight.size

// If a trip calls at its place more than once, the worst case decides.
pub fn is_tighter(timetable: Timetable, from: Meeting, to: Meeting) -> Bool {
  // If it isn't tighter, fans have as long as they had, whichever two calls they change between.
  claim if not result {
    every i in 0..from.tonight.size {
      every j in 0..to.tonight.size {
        if from.calls_there(timetable, i) and to.calls_there(timetable, j) {
          if time_between(from.published, i, to.published, j) is some(had) {
            if time_between(from.tonight, i, to.tonight, j) is some(has) { has >= had }
          }
        }
      }
    }
  }

  // With no onward trip, that means they arrive no later.
  claim if not result and to.tonight.is_empty() {
    every i in 0..from.tonight.size {
      if from.calls_there(timetable, i) and latest_arrival(from.published, i) is some(was) {
        if latest_arrival(from.tonight, i) is some(now) { now <= was }
      }
    }
  }

  arrives_later_by = from.slips(timetable, latest_arrival).max() else 0
  leaves_later_by = to.slips(timetable, earliest_departure).min() else 0
  arrives_later_by > leaves_later_by
}

spec fn time_between(from: [Call], exit: Size, to: [Call], door: Size) -> Int? {
  (try earliest_departure(to, door)) - (try latest_arrival(from, exit))
}

// How much later than published a time is, at each of the trip's calls at the place.
fn Meeting.slips(
  self,
  timetable: Timetable,
  time_at: fn([Call], Size) -> ServiceTime?,
) -> List<Int> {
  claim every index in 0..@tonight.size {
    if @calls_there(timetable, index) and time_at(@published, index) is some(was) {
      if time_at(@tonight, index) is some(now) { result.has(now - was) }
    }
  }

  var slips = List<Int>()
  for index in 0..@tonight.size {
    if not @calls_there(timetable, index) { continue }
    was = time_at(@published, index) else continue
    now = time_at(@tonight, index) else continue
    slips.push(now - was)
  }

  slips
}

fn Meeting.calls_there(self, timetable: Timetable, index: Size) -> Bool {
  @tonight[index].stop is some(stop) and timetable.is_at(stop, @place)
}
