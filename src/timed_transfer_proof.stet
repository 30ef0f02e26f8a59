// Why a timed transfer is kept only if fans have as long for the change as before.
//
// That promise, in README.md's list of what's proved and among NOTES.md's rules, rests on
// `leaves_as_long`. `stays_timed` compares just two slips, and the lemma shows that this covers
// every pair of calls, given the slips that `held_timing` claims to find. Nothing calls the lemma,
// which is public so that a release proves it. Without it, the promise would be only tested.
part of timed_transfer

// One of the two trips in a change, and the stop or station where fans get off it or on it. Only
// the lemma uses this, and the program never makes one.
pub data Meeting { place: StopId, published: [Call], tonight: [Call], timing: Timing }

// If a transfer stays timed, fans have as long as they had, whichever two calls they change
// between.
pub proof fn leaves_as_long(timetable: Timetable, from: Meeting, to: Meeting) {
  require from.has_true_timing(timetable) and to.has_true_timing(timetable)
  require stays_timed(from.timing, from.place, to.timing, to.place)

  claim every i in 0..from.tonight.size {
    every j in 0..to.tonight.size {
      if calls_at(timetable, from.tonight[i], from.place)
          and calls_at(timetable, to.tonight[j], to.place) {
        if time_between(from.published, i, to.published, j) is some(had) {
          if time_between(from.tonight, i, to.tonight, j) is some(has) { has >= had }
        }
      }
    }
  }

  // If the onward trip isn't held, or isn't named, that means they arrive no later.
  claim if to.timing is :published {
    every i in 0..from.tonight.size {
      if calls_at(timetable, from.tonight[i], from.place)
          and latest_arrival(from.published, i) is some(was) {
        if latest_arrival(from.tonight, i) is some(now) { now <= was }
      }
    }
  }
}

spec fn time_between(from: [Call], exit: Size, to: [Call], door: Size) -> Int? {
  (try earliest_departure(to, door)) - (try latest_arrival(from, exit))
}

spec fn Meeting.has_true_timing(self, timetable: Timetable) -> Bool {
  @published.size == @tonight.size and match @timing {
    :published => @tonight == @published
    :held(slips) => has_slips(slips, timetable, @published, @tonight, @tonight.size)
    :added => true
  }
}

// None of the first `count` calls is worse than the slip of its stop, or that of its station.
spec fn has_slips(
  slips: Map<StopId, Slip>,
  timetable: Timetable,
  published: [Call],
  tonight: [Call],
  count: Int,
) -> Bool {
  every index: Size, place: StopId {
    if index < count and calls_at(timetable, tonight[index], place) {
      slips.get(place) is some(worst) and is_within(worst, published, tonight, index)
    }
  }
}

spec fn is_within(slip: Slip, published: [Call], tonight: [Call], index: Size) -> Bool {
  (if latest_arrival(published, index) is some(was)
      and latest_arrival(tonight, index) is some(now) {
    now - was <= slip.arrival
  })
    and (if earliest_departure(published, index) is some(was)
        and earliest_departure(tonight, index) is some(now) {
          now - was >= slip.departure
        })
}

spec fn calls_at(timetable: Timetable, call: Call, place: StopId) -> Bool {
  call.stop is some(stop) and timetable.is_at(stop, place)
}
