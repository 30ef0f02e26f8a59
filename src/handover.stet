// Whether a vehicle that ends one trip on match night is in time to begin another.
import time { Date }
import zone { Zone }
import ./night { day_start }
import ./timetable { Call }

// `day` is the second trip's service day, and `day_begins` is on match day's clock. `was_in_time`
// is about the published times.
pub type Handover { pub readonly day: Date, day_begins: Int, was_in_time: Bool }

// A block's trips all belong to one service day.
pub fn Handover.in_block(first: [Call], second: [Call], date: Date) -> Handover {
  Handover { day: date, day_begins: 0, was_in_time: can_follow(first, second, 0) }
}

// GTFS reads a link to a trip that has already left as a link to the next service day's.
pub fn Handover.by_link(first: [Call], second: [Call], date: Date, place: Zone) -> Handover {
  same_day = Handover.in_block(first, second, date)
  if same_day.was_in_time { return same_day }
  day = date.plus_days(1) else return same_day
  day_begins = day_start(place, date, day)
  Handover { day, day_begins, was_in_time: can_follow(first, second, day_begins) }
}

// Whether the vehicle was in time, but isn't with the two trips at these times.
pub fn Handover.is_broken_by(self, first: [Call], second: [Call]) -> Bool {
  @was_in_time and not can_follow(first, second, @day_begins)
}

fn can_follow(first: [Call], second: [Call], second_day_begins: Int) -> Bool {
  end = first.last()?.times else return false
  start = second.first()?.times else return false
  end.arrival <= second_day_begins + start.departure
}
