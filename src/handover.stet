// Whether a vehicle that ends one trip on match night is in time to begin another.
import time { Date }
import zone { Zone }
import ./delays { HeldTrips }
import ./night { day_start }
import ./timetable { Call, Timetable }

// The vehicles of the held trips. `blocks` has the trips of each one's block, and none for an empty
// block_id.
pub type Fleet {
  timetable: read Timetable,
  date: Date,
  held: read HeldTrips,
  blocks: Map<Text, List<Text>>,
}

pub fn Fleet.new(timetable: Timetable, date: Date, held: HeldTrips) -> Fleet {
  var blocks = Map.of(held.keys(), id => (timetable.trips[id].block, List<Text>()))
  for id, trip in timetable.trips {
    if not trip.block.is_empty() and edit blocks.get(trip.block) is some(ids) { ids.push(id) }
  }

  Fleet { timetable, date, held, blocks }
}

// Whether holding a trip makes its vehicle miss a trip of its block, or one that it's linked to.
pub fn Fleet.misses_next_trip(self, id: Str) -> Bool {
  (trip, late) = (@timetable.trips[id], @held[id])
  misses_block = @blocks[trip.block].any(next => {
    next != id
      and @is_missed(Handover.in_block(trip.calls, @timetable.trips[next].calls, @date), late, next)
  })

  misses_block or (@timetable.links.get(id) else []).any(next => {
    handover = Handover.by_link(trip.calls, @timetable.trips[next].calls, @date, @timetable.zone)
    @is_missed(handover, late, next)
  })
}

// Only match day's own trip can be held, so the next service day's keeps its published times.
fn Fleet.is_missed(self, handover: Handover, late: [Call], next_id: Str) -> Bool {
  next = @timetable.trips[next_id]
  if not @timetable.runs_on(next, handover.day) { return false }
  held = if handover.day == @date { @held.get(next_id) } else { none }
  handover.is_broken_by(late, held else next.calls)
}

// `day` is the second trip's service day, and `day_begins` is on match day's clock. `was_in_time`
// is about the published times.
pub type Handover { day: Date, day_begins: Int, was_in_time: Bool }

// A block's trips all belong to one service day.
fn Handover.in_block(first: [Call], second: [Call], date: Date) -> Handover {
  Handover { day: date, day_begins: 0, was_in_time: can_follow(first, second, 0) }
}

// GTFS reads a link to a trip that has already left as a link to the next service day's.
pub fn Handover.by_link(first: [Call], second: [Call], date: Date, place: Zone) -> Handover {
  same_day = Handover.in_block(first, second, date)
  if same_day.was_in_time { return same_day }
  day = date.plus_days(1) else return same_day
  day_begins = day_start(place, date, day)
  Handover { day, day_begins, was_in_time: can_follow(first, second, day_begins) }
}

// Whether the vehicle was in time, but isn't with the two trips at these times.
pub fn Handover.is_broken_by(self, first: [Call], second: [Call]) -> Bool {
  @was_in_time and not can_follow(first, second, @day_begins)
}

fn can_follow(first: [Call], second: [Call], second_day_begins: Int) -> Bool {
  end = first.last()?.times else return false
  start = second.first()?.times else return false
  end.arrival <= second_day_begins + start.departure
}
