// Reads a patched feed back from its bytes, and checks it before anyone can save it.
import time { Date }
import ./additions { keeps_bytes, overreaching_file }
import ./calendar { Service }
import ./feed { Feed }
import ./timetable { Timetable, Trip, read_timetable }

// Only `check_patch` makes one.
pub type CheckedFeed { pub readonly feed: Feed, pub readonly timetable: Timetable }

// `before` is the timetable of `original`.
pub fn check_patch(
  original: Feed,
  before: Timetable,
  take patched: Feed,
  date: Date,
) -> CheckedFeed {
  claim identical(result.feed, old patched)
  claim read_timetable(result.feed) returns reread and identical(reread, result.timetable)
  claim every day: Date, id: Text {
    if day != date {
      running(result.timetable, id, day) == running(before, id, day)
    }
  }

  claim overreaching_file(original, before, result.feed) is none
  claim keeps_bytes(original, result.feed)

  after = read_timetable(patched) catch e { panic("the patch broke the feed: {e}") }
  if not is_same_except(before, after, date) { panic("the patch changed another date") }
  overreach = overreaching_file(original, before, patched) catch e {
    panic("the patch broke the feed: {e}")
  }

  if overreach is some(file) { panic("the patch changed more than match night in {file}") }
  CheckedFeed { feed: patched, timetable: after }
}

// What runs under this id on a service day, whatever its service is called.
spec fn running(timetable: Timetable, id: Text, day: Date) -> Trip? {
  trip = try timetable.trips.get(id)
  service = try timetable.services.get(trip.service)
  if service.runs_on(day) { Trip { ..trip, service: "" } } else { none }
}

fn is_same_except(before: Timetable, after: Timetable, date: Date) -> Bool {
  claim if result {
    every day: Date, id: Text {
      if day != date { running(after, id, day) == running(before, id, day) }
    }
  }

  before.stops == after.stops
    and before.trips.all((id, _) => is_kept(before, after, id, date))
    and after.trips.all((id, _) => before.trips.has(id) or runs_only_on(after, id, date))
}

fn is_kept(before: Timetable, after: Timetable, id: Text, date: Date) -> Bool {
  claim if result {
    every day: Date {
      if day != date { running(after, id, day) == running(before, id, day) }
    }
  }

  was = before.trips.get(id) else return false
  now = after.trips.get(id) else return false
  old_service = before.services.get(was.service) else return false
  new_service = after.services.get(now.service) else return false
  now == (Trip { ..was, service: now.service }) and old_service.is_same_except(new_service, date)
}

fn runs_only_on(timetable: Timetable, id: Text, date: Date) -> Bool {
  claim if result {
    every day: Date {
      if day != date { running(timetable, id, day) is none }
    }
  }

  trip = timetable.trips.get(id) else return false
  service = timetable.services.get(trip.service) else return false
  service.is_same_except(Service {}, date)
}
