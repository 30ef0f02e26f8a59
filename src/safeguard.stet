// Reads a patched feed back from its bytes, and checks it before anyone can save it.
import time { Date }
import ./check_files { keeps_bytes, overreaching_file }
import ./calendar { Service }
import ./feed { Feed }
import ./check_match_night { keeps_all_but_delayed, leaves_nobody_behind, runs_plan }
import ./plan { Plan }
import ./timetable { Timetable, Trip, read_timetable }

// Only `check_patch` makes one.
pub type CheckedFeed { pub readonly feed: Feed, pub readonly timetable: Timetable }

// `before` is the timetable of `original`.
pub fn check_patch(
  original: Feed,
  before: Timetable,
  take patched: Feed,
  plan: Plan,
) -> CheckedFeed {
  claim identical(result.feed, old patched)
  claim read_timetable(result.feed) returns reread and identical(reread, result.timetable)

  // Every other date stays the same.
  claim every day: Date, id: Text {
    if day != plan.date { result.timetable.running(id, day) == before.running(id, day) }
  }

  claim overreaching_file(original, before, result.feed) is none
  claim keeps_bytes(original, result.feed)

  // Match night runs what the plan says.
  claim runs_plan(before, result.timetable, plan)
  claim keeps_all_but_delayed(before, result.timetable, plan)
  claim leaves_nobody_behind(before, result.timetable, plan.date)

  after = read_timetable(patched) catch e { panic("the patch broke the feed: {e}") }
  if not is_same_except(before, after, plan.date) { panic("the patch changed another date") }
  overreach = overreaching_file(original, before, patched) catch e {
    panic("the patch broke the feed: {e}")
  }

  if overreach is some(file) { panic("the patch changed more than match night in {file}") }
  if not runs_plan(before, after, plan) { panic("the patch doesn't run what the plan says") }
  CheckedFeed { feed: patched, timetable: after }
}

fn is_same_except(before: Timetable, after: Timetable, date: Date) -> Bool {
  claim if result {
    every day: Date, id: Text {
      if day != date { after.running(id, day) == before.running(id, day) }
    }
  }

  before.stops == after.stops
    and before.trips.all((id, _) => is_kept(before, after, id, date))
    and after.trips.all((id, _) => before.trips.has(id) or runs_only_on(after, id, date))
}

fn is_kept(before: Timetable, after: Timetable, id: Text, date: Date) -> Bool {
  claim if result {
    every day: Date {
      if day != date { after.running(id, day) == before.running(id, day) }
    }
  }

  was = before.trips.get(id) else return false
  now = after.trips.get(id) else return false
  old_service = before.services.get(was.service) else return false
  new_service = after.services.get(now.service) else return false
  now == (Trip { ..was, service: now.service }) and old_service.is_same_except(new_service, date)
}

fn runs_only_on(timetable: Timetable, id: Text, date: Date) -> Bool {
  claim if result {
    every day: Date {
      if day != date { timetable.running(id, day) is none }
    }
  }

  trip = timetable.trips.get(id) else return false
  service = timetable.services.get(trip.service) else return false
  service.is_same_except(Service {}, date)
}
