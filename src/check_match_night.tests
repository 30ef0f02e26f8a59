import ./feed { Feed }
import ./fixtures { patched, plan_with, riverton, with_replaced }
import ./timetable { Headway, read_timetable }

const delay = `{"trip":"M1-2230","at":"CENTRAL","minutes":15}`

const fields = `"delays":[`
  + delay
  + `],`
  + `"extra_trips":[{"like":"R-2255","at":"MILLBROOK","departures":["24:00","24:40"]}],`
  + `"shuttles":[{"name":" Park, \"Ride\"","departures":["23:50"],`
  + `"stops":[{"stop":"GATE","minutes":0},{"stop":"PARKWAY","minutes":17}]}]`

// Whether a patch of the example passes for the plan that `asked` gives.
fn accepts(feed: Feed, asked: Str) -> Bool {
  runs_plan(read_timetable(riverton()), read_timetable(feed), plan_with(asked))
}

fn meets(asked: Str) -> Bool { accepts(patched(riverton(), fields), asked) }

test "the patch's own changes are accepted" { expect meets(fields) }

test "a feed that runs anything else on match night is caught" {
  (file, text, replacement) = each(
    // The delayed trip runs twice, or not at all, or takes another trip off the road.
    ("calendar_dates.txt", "DAILY_except_20270316,20270316,2\n", ""),
    ("calendar_dates.txt", "match_night_20270316,20270316,1", "match_night_20270316,20270316,2"),
    ("trips.txt", "DAILY,42-2405", "DAILY_except_20270316,42-2405"),
    // A time is wrong before the hold, at it or after it, or is lost.
    ("stop_times.txt", "20270316,22:35:00,22:35:00", "20270316,22:34:00,22:34:00"),
    ("stop_times.txt", "22:42:00,22:58:00", "22:57:00,22:58:00"),
    ("stop_times.txt", "22:42:00,22:58:00", "22:42:00,22:57:00"),
    ("stop_times.txt", "23:10:00,23:10:00,HARBOUR", "23:09:00,23:10:00,HARBOUR"),
    ("stop_times.txt", "20270316,22:35:00,22:35:00", "20270316,,"),
    // A copy goes somewhere else, stops short or is on another route.
    ("stop_times.txt", "23:10:00,HARBOUR", "23:10:00,HILLTOP"),
    ("stop_times.txt", "R-2255_2440_20270316,24:54:00,24:54:00,AIRPORT,3\n", ""),
    ("trips.txt", "RAIL,match_night", "BUS,match_night"),
    // The shuttle has another stop, time or route.
    ("stop_times.txt", "PARKWAY", "AIRPORT"),
    ("stop_times.txt", "24:07:00,24:07:00", "24:07:00,24:08:00"),
    ("trips.txt", "shuttle_20270316,match_night", "BUS,match_night"),
  )
  expect not accepts(with_replaced(patched(riverton(), fields), file, text, replacement), fields)
}

test "a new trip that repeats, or takes another vehicle's block, is caught" {
  var after = read_timetable(patched(riverton(), fields))
  id = each("M1-2230_20270316", "R-2255_2400_20270316", "shuttle_2350_20270316")
  if each(true, false) {
    after.trips[id].headways.push(Headway { start: 0, end: 600, interval: 60, is_exact: true })
  } else {
    after.trips[id].block = "V"
  }

  expect not runs_plan(read_timetable(riverton()), after, plan_with(fields))
}

test "a trip can't be replaced twice" {
  before = read_timetable(riverton())
  var after = read_timetable(patched(riverton(), "\"delays\":[{delay}]"))
  after.trips["again"] = after.trips["M1-2230_20270316"]
  expect not runs_plan(before, after, plan_with("\"delays\":[{delay},{delay}]"))
}

test "a feed that was patched for another plan is caught" {
  (text, replacement) = each(
    (delay, ""),
    (`"minutes":15`, `"minutes":16`),
    (`"at":"CENTRAL"`, `"at":"MARKET"`),
    (`"at":"CENTRAL",`, ""),
    (`"at":"MILLBROOK",`, ""),
    (`"24:00","24:40"`, `"24:00"`),
    (`"24:00","24:40"`, `"24:00","24:00"`),
    (`"24:00","24:40"`, `"24:00","24:40","25:00"`),
    ("23:50", "23:51"),
    ("Park", "Walk"),
    (`"minutes":17}`, `"minutes":17},{"stop":"COACH","minutes":20}`),
  )
  expect fields.contains(text) and not meets(fields.replace(text, replacement))
}

// The metro's stretches take 5, 7 and 12 minutes.
fn making_up(minutes: Int, make_up: Int) -> Text {
  "\"delays\":[\{\"trip\":\"M1-2230\",\"minutes\":{minutes},\"make_up_minutes\":{make_up}}]"
}

test "a trip that gains too much time, or too little, is caught" {
  (minutes, make_up, text, replacement) = each(
    (15, 1, "23:07:00,23:07:00", "23:06:00,23:06:00"),  // It gains more than the plan says,
    (15, 1, "23:07:00,23:07:00", "23:08:00,23:08:00"),  // or less,
    (15, 3, "22:48:00,22:48:00", "22:47:00,22:47:00"),  // or over half of a stretch.
    (15, 1, "22:55:00,22:56:00", "22:55:00,22:55:00"),  // It cuts a stop short.
    (2, 1, "20270316,22:55:00,22:55:00", "20270316,22:54:00,22:54:00"),  // It's early.
  )
  asked = making_up(minutes, make_up)
  feed = patched(riverton(), asked)
  expect accepts(feed, asked)
  expect not accepts(with_replaced(feed, "stop_times.txt", text, replacement), asked)
}
