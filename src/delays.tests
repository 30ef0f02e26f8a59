import server/scenarios { run_command }
import ./amendments { calls_header, delaying, outcome }
import ./fixtures { small_feed }
import ./main { failure, small_plan, with_feed }

test "a trip is held at its first stop, or at the stop or station that's named" {
  expect outcome(`"delays":[{"trip":"R-2350","minutes":20}]`) == "R-2350_20270316 24:10 24:25"
  expect delaying("M1-2230", each("CENTRAL", "CENTRAL_M"))
    == "M1-2230_20270316 22:30 22:35 23:13 23:25"
}

test "a loop is held the last time that it leaves the stop" {
  rows = """
    R-2350,23:00:00,,GATE,1
    R-2350,23:10:00,,GATE,2
    R-2350,23:20:00,,GATE,3
    """
  expect delaying("R-2350", "GATE", [("stop_times.txt", calls_header + rows)])
    == "R-2350_20270316 23:00 23:40 23:50"
}

test "a delay that can't be made is refused" {
  expect delaying("X", "GATE") == `trip "X" isn't in the feed`
  expect delaying("R-2350", "MOON") == `stop "MOON" isn't in the feed`
  expect delaying("R-2350", "MILLBROOK") == `trip "R-2350" doesn't leave from "MILLBROOK"`
  expect outcome(`"delays":[{"trip":"R-2350","minutes":1},{"trip":"R-2350","minutes":2}]`)
    == `trip "R-2350" is delayed twice`
  expect outcome(`"delays":[{"trip":"R-2350","minutes":59999}]`).ends_with("after 999:59")
}

test "only one timed departure of match night can be delayed" {
  holiday = ("calendar_dates.txt", "service_id,date,exception_type\nWEEKDAY,20270316,2\n")
  expect delaying("R-2350", "CENTRAL", [holiday])
    == `trip "R-2350" doesn't belong to the service day 2027-03-16`
  repeats = "trip_id,start_time,end_time,headway_secs\nR-2350,22:00:00,23:00:00,600\n"
  expect delaying("R-2350", "CENTRAL", [("frequencies.txt", repeats)]).contains("frequencies.txt")
  for (rows, problem) in [
    (
      "R-2350,22:00:00,,MARKET,0\nR-2350,,,GATE,1\nR-2350,23:00:00,,COACH,2\n",
      "has no time at stop_sequence 1",
    ),
    ("", "has fewer than two stops"),
  ] {
    expect delaying("R-2350", "GATE", [("stop_times.txt", calls_header + rows)]).ends_with(problem)
  }

  booked = "trip_id,arrival_time,stop_id,stop_sequence,start_pickup_drop_off_window\n"
    + "R-2350,23:00:00,GATE,1,\nR-2350,,COACH,2,23:00:00\n"
  expect delaying("R-2350", "GATE", [("stop_times.txt", booked)]).ends_with("runs on demand")
}

test "a trip in the small hours of match day isn't mistaken for that night's" {
  rows = calls_header + "R-2350,00:30:00,,GATE,1\nR-2350,00:50:00,,COACH,2\n"
  calls: (Str, Str) = ("stop_times.txt", rows)
  expect delaying("R-2350", "GATE", [calls]).contains("at 00:30, on the morning before the match")
  expect outcome(`"extra_trips":[{"like":"R-2350","departures":["24:45"]}]`, [calls])
    == "R-2350_2445_20270316 24:45 25:05"
}

test "a trip can be held as the night ends, and past that, but no later" {
  delay = `"delays":[{"trip":"R-2350","minutes":20}]`
  expect outcome(delay + `,"night_ends":"23:50"`) == "R-2350_20270316 24:10 24:25"
  expect outcome(delay + `,"night_ends":"23:49:59"`).contains("23:50, after the night ends")
}

test "the following night's sleeper isn't held in place of tonight's" with scenarios {
  feed = small_feed(trips: "RAIL,DAILY,SLEEPER\n", calls: """
    SLEEPER,20:00:00,20:00:00,HILL,1
    SLEEPER,46:30:00,46:30:00,ST,2
    SLEEPER,47:00:00,47:00:00,AIR,3
    """)
  with_feed(feed, small_plan(`"delays":[{"trip":"SLEEPER","minutes":15,"at":"ST"}]`), () => {
    expect run_command("feed plan.json") == failure(
      1,
      `in the plan, trip "SLEEPER" leaves at 46:30, after the night ends at 28:00, `
        + "so that isn't one of match night's departures",
    )
  })
}
