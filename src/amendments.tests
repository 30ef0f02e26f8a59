import server/scenarios { CommandResult, run_command }
import ./fixtures { plan_with, riverton, small_feed }
import ./main { failure, small_plan, with_feed }
import ./service_time
import ./timetable { read_timetable }

// Each new trip's id and departures, or else what's wrong with the plan.
fn outcome(fields: Str, files: [(Str, Str)] = []) -> Text {
  amendments = amendments_for(
    plan_with(fields),
    read_timetable(riverton(files)),
  ) catch PlanError(e) {
    return e.message
  }

  amendments.trips
    .map(trip => {
      times = trip.calls.filter_map(call => call.times)
      "{trip.id} {times.map(each => service_time.for_people(each.departure)).join(" ")}"
    })
    .join(", ")
}

fn delaying(trip: Str, at: Str, files: [(Str, Str)] = []) -> Text {
  outcome(`"delays":[{"minutes":30,"trip":"` + trip + `","at":"` + at + `"}]`, files)
}

const calls_header = "trip_id,arrival_time,departure_time,stop_id,stop_sequence\n"

test "a trip is held at its first stop, or at the stop or station that's named" {
  expect outcome(`"delays":[{"trip":"R-2350","minutes":20}]`) == "R-2350_20270316 24:10 24:25"
  expect delaying("M1-2230", each("CENTRAL", "CENTRAL_M"))
    == "M1-2230_20270316 22:30 22:35 23:13 23:25"
}

test "a loop is held the last time that it leaves the stop" {
  rows = """
    R-2350,23:00:00,,GATE,1
    R-2350,23:10:00,,GATE,2
    R-2350,23:20:00,,GATE,3
    """
  expect delaying("R-2350", "GATE", [("stop_times.txt", calls_header + rows)])
    == "R-2350_20270316 23:00 23:40 23:50"
}

test "a new id isn't one that the feed has" {
  trips = "route_id,service_id,trip_id\nBUS,DAILY,A\nBUS,DAILY,A_20270316\n"
  calls = calls_header + "A,23:00:00,,GATE,1\nA,23:10:00,,COACH,2\n"
  expect delaying("A", "GATE", [("trips.txt", trips), ("stop_times.txt", calls)])
    == "A_20270316_2 23:30 23:40"
}

test "a delay that can't be made is refused" {
  expect delaying("X", "GATE") == `trip "X" isn't in the feed`
  expect delaying("R-2350", "MOON") == `stop "MOON" isn't in the feed`
  expect delaying("R-2350", "MILLBROOK") == `trip "R-2350" doesn't leave from "MILLBROOK"`
  expect outcome(`"delays":[{"trip":"R-2350","minutes":1},{"trip":"R-2350","minutes":2}]`)
    == `trip "R-2350" is delayed twice`
  expect outcome(`"delays":[{"trip":"R-2350","minutes":59999}]`).ends_with("after 999:59")
}

test "only one timed departure of match night can be delayed" {
  holiday = ("calendar_dates.txt", "service_id,date,exception_type\nWEEKDAY,20270316,2\n")
  expect delaying("R-2350", "CENTRAL", [holiday])
    == `trip "R-2350" doesn't belong to the service day 2027-03-16`
  repeats = "trip_id,start_time,end_time,headway_secs\nR-2350,22:00:00,23:00:00,600\n"
  expect delaying("R-2350", "CENTRAL", [("frequencies.txt", repeats)]).contains("frequencies.txt")
  for (rows, problem) in [
    (
      "R-2350,22:00:00,,MARKET,0\nR-2350,,,GATE,1\nR-2350,23:00:00,,COACH,2\n",
      "has no time at stop_sequence 1",
    ),
    ("", "has fewer than two stops"),
  ] {
    expect delaying("R-2350", "GATE", [("stop_times.txt", calls_header + rows)]).ends_with(problem)
  }

  booked = "trip_id,arrival_time,stop_id,stop_sequence,start_pickup_drop_off_window\n"
    + "R-2350,23:00:00,GATE,1,\nR-2350,,COACH,2,23:00:00\n"
  expect delaying("R-2350", "GATE", [("stop_times.txt", booked)]).ends_with("runs on demand")
}

test "extra trips leave the first stop, or the one that's named, at the given times" {
  expect outcome(`"extra_trips":[{"like":"R-2350","departures":["23:55","24:30"]}]`)
    == "R-2350_2355_20270316 23:55 24:10, R-2350_2430_20270316 24:30 24:45"
  expect outcome(`"extra_trips":[{"like":"R-2255","at":"MILLBROOK","departures":["24:00"]}]`)
    == "R-2255_2400_20270316 23:44 24:00 24:14"
}

test "two vehicles can leave together" {
  expect outcome(`"extra_trips":[{"like":"R-2350","departures":["23:55","23:55"]}]`)
    == "R-2350_2355_20270316 23:55 24:10, R-2350_2355_20270316_2 23:55 24:10"
}

fn shuttle_to(stop: Str, minutes: Int, more: Str = "", files: [(Str, Str)] = []) -> Text {
  stops = `"stops":[{"stop":"GATE","minutes":0},{"stop":"MARKET","minutes":5},`
    + "\{\"stop\":\"{stop}\",\"minutes\":{minutes}}]"
  outcome(`"shuttles":[{"name":"S","departures":["23:50"],` + stops + more + "}]", files)
}

test "a shuttle's minutes count from its departure" {
  expect shuttle_to("PARKWAY", 15) == "shuttle_2350_20270316 23:50 23:55 24:05"
  expect shuttle_to("PARKWAY", 4) == `shuttle "S" needs minutes that start at 0 and never go down`
}

test "a shuttle can't call at a whole station" {
  expect shuttle_to("CENTRAL", 15)
    == `shuttle "S" can't call at "CENTRAL", which isn't a stop or platform`
}

test "a shuttle names its agency if the feed has several" {
  two = ("agency.txt", "agency_id,agency_timezone\nRT,Europe/London\nCC,Europe/London\n")
  expect shuttle_to("PARKWAY", 15, files: [two]).ends_with("since the feed has several")
  expect shuttle_to("PARKWAY", 15, `,"agency":"CC"`, [two]).starts_with("shuttle_2350")
  expect shuttle_to("PARKWAY", 15, `,"agency":"CC"`).ends_with("which isn't in the feed")
}

test "a trip in the small hours of match day isn't mistaken for that night's" {
  rows = calls_header + "R-2350,00:30:00,,GATE,1\nR-2350,00:50:00,,COACH,2\n"
  calls: (Str, Str) = ("stop_times.txt", rows)
  expect delaying("R-2350", "GATE", [calls]).contains("at 00:30, on the morning before the match")
  expect outcome(`"extra_trips":[{"like":"R-2350","departures":["24:45"]}]`, [calls])
    == "R-2350_2445_20270316 24:45 25:05"
}

test "a trip can be held as the night ends, and past that, but no later" {
  delay = `"delays":[{"trip":"R-2350","minutes":20}]`
  expect outcome(delay + `,"night_ends":"23:50"`) == "R-2350_20270316 24:10 24:25"
  expect outcome(delay + `,"night_ends":"23:49:59"`).contains("23:50, after the night ends")
}

test "the following night's sleeper isn't held in place of tonight's" with scenarios {
  feed = small_feed(trips: "RAIL,DAILY,SLEEPER\n", calls: """
    SLEEPER,20:00:00,20:00:00,HILL,1
    SLEEPER,46:30:00,46:30:00,ST,2
    SLEEPER,47:00:00,47:00:00,AIR,3
    """)
  with_feed(feed, small_plan(`"delays":[{"trip":"SLEEPER","minutes":15,"at":"ST"}]`), () => {
    expect run_command("feed plan.json") == failure(
      1,
      `in the plan, trip "SLEEPER" leaves at 46:30, after the night ends at 28:00, `
        + "so that isn't one of match night's departures",
    )
  })
}

test "an extra trip is timed from a station, and numbered if its id is taken" with scenarios {
  feed = small_feed(
    trips: "METRO,DAILY,M\nMETRO,DAILY,M2\nRAIL,DAILY,R\nRAIL,DAILY,R_2300_20270316\n",
    calls: """
      M,22:30:00,22:30:00,ST,1
      M,22:58:00,22:58:00,HAR,2
      M2,22:45:00,22:45:00,C1,1
      M2,22:55:00,22:55:00,HAR,2
      R,21:00:00,21:00:00,COACH,1
      R,21:10:00,21:10:00,C2,2
      R,21:40:00,21:40:00,AIR,3
      R_2300_20270316,09:00:00,09:00:00,C2,1
      R_2300_20270316,09:30:00,09:30:00,AIR,2
      """,
  )
  report = """
    Match night 2027-03-16, boarding until 28:00

    New trip           Route  From                 To             Note
    R_2300_20270316_2  Rail   22:50 Coach Station  23:30 Airport  as well as R

    After full time (21:50), fans can reach 2 stops (1 without the plan)
    Stop           Leave by  Departs  Arrives  Journey
    Airport [AIR]  22:40     23:00    23:30    Rail [R_2300_20270316_2] from Central rail
    Harbour [HAR]  22:20     22:30    22:58    Metro [M] from Stadium
    """
  plan = small_plan(`"extra_trips":[{"like":"R","at":"C","departures":["23:00"]}]`)
    .replace(`"ST":10`, `"ST":10,"C2":20,"C":30`)
  with_feed(feed, plan, () => {
    expect run_command("feed plan.json") == CommandResult { stdout: "{report}\n" }
  })
}
