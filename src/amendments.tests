import server/scenarios { CommandResult, run_command }
import ./fixtures { plan_with, riverton, small_feed }
import ./main { small_plan, with_feed }
import ./service_time
import ./timetable { read_timetable }

// Each new trip's id and departures, or else what's wrong with the plan.
pub fn outcome(fields: Str, files: [(Str, Str)] = []) -> Text {
  amendments = amendments_for(
    plan_with(fields),
    read_timetable(riverton(files)),
  ) catch PlanError(e) {
    return e.message
  }

  amendments.trips
    .map(trip => {
      times = trip.calls.filter_map(call => call.times)
      "{trip.id} {times.map(each => service_time.for_people(each.departure)).join(" ")}"
    })
    .join(", ")
}

pub fn delaying(trip: Str, at: Str, files: [(Str, Str)] = []) -> Text {
  outcome(`"delays":[{"minutes":30,"trip":"` + trip + `","at":"` + at + `"}]`, files)
}

pub const calls_header = "trip_id,arrival_time,departure_time,stop_id,stop_sequence\n"

test "a new id isn't one that the feed has" {
  trips = "route_id,service_id,trip_id\nBUS,DAILY,A\nBUS,DAILY,A_20270316\n"
  calls = calls_header + "A,23:00:00,,GATE,1\nA,23:10:00,,COACH,2\n"
  expect delaying("A", "GATE", [("trips.txt", trips), ("stop_times.txt", calls)])
    == "A_20270316_2 23:30 23:40"
}

test "extra trips leave the first stop, or the one that's named, at the given times" {
  expect outcome(`"extra_trips":[{"like":"R-2350","departures":["23:55","24:30"]}]`)
    == "R-2350_2355_20270316 23:55 24:10, R-2350_2430_20270316 24:30 24:45"
  expect outcome(`"extra_trips":[{"like":"R-2255","at":"MILLBROOK","departures":["24:00"]}]`)
    == "R-2255_2400_20270316 23:44 24:00 24:14"
}

test "two vehicles can leave together" {
  expect outcome(`"extra_trips":[{"like":"R-2350","departures":["23:55","23:55"]}]`)
    == "R-2350_2355_20270316 23:55 24:10, R-2350_2355_20270316_2 23:55 24:10"
}

fn shuttle_to(stop: Str, minutes: Int, more: Str = "", files: [(Str, Str)] = []) -> Text {
  stops = `"stops":[{"stop":"GATE","minutes":0},{"stop":"MARKET","minutes":5},`
    + "\{\"stop\":\"{stop}\",\"minutes\":{minutes}}]"
  outcome(`"shuttles":[{"name":"S","departures":["23:50"],` + stops + more + "}]", files)
}

test "a shuttle's minutes count from its departure" {
  expect shuttle_to("PARKWAY", 15) == "shuttle_2350_20270316 23:50 23:55 24:05"
  expect shuttle_to("PARKWAY", 4) == `shuttle "S" needs minutes that start at 0 and never go down`
}

test "a shuttle can't call at a whole station" {
  expect shuttle_to("CENTRAL", 15)
    == `shuttle "S" can't call at "CENTRAL", which isn't a stop or platform`
}

test "a shuttle names its agency if the feed has several" {
  two = ("agency.txt", "agency_id,agency_timezone\nRT,Europe/London\nCC,Europe/London\n")
  expect shuttle_to("PARKWAY", 15, files: [two]).ends_with("since the feed has several")
  expect shuttle_to("PARKWAY", 15, `,"agency":"CC"`, [two]).starts_with("shuttle_2350")
  expect shuttle_to("PARKWAY", 15, `,"agency":"CC"`).ends_with("which isn't in the feed")
}

test "an extra trip is timed from a station, and numbered if its id is taken" with scenarios {
  feed = small_feed(
    trips: "METRO,DAILY,M\nMETRO,DAILY,M2\nRAIL,DAILY,R\nRAIL,DAILY,R_2300_20270316\n",
    calls: """
      M,22:30:00,22:30:00,ST,1
      M,22:58:00,22:58:00,HAR,2
      M2,22:45:00,22:45:00,C1,1
      M2,22:55:00,22:55:00,HAR,2
      R,21:00:00,21:00:00,COACH,1
      R,21:10:00,21:10:00,C2,2
      R,21:40:00,21:40:00,AIR,3
      R_2300_20270316,09:00:00,09:00:00,C2,1
      R_2300_20270316,09:30:00,09:30:00,AIR,2
      """,
  )
  report = """
    Match night 2027-03-16, boarding until 28:00

    New trip           Route  From                 To             Note
    R_2300_20270316_2  Rail   22:50 Coach Station  23:30 Airport  as well as R

    After full time (21:50), fans can reach 2 stops (1 without the plan)
    Stop           Leave by  Departs  Arrives  Journey
    Airport [AIR]  22:40     23:00    23:30    Rail [R_2300_20270316_2] from Central rail
    Harbour [HAR]  22:20     22:30    22:58    Metro [M] from Stadium
    """
  plan = small_plan(`"extra_trips":[{"like":"R","at":"C","departures":["23:00"]}]`)
    .replace(`"ST":10`, `"ST":10,"C2":20,"C":30`)
  with_feed(feed, plan, () => {
    expect run_command("feed plan.json") == CommandResult { stdout: "{report}\n" }
  })
}
