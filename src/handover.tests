import server/scenarios { read_file, run_command, write_file }
import ./feed { Feed }
import ./fixtures { new_lines, riverton, small_feed }
import ./main { example_plan, expect_printed, expect_printed_next_night, with_example, with_feed }

// One vehicle ends trip A at 23:10, and begins trip B at 23:20.
fn one_vehicle(service_of_b: Str) -> Feed {
  calls = """
    trip_id,arrival_time,departure_time,stop_id,stop_sequence
    A,23:00:00,,GATE,1
    A,23:10:00,,COACH,2
    B,23:20:00,,COACH,1
    B,23:30:00,,GATE,2
    """
  riverton([
    ("trips.txt", "route_id,service_id,trip_id,block_id\nBUS,DAILY,A,V\nBUS,{service_of_b},B,V\n"),
    ("stop_times.txt", calls),
    ("transfers.txt", "from_trip_id,to_trip_id,transfer_type\nA,B,4\n"),
    ("calendar_dates.txt", "service_id,date,exception_type\nWEEKDAY,20270316,2\n"),
  ])
}

test "a delayed trip stays with its vehicle unless that would be late for its next trip" {
  kept = "BUS,match_night_20270316,A_20270316,V"
  just_fits = `"delays":[{"trip":"A","minutes":10}]`
  expect new_lines(one_vehicle("DAILY"), just_fits, "trips.txt").has(kept)
  expect new_lines(one_vehicle("DAILY"), just_fits, "transfers.txt") == ["A_20270316,B,4"]

  too_late = `"delays":[{"trip":"A","minutes":11}]`
  expect new_lines(one_vehicle("DAILY"), too_late, "trips.txt").has(kept.trim_suffix("V"))
  expect new_lines(one_vehicle("DAILY"), too_late, "transfers.txt").is_empty()
  expect new_lines(one_vehicle("WEEKDAY"), too_late, "trips.txt").has(kept)

  both = `"delays":[{"trip":"A","minutes":11},{"trip":"B","minutes":1}]`
  expect new_lines(one_vehicle("DAILY"), both, "trips.txt").has(kept)
  expect new_lines(one_vehicle("DAILY"), both, "transfers.txt").has("A_20270316,B_20270316,4")
}

// Delays the last metro, which reaches the harbour at 22:55. Its vehicle goes on as the last bus,
// at this time, and only transfers.txt says so. Returns the report.
fn delay_linked_metro(bus_leaves: Str, minutes: Int, date: Str = "2027-03-16") -> Text {
  calls = riverton().files["stop_times.txt"]
    .replace("24:05:00,24:05:00,COACH", "{bus_leaves}:00,,HARBOUR")
  write_file("feed/stop_times.txt", calls)
  write_file("feed/transfers.txt", "from_trip_id,to_trip_id,transfer_type\nM1-2230,42-2405,4\n")
  write_file("late.json", example_plan.replace(": 15", ": {minutes}").replace("2027-03-16", date))
  result = run_command("feed late.json --out new")
  expect result.exit_code == 0
  result.stdout
}

fn is_metro_still_linked() -> Bool {
  read_file("new/transfers.txt") is some(rules) and rules.contains("M1-2230_2027")
}

const late_vehicle = "in place of M1-2230, and too late for its vehicle's next trip\n"

test "the report says when a delay breaks a link between trips" with scenarios {
  with_example(() => {
    (minutes, is_late) = each((5, false), (6, true))
    expect delay_linked_metro("23:00", minutes).contains(late_vehicle) == is_late
    expect is_metro_still_linked() == not is_late
  })
}

test "a link to the next service day's trip can be broken too" with scenarios {
  with_example(() => {
    // The clocks go forward on 28 March, so that day's 00:05 is an hour sooner.
    (date, slack) = each(("2027-03-16", 70), ("2027-03-27", 10))
    (minutes, is_late) = each((slack, false), (slack + 1, true))
    report = delay_linked_metro("00:05", minutes, date)
    expect is_metro_still_linked() == not is_late
    expect report.contains(late_vehicle) == is_late
  })
}

test "fans stay on board only of a vehicle that is still in time" with scenarios {
  var feed = small_feed(
    trips: "METRO,DAILY,M\nMETRO,DAILY,M2\nBUS,DAILY,B\nBUS,DAILY,B2\n",
    calls: """
      M,22:30:00,22:30:00,ST,1
      M,22:48:00,22:48:00,C1,2
      M2,22:52:00,22:52:00,C1,1
      M2,23:05:00,23:05:00,HAR,2
      B,22:30:00,22:30:00,ST,1
      B,22:45:00,22:45:00,COACH,2
      B2,22:50:00,22:50:00,COACH,1
      B2,23:10:00,23:10:00,HILL,2
      """,
    transfers: "C1,C1,,,2,360\nCOACH,COACH,,,3,\n,,M,M2,4,\n,,B,B2,4,\n",
  )
  feed.files["trips.txt"] = copy """
    route_id,service_id,trip_id,block_id
    METRO,DAILY,M,m
    METRO,DAILY,M2,m
    BUS,DAILY,B,b
    BUS,DAILY,B2,b
    """.bytes
  report = """
    Match night 2027-03-16, boarding until 28:00

    New trip    Route  From           To                   Note
    M_20270316  Metro  22:35 Stadium  22:53 Central metro  in place of M, and too late for its vehicle's next trip
    B_20270316  Bus    22:35 Stadium  22:50 Coach Station  in place of B

    After full time (21:50), fans can reach 3 stops (4 without the plan)
    Stop                   Leave by  Departs  Arrives  Journey
    Central [C]            22:25     22:35    22:53    Metro [M_20270316] from Stadium
    Coach Station [COACH]  22:25     22:35    22:50    Bus [B_20270316] from Stadium
    Hilltop [HILL]         22:25     22:35    23:10    Bus [B_20270316] from Stadium, then Bus [B2] from Coach Station at 22:50
    Cut off by the plan: Harbour [HAR]
    """
  next_night = """
    Match night 2027-03-17, boarding until 28:00

    After full time (21:50), fans can reach 4 stops (4 without the plan)
    Stop                   Leave by  Departs  Arrives  Journey
    Central [C]            22:20     22:30    22:48    Metro [M] from Stadium
    Coach Station [COACH]  22:20     22:30    22:45    Bus [B] from Stadium
    Harbour [HAR]          22:20     22:30    23:05    Metro [M] from Stadium, then Metro [M2] from Central metro at 22:52
    Hilltop [HILL]         22:20     22:30    23:10    Bus [B] from Stadium, then Bus [B2] from Coach Station at 22:50
    """
  with_feed(feed, () => {
    expect_printed(report, `"delays":[{"trip":"M","minutes":5},{"trip":"B","minutes":5}]`)
    expect_printed_next_night(next_night)
  })
}
