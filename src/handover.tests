import server/scenarios { read_file, run_command, write_file }
import ./feed { Feed }
import ./fixtures { new_lines, riverton }
import ./main { example_plan, with_example }

// One vehicle ends trip A at 23:10, and begins trip B at 23:20.
fn one_vehicle(service_of_b: Str) -> Feed {
  calls = """
    trip_id,arrival_time,departure_time,stop_id,stop_sequence
    A,23:00:00,,GATE,1
    A,23:10:00,,COACH,2
    B,23:20:00,,COACH,1
    B,23:30:00,,GATE,2
    """
  riverton([
    ("trips.txt", "route_id,service_id,trip_id,block_id\nBUS,DAILY,A,V\nBUS,{service_of_b},B,V\n"),
    ("stop_times.txt", calls),
    ("transfers.txt", "from_trip_id,to_trip_id,transfer_type\nA,B,4\n"),
    ("calendar_dates.txt", "service_id,date,exception_type\nWEEKDAY,20270316,2\n"),
  ])
}

test "a delayed trip stays with its vehicle unless that would be late for its next trip" {
  kept = "BUS,match_night_20270316,A_20270316,V"
  just_fits = `"delays":[{"trip":"A","minutes":10}]`
  expect new_lines(one_vehicle("DAILY"), just_fits, "trips.txt").has(kept)
  expect new_lines(one_vehicle("DAILY"), just_fits, "transfers.txt") == ["A_20270316,B,4"]

  too_late = `"delays":[{"trip":"A","minutes":11}]`
  expect new_lines(one_vehicle("DAILY"), too_late, "trips.txt").has(kept.trim_suffix("V"))
  expect new_lines(one_vehicle("DAILY"), too_late, "transfers.txt").is_empty()
  expect new_lines(one_vehicle("WEEKDAY"), too_late, "trips.txt").has(kept)

  both = `"delays":[{"trip":"A","minutes":11},{"trip":"B","minutes":1}]`
  expect new_lines(one_vehicle("DAILY"), both, "trips.txt").has(kept)
  expect new_lines(one_vehicle("DAILY"), both, "transfers.txt").has("A_20270316,B_20270316,4")
}

// Delays the last metro, which reaches the harbour at 22:55. Its vehicle goes on as the last bus,
// at this time, and only transfers.txt says so. Returns the report.
fn delay_linked_metro(bus_leaves: Str, minutes: Int, date: Str = "2027-03-16") -> Text {
  calls = riverton().files["stop_times.txt"]
    .replace("24:05:00,24:05:00,COACH", "{bus_leaves}:00,,HARBOUR")
  write_file("feed/stop_times.txt", calls)
  write_file("feed/transfers.txt", "from_trip_id,to_trip_id,transfer_type\nM1-2230,42-2405,4\n")
  write_file("late.json", example_plan.replace(": 15", ": {minutes}").replace("2027-03-16", date))
  result = run_command("feed late.json --out new")
  expect result.exit_code == 0
  result.stdout
}

fn is_metro_still_linked() -> Bool {
  read_file("new/transfers.txt") is some(rules) and rules.contains("M1-2230_2027")
}

const late_vehicle = "in place of M1-2230, and too late for its vehicle's next trip\n"

test "the report says when a delay breaks a link between trips" with scenarios {
  with_example(() => {
    (minutes, is_late) = each((5, false), (6, true))
    expect delay_linked_metro("23:00", minutes).contains(late_vehicle) == is_late
    expect is_metro_still_linked() == not is_late
  })
}

test "a link to the next service day's trip can be broken too" with scenarios {
  with_example(() => {
    // The clocks go forward on 28 March, so that day's 00:05 is an hour sooner.
    (date, slack) = each(("2027-03-16", 70), ("2027-03-27", 10))
    (minutes, is_late) = each((slack, false), (slack + 1, true))
    report = delay_linked_metro("00:05", minutes, date)
    expect is_metro_still_linked() == not is_late
    expect report.contains(late_vehicle) == is_late
  })
}
