// These tests run the real main on a simulated machine.
import server/scenarios {
  CommandResult, check_all_or_nothing, read_file, read_file_bytes, run_command, write_file,
}
import ./feed { Feed }
import ./fixtures { example_files, plan_text, riverton, small_feed }

pub const example_plan: [u8] = embed "../example/plan.json"
const example_report: [u8] = embed "../example/report.txt"

// The machine starts with this feed in feed/, and this plan in plan.json.
pub fn with_feed(feed: Feed, plan: [u8] = [], scene: fn()) {
  paths = feed.files.map((name, _) => "feed/{name}")
  var files: List<(Str, [u8])> = [("plan.json", plan)]
  for index, name in feed.files.keys() { files.push((paths[index], feed.files[name])) }
  scenarios.run(main, autostart: false, files: files, scene)
}

pub fn with_example(scene: fn()) { with_feed(riverton(), example_plan, scene) }

// A plan for `small_feed`.
pub fn small_plan(fields: Str, whistles: Str = `"full time":"21:50"`) -> Text {
  plan_text(fields, walks: `"ST":10`, whistles)
}

pub fn failure(exit_code: Int, message: Str) -> CommandResult {
  CommandResult { exit_code, stderr: "matchnight: {message}\n" }
}

test "the example's report is the same with and without --out" with scenarios {
  with_example(() => {
    expect run_command("feed plan.json {each("", "--out new")}")
      == CommandResult { stdout: example_report.utf8_lossy() }
  })
}

test "a stop that a delay cuts off is named" with scenarios {
  with_example(() => {
    write_file("late.json", example_plan.replace("M1-2230", "M1-2210").replace("22:30", "22:05"))
    report = run_command("feed late.json").stdout
    expect report.count("Cut off by the plan") == 1
    expect report.contains("Cut off by the plan: Hilltop [HILLTOP]\n")
  })
}

test "a journey with two changes is printed in full" with scenarios {
  with_example(() => {
    write_file(
      "feed/transfers.txt",
      riverton().files["transfers.txt"] + "UNIVERSITY,MILLBROOK,2,60\n".bytes,
    )
    write_file(
      "feed/stop_times.txt",
      riverton().files["stop_times.txt"]
        .replace("22:55:00,22:55:00,CENTRAL_R", "22:00:00,22:00:00,CENTRAL_R"),
    )
    expect run_command("feed plan.json").stdout.contains(
      "M1 [M1-2210] from Stadium platform 1, then 42 [42-2235] from Coach Station at 22:35, "
        + "then Airport Line [R-2255] from Millbrook at 23:11\n"
    )
  })
}

test "a whistle after the last departure reaches nothing" with scenarios {
  with_example(() => {
    write_file("late.json", example_plan.replace("22:30", "24:30"))
    expect run_command("feed late.json").stdout
      .contains("(24:30), fans can reach 0 stops (0 without the plan)\nOnly after an earlier")
  })
}

test "a date without service gets a warning" with scenarios {
  with_example(() => {
    write_file(
      "wrong.json",
      `{"date":"2072-03-16","whistles":{"full time":"21:50"},`
        + `"stadium_walk_minutes":{"GATE":5},"transfer_minutes":3}`,
    )
    result = run_command("feed wrong.json")
    expect result.exit_code == 0
    expect result.stderr == "matchnight: warning: the original feed has no service on 2072-03-16\n"
  })
}

test "a stop's name can't send commands to the terminal" with scenarios {
  with_example(() => {
    write_file("feed/stops.txt", riverton().files["stops.txt"].replace("Hilltop", "Hill\u{1b}[2J"))
    report = run_command("feed plan.json").stdout
    expect report.contains("[HILLTOP]") and not report.contains("\u{1b}")
  })
}

test "the new feed has every file, and the original is left alone" with scenarios {
  with_example(() => {
    logo: List<u8> = [0xff, 0, 1]
    write_file("feed/logo.png", logo)
    expect run_command("feed plan.json --out new").exit_code == 0
    expect read_file("new/trips.txt") is some(trips) and trips.contains("M1-2230_20270316")
    expect read_file("new/stops.txt") == read_file("feed/stops.txt")
    expect read_file_bytes("new/logo.png") == logo
    for (name, contents) in example_files { expect read_file_bytes("feed/{name}") == contents }
  })
}

test "whatever fails, the new feed is whole or absent" with scenarios {
  with_example(() => check_all_or_nothing("feed plan.json --out new"))
}

test "nothing that exists is overwritten" with scenarios {
  with_example(() => {
    expect run_command("feed plan.json --out {each("feed", "feed/new", "./feed/../feed")}")
      == failure(3, "--out has to be outside the original feed")
    expect run_command("feed plan.json --out new").exit_code == 0
    expect run_command("feed plan.json --out new")
      == failure(3, `couldn't write the new feed: "new": it already exists`)
  })
}

test "bad input is reported, and nothing is written" with scenarios {
  with_example(() => {
    expect run_command("nowhere plan.json -o new")
      == failure(2, `"nowhere": no such file or folder`)
    write_file("late.json", example_plan.replace("M1-2230", "M9"))
    expect run_command("feed late.json -o new")
      == failure(1, `in the plan, trip "M9" isn't in the feed`)
    write_file("feed/routes.txt", "route_id\nMETRO\n")
    expect run_command("feed plan.json -o new")
      == failure(1, `in the feed, trips.txt line 4: route_id "RAIL" isn't in routes.txt`)
    expect read_file("new/trips.txt") is none
  })
}

test "the report says what each new trip is, and when a vehicle would be late" with scenarios {
  with_example(() => {
    trips = riverton().files["trips.txt"].replace("trip_headsign", "block_id")
    write_file("feed/trips.txt", trips.replace("R-2350,Millbrook", "R-2350,Harbour"))
    extra = `"extra_trips":[{"like":"R-2255","departures":["24:30"]}],"delays"`
    write_file("late.json", example_plan.replace(": 15", ": 56").replace(`"delays"`, extra))
    report = run_command("feed late.json").stdout
    expect report.contains("in place of M1-2230, and too late for its vehicle's next trip\n")
    expect report.contains("25:00 Airport") and report.contains("as well as R-2255\n")
  })
}

test "transfer times that can't be read aren't passed over" with scenarios {
  with_example(() => {
    write_file("feed/transfers.txt", riverton().files["transfers.txt"].replace(",", ";"))
    expect run_command("feed plan.json")
      == failure(1, "in the feed, transfers.txt line 2: transfer_type is missing")
  })
}

test "a trip that calls at a whole station isn't passed over" with scenarios {
  with_example(() => {
    calls = riverton().files["stop_times.txt"].replace("22:30:00,STADIUM_1", "22:30:00,STADIUM")
    write_file("feed/stop_times.txt", calls)
    expect run_command("feed plan.json") == failure(
      1,
      `in the feed, stop_times.txt line 6: stop_id "STADIUM" isn't a stop or platform`,
    )
  })
}

// Delays the last metro, which reaches the harbour at 22:55. Its vehicle goes on as the last bus,
// at this time, and only transfers.txt says so. Returns the report.
fn delay_linked_metro(bus_leaves: Str, minutes: Int, date: Str = "2027-03-16") -> Text {
  calls = riverton().files["stop_times.txt"]
    .replace("24:05:00,24:05:00,COACH", "{bus_leaves}:00,,HARBOUR")
  write_file("feed/stop_times.txt", calls)
  write_file("feed/transfers.txt", "from_trip_id,to_trip_id,transfer_type\nM1-2230,42-2405,4\n")
  write_file("late.json", example_plan.replace(": 15", ": {minutes}").replace("2027-03-16", date))
  result = run_command("feed late.json --out new")
  expect result.exit_code == 0
  result.stdout
}

fn is_metro_still_linked() -> Bool {
  read_file("new/transfers.txt") is some(rules) and rules.contains("M1-2230_2027")
}

const late_vehicle = "in place of M1-2230, and too late for its vehicle's next trip\n"

test "the report says when a delay breaks a link between trips" with scenarios {
  with_example(() => {
    (minutes, is_late) = each((5, false), (6, true))
    expect delay_linked_metro("23:00", minutes).contains(late_vehicle) == is_late
    expect is_metro_still_linked() == not is_late
  })
}

test "a link to the next service day's trip can be broken too" with scenarios {
  with_example(() => {
    // The clocks go forward on 28 March, so that day's 00:05 is an hour sooner.
    (date, slack) = each(("2027-03-16", 70), ("2027-03-27", 10))
    (minutes, is_late) = each((slack, false), (slack + 1, true))
    report = delay_linked_metro("00:05", minutes, date)
    expect is_metro_still_linked() == not is_late
    expect report.contains(late_vehicle) == is_late
  })
}

pub fn expect_printed(
  report: Str,
  fields: Str,
  whistles: Str = `"full time":"21:50"`,
  args: Str = "feed plan.json --out new",
) {
  write_file("plan.json", small_plan(fields, whistles))
  expect run_command(args) == CommandResult { stdout: "{report}\n" }
}

test "an extra trip needs its original's time for a change" with scenarios {
  feed = small_feed(
    trips: "METRO,DAILY,M\nRAIL,DAILY,R1\nRAIL,DAILY,R2\n",
    calls: """
      M,22:00:00,22:00:00,ST,1
      M,22:18:00,22:18:00,C1,2
      R1,23:21:00,23:21:00,C2,1
      R1,23:51:00,23:51:00,AIR,2
      R2,23:33:00,23:33:00,C2,1
      R2,23:48:00,23:48:00,MILL,2
      """,
    transfers: "C1,C2,M,,2,900\nC1,C2,M,R1,1,\n",
  )
  fields = `"extra_trips":[{"like":"M","departures":["23:00"]}]`
  report = """
    Match night 2027-03-16, boarding until 28:00

    New trip         Route  From           To                   Note
    M_2300_20270316  Metro  23:00 Stadium  23:18 Central metro  as well as M

    After full time (21:50), fans can reach 3 stops (3 without the plan)
    Stop              Leave by  Departs  Arrives  Journey
    Airport [AIR]     21:50     22:00    23:51    Metro [M] from Stadium, then Rail [R1] from Central rail at 23:21
    Central [C]       22:50     23:00    23:18    Metro [M_2300_20270316] from Stadium
    Millbrook [MILL]  22:50     23:00    23:48    Metro [M_2300_20270316] from Stadium, then Rail [R2] from Central rail at 23:33

    After extra time (22:30), fans can reach 2 stops (0 without the plan)
    Stop              Leave by  Departs  Arrives  Journey
    Central [C]       22:50     23:00    23:18    Metro [M_2300_20270316] from Stadium
    Millbrook [MILL]  22:50     23:00    23:48    Metro [M_2300_20270316] from Stadium, then Rail [R2] from Central rail at 23:33
    Only after an earlier whistle: Airport [AIR]
    """
  with_feed(feed, () => {
    expect_printed(report, fields, whistles: `"full time":"21:50","extra time":"22:30"`)
  })
}

test "a ban between two trips holds between their extra trips" with scenarios {
  feed = small_feed(
    trips: "METRO,DAILY,M\nRAIL,DAILY,R1\nRAIL,DAILY,R2\n",
    calls: """
      M,22:00:00,22:00:00,ST,1
      M,22:18:00,22:18:00,C1,2
      R1,22:30:00,22:30:00,C2,1
      R1,23:00:00,23:00:00,AIR,2
      R2,22:30:00,22:30:00,C2,1
      R2,22:45:00,22:45:00,MILL,2
      """,
    transfers: "C1,C2,M,R1,3,\n",
  )
  fields =
    `"extra_trips":[{"like":"M","departures":["23:00"]},{"like":"R1","departures":["23:30"]},`
      + `{"like":"R2","departures":["23:30"]}]`
  report = """
    Match night 2027-03-16, boarding until 28:00

    New trip          Route  From                To                   Note
    M_2300_20270316   Metro  23:00 Stadium       23:18 Central metro  as well as M
    R1_2330_20270316  Rail   23:30 Central rail  24:00 Airport        as well as R1
    R2_2330_20270316  Rail   23:30 Central rail  23:45 Millbrook      as well as R2

    After full time (21:50), fans can reach 2 stops (2 without the plan)
    Stop              Leave by  Departs  Arrives  Journey
    Central [C]       22:50     23:00    23:18    Metro [M_2300_20270316] from Stadium
    Millbrook [MILL]  22:50     23:00    23:45    Metro [M_2300_20270316] from Stadium, then Rail [R2_2330_20270316] from Central rail at 23:30
    """
  with_feed(feed, () => { expect_printed(report, fields) })
}

test "the last vehicle of an inexact headway isn't counted on" with scenarios {
  feed = small_feed(
    trips: "BUS,DAILY,B1\nBUS,DAILY,B2\nBUS,DAILY,B3\nBUS,DAILY,B4\n",
    calls: """
      B1,22:00:00,22:00:00,ST,1
      B1,22:20:00,22:20:00,HILL,2
      B2,22:00:00,22:00:00,ST,1
      B2,22:20:00,22:20:00,MILL,2
      B3,22:00:00,22:00:00,ST,1
      B3,22:20:00,22:20:00,HAR,2
      B4,22:00:00,22:00:00,ST,1
      B4,22:20:00,22:20:00,AIR,2
      """,
    frequencies: """
      B1,22:00:00,23:01:00,1800,0
      B2,22:00:00,23:01:00,1800,1
      B3,22:00:00,23:30:00,1800,
      B4,22:40:00,22:50:00,1800,0
      """,
  )
  fields = `"delays":[]`
  report = """
    Match night 2027-03-16, boarding until 28:00

    After full time (21:50), fans can reach 4 stops (4 without the plan)
    Stop              Leave by  Departs  Arrives  Journey
    Airport [AIR]     22:30     22:40    23:30    Bus [B4] from Stadium
    Harbour [HAR]     22:50     23:00    23:50    Bus [B3] from Stadium
    Hilltop [HILL]    22:20     22:30    23:20    Bus [B1] from Stadium
    Millbrook [MILL]  22:50     23:00    23:20    Bus [B2] from Stadium
    """
  with_feed(feed, () => { expect_printed(report, fields) })
}

test "the following night's sleeper isn't held in place of tonight's" with scenarios {
  feed = small_feed(trips: "RAIL,DAILY,SLEEPER\n", calls: """
    SLEEPER,20:00:00,20:00:00,HILL,1
    SLEEPER,46:30:00,46:30:00,ST,2
    SLEEPER,47:00:00,47:00:00,AIR,3
    """)
  with_feed(feed, small_plan(`"delays":[{"trip":"SLEEPER","minutes":15,"at":"ST"}]`), () => {
    expect run_command("feed plan.json") == failure(
      1,
      `in the plan, trip "SLEEPER" leaves at 46:30, after the night ends at 28:00, `
        + "so that isn't one of match night's departures",
    )
  })
}

test "fans aren't sent to catch their own bus at a stop that it has left" with scenarios {
  feed = small_feed(trips: "BUS,DAILY,L\nRAIL,DAILY,R\n", calls: """
    L,22:30:00,22:30:00,C1,1
    L,22:30:00,22:30:00,MILL,2
    L,22:30:00,22:30:00,ST,3
    L,22:30:00,22:30:00,C2,4
    L,22:50:00,22:50:00,HAR,5
    R,22:30:00,22:30:00,C2,1
    R,23:00:00,23:00:00,AIR,2
    """)
  plan = small_plan(`"delays":[]`).replace(`"transfer_minutes":3`, `"transfer_minutes":0`)
  report = """
    Match night 2027-03-16, boarding until 28:00

    After full time (21:50), fans can reach 3 stops (3 without the plan)
    Stop           Leave by  Departs  Arrives  Journey
    Airport [AIR]  22:20     22:30    23:00    Bus [L] from Stadium, then Rail [R] from Central rail at 22:30
    Central [C]    22:20     22:30    22:30    Bus [L] from Stadium
    Harbour [HAR]  22:20     22:30    22:50    Bus [L] from Stadium
    """
  with_feed(feed, plan, () => {
    expect run_command("feed plan.json") == CommandResult { stdout: "{report}\n" }
  })
}
