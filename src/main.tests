// These tests run the real main on a simulated machine.
import server/scenarios {
  CommandResult, check_all_or_nothing, read_file, read_file_bytes, run_command, write_file,
}
import ./feed { Feed }
import ./fixtures {
  example_files, plain_stops, plan_text, riverton, small_feed, small_stops, small_stops_and,
}

const example_plan: [u8] = embed "../example/plan.json"
const example_report: [u8] = embed "../example/report.txt"

// The machine starts with this feed in feed/, and this plan in plan.json.
pub fn with_feed(feed: Feed, plan: [u8] = [], scene: fn()) {
  paths = feed.files.map((name, _) => "feed/{name}")
  var files: List<(Str, [u8])> = [("plan.json", plan)]
  for index, name in feed.files.keys() { files.push((paths[index], feed.files[name])) }
  scenarios.run(main, autostart: false, files: files, scene)
}

fn with_example(scene: fn()) { with_feed(riverton(), example_plan, scene) }

// A plan for `small_feed`.
pub fn small_plan(fields: Str, whistles: Str = `"full time":"21:50"`) -> Text {
  plan_text(fields, walks: `"ST":10`, whistles)
}

fn failure(exit_code: Int, message: Str) -> CommandResult {
  CommandResult { exit_code, stderr: "matchnight: {message}\n" }
}

test "the example's report is the same with and without --out" with scenarios {
  with_example(() => {
    expect run_command("feed plan.json {each("", "--out new")}")
      == CommandResult { stdout: example_report.utf8_lossy() }
  })
}

test "a stop that a delay cuts off is named" with scenarios {
  with_example(() => {
    write_file("late.json", example_plan.replace("M1-2230", "M1-2210").replace("22:30", "22:05"))
    report = run_command("feed late.json").stdout
    expect report.count("Cut off by the plan") == 1
    expect report.contains("Cut off by the plan: Hilltop [HILLTOP]\n")
  })
}

test "a journey with two changes is printed in full" with scenarios {
  with_example(() => {
    write_file(
      "feed/transfers.txt",
      riverton().files["transfers.txt"] + "UNIVERSITY,MILLBROOK,2,60\n".bytes,
    )
    write_file(
      "feed/stop_times.txt",
      riverton().files["stop_times.txt"]
        .replace("22:55:00,22:55:00,CENTRAL_R", "22:00:00,22:00:00,CENTRAL_R"),
    )
    expect run_command("feed plan.json").stdout.contains(
      "M1 [M1-2210] from Stadium platform 1, then 42 [42-2235] from Coach Station at 22:35, "
        + "then Airport Line [R-2255] from Millbrook at 23:11\n"
    )
  })
}

test "a whistle after the last departure reaches nothing" with scenarios {
  with_example(() => {
    write_file("late.json", example_plan.replace("22:30", "24:30"))
    expect run_command("feed late.json").stdout
      .contains("(24:30), fans can reach 0 stops (0 without the plan)\nOnly after an earlier")
  })
}

test "a date without service gets a warning" with scenarios {
  with_example(() => {
    write_file(
      "wrong.json",
      `{"date":"2072-03-16","whistles":{"full time":"21:50"},`
        + `"stadium_walk_minutes":{"GATE":5},"transfer_minutes":3}`,
    )
    result = run_command("feed wrong.json")
    expect result.exit_code == 0
    expect result.stderr == "matchnight: warning: the original feed has no service on 2072-03-16\n"
  })
}

test "a stop's name can't send commands to the terminal" with scenarios {
  with_example(() => {
    write_file("feed/stops.txt", riverton().files["stops.txt"].replace("Hilltop", "Hill\u{1b}[2J"))
    report = run_command("feed plan.json").stdout
    expect report.contains("[HILLTOP]") and not report.contains("\u{1b}")
  })
}

test "the new feed has every file, and the original is left alone" with scenarios {
  with_example(() => {
    logo: List<u8> = [0xff, 0, 1]
    write_file("feed/logo.png", logo)
    expect run_command("feed plan.json --out new").exit_code == 0
    expect read_file("new/trips.txt") is some(trips) and trips.contains("M1-2230_20270316")
    expect read_file("new/stops.txt") == read_file("feed/stops.txt")
    expect read_file_bytes("new/logo.png") == logo
    for (name, contents) in example_files { expect read_file_bytes("feed/{name}") == contents }
  })
}

test "whatever fails, the new feed is whole or absent" with scenarios {
  with_example(() => check_all_or_nothing("feed plan.json --out new"))
}

test "nothing that exists is overwritten" with scenarios {
  with_example(() => {
    expect run_command("feed plan.json --out {each("feed", "feed/new", "./feed/../feed")}")
      == failure(3, "--out has to be outside the original feed")
    expect run_command("feed plan.json --out new").exit_code == 0
    expect run_command("feed plan.json --out new")
      == failure(3, `couldn't write the new feed: "new": it already exists`)
  })
}

test "bad input is reported, and nothing is written" with scenarios {
  with_example(() => {
    expect run_command("nowhere plan.json -o new")
      == failure(2, `"nowhere": no such file or folder`)
    write_file("late.json", example_plan.replace("M1-2230", "M9"))
    expect run_command("feed late.json -o new")
      == failure(1, `in the plan, trip "M9" isn't in the feed`)
    write_file("feed/routes.txt", "route_id\nMETRO\n")
    expect run_command("feed plan.json -o new")
      == failure(1, `in the feed, trips.txt line 4: route_id "RAIL" isn't in routes.txt`)
    expect read_file("new/trips.txt") is none
  })
}

test "the report says what each new trip is, and when a vehicle would be late" with scenarios {
  with_example(() => {
    trips = riverton().files["trips.txt"].replace("trip_headsign", "block_id")
    write_file("feed/trips.txt", trips.replace("R-2350,Millbrook", "R-2350,Harbour"))
    extra = `"extra_trips":[{"like":"R-2255","departures":["24:30"]}],"delays"`
    write_file("late.json", example_plan.replace(": 15", ": 56").replace(`"delays"`, extra))
    report = run_command("feed late.json").stdout
    expect report.contains("in place of M1-2230, and too late for its vehicle's next trip\n")
    expect report.contains("25:00 Airport") and report.contains("as well as R-2255\n")
  })
}

test "transfer times that can't be read aren't passed over" with scenarios {
  with_example(() => {
    write_file("feed/transfers.txt", riverton().files["transfers.txt"].replace(",", ";"))
    expect run_command("feed plan.json")
      == failure(1, "in the feed, transfers.txt line 2: transfer_type is missing")
  })
}

test "a trip that calls at a whole station isn't passed over" with scenarios {
  with_example(() => {
    calls = riverton().files["stop_times.txt"].replace("22:30:00,STADIUM_1", "22:30:00,STADIUM")
    write_file("feed/stop_times.txt", calls)
    expect run_command("feed plan.json") == failure(
      1,
      `in the feed, stop_times.txt line 6: stop_id "STADIUM" isn't a stop or platform`,
    )
  })
}

// Delays the last metro, which reaches the harbour at 22:55. Its vehicle goes on as the last bus,
// at this time, and only transfers.txt says so. Returns the report.
fn delay_linked_metro(bus_leaves: Str, minutes: Int, date: Str = "2027-03-16") -> Text {
  calls = riverton().files["stop_times.txt"]
    .replace("24:05:00,24:05:00,COACH", "{bus_leaves}:00,,HARBOUR")
  write_file("feed/stop_times.txt", calls)
  write_file("feed/transfers.txt", "from_trip_id,to_trip_id,transfer_type\nM1-2230,42-2405,4\n")
  write_file("late.json", example_plan.replace(": 15", ": {minutes}").replace("2027-03-16", date))
  result = run_command("feed late.json --out new")
  expect result.exit_code == 0
  result.stdout
}

fn is_metro_still_linked() -> Bool {
  read_file("new/transfers.txt") is some(rules) and rules.contains("M1-2230_2027")
}

const late_vehicle = "in place of M1-2230, and too late for its vehicle's next trip\n"

test "the report says when a delay breaks a link between trips" with scenarios {
  with_example(() => {
    (minutes, is_late) = each((5, false), (6, true))
    expect delay_linked_metro("23:00", minutes).contains(late_vehicle) == is_late
    expect is_metro_still_linked() == not is_late
  })
}

test "a link to the next service day's trip can be broken too" with scenarios {
  with_example(() => {
    // The clocks go forward on 28 March, so that day's 00:05 is an hour sooner.
    (date, slack) = each(("2027-03-16", 70), ("2027-03-27", 10))
    (minutes, is_late) = each((slack, false), (slack + 1, true))
    report = delay_linked_metro("00:05", minutes, date)
    expect is_metro_still_linked() == not is_late
    expect report.contains(late_vehicle) == is_late
  })
}

pub fn expect_printed(
  report: Str,
  fields: Str,
  whistles: Str = `"full time":"21:50"`,
  args: Str = "feed plan.json --out new",
) {
  write_file("plan.json", small_plan(fields, whistles))
  expect run_command(args) == CommandResult { stdout: "{report}\n" }
}

test "an extra trip needs its original's time for a change" with scenarios {
  feed = small_feed(
    trips: "METRO,DAILY,M\nRAIL,DAILY,R1\nRAIL,DAILY,R2\n",
    calls: """
      M,22:00:00,22:00:00,ST,1
      M,22:18:00,22:18:00,C1,2
      R1,23:21:00,23:21:00,C2,1
      R1,23:51:00,23:51:00,AIR,2
      R2,23:33:00,23:33:00,C2,1
      R2,23:48:00,23:48:00,MILL,2
      """,
    transfers: "C1,C2,M,,2,900\nC1,C2,M,R1,1,\n",
  )
  fields = `"extra_trips":[{"like":"M","departures":["23:00"]}]`
  report = """
    Match night 2027-03-16, boarding until 28:00

    New trip         Route  From           To                   Note
    M_2300_20270316  Metro  23:00 Stadium  23:18 Central metro  as well as M

    After full time (21:50), fans can reach 3 stops (3 without the plan)
    Stop              Leave by  Departs  Arrives  Journey
    Airport [AIR]     21:50     22:00    23:51    Metro [M] from Stadium, then Rail [R1] from Central rail at 23:21
    Central [C]       22:50     23:00    23:18    Metro [M_2300_20270316] from Stadium
    Millbrook [MILL]  22:50     23:00    23:48    Metro [M_2300_20270316] from Stadium, then Rail [R2] from Central rail at 23:33

    After extra time (22:30), fans can reach 2 stops (0 without the plan)
    Stop              Leave by  Departs  Arrives  Journey
    Central [C]       22:50     23:00    23:18    Metro [M_2300_20270316] from Stadium
    Millbrook [MILL]  22:50     23:00    23:48    Metro [M_2300_20270316] from Stadium, then Rail [R2] from Central rail at 23:33
    Only after an earlier whistle: Airport [AIR]
    """
  with_feed(feed, () => {
    expect_printed(report, fields, whistles: `"full time":"21:50","extra time":"22:30"`)
  })
}

test "a ban between two trips holds between their extra trips" with scenarios {
  feed = small_feed(
    trips: "METRO,DAILY,M\nRAIL,DAILY,R1\nRAIL,DAILY,R2\n",
    calls: """
      M,22:00:00,22:00:00,ST,1
      M,22:18:00,22:18:00,C1,2
      R1,22:30:00,22:30:00,C2,1
      R1,23:00:00,23:00:00,AIR,2
      R2,22:30:00,22:30:00,C2,1
      R2,22:45:00,22:45:00,MILL,2
      """,
    transfers: "C1,C2,M,R1,3,\n",
  )
  fields =
    `"extra_trips":[{"like":"M","departures":["23:00"]},{"like":"R1","departures":["23:30"]},`
      + `{"like":"R2","departures":["23:30"]}]`
  report = """
    Match night 2027-03-16, boarding until 28:00

    New trip          Route  From                To                   Note
    M_2300_20270316   Metro  23:00 Stadium       23:18 Central metro  as well as M
    R1_2330_20270316  Rail   23:30 Central rail  24:00 Airport        as well as R1
    R2_2330_20270316  Rail   23:30 Central rail  23:45 Millbrook      as well as R2

    After full time (21:50), fans can reach 2 stops (2 without the plan)
    Stop              Leave by  Departs  Arrives  Journey
    Central [C]       22:50     23:00    23:18    Metro [M_2300_20270316] from Stadium
    Millbrook [MILL]  22:50     23:00    23:45    Metro [M_2300_20270316] from Stadium, then Rail [R2_2330_20270316] from Central rail at 23:30
    """
  with_feed(feed, () => { expect_printed(report, fields) })
}

test "the last vehicle of an inexact headway isn't counted on" with scenarios {
  feed = small_feed(
    trips: "BUS,DAILY,B1\nBUS,DAILY,B2\nBUS,DAILY,B3\nBUS,DAILY,B4\n",
    calls: """
      B1,22:00:00,22:00:00,ST,1
      B1,22:20:00,22:20:00,HILL,2
      B2,22:00:00,22:00:00,ST,1
      B2,22:20:00,22:20:00,MILL,2
      B3,22:00:00,22:00:00,ST,1
      B3,22:20:00,22:20:00,HAR,2
      B4,22:00:00,22:00:00,ST,1
      B4,22:20:00,22:20:00,AIR,2
      """,
    frequencies: """
      B1,22:00:00,23:01:00,1800,0
      B2,22:00:00,23:01:00,1800,1
      B3,22:00:00,23:30:00,1800,
      B4,22:40:00,22:50:00,1800,0
      """,
  )
  fields = `"delays":[]`
  report = """
    Match night 2027-03-16, boarding until 28:00

    After full time (21:50), fans can reach 4 stops (4 without the plan)
    Stop              Leave by  Departs  Arrives  Journey
    Airport [AIR]     22:30     22:40    23:30    Bus [B4] from Stadium
    Harbour [HAR]     22:50     23:00    23:50    Bus [B3] from Stadium
    Hilltop [HILL]    22:20     22:30    23:20    Bus [B1] from Stadium
    Millbrook [MILL]  22:50     23:00    23:20    Bus [B2] from Stadium
    """
  with_feed(feed, () => { expect_printed(report, fields) })
}

test "a change on foot takes the walk's time and the plan's" with scenarios {
  feed = small_feed(trips: "METRO,DAILY,M\nBUS,DAILY,B1\nBUS,DAILY,B2\n", calls: """
    M,22:30:00,22:30:00,ST,1
    M,22:48:00,22:48:00,C1,2
    B1,22:55:00,22:55:00,COACH,1
    B1,23:20:00,23:20:00,HILL,2
    B2,22:54:00,22:54:00,COACH,1
    B2,23:15:00,23:15:00,MILL,2
    """)
  fields = `"walking":{"metres_per_minute":80,"change_metres":400}`
  report = """
    Match night 2027-03-16, boarding until 28:00

    After full time (21:50), fans can reach 2 stops (2 without the plan)
    Stop            Leave by  Departs  Arrives  Journey
    Central [C]     22:20     22:30    22:48    Metro [M] from Stadium
    Hilltop [HILL]  22:20     22:30    23:20    Metro [M] from Stadium, then walk 259 m from Central, then Bus [B1] from Coach Station at 22:55
    """
  with_feed(feed, () => { expect_printed(report, fields) })
}

test "fans walk no further than the limit, and never on through a third station" with scenarios {
  feed = small_feed(
    trips: "METRO,DAILY,M\nBUS,DAILY,B1\nBUS,DAILY,B2\nBUS,DAILY,B3\n",
    calls: """
      M,22:30:00,22:30:00,ST,1
      M,22:48:00,22:48:00,C1,2
      B1,23:30:00,23:30:00,COACH,1
      B1,23:55:00,23:55:00,HILL,2
      B2,23:30:00,23:30:00,BANK,1
      B2,23:50:00,23:50:00,MILL,2
      B3,23:30:00,23:30:00,YARD,1
      B3,24:10:00,24:10:00,AIR,2
      """,
    stops: small_stops_and(["BANK", "YARD"]),
  )
  fields = `"walking":{"metres_per_minute":80,"change_metres":259}`
  report = """
    Match night 2027-03-16, boarding until 28:00

    After full time (21:50), fans can reach 2 stops (2 without the plan)
    Stop            Leave by  Departs  Arrives  Journey
    Central [C]     22:20     22:30    22:48    Metro [M] from Stadium
    Hilltop [HILL]  22:20     22:30    23:55    Metro [M] from Stadium, then walk 259 m from Central, then Bus [B1] from Coach Station at 23:30
    """
  with_feed(feed, () => { expect_printed(report, fields) })
}

test "a station's coordinates are needed only for walking" with scenarios {
  feed = small_feed(
    trips: "METRO,DAILY,M\nBUS,DAILY,B1\n",
    calls: """
      M,22:30:00,22:30:00,ST,1
      M,22:48:00,22:48:00,C1,2
      B1,22:55:00,22:55:00,COACH,1
      B1,23:20:00,23:20:00,HILL,2
      """,
    stops: small_stops.replace("Hilltop,53.440", "Hilltop,"),
  )
  fields = `"walking":{"metres_per_minute":80,"change_metres":400}`
  report = """
    Match night 2027-03-16, boarding until 28:00

    After full time (21:50), fans can reach 1 stop (1 without the plan)
    Stop         Leave by  Departs  Arrives  Journey
    Central [C]  22:20     22:30    22:48    Metro [M] from Stadium
    """
  with_feed(feed, small_plan(fields), () => {
    expect run_command("feed plan.json --out new") == failure(
      1,
      `in the feed, stops.txt line 10: stop "HILL" needs a stop_lat from -90 to 90 for walking, `
        + `but has ""`,
    )
    expect_printed(report, `"delays":[]`)
  })
}

test "without transfers.txt, the example reaches the buses on foot" with scenarios {
  with_example(() => {
    write_file("feed/transfers.txt", "")
    expect not run_command("feed plan.json").stdout.contains("[UNIVERSITY]")

    walking = `"walking":{"metres_per_minute":80,"change_metres":400},"delays"`
    write_file("walking.json", example_plan.replace(`"delays"`, walking))
    report = run_command("feed walking.json").stdout
    expect report.contains("[UNIVERSITY]") and report.contains("[HILLTOP]")
  })
}

test "a rule decides a change, and takes the walk's time if it gives none" with scenarios {
  feed = small_feed(
    trips: "METRO,DAILY,M\nBUS,DAILY,B1\nBUS,DAILY,B2\nBUS,DAILY,B3\nBUS,DAILY,B4\nBUS,DAILY,B5\n",
    calls: """
      M,22:30:00,22:30:00,ST,1
      M,22:48:00,22:48:00,C1,2
      B1,23:30:00,23:30:00,COACH,1
      B1,23:55:00,23:55:00,HILL,2
      B2,22:50:00,22:50:00,COACH,1
      B2,23:10:00,23:10:00,MILL,2
      B3,23:00:00,23:00:00,QUAY,1
      B3,23:20:00,23:20:00,HAR,2
      B4,23:02:00,23:02:00,FAR,1
      B4,23:30:00,23:30:00,AIR,2
      B5,23:03:00,23:03:00,FAR,1
      B5,23:40:00,23:40:00,AIR,2
      """,
    transfers: "C,COACH,,,3,\nC,COACH,,B2,2,120\nC,QUAY,,,2,900\nC,FAR,,,0,\n",
    stops: small_stops_and(["QUAY", "FAR"]),
  )
  fields = `"walking":{"metres_per_minute":80,"change_metres":400}`
  report = """
    Match night 2027-03-16, boarding until 28:00

    After full time (21:50), fans can reach 3 stops (3 without the plan)
    Stop              Leave by  Departs  Arrives  Journey
    Airport [AIR]     22:20     22:30    23:40    Metro [M] from Stadium, then Bus [B5] from Far Cross at 23:03
    Central [C]       22:20     22:30    22:48    Metro [M] from Stadium
    Millbrook [MILL]  22:20     22:30    23:10    Metro [M] from Stadium, then Bus [B2] from Coach Station at 22:50
    """
  with_feed(feed, () => { expect_printed(report, fields) })
}

test "a journey may end with one walk, and a vehicle wins a tie" with scenarios {
  feed = small_feed(
    trips: "METRO,DAILY,M\nBUS,DAILY,B1\n",
    calls: """
      M,22:30:00,22:30:00,ST,1
      M,22:48:00,22:48:00,C1,2
      M,22:51:00,22:51:00,QUAY,3
      B1,22:10:00,22:10:00,ST,1
      B1,22:35:00,22:35:00,TOP,2
      """,
    transfers: "C,COACH,,,3,\n",
    stops: small_stops_and(["GATE", "CE", "QUAY", "YARD", "TOP"]),
  )
  fields = `"shuttles":[{"name":"Late Bus",`
    + `"stops":[{"stop":"ST","minutes":0},{"stop":"HILL","minutes":25}],`
    + `"departures":["23:00"]}],`
    + `"walking":{"metres_per_minute":80,"change_metres":100,"last_metres":300}`
  report = """
    Match night 2027-03-16, boarding until 28:00

    New trip               Route     From           To             Note
    shuttle_2300_20270316  Late Bus  23:00 Stadium  23:25 Hilltop  shuttle

    After full time (21:50), fans can reach 5 stops (5 without the plan)
    Stop                   Leave by  Departs  Arrives  Journey
    Central [C]            22:20     22:30    22:48    Metro [M] from Stadium
    Coach Station [COACH]  22:20     22:30    22:52    Metro [M] from Stadium, then walk 259 m from Central
    Hilltop [HILL]         22:50     23:00    23:25    Late Bus [shuttle_2300_20270316] from Stadium
    Hilltop Church [TOP]   22:50     23:00    23:27    Late Bus [shuttle_2300_20270316] from Stadium, then walk 111 m from Hilltop
    Quay [QUAY]            22:20     22:30    22:51    Metro [M] from Stadium

    After extra time (22:30), fans can reach 2 stops (0 without the plan)
    Stop                  Leave by  Departs  Arrives  Journey
    Hilltop [HILL]        22:50     23:00    23:25    Late Bus [shuttle_2300_20270316] from Stadium
    Hilltop Church [TOP]  22:50     23:00    23:27    Late Bus [shuttle_2300_20270316] from Stadium, then walk 111 m from Hilltop
    Only after an earlier whistle: Central [C]
    Only after an earlier whistle: Coach Station [COACH]
    Only after an earlier whistle: Quay [QUAY]
    """
  with_feed(feed, () => {
    expect_printed(report, fields, whistles: `"full time":"21:50","extra time":"22:30"`)
  })
}

test "never_between forbids both kinds of walk, but not a rule's change" with scenarios {
  feed = small_feed(
    trips: "METRO,DAILY,M\nBUS,DAILY,B1\nBUS,DAILY,B2\n",
    calls: """
      M,22:30:00,22:30:00,ST,1
      M,22:48:00,22:48:00,C1,2
      B1,23:00:00,23:00:00,COACH,1
      B1,23:25:00,23:25:00,HILL,2
      B2,23:00:00,23:00:00,QUAY,1
      B2,23:20:00,23:20:00,HAR,2
      """,
    transfers: "C,COACH,,,2,480\n",
    stops: small_stops_and(["QUAY"]),
  )
  fields = `"walking":{"metres_per_minute":80,"change_metres":400,"last_metres":400,`
    + `"never_between":[["QUAY","C1"],["C","COACH"]]}`
  report = """
    Match night 2027-03-16, boarding until 28:00

    After full time (21:50), fans can reach 2 stops (2 without the plan)
    Stop            Leave by  Departs  Arrives  Journey
    Central [C]     22:20     22:30    22:48    Metro [M] from Stadium
    Hilltop [HILL]  22:20     22:30    23:25    Metro [M] from Stadium, then Bus [B1] from Coach Station at 23:00
    """
  with_feed(feed, () => { expect_printed(report, fields) })
}

test "a trip that makes up time keeps a connection, in the new feed too" with scenarios {
  feed = small_feed(
    trips: "METRO,DAILY,M\nRAIL,DAILY,R\n",
    calls: """
      M,22:30:00,22:30:00,ST,1
      M,22:35:00,22:35:00,MK,2
      M,22:42:00,22:43:00,C,3
      M,22:55:00,22:55:00,H,4
      R,22:53:00,22:53:00,C,1
      R,23:25:00,23:25:00,AIR,2
      """,
    stops: plain_stops,
  )
  fields = `"delays":[{"trip":"M","minutes":10,"make_up_minutes":1}]`
  report = """
    Match night 2027-03-16, boarding until 28:00

    New trip    Route  From           To             Note
    M_20270316  Metro  22:40 Stadium  23:02 Harbour  in place of M

    After full time (21:50), fans can reach 4 stops (4 without the plan)
    Stop           Leave by  Departs  Arrives  Journey
    Airport [AIR]  22:30     22:40    23:25    Metro [M_20270316] from Stadium, then Rail [R] from Central at 22:53
    Central [C]    22:30     22:40    22:50    Metro [M_20270316] from Stadium
    Harbour [H]    22:30     22:40    23:02    Metro [M_20270316] from Stadium
    Market [MK]    22:30     22:40    22:44    Metro [M_20270316] from Stadium
    """
  with_feed(feed, () => {
    write_file(
      "plan.json",
      small_plan(fields.replace(`"make_up_minutes":1`, `"make_up_minutes":0`)),
    )
    expect run_command("feed plan.json --out new")
      == failure(1, `in the plan, "delays[0].make_up_minutes": must be 1 to 30`)
    expect_printed(report, fields)

    from_new_feed = """
      Match night 2027-03-16, boarding until 28:00

      After full time (21:50), fans can reach 4 stops (4 without the plan)
      Stop           Leave by  Departs  Arrives  Journey
      Airport [AIR]  22:30     22:40    23:25    Metro [M_20270316] from Stadium, then Rail [R] from Central at 22:53
      Central [C]    22:30     22:40    22:50    Metro [M_20270316] from Stadium
      Harbour [H]    22:30     22:40    23:02    Metro [M_20270316] from Stadium
      Market [MK]    22:30     22:40    22:44    Metro [M_20270316] from Stadium
      """
    expect_printed(from_new_feed, `"delays":[]`, args: "new plan.json")
  })
}

test "a run gains the most whole minutes that leave it half of its time" with scenarios {
  feed = small_feed(
    trips: "METRO,DAILY,M\n",
    calls: """
      M,22:30:00,22:30:00,ST,1
      M,22:35:00,22:35:00,MK,2
      M,22:36:00,22:38:00,C,3
      M,22:41:30,22:42:00,Q,4
      M,22:54:00,22:54:00,H,5
      """,
    stops: plain_stops,
  )
  fields = `"delays":[{"trip":"M","minutes":20,"make_up_minutes":4}]`
  report = """
    Match night 2027-03-16, boarding until 28:00

    New trip    Route  From           To             Note
    M_20270316  Metro  22:50 Stadium  23:07 Harbour  in place of M

    After full time (21:50), fans can reach 4 stops (4 without the plan)
    Stop         Leave by  Departs  Arrives   Journey
    Central [C]  22:40     22:50    22:54     Metro [M_20270316] from Stadium
    Harbour [H]  22:40     22:50    23:07     Metro [M_20270316] from Stadium
    Market [MK]  22:40     22:50    22:53     Metro [M_20270316] from Stadium
    Quay [Q]     22:40     22:50    22:58:30  Metro [M_20270316] from Stadium
    """
  with_feed(feed, () => { expect_printed(report, fields) })
}

test "no time is made up before the hold" with scenarios {
  feed = small_feed(
    trips: "METRO,DAILY,M\n",
    calls: """
      M,23:30:00,23:30:00,ST,1
      M,23:36:00,23:37:00,MK,2
      M,23:47:00,23:47:00,C,3
      M,23:51:00,23:51:00,Q,4
      M,24:03:00,24:03:00,H,5
      """,
    stops: plain_stops,
  )
  fields = `"delays":[{"trip":"M","at":"MK","minutes":15,"make_up_minutes":3}]`
  report = """
    Match night 2027-03-16, boarding until 28:00

    New trip    Route  From           To             Note
    M_20270316  Metro  23:30 Stadium  24:10 Harbour  in place of M

    After full time (21:50), fans can reach 4 stops (4 without the plan)
    Stop         Leave by  Departs  Arrives  Journey
    Central [C]  23:20     23:30    23:59    Metro [M_20270316] from Stadium
    Harbour [H]  23:20     23:30    24:10    Metro [M_20270316] from Stadium
    Market [MK]  23:20     23:30    23:36    Metro [M_20270316] from Stadium
    Quay [Q]     23:20     23:30    24:01    Metro [M_20270316] from Stadium
    """
  with_feed(feed, () => { expect_printed(report, fields) })
}

test "a run goes on through a stop without times" with scenarios {
  feed = small_feed(
    trips: "METRO,DAILY,M\n",
    calls: """
      M,22:30:00,22:30:00,ST,1
      M,,,MK,2
      M,22:42:00,22:43:00,C,3
      M,22:55:00,22:55:00,H,4
      """,
    stops: plain_stops,
  )
  fields = `"delays":[{"trip":"M","minutes":10,"make_up_minutes":2}]`
  report = """
    Match night 2027-03-16, boarding until 28:00

    New trip    Route  From           To             Note
    M_20270316  Metro  22:40 Stadium  23:01 Harbour  in place of M

    After full time (21:50), fans can reach 3 stops (3 without the plan)
    Stop         Leave by  Departs  Arrives  Journey
    Central [C]  22:30     22:40    22:50    Metro [M_20270316] from Stadium
    Harbour [H]  22:30     22:40    23:01    Metro [M_20270316] from Stadium
    Market [MK]  22:30     22:40    22:50    Metro [M_20270316] from Stadium
    """
  with_feed(feed, () => { expect_printed(report, fields) })
}

test "a vehicle can catch up for its next trip, and an extra trip gains nothing" with scenarios {
  var feed = small_feed(
    trips: "METRO,DAILY,M\nMETRO,DAILY,M2\n",
    calls: """
      M,22:30:00,22:30:00,ST,1
      M,22:35:00,22:35:00,MK,2
      M,22:42:00,22:43:00,C,3
      M,22:55:00,22:55:00,H,4
      M2,22:59:00,22:59:00,H,1
      M2,23:08:00,23:08:00,Q,2
      """,
    stops: plain_stops,
  )
  feed.files["trips.txt"] =
    copy "route_id,service_id,trip_id,block_id\nMETRO,DAILY,M,b\nMETRO,DAILY,M2,b\n".bytes
  fields = `"delays":[{"trip":"M","minutes":10,"make_up_minutes":2}],`
    + `"extra_trips":[{"like":"M","departures":["22:00"]}]`
  report = """
    Match night 2027-03-16, boarding until 28:00

    New trip         Route  From           To             Note
    M_20270316       Metro  22:40 Stadium  22:59 Harbour  in place of M
    M_2200_20270316  Metro  22:00 Stadium  22:25 Harbour  as well as M

    After full time (21:50), fans can reach 4 stops (4 without the plan)
    Stop         Leave by  Departs  Arrives  Journey
    Central [C]  22:30     22:40    22:48    Metro [M_20270316] from Stadium
    Harbour [H]  22:30     22:40    22:59    Metro [M_20270316] from Stadium
    Market [MK]  22:30     22:40    22:43    Metro [M_20270316] from Stadium
    Quay [Q]     21:50     22:00    23:08    Metro [M_2200_20270316] from Stadium, then Metro [M2] from Harbour at 22:59
    """
  with_feed(feed, () => { expect_printed(report, fields) })
}

test "a trip that's back on time doesn't leave before the fans who change to it" with scenarios {
  feed = small_feed(
    trips: "METRO,DAILY,M\nRAIL,DAILY,R\n",
    calls: """
      M,22:30:00,22:30:00,ST,1
      M,22:42:00,22:42:00,C,2
      R,22:20:00,22:20:00,H,1
      R,22:32:00,22:32:00,Q,2
      R,22:44:00,22:45:00,C,3
      R,23:15:00,23:15:00,AIR,4
      """,
    stops: plain_stops,
  )
  fields = `"delays":[{"trip":"R","minutes":3,"make_up_minutes":2}]`
  report = """
    Match night 2027-03-16, boarding until 28:00

    New trip    Route  From           To             Note
    R_20270316  Rail   22:23 Harbour  23:15 Airport  in place of R

    After full time (21:50), fans can reach 2 stops (2 without the plan)
    Stop           Leave by  Departs  Arrives  Journey
    Airport [AIR]  22:20     22:30    23:15    Metro [M] from Stadium, then Rail [R_20270316] from Central at 22:45
    Central [C]    22:20     22:30    22:42    Metro [M] from Stadium
    """
  with_feed(feed, () => { expect_printed(report, fields) })
}

test "the following night's sleeper isn't held in place of tonight's" with scenarios {
  feed = small_feed(trips: "RAIL,DAILY,SLEEPER\n", calls: """
    SLEEPER,20:00:00,20:00:00,HILL,1
    SLEEPER,46:30:00,46:30:00,ST,2
    SLEEPER,47:00:00,47:00:00,AIR,3
    """)
  with_feed(feed, small_plan(`"delays":[{"trip":"SLEEPER","minutes":15,"at":"ST"}]`), () => {
    expect run_command("feed plan.json") == failure(
      1,
      `in the plan, trip "SLEEPER" leaves at 46:30, after the night ends at 28:00, `
        + "so that isn't one of match night's departures",
    )
  })
}

test "fans aren't sent to catch their own bus at a stop that it has left" with scenarios {
  feed = small_feed(trips: "BUS,DAILY,L\nRAIL,DAILY,R\n", calls: """
    L,22:30:00,22:30:00,C1,1
    L,22:30:00,22:30:00,MILL,2
    L,22:30:00,22:30:00,ST,3
    L,22:30:00,22:30:00,C2,4
    L,22:50:00,22:50:00,HAR,5
    R,22:30:00,22:30:00,C2,1
    R,23:00:00,23:00:00,AIR,2
    """)
  plan = small_plan(`"delays":[]`).replace(`"transfer_minutes":3`, `"transfer_minutes":0`)
  report = """
    Match night 2027-03-16, boarding until 28:00

    After full time (21:50), fans can reach 3 stops (3 without the plan)
    Stop           Leave by  Departs  Arrives  Journey
    Airport [AIR]  22:20     22:30    23:00    Bus [L] from Stadium, then Rail [R] from Central rail at 22:30
    Central [C]    22:20     22:30    22:30    Bus [L] from Stadium
    Harbour [HAR]  22:20     22:30    22:50    Bus [L] from Stadium
    """
  with_feed(feed, plan, () => {
    expect run_command("feed plan.json") == CommandResult { stdout: "{report}\n" }
  })
}
