// Worked cases of the whole command with `walking`. footpaths.tests has the walks by themselves.
import server/scenarios { run_command, write_file }
import ./fixtures { small_feed, small_stops, small_stops_and }
import ./main { example_plan, expect_printed, failure, small_plan, with_example, with_feed }

test "a change on foot takes the walk's time and the plan's" with scenarios {
  feed = small_feed(trips: "METRO,DAILY,M\nBUS,DAILY,B1\nBUS,DAILY,B2\n", calls: """
    M,22:30:00,22:30:00,ST,1
    M,22:48:00,22:48:00,C1,2
    B1,22:55:00,22:55:00,COACH,1
    B1,23:20:00,23:20:00,HILL,2
    B2,22:54:00,22:54:00,COACH,1
    B2,23:15:00,23:15:00,MILL,2
    """)
  fields = `"walking":{"metres_per_minute":80,"change_metres":400}`
  report = """
    Match night 2027-03-16, boarding until 28:00

    After full time (21:50), fans can reach 2 stops (2 without the plan)
    Stop            Leave by  Departs  Arrives  Journey
    Central [C]     22:20     22:30    22:48    Metro [M] from Stadium
    Hilltop [HILL]  22:20     22:30    23:20    Metro [M] from Stadium, then walk 259 m from Central, then Bus [B1] from Coach Station at 22:55
    """
  with_feed(feed, () => { expect_printed(report, fields) })
}

test "fans walk no further than the limit, and never on through a third station" with scenarios {
  feed = small_feed(
    trips: "METRO,DAILY,M\nBUS,DAILY,B1\nBUS,DAILY,B2\nBUS,DAILY,B3\n",
    calls: """
      M,22:30:00,22:30:00,ST,1
      M,22:48:00,22:48:00,C1,2
      B1,23:30:00,23:30:00,COACH,1
      B1,23:55:00,23:55:00,HILL,2
      B2,23:30:00,23:30:00,BANK,1
      B2,23:50:00,23:50:00,MILL,2
      B3,23:30:00,23:30:00,YARD,1
      B3,24:10:00,24:10:00,AIR,2
      """,
    stops: small_stops_and(["BANK", "YARD"]),
  )
  fields = `"walking":{"metres_per_minute":80,"change_metres":259}`
  report = """
    Match night 2027-03-16, boarding until 28:00

    After full time (21:50), fans can reach 2 stops (2 without the plan)
    Stop            Leave by  Departs  Arrives  Journey
    Central [C]     22:20     22:30    22:48    Metro [M] from Stadium
    Hilltop [HILL]  22:20     22:30    23:55    Metro [M] from Stadium, then walk 259 m from Central, then Bus [B1] from Coach Station at 23:30
    """
  with_feed(feed, () => { expect_printed(report, fields) })
}

test "a station's coordinates are needed only for walking" with scenarios {
  feed = small_feed(
    trips: "METRO,DAILY,M\nBUS,DAILY,B1\n",
    calls: """
      M,22:30:00,22:30:00,ST,1
      M,22:48:00,22:48:00,C1,2
      B1,22:55:00,22:55:00,COACH,1
      B1,23:20:00,23:20:00,HILL,2
      """,
    stops: small_stops.replace("Hilltop,53.440", "Hilltop,"),
  )
  fields = `"walking":{"metres_per_minute":80,"change_metres":400}`
  report = """
    Match night 2027-03-16, boarding until 28:00

    After full time (21:50), fans can reach 1 stop (1 without the plan)
    Stop         Leave by  Departs  Arrives  Journey
    Central [C]  22:20     22:30    22:48    Metro [M] from Stadium
    """
  with_feed(feed, small_plan(fields), () => {
    expect run_command("feed plan.json --out new") == failure(
      1,
      `in the feed, stops.txt line 10: stop "HILL" needs a stop_lat from -90 to 90 for walking, `
        + `but has ""`,
    )
    expect_printed(report, `"delays":[]`)
  })
}

test "without transfers.txt, the example reaches the buses on foot" with scenarios {
  with_example(() => {
    write_file("feed/transfers.txt", "")
    expect not run_command("feed plan.json").stdout.contains("[UNIVERSITY]")

    walking = `"walking":{"metres_per_minute":80,"change_metres":400},"delays"`
    write_file("walking.json", example_plan.replace(`"delays"`, walking))
    report = run_command("feed walking.json").stdout
    expect report.contains("[UNIVERSITY]") and report.contains("[HILLTOP]")
  })
}

test "a rule decides a change, and takes the walk's time if it gives none" with scenarios {
  feed = small_feed(
    trips: "METRO,DAILY,M\nBUS,DAILY,B1\nBUS,DAILY,B2\nBUS,DAILY,B3\nBUS,DAILY,B4\nBUS,DAILY,B5\n",
    calls: """
      M,22:30:00,22:30:00,ST,1
      M,22:48:00,22:48:00,C1,2
      B1,23:30:00,23:30:00,COACH,1
      B1,23:55:00,23:55:00,HILL,2
      B2,22:50:00,22:50:00,COACH,1
      B2,23:10:00,23:10:00,MILL,2
      B3,23:00:00,23:00:00,QUAY,1
      B3,23:20:00,23:20:00,HAR,2
      B4,23:02:00,23:02:00,FAR,1
      B4,23:30:00,23:30:00,AIR,2
      B5,23:03:00,23:03:00,FAR,1
      B5,23:40:00,23:40:00,AIR,2
      """,
    transfers: "C,COACH,,,3,\nC,COACH,,B2,2,120\nC,QUAY,,,2,900\nC,FAR,,,0,\n",
    stops: small_stops_and(["QUAY", "FAR"]),
  )
  fields = `"walking":{"metres_per_minute":80,"change_metres":400}`
  report = """
    Match night 2027-03-16, boarding until 28:00

    After full time (21:50), fans can reach 3 stops (3 without the plan)
    Stop              Leave by  Departs  Arrives  Journey
    Airport [AIR]     22:20     22:30    23:40    Metro [M] from Stadium, then Bus [B5] from Far Cross at 23:03
    Central [C]       22:20     22:30    22:48    Metro [M] from Stadium
    Millbrook [MILL]  22:20     22:30    23:10    Metro [M] from Stadium, then Bus [B2] from Coach Station at 22:50
    """
  with_feed(feed, () => { expect_printed(report, fields) })
}

test "a journey may end with one walk, and a vehicle wins a tie" with scenarios {
  feed = small_feed(
    trips: "METRO,DAILY,M\nBUS,DAILY,B1\n",
    calls: """
      M,22:30:00,22:30:00,ST,1
      M,22:48:00,22:48:00,C1,2
      M,22:51:00,22:51:00,QUAY,3
      B1,22:10:00,22:10:00,ST,1
      B1,22:35:00,22:35:00,TOP,2
      """,
    transfers: "C,COACH,,,3,\n",
    stops: small_stops_and(["GATE", "CE", "QUAY", "YARD", "TOP"]),
  )
  fields = `"shuttles":[{"name":"Late Bus",`
    + `"stops":[{"stop":"ST","minutes":0},{"stop":"HILL","minutes":25}],`
    + `"departures":["23:00"]}],`
    + `"walking":{"metres_per_minute":80,"change_metres":100,"last_metres":300}`
  report = """
    Match night 2027-03-16, boarding until 28:00

    New trip               Route     From           To             Note
    shuttle_2300_20270316  Late Bus  23:00 Stadium  23:25 Hilltop  shuttle

    After full time (21:50), fans can reach 5 stops (5 without the plan)
    Stop                   Leave by  Departs  Arrives  Journey
    Central [C]            22:20     22:30    22:48    Metro [M] from Stadium
    Coach Station [COACH]  22:20     22:30    22:52    Metro [M] from Stadium, then walk 259 m from Central
    Hilltop [HILL]         22:50     23:00    23:25    Late Bus [shuttle_2300_20270316] from Stadium
    Hilltop Church [TOP]   22:50     23:00    23:27    Late Bus [shuttle_2300_20270316] from Stadium, then walk 111 m from Hilltop
    Quay [QUAY]            22:20     22:30    22:51    Metro [M] from Stadium

    After extra time (22:30), fans can reach 2 stops (0 without the plan)
    Stop                  Leave by  Departs  Arrives  Journey
    Hilltop [HILL]        22:50     23:00    23:25    Late Bus [shuttle_2300_20270316] from Stadium
    Hilltop Church [TOP]  22:50     23:00    23:27    Late Bus [shuttle_2300_20270316] from Stadium, then walk 111 m from Hilltop
    Only after an earlier whistle: Central [C]
    Only after an earlier whistle: Coach Station [COACH]
    Only after an earlier whistle: Quay [QUAY]
    """
  with_feed(feed, () => {
    expect_printed(report, fields, whistles: `"full time":"21:50","extra time":"22:30"`)
  })
}

test "never_between forbids both kinds of walk, but not a rule's change" with scenarios {
  feed = small_feed(
    trips: "METRO,DAILY,M\nBUS,DAILY,B1\nBUS,DAILY,B2\n",
    calls: """
      M,22:30:00,22:30:00,ST,1
      M,22:48:00,22:48:00,C1,2
      B1,23:00:00,23:00:00,COACH,1
      B1,23:25:00,23:25:00,HILL,2
      B2,23:00:00,23:00:00,QUAY,1
      B2,23:20:00,23:20:00,HAR,2
      """,
    transfers: "C,COACH,,,2,480\n",
    stops: small_stops_and(["QUAY"]),
  )
  fields = `"walking":{"metres_per_minute":80,"change_metres":400,"last_metres":400,`
    + `"never_between":[["QUAY","C1"],["C","COACH"]]}`
  report = """
    Match night 2027-03-16, boarding until 28:00

    After full time (21:50), fans can reach 2 stops (2 without the plan)
    Stop            Leave by  Departs  Arrives  Journey
    Central [C]     22:20     22:30    22:48    Metro [M] from Stadium
    Hilltop [HILL]  22:20     22:30    23:25    Metro [M] from Stadium, then Bus [B1] from Coach Station at 23:00
    """
  with_feed(feed, () => { expect_printed(report, fields) })
}
