// The tests of timed transfers: in the report, in the copied rows, among other rules, and in random
// towns.
import server/scenarios { read_file, run_command }
import ./fixtures {
  columns_with_routes, loops, new_lines, plain_stops, riverton, small_feed, small_stops_and,
}
import ./main { expect_printed, with_feed }
import ./random_towns { expect_as_modelled, with_town }
import ./timetable { read_timetable }
import ./towns { Town, random_town, random_town_with_timed_transfers }
import ./transfers { required }

// In the report.

test "a delayed trip loses a timed transfer, in the new feed too" with scenarios {
  feed = small_feed(
    trips: "METRO,DAILY,M\nRAIL,DAILY,R\n",
    calls: """
      M,22:30:00,22:30:00,ST,1
      M,22:48:00,22:48:00,C1,2
      R,22:50:00,22:50:00,C2,1
      R,23:20:00,23:20:00,AIR,2
      """,
    transfers: "C1,C2,,,2,360\nC1,C2,M,R,1,\n",
  )
  fields = `"delays":[{"trip":"M","minutes":2}]`
  report = """
    Match night 2027-03-16, boarding until 28:00

    New trip    Route  From           To                   Note
    M_20270316  Metro  22:32 Stadium  22:50 Central metro  in place of M

    After full time (21:50), fans can reach 1 stop (2 without the plan)
    Stop         Leave by  Departs  Arrives  Journey
    Central [C]  22:22     22:32    22:50    Metro [M_20270316] from Stadium
    Cut off by the plan: Airport [AIR]
    """
  with_feed(feed, () => {
    expect_printed(report, fields)

    from_new_feed = """
      Match night 2027-03-16, boarding until 28:00

      After full time (21:50), fans can reach 1 stop (1 without the plan)
      Stop         Leave by  Departs  Arrives  Journey
      Central [C]  22:22     22:32    22:50    Metro [M_20270316] from Stadium
      """
    expect_printed(from_new_feed, `"delays":[]`, args: "new plan.json")
  })
}

test "a timed transfer holds if the onward trip is delayed as much" with scenarios {
  feed = small_feed(
    trips: "METRO,DAILY,M\nRAIL,DAILY,R1\nRAIL,DAILY,R2\n",
    calls: """
      M,22:30:00,22:30:00,ST,1
      M,22:48:00,22:48:00,C1,2
      R1,22:50:00,22:50:00,C2,1
      R1,23:20:00,23:20:00,AIR,2
      R2,22:50:00,22:50:00,C2,1
      R2,23:05:00,23:05:00,MILL,2
      """,
    transfers: "C1,C2,,,2,360\nC1,C2,M,R1,1,\nC1,C2,M,R2,1,\n",
  )
  fields =
    `"delays":[{"trip":"M","minutes":10},{"trip":"R1","minutes":10},` + `{"trip":"R2","minutes":9}]`
  report = """
    Match night 2027-03-16, boarding until 28:00

    New trip     Route  From                To                   Note
    M_20270316   Metro  22:40 Stadium       22:58 Central metro  in place of M
    R1_20270316  Rail   23:00 Central rail  23:30 Airport        in place of R1
    R2_20270316  Rail   22:59 Central rail  23:14 Millbrook      in place of R2

    After full time (21:50), fans can reach 2 stops (3 without the plan)
    Stop           Leave by  Departs  Arrives  Journey
    Airport [AIR]  22:30     22:40    23:30    Metro [M_20270316] from Stadium, then Rail [R1_20270316] from Central rail at 23:00
    Central [C]    22:30     22:40    22:58    Metro [M_20270316] from Stadium
    Cut off by the plan: Millbrook [MILL]
    """
  with_feed(feed, () => { expect_printed(report, fields) })
}

test "a timed transfer holds if the trip is held at that very stop" with scenarios {
  feed = small_feed(
    trips: "METRO,DAILY,M\nRAIL,DAILY,R\n",
    calls: """
      M,22:30:00,22:30:00,ST,1
      M,22:48:00,22:48:00,C1,2
      M,23:00:00,23:00:00,HAR,3
      R,22:50:00,22:50:00,C2,1
      R,23:20:00,23:20:00,AIR,2
      """,
    transfers: "C1,C2,,,2,360\nC1,C2,M,R,1,\n",
  )
  fields = `"delays":[{"trip":"M","minutes":5,"at":"C"}]`
  report = """
    Match night 2027-03-16, boarding until 28:00

    New trip    Route  From           To             Note
    M_20270316  Metro  22:30 Stadium  23:05 Harbour  in place of M

    After full time (21:50), fans can reach 3 stops (3 without the plan)
    Stop           Leave by  Departs  Arrives  Journey
    Airport [AIR]  22:20     22:30    23:20    Metro [M_20270316] from Stadium, then Rail [R] from Central rail at 22:50
    Central [C]    22:20     22:30    22:48    Metro [M_20270316] from Stadium
    Harbour [HAR]  22:20     22:30    23:05    Metro [M_20270316] from Stadium
    """
  with_feed(feed, () => { expect_printed(report, fields) })
}

test "a timed transfer goes by how late the trip is when it gets there" with scenarios {
  feed = small_feed(
    trips: "METRO,DAILY,M\nRAIL,DAILY,R\n",
    calls: """
      M,22:30:00,22:30:00,ST,1
      M,22:35:00,22:35:00,MK,2
      M,22:42:00,22:43:00,C,3
      M,22:55:00,22:55:00,H,4
      R,22:43:00,22:43:00,C,1
      R,23:15:00,23:15:00,AIR,2
      """,
    transfers: "C,C,M,R,1,\n",
    stops: plain_stops,
  )
  fields = `"delays":[{"trip":"M","minutes":10,"make_up_minutes":2},{"trip":"R","minutes":6}]`
  report = """
    Match night 2027-03-16, boarding until 28:00

    New trip    Route  From           To             Note
    M_20270316  Metro  22:40 Stadium  22:59 Harbour  in place of M
    R_20270316  Rail   22:49 Central  23:21 Airport  in place of R

    After full time (21:50), fans can reach 4 stops (4 without the plan)
    Stop           Leave by  Departs  Arrives  Journey
    Airport [AIR]  22:30     22:40    23:21    Metro [M_20270316] from Stadium, then Rail [R_20270316] from Central at 22:49
    Central [C]    22:30     22:40    22:48    Metro [M_20270316] from Stadium
    Harbour [H]    22:30     22:40    22:59    Metro [M_20270316] from Stadium
    Market [MK]    22:30     22:40    22:43    Metro [M_20270316] from Stadium
    """
  with_feed(feed, () => { expect_printed(report, fields) })
}

test "at a stop without times, a trip is as late as it began the stretch" with scenarios {
  feed = small_feed(
    trips: "METRO,DAILY,M\nBUS,DAILY,B\n",
    calls: """
      M,22:30:00,22:30:00,ST,1
      M,,,COACH,2
      M,22:50:00,22:50:00,HAR,3
      B,22:50:00,22:50:00,COACH,1
      B,23:20:00,23:20:00,HILL,2
      """,
    transfers: "COACH,COACH,,,M,B,1,\n",
    transfer_columns: columns_with_routes,
  )
  fields = `"delays":[{"trip":"M","minutes":10,"make_up_minutes":10}]`
  report = """
    Match night 2027-03-16, boarding until 28:00

    New trip    Route  From           To             Note
    M_20270316  Metro  22:40 Stadium  22:50 Harbour  in place of M

    After full time (21:50), fans can reach 2 stops (3 without the plan)
    Stop                   Leave by  Departs  Arrives  Journey
    Coach Station [COACH]  22:30     22:40    22:50    Metro [M_20270316] from Stadium
    Harbour [HAR]          22:30     22:40    22:50    Metro [M_20270316] from Stadium
    Cut off by the plan: Hilltop [HILL]
    """
  with_feed(feed, () => { expect_printed(report, fields) })
}

test "a change that's no longer timed can be made in the plan's time" with scenarios {
  feed = small_feed(
    trips: "METRO,DAILY,M\nBUS,DAILY,B1\nBUS,DAILY,B2\n",
    calls: """
      M,22:30:00,22:30:00,ST,1
      M,22:48:00,22:48:00,C1,2
      B1,22:52:00,22:52:00,COACH,1
      B1,23:10:00,23:10:00,HILL,2
      B2,22:53:00,22:53:00,COACH,1
      B2,23:15:00,23:15:00,MILL,2
      """,
    transfers: "C1,COACH,M,,1,\n",
  )
  fields = `"delays":[{"trip":"M","minutes":2}]`
  report = """
    Match night 2027-03-16, boarding until 28:00

    New trip    Route  From           To                   Note
    M_20270316  Metro  22:32 Stadium  22:50 Central metro  in place of M

    After full time (21:50), fans can reach 2 stops (3 without the plan)
    Stop              Leave by  Departs  Arrives  Journey
    Central [C]       22:22     22:32    22:50    Metro [M_20270316] from Stadium
    Millbrook [MILL]  22:22     22:32    23:15    Metro [M_20270316] from Stadium, then Bus [B2] from Coach Station at 22:53
    Cut off by the plan: Hilltop [HILL]
    """
  with_feed(feed, () => { expect_printed(report, fields) })
}

test "a change that's no longer timed takes the walk's time too" with scenarios {
  feed = small_feed(
    trips: "METRO,DAILY,M\nBUS,DAILY,B1\nBUS,DAILY,B2\nBUS,DAILY,B3\n",
    calls: """
      M,22:30:00,22:30:00,ST,1
      M,22:48:00,22:48:00,C1,2
      B1,22:56:00,22:56:00,COACH,1
      B1,23:20:00,23:20:00,HILL,2
      B2,22:54:00,22:54:00,QUAY,1
      B2,23:10:00,23:10:00,HAR,2
      B3,22:57:00,22:57:00,COACH,1
      B3,23:15:00,23:15:00,MILL,2
      """,
    transfers: "C1,COACH,M,B1,1,\n",
    stops: small_stops_and(["QUAY"]),
  )
  fields = `"delays":[{"trip":"M","minutes":2}],`
    + `"walking":{"metres_per_minute":80,"change_metres":400}`
  report = """
    Match night 2027-03-16, boarding until 28:00

    New trip    Route  From           To                   Note
    M_20270316  Metro  22:32 Stadium  22:50 Central metro  in place of M

    After full time (21:50), fans can reach 2 stops (4 without the plan)
    Stop              Leave by  Departs  Arrives  Journey
    Central [C]       22:22     22:32    22:50    Metro [M_20270316] from Stadium
    Millbrook [MILL]  22:22     22:32    23:15    Metro [M_20270316] from Stadium, then walk 259 m from Central, then Bus [B3] from Coach Station at 22:57
    Cut off by the plan: Harbour [HAR]
    Cut off by the plan: Hilltop [HILL]
    """
  with_feed(feed, () => { expect_printed(report, fields) })
}

test "a timed transfer's 0 is lost along with its timing" with scenarios {
  feed = small_feed(
    trips: "METRO,DAILY,M\nRAIL,DAILY,R\n",
    calls: """
      M,22:30:00,22:30:00,ST,1
      M,22:48:00,22:48:00,C1,2
      R,22:54:00,22:54:00,C2,1
      R,23:10:00,23:10:00,MILL,2
      """,
    transfers: "C1,C2,,,2,360\nC1,C2,M,R,1,0\n",
  )
  report = """
    Match night 2027-03-16, boarding until 28:00

    New trip    Route  From           To                   Note
    M_20270316  Metro  22:34 Stadium  22:52 Central metro  in place of M

    After full time (21:50), fans can reach 1 stop (2 without the plan)
    Stop         Leave by  Departs  Arrives  Journey
    Central [C]  22:24     22:34    22:52    Metro [M_20270316] from Stadium
    Cut off by the plan: Millbrook [MILL]
    """
  with_feed(feed, () => {
    expect_printed(report, `"delays":[{"trip":"M","minutes":4}]`)
    expect read_file("new/transfers.txt") is some(rules)
      and rules.ends_with("C1,C2,M,R,1,0\nC1,C2,M_20270316,R,0,\n")
  })
}

test "a timed transfer between routes doesn't outlast a delay" with scenarios {
  feed = small_feed(
    trips: "METRO,DAILY,M\nRAIL,DAILY,R1\n",
    calls: """
      M,22:30:00,22:30:00,ST,1
      M,22:48:00,22:48:00,C1,2
      R1,22:50:00,22:50:00,C2,1
      R1,23:20:00,23:20:00,AIR,2
      """,
    transfers: "C1,C2,,,,,2,360\nC1,C2,METRO,RAIL,,,1,\n",
    transfer_columns: columns_with_routes,
  )
  fields = `"delays":[{"trip":"M","minutes":2}]`
  report = """
    Match night 2027-03-16, boarding until 28:00

    New trip    Route  From           To                   Note
    M_20270316  Metro  22:32 Stadium  22:50 Central metro  in place of M

    After full time (21:50), fans can reach 1 stop (2 without the plan)
    Stop         Leave by  Departs  Arrives  Journey
    Central [C]  22:22     22:32    22:50    Metro [M_20270316] from Stadium
    Cut off by the plan: Airport [AIR]
    """
  with_feed(feed, () => { expect_printed(report, fields) })
}

test "a timed transfer between routes holds for a trip that's delayed as much" with scenarios {
  feed = small_feed(
    trips: "METRO,DAILY,M\nRAIL,DAILY,R1\nRAIL,DAILY,R2\nRAIL,DAILY,R3\n",
    calls: """
      M,22:30:00,22:30:00,ST,1
      M,22:48:00,22:48:00,C1,2
      R1,22:50:00,22:50:00,C2,1
      R1,23:20:00,23:20:00,AIR,2
      R2,22:50:00,22:50:00,C2,1
      R2,23:05:00,23:05:00,MILL,2
      R3,23:04:00,23:04:00,C2,1
      R3,23:15:00,23:15:00,HAR,2
      """,
    transfers: "C1,C2,,,,,2,360\nC1,C2,METRO,RAIL,,,1,\n",
    transfer_columns: columns_with_routes,
  )
  fields =
    `"delays":[{"trip":"M","minutes":10},{"trip":"R1","minutes":10},` + `{"trip":"R2","minutes":9}]`
  report = """
    Match night 2027-03-16, boarding until 28:00

    New trip     Route  From                To                   Note
    M_20270316   Metro  22:40 Stadium       22:58 Central metro  in place of M
    R1_20270316  Rail   23:00 Central rail  23:30 Airport        in place of R1
    R2_20270316  Rail   22:59 Central rail  23:14 Millbrook      in place of R2

    After full time (21:50), fans can reach 3 stops (4 without the plan)
    Stop           Leave by  Departs  Arrives  Journey
    Airport [AIR]  22:30     22:40    23:30    Metro [M_20270316] from Stadium, then Rail [R1_20270316] from Central rail at 23:00
    Central [C]    22:30     22:40    22:58    Metro [M_20270316] from Stadium
    Harbour [HAR]  22:30     22:40    23:15    Metro [M_20270316] from Stadium, then Rail [R3] from Central rail at 23:04
    Cut off by the plan: Millbrook [MILL]
    """
  with_feed(feed, () => { expect_printed(report, fields) })
}

test "no transfer to or from an extra trip or a shuttle is timed" with scenarios {
  feed = small_feed(
    trips: "METRO,DAILY,M\nRAIL,DAILY,R1\nRAIL,DAILY,R2\nRAIL,DAILY,R3\n",
    calls: """
      M,22:30:00,22:30:00,ST,1
      M,22:48:00,22:48:00,C1,2
      R1,22:50:00,22:50:00,C2,1
      R1,23:20:00,23:20:00,AIR,2
      R2,23:20:00,23:20:00,C2,1
      R2,23:35:00,23:35:00,MILL,2
      R3,21:00:00,21:00:00,C2,1
      R3,21:10:00,21:10:00,HAR,2
      """,
    transfers: "C,C,,,,,1,\n",
    transfer_columns: columns_with_routes,
  )
  fields = `"extra_trips":[{"like":"M","departures":["23:00"]},`
    + `{"like":"R3","departures":["22:50"]}],`
    + `"shuttles":[{"name":"Late Bus","departures":["23:05"],`
    + `"stops":[{"stop":"ST","minutes":0},{"stop":"C1","minutes":14}]}]`
  report = """
    Match night 2027-03-16, boarding until 28:00

    New trip               Route     From                To                   Note
    M_2300_20270316        Metro     23:00 Stadium       23:18 Central metro  as well as M
    R3_2250_20270316       Rail      22:50 Central rail  23:00 Harbour        as well as R3
    shuttle_2305_20270316  Late Bus  23:05 Stadium       23:19 Central metro  shuttle

    After full time (21:50), fans can reach 3 stops (3 without the plan)
    Stop              Leave by  Departs  Arrives  Journey
    Airport [AIR]     22:20     22:30    23:20    Metro [M] from Stadium, then Rail [R1] from Central rail at 22:50
    Central [C]       22:55     23:05    23:19    Late Bus [shuttle_2305_20270316] from Stadium
    Millbrook [MILL]  22:20     22:30    23:35    Metro [M] from Stadium, then Rail [R2] from Central rail at 23:20
    """
  with_feed(feed, () => { expect_printed(report, fields) })
}

test "a row from any trip isn't copied as timed if a held one is too late" with scenarios {
  feed = small_feed(
    trips: "METRO,DAILY,M\nRAIL,DAILY,R1\nRAIL,DAILY,R2\n",
    calls: """
      M,22:30:00,22:30:00,ST,1
      M,22:48:00,22:48:00,C1,2
      R1,22:50:00,22:50:00,C2,1
      R1,23:20:00,23:20:00,AIR,2
      R2,22:54:00,22:54:00,C2,1
      R2,23:10:00,23:10:00,MILL,2
      """,
    transfers: "C1,C2,,,,,2,360\nC1,C2,METRO,,,R1,1,\nC1,C2,,,M,R2,1,0\n",
    transfer_columns: columns_with_routes,
  )
  fields = `"delays":[{"trip":"M","minutes":4},{"trip":"R1","minutes":2}]`
  report = """
    Match night 2027-03-16, boarding until 28:00

    New trip     Route  From                To                   Note
    M_20270316   Metro  22:34 Stadium       22:52 Central metro  in place of M
    R1_20270316  Rail   22:52 Central rail  23:22 Airport        in place of R1

    After full time (21:50), fans can reach 1 stop (3 without the plan)
    Stop         Leave by  Departs  Arrives  Journey
    Central [C]  22:24     22:34    22:52    Metro [M_20270316] from Stadium
    Cut off by the plan: Airport [AIR]
    Cut off by the plan: Millbrook [MILL]
    """
  with_feed(feed, () => {
    expect_printed(report, fields)

    from_new_feed = """
      Match night 2027-03-16, boarding until 28:00

      After full time (21:50), fans can reach 1 stop (1 without the plan)
      Stop         Leave by  Departs  Arrives  Journey
      Central [C]  22:24     22:34    22:52    Metro [M_20270316] from Stadium
      """
    expect_printed(from_new_feed, `"delays":[]`, args: "new plan.json")
  })
}

// In the rows that are copied for new trips.

// Whether a timed transfer between these stops is still one, with each trip held for 5 minutes.
fn is_copied_as_timed(from: Str, to: Str, metro_held_at: Str, rail_held_at: Str) -> Bool {
  delays = [("M", metro_held_at), ("R", rail_held_at)].map(((trip, at)) => {
    "\{\"trip\":\"{trip}\",\"at\":\"{at}\",\"minutes\":5}"
  })

  new_lines(loops("{from},{to},M,R,1,"), "\"delays\":[{delays.join(",")}]", "transfers.txt")
    .has("{from},{to},M_20270316,R_20270316,1,")
}

test "for a trip that calls at a place twice, the worse case decides a timed transfer" {
  expect is_copied_as_timed("C1", "C2", "HAR", "MILL")
  expect not is_copied_as_timed("C", "C2", "HAR", "MILL")
  expect is_copied_as_timed("C", "C2", "C2", "MILL")
  expect is_copied_as_timed("C", "MILL", "HAR", "MILL")
}

test "a stop without times is late only if it's after the hold" {
  expect is_copied_as_timed("COACH", "COACH", "HAR", "MILL")
  expect not is_copied_as_timed("COACH", "COACH", "C1", "MILL")
  expect not is_copied_as_timed("HILL", "COACH", "ST", "MILL")
}

test "at a stop without times, an onward trip is only as late as it ends the stretch" {
  (make_up, kind) = each((1, 1), (2, 0))
  fields =
    `"delays":[{"trip":"M","minutes":4},{"trip":"R","minutes":5,"make_up_minutes":` + "{make_up}}]"
  expect new_lines(loops("C1,COACH,M,R,1,"), fields, "transfers.txt")
    .has("C1,COACH,M_20270316,R_20270316,{kind},")
}

test "a timed transfer that's lost keeps its other cells, and one that names no trip isn't copied" {
  feed = loops("C1,C2,M,R, 1,45\nC1,C2,,R,1,\nC1,C2,,,1,\n")
  fields = `"delays":[{"trip":"M","minutes":5},{"trip":"R","minutes":5}]`
  expect new_lines(feed, fields, "transfers.txt") == [
    "C1,C2,M,R_20270316, 1,45",
    "C1,C2,M_20270316,R,0,45",
    "C1,C2,M_20270316,R_20270316, 1,45",
    "C1,C2,,R_20270316,1,",
  ]
}

test "a copy that names no arriving trip is timed unless a held trip that it covers is too late" {
  (row, metro_minutes, kind) = each(
    ("C1,AIR,,", 5, 1),
    ("C1,AIR,,", 6, 0),
    ("C1,AIR,METRO,", 6, 0),
    ("C1,AIR,BUS,", 6, 1),
    ("ST,AIR,,", 6, 1),
    ("MILL,AIR,,", 6, 1),
  )
  var feed = loops("")
  feed.files["transfers.txt"] = concat([columns_with_routes, "{row},,R,1,\n"])
  fields = `"delays":[{"trip":"R","minutes":5},{"trip":"M","minutes":` + "{metro_minutes}}]"
  expect new_lines(feed, fields, "transfers.txt") == ["{row},,R_20270316,{kind},"]
}

test "a timed transfer's 0 is kept only in a copy that's still timed" {
  fields = `"delays":[{"trip":"M","minutes":5},{"trip":"R","minutes":5}]`
  expect new_lines(loops("C1,C2,M,R,1,0"), fields, "transfers.txt")
    == ["C1,C2,M,R_20270316,1,0", "C1,C2,M_20270316,R,0,", "C1,C2,M_20270316,R_20270316,1,0"]
}

test "a row holds between every pair of copies, and no extra trip's is timed" {
  fields = `"extra_trips":[{"like":"M","departures":["23:30"]}],`
    + `"delays":[{"trip":"M","minutes":5},{"trip":"R","minutes":5}]`
  expect new_lines(loops("C1,C2,M,R,1,45"), fields, "transfers.txt") == [
    "C1,C2,M,R_20270316,1,45",
    "C1,C2,M_20270316,R,0,45",
    "C1,C2,M_20270316,R_20270316,1,45",
    "C1,C2,M_2330_20270316,R,0,45",
    "C1,C2,M_2330_20270316,R_20270316,0,45",
  ]
}

// Among other rules for the same change.

test "a timed transfer that nobody waits for keeps its rank and any time that it gives" {
  slow = "CENTRAL,CENTRAL,2,360,,,,\n"
  expect required(slow + "CENTRAL,CENTRAL,1,{each("", "0")},METRO,,,", timing: :added) == 360
  expect required(slow + "CENTRAL,CENTRAL,1,45,METRO,,,", timing: :added) == 45
  expect required("CENTRAL,CENTRAL,3,,,,,\nCENTRAL,CENTRAL,1,,METRO,,,", timing: :added) == 180
}

test "of two timed transfers that tie, one that's been undone wins" {
  // The metro is on time at its own platform, but late when it calls at the station again.
  stops = read_timetable(riverton()).stop_ids
  timing = Timing.held(Map.of_pairs([
    (stops["CENTRAL_M"], Slip { arrival: 0, departure: 60 }),
    (stops["CENTRAL"], Slip { arrival: 60, departure: 60 }),
  ]))
  (holds, undone) = ("CENTRAL_M,CENTRAL,1,,,,,\n", "CENTRAL,CENTRAL_R,1,,,,,\n")
  expect required(holds, timing: timing) == 0
  expect required(each(holds + undone, undone + holds), timing: timing) == 180
}

// In random towns.

test "no journey or added row relies on a wait that the plan has undone" (seed: u64)
    with scenarios {
  expect_as_modelled(random_town_with_timed_transfers(seed))
}

// The report, and the new feed's transfer rules that aren't timed.
fn report_and_untimed_rules(town: Town) -> List<Text> {
  var lines = List<Text>()
  with_town(town, () => {
    result = run_command("feed plan.json --out new")
    rules = read_file("new/transfers.txt") else panic("{result.stderr}")
    lines.push(result.stdout)
    for row in rules.lines() {
      if row.split(',').get(6) != "1" { lines.push(row) }
    }
  })

  lines
}

test "it makes no difference whether a timed row has a 0 or no time" (seed: u64) with scenarios {
  var empty = random_town(seed), zero = copy empty
  for index in 0..empty.rules.size {
    if empty.rules[index].kind != :timed { continue }
    empty.rules[index].minutes = none
    zero.rules[index].minutes = 0
  }

  expect report_and_untimed_rules(zero) == report_and_untimed_rules(empty)
}
