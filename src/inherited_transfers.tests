// The rows of transfers.txt that a copied trip gets. Timed ones are in timed_transfer.tests, and
// links between two trips in handover.tests.
import server/scenarios
import ./fixtures { loops, new_lines, riverton, small_feed }
import ./main { expect_printed, with_feed }

test "a delayed trip keeps its transfer rules" {
  header = "from_stop_id,to_stop_id,from_trip_id,to_trip_id,transfer_type\n"
  feed = riverton([
    ("transfers.txt", header + "CENTRAL,CENTRAL,M1-2230,R-2350,3\nGATE,GATE,,R-2350,1\n"),
  ])
  fields = `"delays":[{"trip":"R-2350","minutes":20},{"trip":"M1-2230","minutes":5}]`
  expect new_lines(feed, fields, "transfers.txt") == [
    "CENTRAL,CENTRAL,M1-2230,R-2350_20270316,3",
    "CENTRAL,CENTRAL,M1-2230_20270316,R-2350,3",
    "CENTRAL,CENTRAL,M1-2230_20270316,R-2350_20270316,3",
    "GATE,GATE,,R-2350_20270316,1",
  ]
}

const extra_metro = `"extra_trips":[{"like":"M","departures":["23:30"]}]`

test "an extra trip gets bans and stated times on either side, and no other rows" {
  (terms, inherited) = each(
    (",", ""),
    (",60", ",60"),
    ("0,0", "0,0"),
    ("1,", ""),
    ("1, ", ""),
    ("1,0", ""),
    ("1,60", "0,60"),
    ("2,", ""),
    ("2,60", "2,60"),
    ("3,", "3,"),
    ("3,60", "3,60"),
    ("4,60", ""),
    ("5,60", ""),
  )
  added = new_lines(loops("C,C,M,R,{terms}\nC,C,R,M,{terms}\n"), extra_metro, "transfers.txt")
  if inherited.is_empty() {
    expect added.is_empty()
  } else {
    expect added == ["C,C,M_2330_20270316,R,{inherited}", "C,C,R,M_2330_20270316,{inherited}"]
  }
}

test "an extra trip needs its original's time for a change" with scenarios {
  feed = small_feed(
    trips: "METRO,DAILY,M\nRAIL,DAILY,R1\nRAIL,DAILY,R2\n",
    calls: """
      M,22:00:00,22:00:00,ST,1
      M,22:18:00,22:18:00,C1,2
      R1,23:21:00,23:21:00,C2,1
      R1,23:51:00,23:51:00,AIR,2
      R2,23:33:00,23:33:00,C2,1
      R2,23:48:00,23:48:00,MILL,2
      """,
    transfers: "C1,C2,M,,2,900\nC1,C2,M,R1,1,\n",
  )
  fields = `"extra_trips":[{"like":"M","departures":["23:00"]}]`
  report = """
    Match night 2027-03-16, boarding until 28:00

    New trip         Route  From           To                   Note
    M_2300_20270316  Metro  23:00 Stadium  23:18 Central metro  as well as M

    After full time (21:50), fans can reach 3 stops (3 without the plan)
    Stop              Leave by  Departs  Arrives  Journey
    Airport [AIR]     21:50     22:00    23:51    Metro [M] from Stadium, then Rail [R1] from Central rail at 23:21
    Central [C]       22:50     23:00    23:18    Metro [M_2300_20270316] from Stadium
    Millbrook [MILL]  22:50     23:00    23:48    Metro [M_2300_20270316] from Stadium, then Rail [R2] from Central rail at 23:33

    After extra time (22:30), fans can reach 2 stops (0 without the plan)
    Stop              Leave by  Departs  Arrives  Journey
    Central [C]       22:50     23:00    23:18    Metro [M_2300_20270316] from Stadium
    Millbrook [MILL]  22:50     23:00    23:48    Metro [M_2300_20270316] from Stadium, then Rail [R2] from Central rail at 23:33
    Only after an earlier whistle: Airport [AIR]
    """
  with_feed(feed, () => {
    expect_printed(report, fields, whistles: `"full time":"21:50","extra time":"22:30"`)
  })
}

test "a ban between two trips holds between their extra trips" with scenarios {
  feed = small_feed(
    trips: "METRO,DAILY,M\nRAIL,DAILY,R1\nRAIL,DAILY,R2\n",
    calls: """
      M,22:00:00,22:00:00,ST,1
      M,22:18:00,22:18:00,C1,2
      R1,22:30:00,22:30:00,C2,1
      R1,23:00:00,23:00:00,AIR,2
      R2,22:30:00,22:30:00,C2,1
      R2,22:45:00,22:45:00,MILL,2
      """,
    transfers: "C1,C2,M,R1,3,\n",
  )
  fields =
    `"extra_trips":[{"like":"M","departures":["23:00"]},{"like":"R1","departures":["23:30"]},`
      + `{"like":"R2","departures":["23:30"]}]`
  report = """
    Match night 2027-03-16, boarding until 28:00

    New trip          Route  From                To                   Note
    M_2300_20270316   Metro  23:00 Stadium       23:18 Central metro  as well as M
    R1_2330_20270316  Rail   23:30 Central rail  24:00 Airport        as well as R1
    R2_2330_20270316  Rail   23:30 Central rail  23:45 Millbrook      as well as R2

    After full time (21:50), fans can reach 2 stops (2 without the plan)
    Stop              Leave by  Departs  Arrives  Journey
    Central [C]       22:50     23:00    23:18    Metro [M_2300_20270316] from Stadium
    Millbrook [MILL]  22:50     23:00    23:45    Metro [M_2300_20270316] from Stadium, then Rail [R2_2330_20270316] from Central rail at 23:30
    """
  with_feed(feed, () => { expect_printed(report, fields) })
}

test "a link that doesn't name both trips is copied, however late the one that it names is" {
  fields = `"delays":[{"trip":"M","minutes":60}]`
  expect new_lines(loops("HILL,C2,M,,4,\nAIR,ST,,M,5,\n"), fields, "transfers.txt")
    == ["HILL,C2,M_20270316,,4,", "AIR,ST,,M_20270316,5,"]
}
