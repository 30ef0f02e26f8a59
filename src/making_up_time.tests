// Worked cases of the whole command with `make_up_minutes`. retiming.tests has the times by
// themselves.
import server/scenarios { run_command, write_file }
import ./fixtures { plain_stops, small_feed }
import ./main { expect_printed, failure, small_plan, with_feed }

test "a trip that makes up time keeps a connection, in the new feed too" with scenarios {
  feed = small_feed(
    trips: "METRO,DAILY,M\nRAIL,DAILY,R\n",
    calls: """
      M,22:30:00,22:30:00,ST,1
      M,22:35:00,22:35:00,MK,2
      M,22:42:00,22:43:00,C,3
      M,22:55:00,22:55:00,H,4
      R,22:53:00,22:53:00,C,1
      R,23:25:00,23:25:00,AIR,2
      """,
    stops: plain_stops,
  )
  fields = `"delays":[{"trip":"M","minutes":10,"make_up_minutes":1}]`
  report = """
    Match night 2027-03-16, boarding until 28:00

    New trip    Route  From           To             Note
    M_20270316  Metro  22:40 Stadium  23:02 Harbour  in place of M

    After full time (21:50), fans can reach 4 stops (4 without the plan)
    Stop           Leave by  Departs  Arrives  Journey
    Airport [AIR]  22:30     22:40    23:25    Metro [M_20270316] from Stadium, then Rail [R] from Central at 22:53
    Central [C]    22:30     22:40    22:50    Metro [M_20270316] from Stadium
    Harbour [H]    22:30     22:40    23:02    Metro [M_20270316] from Stadium
    Market [MK]    22:30     22:40    22:44    Metro [M_20270316] from Stadium
    """
  with_feed(feed, () => {
    write_file(
      "plan.json",
      small_plan(fields.replace(`"make_up_minutes":1`, `"make_up_minutes":0`)),
    )
    expect run_command("feed plan.json --out new")
      == failure(1, `in the plan, "delays[0].make_up_minutes": must be 1 to 30`)
    expect_printed(report, fields)

    from_new_feed = """
      Match night 2027-03-16, boarding until 28:00

      After full time (21:50), fans can reach 4 stops (4 without the plan)
      Stop           Leave by  Departs  Arrives  Journey
      Airport [AIR]  22:30     22:40    23:25    Metro [M_20270316] from Stadium, then Rail [R] from Central at 22:53
      Central [C]    22:30     22:40    22:50    Metro [M_20270316] from Stadium
      Harbour [H]    22:30     22:40    23:02    Metro [M_20270316] from Stadium
      Market [MK]    22:30     22:40    22:44    Metro [M_20270316] from Stadium
      """
    expect_printed(from_new_feed, `"delays":[]`, args: "new plan.json")
  })
}

test "a stretch gains the most whole minutes that leave it half of its time" with scenarios {
  feed = small_feed(
    trips: "METRO,DAILY,M\n",
    calls: """
      M,22:30:00,22:30:00,ST,1
      M,22:35:00,22:35:00,MK,2
      M,22:36:00,22:38:00,C,3
      M,22:41:30,22:42:00,Q,4
      M,22:54:00,22:54:00,H,5
      """,
    stops: plain_stops,
  )
  fields = `"delays":[{"trip":"M","minutes":20,"make_up_minutes":4}]`
  report = """
    Match night 2027-03-16, boarding until 28:00

    New trip    Route  From           To             Note
    M_20270316  Metro  22:50 Stadium  23:07 Harbour  in place of M

    After full time (21:50), fans can reach 4 stops (4 without the plan)
    Stop         Leave by  Departs  Arrives   Journey
    Central [C]  22:40     22:50    22:54     Metro [M_20270316] from Stadium
    Harbour [H]  22:40     22:50    23:07     Metro [M_20270316] from Stadium
    Market [MK]  22:40     22:50    22:53     Metro [M_20270316] from Stadium
    Quay [Q]     22:40     22:50    22:58:30  Metro [M_20270316] from Stadium
    """
  with_feed(feed, () => { expect_printed(report, fields) })
}

test "no time is made up before the hold" with scenarios {
  feed = small_feed(
    trips: "METRO,DAILY,M\n",
    calls: """
      M,23:30:00,23:30:00,ST,1
      M,23:36:00,23:37:00,MK,2
      M,23:47:00,23:47:00,C,3
      M,23:51:00,23:51:00,Q,4
      M,24:03:00,24:03:00,H,5
      """,
    stops: plain_stops,
  )
  fields = `"delays":[{"trip":"M","at":"MK","minutes":15,"make_up_minutes":3}]`
  report = """
    Match night 2027-03-16, boarding until 28:00

    New trip    Route  From           To             Note
    M_20270316  Metro  23:30 Stadium  24:10 Harbour  in place of M

    After full time (21:50), fans can reach 4 stops (4 without the plan)
    Stop         Leave by  Departs  Arrives  Journey
    Central [C]  23:20     23:30    23:59    Metro [M_20270316] from Stadium
    Harbour [H]  23:20     23:30    24:10    Metro [M_20270316] from Stadium
    Market [MK]  23:20     23:30    23:36    Metro [M_20270316] from Stadium
    Quay [Q]     23:20     23:30    24:01    Metro [M_20270316] from Stadium
    """
  with_feed(feed, () => { expect_printed(report, fields) })
}

test "a stretch goes on through a stop without times" with scenarios {
  feed = small_feed(
    trips: "METRO,DAILY,M\n",
    calls: """
      M,22:30:00,22:30:00,ST,1
      M,,,MK,2
      M,22:42:00,22:43:00,C,3
      M,22:55:00,22:55:00,H,4
      """,
    stops: plain_stops,
  )
  fields = `"delays":[{"trip":"M","minutes":10,"make_up_minutes":2}]`
  report = """
    Match night 2027-03-16, boarding until 28:00

    New trip    Route  From           To             Note
    M_20270316  Metro  22:40 Stadium  23:01 Harbour  in place of M

    After full time (21:50), fans can reach 3 stops (3 without the plan)
    Stop         Leave by  Departs  Arrives  Journey
    Central [C]  22:30     22:40    22:50    Metro [M_20270316] from Stadium
    Harbour [H]  22:30     22:40    23:01    Metro [M_20270316] from Stadium
    Market [MK]  22:30     22:40    22:50    Metro [M_20270316] from Stadium
    """
  with_feed(feed, () => { expect_printed(report, fields) })
}

test "a vehicle can catch up for its next trip, and an extra trip gains nothing" with scenarios {
  var feed = small_feed(
    trips: "METRO,DAILY,M\nMETRO,DAILY,M2\n",
    calls: """
      M,22:30:00,22:30:00,ST,1
      M,22:35:00,22:35:00,MK,2
      M,22:42:00,22:43:00,C,3
      M,22:55:00,22:55:00,H,4
      M2,22:59:00,22:59:00,H,1
      M2,23:08:00,23:08:00,Q,2
      """,
    stops: plain_stops,
  )
  feed.files["trips.txt"] =
    copy "route_id,service_id,trip_id,block_id\nMETRO,DAILY,M,b\nMETRO,DAILY,M2,b\n".bytes
  fields = `"delays":[{"trip":"M","minutes":10,"make_up_minutes":2}],`
    + `"extra_trips":[{"like":"M","departures":["22:00"]}]`
  report = """
    Match night 2027-03-16, boarding until 28:00

    New trip         Route  From           To             Note
    M_20270316       Metro  22:40 Stadium  22:59 Harbour  in place of M
    M_2200_20270316  Metro  22:00 Stadium  22:25 Harbour  as well as M

    After full time (21:50), fans can reach 4 stops (4 without the plan)
    Stop         Leave by  Departs  Arrives  Journey
    Central [C]  22:30     22:40    22:48    Metro [M_20270316] from Stadium
    Harbour [H]  22:30     22:40    22:59    Metro [M_20270316] from Stadium
    Market [MK]  22:30     22:40    22:43    Metro [M_20270316] from Stadium
    Quay [Q]     21:50     22:00    23:08    Metro [M_2200_20270316] from Stadium, then Metro [M2] from Harbour at 22:59
    """
  with_feed(feed, () => { expect_printed(report, fields) })
}

test "a trip that's back on time doesn't leave before the fans who change to it" with scenarios {
  feed = small_feed(
    trips: "METRO,DAILY,M\nRAIL,DAILY,R\n",
    calls: """
      M,22:30:00,22:30:00,ST,1
      M,22:42:00,22:42:00,C,2
      R,22:20:00,22:20:00,H,1
      R,22:32:00,22:32:00,Q,2
      R,22:44:00,22:45:00,C,3
      R,23:15:00,23:15:00,AIR,4
      """,
    stops: plain_stops,
  )
  fields = `"delays":[{"trip":"R","minutes":3,"make_up_minutes":2}]`
  report = """
    Match night 2027-03-16, boarding until 28:00

    New trip    Route  From           To             Note
    R_20270316  Rail   22:23 Harbour  23:15 Airport  in place of R

    After full time (21:50), fans can reach 2 stops (2 without the plan)
    Stop           Leave by  Departs  Arrives  Journey
    Airport [AIR]  22:20     22:30    23:15    Metro [M] from Stadium, then Rail [R_20270316] from Central at 22:45
    Central [C]    22:20     22:30    22:42    Metro [M] from Stadium
    """
  with_feed(feed, () => { expect_printed(report, fields) })
}
