import server/scenarios { CommandResult, run_command, write_file }
import ./fixtures { riverton, small_feed }
import ./main { expect_printed, failure, small_plan, with_feed }
import ./service_time { for_people, hour, minute }
import ./timetable { read_timetable }

fn shown(time: Int?) -> Text {
  if time is some(known) { for_people(known) } else { "-" }
}

// The runs from 22:00 to `closes` of a feed that has just these calls, as "arrival/departure" for
// each visit. Trip R-2350 runs on weekdays, and M1-2230 daily.
fn runs_on(date: Str, calls: Str, headways: Str = "", closes: Int = 28 * hour) -> List<Text> {
  feed = riverton([
    (
      "stop_times.txt",
      "trip_id,stop_sequence,stop_id,arrival_time,pickup_type,drop_off_type\n" + calls,
    ),
    ("frequencies.txt", "trip_id,start_time,end_time,headway_secs,exact_times\n" + headways),
  ])
  match_day = Date.read(date) else panic("a test's date is valid")
  runs_in(read_timetable(feed), match_day, Window { opens: 22 * hour, closes }, timings: Map()).map(
    run => run.visits.map(visit => "{shown(visit.arrival)}/{shown(visit.departure)}").join(" ")
  )
}

fn train(leaves: Str, arrives: Str) -> Text {
  "R-2350,1,GATE,{leaves}:00,,1\nR-2350,2,COACH,{arrives}:00,1,\n"
}

const friday = "2027-03-19"
const saturday = "2027-03-20"
const sunday = "2027-03-21"

test "a time after midnight belongs to the day on which its service began" {
  expect runs_on(friday, train("24:30", "24:50")) == ["-/24:30 24:50/-"]
  expect runs_on(sunday, train("24:30", "24:50")).is_empty()
}

test "the next day's first trips are on the road that night" {
  expect runs_on(sunday, train("00:30", "00:50")) == ["-/24:30 24:50/-"]
  expect runs_on(friday, train("00:30", "00:50")).is_empty()
}

test "so is a long trip from an earlier day" {
  expect runs_on(saturday, train("46:30", "47:00")) == ["-/22:30 23:00/-"]
  expect runs_on(sunday, train("46:30", "47:00")).is_empty()
  expect runs_on(sunday, train("70:30", "71:00")) == ["-/22:30 23:00/-"]
}

test "the next day begins an hour early or late when the clocks change" {
  metro = train("02:30", "02:50").replace("R-2350", "M1-2230")
  expect runs_on("2027-03-27", metro) == ["-/25:30 25:50/-"]
  expect runs_on("2027-10-30", metro) == ["-/27:30 27:50/-"]
}

test "a day that begins early counts even if the night ends before 24:00" {
  metro = train("00:30", "00:50").replace("R-2350", "M1-2230")
  expect runs_on("2027-03-27", metro, closes: 23 * hour + 30 * minute) == ["-/23:30 23:50/-"]
  expect runs_on("2027-03-26", metro, closes: 23 * hour + 30 * minute).is_empty()
}

test "a headway from an earlier day counts for as long as it lasts" {
  // It leaves every 32 hours, at 06:30, 38:30 and 70:30, so the last is two days later.
  headway = "R-2350,06:30:00,71:00:00,115200,1\n"
  expect runs_on(sunday, train("06:00", "06:20"), headway) == ["-/22:30 22:50/-"]
  expect runs_on("2027-03-22", train("06:00", "06:20"), headway).is_empty()
}

test "a vehicle has to be boarded within the window, but may arrive after it" {
  expect runs_on(friday, train("28:00", "29:00")) == ["-/28:00 29:00/-"]
  expect runs_on(friday, train("28:01", "29:00")).is_empty()
  expect runs_on(friday, train("21:59", "23:00")) == ["-/- 23:00/-"]
}

test "a stop without times gets the worst case" {
  calls = "R-2350,1,GATE,23:00:00,,\nR-2350,2,MARKET,,,\nR-2350,3,COACH,23:20:00,,\n"
  expect runs_on(friday, calls) == ["23:00/23:00 23:20/23:00 23:20/23:20"]
}

test "a headway repeats its trip up to its end time, and an inexact one may be late" {
  expect runs_on(friday, train("06:00", "06:20"), "R-2350,23:30:00,24:30:00,1800,1\n")
    == ["-/23:30 23:50/-", "-/24:00 24:20/-"]
  expect runs_on(friday, train("06:00", "06:20"), "R-2350,23:30:00,23:31:00,600,\n")
    == ["-/23:30 24:00/-"]
}

test "after the first, an inexact headway's vehicle needs a whole headway before the end" {
  (end, vehicles) = each(("23:00:01", 1), ("23:59:59", 1), ("24:00:00", 2), ("24:29:59", 2))
  headway = "R-2350,23:00:00,{end},1800,{each("", "0")}\n"
  expect runs_on(friday, train("06:00", "06:20"), headway).size == vehicles
}

test "the first vehicle of each row counts" {
  headways = "R-2350,23:00:00,23:40:00,1800,\nR-2350,23:40:00,23:50:00,1800,\n"
  expect runs_on(friday, train("06:00", "06:20"), headways)
    == ["-/23:00 23:50/-", "-/23:40 24:30/-"]
}

test "the calendar's first and last dates have no neighbors" {
  expect runs_on(each("0000-01-01", "9999-12-31"), train("23:00", "23:30")).is_empty()
}

test "the last vehicle of an inexact headway isn't counted on" with scenarios {
  feed = small_feed(
    trips: "BUS,DAILY,B1\nBUS,DAILY,B2\nBUS,DAILY,B3\nBUS,DAILY,B4\n",
    calls: """
      B1,22:00:00,22:00:00,ST,1
      B1,22:20:00,22:20:00,HILL,2
      B2,22:00:00,22:00:00,ST,1
      B2,22:20:00,22:20:00,MILL,2
      B3,22:00:00,22:00:00,ST,1
      B3,22:20:00,22:20:00,HAR,2
      B4,22:00:00,22:00:00,ST,1
      B4,22:20:00,22:20:00,AIR,2
      """,
    frequencies: """
      B1,22:00:00,23:01:00,1800,0
      B2,22:00:00,23:01:00,1800,1
      B3,22:00:00,23:30:00,1800,
      B4,22:40:00,22:50:00,1800,0
      """,
  )
  fields = `"delays":[]`
  report = """
    Match night 2027-03-16, boarding until 28:00

    After full time (21:50), fans can reach 4 stops (4 without the plan)
    Stop              Leave by  Departs  Arrives  Journey
    Airport [AIR]     22:30     22:40    23:30    Bus [B4] from Stadium
    Harbour [HAR]     22:50     23:00    23:50    Bus [B3] from Stadium
    Hilltop [HILL]    22:20     22:30    23:20    Bus [B1] from Stadium
    Millbrook [MILL]  22:50     23:00    23:20    Bus [B2] from Stadium
    """
  with_feed(feed, () => { expect_printed(report, fields) })
}

test "the next day's trips follow the clocks, and can't be delayed" with scenarios {
  feed = small_feed(trips: "BUS,DAILY,N1\nBUS,DAILY,N2\nBUS,DAILY,N3\n", calls: """
    N1,00:30:00,00:30:00,ST,1
    N1,00:50:00,00:50:00,HILL,2
    N2,01:00:00,01:00:00,ST,1
    N2,01:25:00,01:25:00,MILL,2
    N3,01:01:00,01:01:00,ST,1
    N3,01:30:00,01:30:00,AIR,2
    """)
  report = """
    Match night 2027-10-30, boarding until 26:00

    After full time (21:50), fans can reach 2 stops (2 without the plan)
    Stop              Leave by  Departs  Arrives  Journey
    Hilltop [HILL]    25:20     25:30    25:50    Bus [N1] from Stadium
    Millbrook [MILL]  25:50     26:00    26:25    Bus [N2] from Stadium
    """
  plan = small_plan(`"night_ends":"26:00"`).replace("2027-03-16", "2027-10-30")
  with_feed(feed, plan, () => {
    expect run_command("feed plan.json") == CommandResult { stdout: "{report}\n" }

    write_file("late.json", small_plan(`"delays":[{"trip":"N1","minutes":10}]`))
    expect run_command("feed late.json") == failure(
      1,
      `in the plan, trip "N1" leaves at 00:30, on the morning before the match. `
        + "That night it belongs to the next service day, so add an extra trip instead",
    )
  })
}
