import ./fixtures { plan_with, riverton }
import ./service_time
import ./timetable { read_timetable }

// Each station that the unpatched example reaches after this whistle, with the time to leave by.
fn reached(whistle: Str, walks: Str = `"STADIUM":10`, fields: Str = `"delays":[]`) -> List<Text> {
  timetable = read_timetable(riverton())
  reach = Reach(riverton(), timetable, plan_with(fields, walks))
  time = service_time.parse(whistle) else panic("a test's time is valid")
  timetable.stop_ids.filter_map((id, stop) => {
    journey = try reach.journey_to(stop, time)
    "{id} {service_time.for_people(journey.leave_by)}"
  })
}

test "each station has the last time to leave the stadium" {
  expect reached("21:50") == [
    "MARKET 22:20", "CENTRAL 22:20", "HARBOUR 22:20", "MILLBROOK 22:20", "AIRPORT 22:20",
    "UNIVERSITY 22:20", "HILLTOP 22:00",
  ]
}

test "the walk from the stadium has to fit" {
  expect reached("22:20").size == 6
  expect reached("22:20:01").is_empty()
}

// Whether fans at the gate when the first whistle blows, at 21:50, get to the airport.
fn reaches_airport(bus_leaves: Str, train_leaves: Str) -> Bool {
  calls = """
    trip_id,arrival_time,stop_id,stop_sequence
    42-2235,{bus_leaves},GATE,1
    42-2235,22:00:00,MARKET,2
    R-2255,{train_leaves},MARKET,1
    R-2255,22:30:00,AIRPORT,2
    """
  feed = riverton([("stop_times.txt", calls)])
  timetable = read_timetable(feed)
  plan = plan_with(`"delays":[]`, `"GATE":0`)
  Reach(feed, timetable, plan).journey_to(timetable.stop_ids["AIRPORT"], plan.first_whistle())
    is not none
}

test "the first whistle and the plan's transfer time count to the second" {
  expect reaches_airport("21:50:00", "22:03:00")
  expect not reaches_airport("21:49:59", "22:03:00")
  expect not reaches_airport("21:50:00", "22:02:59")
}

test "a platform's walk overrides its station's" {
  walks = each(`"STADIUM":10,"STADIUM_1":15`, `"STADIUM_1":15,"STADIUM":10`)
  expect reached("21:50", walks)[0] == "MARKET 22:15"
}

test "the stadium's own stops aren't listed" {
  expect reached("21:50", `"STADIUM":10,"MARKET":20`)[0] == "CENTRAL 22:20"
}

test "nothing is boarded after the night ends" {
  expect reached("21:50", fields: `"night_ends":"22:34"`)
    == ["MARKET 22:20", "CENTRAL 22:20", "HARBOUR 22:20"]
}

test "the stadium has to be at stops where fans can board" {
  expect reached("21:50", `"MOON":1`) fails PlanError { message: `stop "MOON" isn't in the feed` }
  var feed = riverton()
  feed.files["stops.txt"].extend("EXIT,Exit,53.48,-2.2,2,STADIUM\n")
  expect Reach(feed, read_timetable(feed), plan_with(`"delays":[]`, `"EXIT":1`)) fails PlanError {
    message: `stop "EXIT" has nowhere to board`,
  }
}
