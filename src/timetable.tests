import ./fixtures { riverton }

fn with_calls(rows: Str) -> Timetable {
  header = "trip_id,arrival_time,departure_time,stop_id,stop_sequence,pickup_type\n"
  read_timetable(riverton([("stop_times.txt", header + rows)]))
}

fn problem_with_calls(rows: Str) -> Text {
  _ = with_calls(rows) catch e { return "{e}" }
  "none"
}

test "a platform belongs to its station" {
  timetable = read_timetable(riverton())
  central = timetable.stop_ids["CENTRAL"]
  expect timetable.is_at(timetable.stop_ids["CENTRAL_R"], central)
  expect not timetable.is_at(timetable.stop_ids["COACH"], central)
  expect timetable.stops[central].kind is :station
}

test "a route goes by its short name if it has one" {
  expect read_timetable(riverton()).route_names.values() == ["M1", "Airport Line", "42"]
}

test "calls are put in sequence, and keep their times after midnight" {
  rows = "R-2350,24:05:00,,AIRPORT,10,1\nR-2350,,,MILLBROOK,9,\nR-2350,23:49:00,23:50:00,GATE,0,0\n"
  calls = with_calls(rows).trips["R-2350"].calls
  expect calls.map(call => call.picks_up) == [true, true, false]
  expect calls[0].times == Times { arrival: 85_740, departure: 85_800 }
  expect calls[1].times is none
  expect calls[2].times == Times { arrival: 86_700, departure: 86_700 }
}

test "fans can get on and off by arrangement, but not where the type is 1" {
  kind = each("", "0", "1", "2", "3")
  rows = "trip_id,stop_id,stop_sequence,arrival_time,pickup_type,drop_off_type\n"
    + "R-2350,GATE,1,23:00:00,{kind},{kind}\n"
  call = read_timetable(riverton([("stop_times.txt", rows)])).trips["R-2350"].calls[0]
  expect call.picks_up == (kind != "1") and call.drops_off == (kind != "1")
}

test "a trip has to move forward" {
  expect problem_with_calls("R-2350,23:50:00,23:50:00,GATE,1,\nR-2350,0:05:00,0:05:00,COACH,2,\n")
    == `stop_times.txt: trip "R-2350" goes back in time at stop_sequence 2`
  expect problem_with_calls("R-2350,23:51:00,23:50:00,GATE,1,\n").contains("goes back in time")
  expect problem_with_calls("R-2350,,,GATE,1,\nR-2350,,,COACH,1,\n").contains("has two rows for")
  expect problem_with_calls("R-2350,late,,GATE,1,\n")
    == `stop_times.txt line 2: arrival_time "late" isn't a time such as 25:10:00`
}

test "a required file has to be there" {
  var feed = riverton()
  file = required_files[each(0..5)]
  _ = feed.files.swap_remove(file)
  expect read_timetable(feed) fails FeedError { message: "it's missing", .. }
}

test "an id can't be used twice" {
  var feed = riverton()
  file = each("stops.txt", "routes.txt", "trips.txt", "calendar.txt")
  first_row = feed.files[file].utf8_lossy().lines()[1] + "\n"
  feed.files[file].extend(first_row)
  expect read_timetable(feed) fails FeedError { message, .. } and message.ends_with("isn't unique")
}

test "a headway can't be zero" {
  rows = "trip_id,start_time,end_time,headway_secs\nM1-2210,22:00:00,23:00:00,0\n"
  expect read_timetable(riverton([("frequencies.txt", rows)])) fails FeedError { line: 2, .. }
}

test "the time zone has to be a known one" {
  agency = "agency_id,agency_timezone\nRT,Europe/Riverton\n"
  expect read_timetable(riverton([("agency.txt", agency)])) fails FeedError { line: 2, .. }
}

test "a stop with no location_type is a platform" {
  var feed = riverton()
  feed.files["stops.txt"].extend("NEW,New,53.4,-2.2,,\n")
  timetable = read_timetable(feed)
  expect timetable.stops[timetable.stop_ids["NEW"]].kind is :platform
}

test "a call with a booking window isn't a scheduled stop" {
  rows = "trip_id,stop_id,stop_sequence,start_pickup_drop_off_window\nR-2350,GATE,1,22:00:00\n"
  expect read_timetable(riverton([("stop_times.txt", rows)])).trips["R-2350"].calls[0].stop is none
}

test "a call at an area needs no stop" {
  column = each("location_id", "location_group_id")
  feed = riverton([
    ("stop_times.txt", "trip_id,stop_sequence,{column}\nR-2350,1,east\n"),
    ("locations.geojson", `{"features":[{"id":"east"}]}`),
    ("location_groups.txt", "location_group_id\neast\n"),
  ])
  expect read_timetable(feed).trips["R-2350"].calls[0].stop is none
}

test "a headway that wraps at midnight is refused" {
  end = each("01:00:00", "22:00:00")
  rows = "trip_id,start_time,end_time,headway_secs\nR-2255,22:00:00,{end},600\n"
  expect read_timetable(riverton([("frequencies.txt", rows)])) fails FeedError { line: 2, .. }
}
