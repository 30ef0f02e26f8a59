import ./fixtures { riverton }

fn problem_with(files: [(Str, Str)]) -> Text {
  check_references(riverton(files)) catch e { return "{e}" }
  "none"
}

test "the example's references resolve" { expect problem_with([]) == "none" }

test "a dangling reference is reported with its place" {
  expect problem_with([("transfers.txt", "from_stop_id,to_stop_id\nGATE,COACH\nGATE,MOON\n")])
    == `transfers.txt line 3: to_stop_id "MOON" isn't in stops.txt`
  expect problem_with([("calendar.txt", "")])
    == `trips.txt line 2: service_id "DAILY" isn't in calendar.txt or calendar_dates.txt`
}

test "every referring column is checked" {
  for (file, columns) in references {
    for (column, _) in columns {
      expect problem_with([(file, "{column}\nnowhere\n")]).starts_with("{file} line 2: {column} ")
    }
  }
}

test "a translation has to name a record, and a call of its trip" {
  header = "table_name,record_id,record_sub_id\n"
  expect problem_with([("translations.txt", header + "stops,GATE,\nstop_times,R-2350,2\n")])
    == "none"
  expect problem_with([("translations.txt", header + "routes,GATE,\n")])
    == `translations.txt line 2: record_id "GATE" isn't in routes.txt`
  expect problem_with([("translations.txt", header + "stop_times,R-2350,3\n")])
    == `translations.txt line 2: record_sub_id "3" isn't a stop_sequence of that trip`
}

test "an on-demand zone is found in locations.geojson" {
  stop_times = "trip_id,location_id\nR-2350,east\n"
  zones = `{"features":[{"id":"east"}]}`
  expect problem_with([("stop_times.txt", stop_times), ("locations.geojson", zones)]) == "none"
  expect problem_with([("stop_times.txt", stop_times)]).ends_with("isn't in locations.geojson")
}
