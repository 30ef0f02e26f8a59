import ./fixtures { patched, riverton }
import ./timetable { read_timetable }

// The example, with every file that a patch adds to, and two that it doesn't.
fn original() -> Feed {
  riverton([
    ("attributions.txt", "trip_id,organization_name\nR-2350,Rail Co"),
    ("translations.txt", "table_name,record_id,translation\r\ntrips,R-2350,Mühlbach"),
    ("transfers.txt", "from_stop_id,to_stop_id,from_trip_id,to_trip_id\nGATE,GATE,,R-2350\n"),
    ("feed_info.txt", "feed_version\n1\n"),
    ("logo.png", ""),
  ])
}

const fields =
  `"delays":[{"trip":"R-2350","minutes":20}],"shuttles":[{"name":"S","departures":["23:50"],`
    + `"stops":[{"stop":"GATE","minutes":0},{"stop":"PARKWAY","minutes":15}]}]`

// The file that's objected to, if the patch had made this change as well.
fn objection_to(change: fn(edit Map<Text, List<u8>>)) -> Text? {
  var feed = patched(original(), fields)
  change(edit feed.files)
  overreaching_file(original(), read_timetable(original()), feed)
}

test "the patch's own changes are accepted" {
  expect objection_to((edit _) => {}) is none
}

test "calendar_dates.txt can be missing or blank to begin with" {
  var feed = original()
  _ = feed.files.swap_remove("calendar_dates.txt")
  blank: Str? = each(none, "", "\n", "\u{feff}", "\u{feff}\r\n")
  if blank is some(text) { feed.files["calendar_dates.txt"] = copy text.bytes }
  expect overreaching_file(feed, read_timetable(feed), patched(feed, fields)) is none
}

test "a change to anything that was there is caught" {
  (file, text, replacement) = each(
    ("trips.txt", "Hilltop", "Hillside"),
    ("trips.txt", "R-2350,Millbrook", "R-2350,Airport"),
    ("trips.txt", "trip_headsign", "trip_short_name"),
    ("trips.txt", "BUS,DAILY,42-2405,University\n", ""),
    ("routes.txt", "Hilltop,3", "Hilltop,0"),
    ("stops.txt", "53.520", "53.521"),
    ("stop_times.txt", "HARBOUR,4", "HARBOUR,04"),
    ("transfers.txt", "GATE,GATE,,R-2350\n", ""),
    ("attributions.txt", "Rail Co\nR-2350_20270316,", "Rail Co and "),
    ("feed_info.txt", "1", "2"),
  )
  expect objection_to((edit files) => files[file] = files[file].replace(text, replacement)) == file
}

test "a new row that could matter on another date is caught" {
  (file, row) = each(
    ("attributions.txt", ",City"),
    ("attributions.txt", "R-2255,City"),
    ("calendar.txt", "DAILY,1,1,1,1,1,1,1,20280101,20281231"),
    ("calendar_dates.txt", "DAILY,20270316,2"),
    ("routes.txt", "BUS,RT,43,,3"),
    ("stops.txt", "NEW,New,53.4,-2.2,0,"),
    ("transfers.txt", "GATE,COACH,,"),
    ("transfers.txt", "GATE,COACH,R-2255,R-2350"),
    ("translations.txt", "trips,R-2255,Flughafen"),
    ("translations.txt", "stops,GATE,Tor"),
    ("logo.png", "x"),
  )
  expect objection_to((edit files) => files[file].extend("{row}\n")) == file
}

test "a file that's lost or made up is caught" {
  file = each("logo.png", "feed_info.txt", "trips.txt")
  expect objection_to((edit files) => _ = files.swap_remove(file)) == file
  expect objection_to((edit files) => files["frequencies.txt"] = []) == "frequencies.txt"
}

test "a trips.txt that's cut short is caught" {
  header = "route_id,service_id,trip_id,trip_headsign\n"
  expect objection_to((edit files) => files["trips.txt"] = copy header.bytes) == "trips.txt"
}
