// Feeds and helpers that several modules' tests share.
import ./amendments { amendments_for }
import ./feed { Feed }
import ./patch { patched_files }
import ./plan { Plan, read_plan }
import ./timetable { read_timetable }

pub fn feed_of(files: [(Str, Str)]) -> Feed {
  var feed = Feed { files: Map() }
  for (name, text) in files { feed.files[name] = copy text.bytes }
  feed
}

pub const example_files = embed "../example/feed/"

// The feed in example/, with these files added or put in place of its own.
pub fn riverton(files: [(Str, Str)] = []) -> Feed {
  var feed = Feed { files: Map() }
  for (name, contents) in example_files { feed.files[name] = copy contents }
  for name, contents in feed_of(files).files { feed.files[name] = contents }
  feed
}

// The text of a plan for Tuesday 16 March 2027, with these fields as well.
pub fn plan_text(fields: Str, walks: Str, whistles: Str) -> Text {
  night = `"date":"2027-03-16","transfer_minutes":3`
  "\{{night},\"whistles\":\{{whistles}},\"stadium_walk_minutes\":\{{walks}},{fields}}"
}

// A plan for the example's feed.
pub fn plan_with(fields: Str, walks: Str = `"STADIUM":10`) -> Plan {
  read_plan(plan_text(fields, walks, whistles: `"normal":"21:50","extra":"22:30"`))
}

// The feed as it's patched for `plan_with(fields)`, before any check.
pub fn patched(feed: Feed, fields: Str) -> Feed {
  timetable = read_timetable(feed)
  patched_files(feed, timetable, amendments_for(plan_with(fields), timetable))
}

// The feed with some text replaced in one of its files, which has to have that text.
pub fn with_replaced(take feed: Feed, file: Str, text: Str, replacement: Str) -> Feed {
  expect feed.files[file].contains(text)
  feed.files[file] = feed.files[file].replace(text, replacement)
  feed
}

// Central's platforms aren't where Central is, so a walk that's measured from one comes out wrong.
pub const small_stops = """
  ST,Stadium,53.480,-2.200,0,
  C,Central,53.478,-2.240,1,
  C1,Central metro,53.479,-2.241,0,C
  C2,Central rail,53.477,-2.241,0,C
  COACH,Coach Station,53.476,-2.238,0,
  AIR,Airport,53.360,-2.270,0,
  MILL,Millbrook,53.410,-2.250,0,
  HAR,Harbour,53.470,-2.290,0,
  HILL,Hilltop,53.440,-2.210,0,
  """

// The stops that a test of walking can add. Coach Station is 259 m from Central.
const stops_on_foot = [
  "QUAY,Quay,53.480,-2.240,0,",           // It's 222 m from Central,
  "BANK,Bank,53.48034,-2.240,0,",         // and this is 260 m,
  "FAR,Far Cross,53.470,-2.240,0,",       // and this is 890 m.
  "YARD,Yard,53.474,-2.238,0,",           // It's 222 m beyond Coach Station.
  "GATE,Stadium Gate,53.481,-2.200,0,",   // It's 111 m from Stadium.
  "TOP,Hilltop Church,53.439,-2.210,0,",  // It's 111 m from Hilltop.
  "CE,Central east door,53.478,-2.239,2,C",
]

pub fn small_stops_and(ids: [Str]) -> Text {
  "{small_stops}\n{stops_on_foot.filter(row => ids.has(row.cut(',').0)).join("\n")}"
}

// Another small town, which has no stations.
pub const plain_stops = """
  ST,Stadium,53.480,-2.200,0,
  MK,Market,53.481,-2.220,0,
  C,Central,53.478,-2.240,0,
  Q,Quay,53.475,-2.255,0,
  H,Harbour,53.470,-2.290,0,
  AIR,Airport,53.360,-2.270,0,
  """

const columns_without_routes =
  "from_stop_id,to_stop_id,from_trip_id,to_trip_id,transfer_type,min_transfer_time\n"

pub const columns_with_routes = "from_stop_id,to_stop_id,from_route_id,to_route_id,"
  + "from_trip_id,to_trip_id,transfer_type,min_transfer_time\n"

// A small town's feed, with these rows in the files about its trips and stops.
pub fn small_feed(
  trips: Str,
  calls: Str,
  transfers: Str = "",
  frequencies: Str = "",
  stops: Str = small_stops,
  transfer_columns: Str = columns_without_routes,
) -> Feed {
  agency = """
    agency_id,agency_name,agency_url,agency_timezone
    RT,Riverton Transit,https://transit.example,Europe/London
    """
  calendar = """
    service_id,monday,tuesday,wednesday,thursday,friday,saturday,sunday,start_date,end_date
    DAILY,1,1,1,1,1,1,1,20270101,20271231
    """
  routes = """
    route_id,agency_id,route_short_name,route_long_name,route_type
    METRO,RT,Metro,,1
    RAIL,RT,Rail,,2
    BUS,RT,Bus,,3
    """
  feed_of([
    ("agency.txt", agency),
    ("calendar.txt", calendar),
    ("routes.txt", routes),
    ("stops.txt", "stop_id,stop_name,stop_lat,stop_lon,location_type,parent_station\n" + stops),
    ("trips.txt", "route_id,service_id,trip_id\n" + trips),
    ("stop_times.txt", "trip_id,arrival_time,departure_time,stop_id,stop_sequence\n" + calls),
    ("transfers.txt", transfer_columns + transfers),
    ("frequencies.txt", "trip_id,start_time,end_time,headway_secs,exact_times\n" + frequencies),
  ])
}

// The lines of a file that the patch has added or changed.
pub fn new_lines(feed: Feed, fields: Str, file: Str) -> List<Text> {
  before = (feed.files.get(file) else []).utf8_lossy()
  after = patched(feed, fields).files[file].utf8_lossy()
  after.lines().filter(line => not before.lines().has(line)).map(line => Text(line))
}

// M calls twice at Central, and R twice at its rail platform. Neither has a time at Coach Station.
pub fn loops(transfers: Str) -> Feed {
  calls = """
    M,22:30:00,,ST,1
    M,22:40:00,,C1,2
    M,,,COACH,3
    M,22:50:00,,HAR,4
    M,23:00:00,,C2,5
    M,23:10:00,,HILL,6
    R,22:45:00,,C2,1
    R,,,COACH,2
    R,22:55:00,,MILL,3
    R,23:05:00,,C2,4
    R,23:35:00,,AIR,5
    """
  small_feed("METRO,DAILY,M\nRAIL,DAILY,R\n", calls, transfers)
}
