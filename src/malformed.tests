// A feed that breaks a rule of GTFS which the report relies on has to be refused, and not misread.
// The lists here follow the GTFS Schedule Reference.
import ./feed { Feed, FeedError }
import ./fixtures { plan_with, riverton }
import ./reach { Reach }
import ./timetable { read_timetable }

// The example, with a headway, and a place of each location_type that's named after it.
fn sound_feed(transfer_type: Str = "2") -> Feed {
  var feed = riverton([
    ("frequencies.txt", "trip_id,start_time,end_time,headway_secs\nR-2350,22:00:00,25:00:00,600\n"),
    (
      "transfers.txt",
      "from_stop_id,to_stop_id,from_route_id,to_route_id,from_trip_id,to_trip_id,transfer_type\n"
        + "CENTRAL_M,CENTRAL_R,METRO,RAIL,M1-2230,R-2350,{transfer_type}\n",
    ),
  ])

  for kind, parent in ["1", "", "1", "1", "0"] {
    feed.files["stops.txt"].extend("{kind},Place,53.4,-2.2,{kind},{parent}\n")
  }

  feed
}

// Line 0 is the header. These feeds have no quoted cells.
fn with_cell(take feed: Feed, file: Str, line: Int, column: Str, value: Str) -> Feed {
  var rows =
    feed.files[file].utf8_lossy().lines().map(row => row.split(',').map(cell => Text(cell)))
  position = rows[0].find(column) else panic("the file has that column")
  rows[line][position] = value
  feed.files[file] = rows.map(row => row.join(",")).join("\n").into_bytes()
  feed
}

fn is_accepted(feed: Feed) -> Bool {
  _ = Reach(feed, read_timetable(feed), plan_with(`"delays":[]`)) catch FeedError(_) {
    return false
  }

  true
}

const required_cells: List<(Str, Str)> = [
  ("agency.txt", "agency_timezone"),
  ("calendar.txt", "service_id monday tuesday wednesday thursday friday saturday sunday"),
  ("calendar.txt", "start_date end_date"),
  ("calendar_dates.txt", "service_id date exception_type"),
  ("frequencies.txt", "trip_id start_time end_time headway_secs"),
  ("routes.txt", "route_id"),
  ("stop_times.txt", "trip_id stop_id stop_sequence"),
  ("stops.txt", "stop_id"),
  ("transfers.txt", "from_stop_id to_stop_id"),
  ("trips.txt", "route_id service_id trip_id"),
]

test "a required cell can't be empty, or its column missing" {
  feed = sound_feed(each("", "0", "1", "2", "3"))
  expect is_accepted(feed)
  expect not is_accepted(with_cell(feed, "transfers.txt", 0, "transfer_type", "misspelled"))
  for (file, columns) in required_cells {
    for column in columns.words() {
      expect not is_accepted(with_cell(feed, file, 1, column, ""))
      expect not is_accepted(with_cell(feed, file, 0, column, "misspelled"))
    }
  }
}

test "a trip needs times at its first and last stops, and only there" {
  line = each(1..=4)
  feed = with_cell(sound_feed(), "stop_times.txt", line, "arrival_time", "")
  expect is_accepted(with_cell(feed, "stop_times.txt", line, "departure_time", ""))
    == (line is 2 | 3)
}

// The location_types that a cell can name.
fn accepted_places(file: Str, line: Int, column: Str) -> List<Int> {
  [0, 1, 2, 3, 4].filter(kind => is_accepted(with_cell(sound_feed(), file, line, column, "{kind}")))
}

test "a vehicle calls at a platform" {
  expect accepted_places("stop_times.txt", 1, "stop_id") == [0]
}

test "a platform's parent is a station" {
  expect accepted_places("stops.txt", 4, "parent_station") == [1]
}

test "a change is between platforms or stations" {
  expect accepted_places("transfers.txt", 1, each("from_stop_id", "to_stop_id")) == [0, 1]
}

test "a rule's trip is on the rule's route" {
  column = each("from_route_id", "to_route_id")
  expect is_accepted(with_cell(sound_feed(), "transfers.txt", 1, column, ""))
  expect not is_accepted(with_cell(sound_feed(), "transfers.txt", 1, column, "BUS"))
}
