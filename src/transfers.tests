import ./feed { FeedError }
import ./fixtures { riverton }
import ./footpaths { read_footpaths }
import ./plan { Walking }
import ./timetable { read_timetable }
import ./transfer_rows { read_transfers }

const header = "from_stop_id,to_stop_id,transfer_type,min_transfer_time,"
  + "from_route_id,to_route_id,from_trip_id,to_trip_id\n"

// The time for a change from the last metro to the last train, as if they stood at these stops.
// `timing` is the metro's.
pub fn required(
  rows: Str,
  from: Str = "CENTRAL_M",
  to: Str = "CENTRAL_R",
  walking: Walking? = none,
  timing: Timing = :published,
) -> Size? {
  feed = riverton([("transfers.txt", header + rows)])
  timetable = read_timetable(feed)
  (arriving, leaving) = (timetable.stop_ids[from], timetable.stop_ids[to])
  footpaths = walking.map(terms => read_footpaths(feed, timetable, terms))
  read_transfers(feed, timetable, 180, footpaths).required_seconds(
    Vehicle {
      stop: arriving,
      station: timetable.stops[arriving].station,
      route: "METRO",
      trip: "M1-2230",
      timing,
    },
    Vehicle {
      stop: leaving,
      station: timetable.stops[leaving].station,
      route: "RAIL",
      trip: "R-2350",
      timing: :published,
    },
  )
}

test "without a rule, fans change within a stop or a station" {
  expect required("") == 180
  expect required("", "COACH", "COACH") == 180
  expect required("", "CENTRAL_M", "COACH") is none
}

test "each type of rule gives its time" {
  expect required("CENTRAL_M,CENTRAL_R,,,,,,") == 180
  expect required("CENTRAL_M,CENTRAL_R,1,,,,,") == 0
  expect required("CENTRAL_M,CENTRAL_R,1,45,,,,") == 45
  expect required("CENTRAL_M,CENTRAL_R,2,60,,,,") == 60
  expect required("CENTRAL_M,CENTRAL_R,2,,,,,") == 180
  expect required("CENTRAL_M,CENTRAL_R,3,,,,,") is none
  expect required(",,4,,,,M1-2230,R-2350", "HARBOUR") == 0
  expect required(",,5,,,,M1-2230,R-2350", "HARBOUR") is none
}

test "a rule leads one way, and covers a station's platforms" {
  expect required("CENTRAL,COACH,2,480,,,,", "CENTRAL_R", "COACH") == 480
  expect required("CENTRAL,COACH,2,480,,,,", "COACH", "CENTRAL_R") is none
}

test "a rule for another platform, route or trip doesn't apply" {
  rule =
    each("CENTRAL_R,CENTRAL_R,3,,,,,", "CENTRAL,CENTRAL,3,,BUS,,,", "CENTRAL,CENTRAL,3,,,,,R-2255")
  expect required(rule) == 180
}

test "the more specific rule wins, in either order" {
  rules = [
    "CENTRAL,CENTRAL,3,,,,,\n",
    "CENTRAL_M,CENTRAL_R,2,6,,,,\n",
    "CENTRAL,CENTRAL,2,5,METRO,,,\n",
    "CENTRAL_M,CENTRAL_R,2,4,METRO,RAIL,,\n",
    "CENTRAL,CENTRAL,2,3,,,,R-2350\n",
    "CENTRAL_M,CENTRAL_R,2,2,METRO,,,R-2350\n",
    "CENTRAL,CENTRAL,2,1,,,M1-2230,R-2350\n",
  ]
  at = each(1..7)
  expect required(rules[at - 1] + rules[at]) == 7 - at
  expect required(rules[at] + rules[at - 1]) == 7 - at
}

test "the stricter rule wins a tie" {
  expect required("CENTRAL,CENTRAL,2,60,METRO,,,\nCENTRAL,CENTRAL,2,90,,RAIL,,") == 90
  expect required("CENTRAL,CENTRAL,3,,METRO,,,\nCENTRAL,CENTRAL,2,90,,RAIL,,") is none
}

test "recommending a change doesn't shorten its minimum time" {
  expect required("CENTRAL_M,CENTRAL_R,2,360,,,,\nCENTRAL_M,CENTRAL_R,0,,METRO,RAIL,,") == 360
}

test "a rule without a time takes only a stated time from those that it outranks" {
  untimed = "CENTRAL,CENTRAL,{each("", "0", "2")},,METRO,RAIL,,\n"
  expect required(untimed + "CENTRAL,CENTRAL,2,60,,,,") == 60
  expect required(untimed + "CENTRAL,CENTRAL,2,60,METRO,RAIL,,") == 60
  expect required(untimed + "CENTRAL,CENTRAL,{each("1,", "1,0", "3,", "3,60")},,,,") == 180
  expect required(untimed + "CENTRAL,CENTRAL,1,,METRO,,,\nCENTRAL,CENTRAL,2,360,,,,") == 360
}

test "a recommendation may name two trips and no stops, unless it has a time" {
  expect required(",,0,,,,M1-2230,R-2350") == 180
  expect required(each(",,0,360,,,M1-2230,R-2350", ",,0,,,,,")) fails FeedError { line: 2, .. }
}

test "a rule that can't be understood is refused" {
  rule = each("GATE,GATE,6,,,,,", "GATE,GATE,2,-1,,,,", "GATE,,3,,,,,", ",,4,,,,M1-2230,")
  expect required(rule) fails FeedError { file: "transfers.txt", line: 2, .. }
}

// Coach Station is 4 minutes' walk from Central, and the airport is 166.
fn on_foot(rows: Str, to: Str = "COACH", never_between: List<(Text, Text)> = []) -> Size? {
  required(rows, "CENTRAL_M", to, Walking {
    metres_per_minute: 80,
    change_metres: 400,
    never_between,
  })
}

test "a walk never takes the place of a rule's ban, time or timed transfer" {
  expect on_foot("") == 240 + 180
  expect on_foot("CENTRAL,COACH,3,,,,,") is none
  expect on_foot("CENTRAL,COACH,2,900,,,,") == 900
  expect on_foot("CENTRAL,COACH,2,60,,,,") == 60
  expect on_foot("CENTRAL,COACH,1,,,,,") == 0
  expect on_foot("CENTRAL,COACH,2,60,,,,\nCENTRAL,COACH,0,,METRO,,,") == 60
}

test "fans may walk where the only rules are about other changes, or about leaving their seats" {
  rule = each(
    "CENTRAL_R,COACH,3,,,,,",
    "COACH,CENTRAL,3,,,,,",
    "CENTRAL,COACH,3,,BUS,,,",
    "CENTRAL_M,COACH,5,900,,,M1-2230,R-2350",
  )
  expect on_foot(rule) == 240 + 180
}

test "a rule without a time takes the walk's too, however far or forbidden that is" {
  kind = each("", "0", "2")
  expect on_foot("CENTRAL,AIRPORT,{kind},,,,,", "AIRPORT") == 166 * 60 + 180
  expect on_foot("CENTRAL,COACH,{kind},,,,,", "COACH", [("COACH", "CENTRAL")]) == 240 + 180
}

test "a change within a station has no walk" {
  expect on_foot(each("", "CENTRAL_M,CENTRAL_R,0,,,,,"), "CENTRAL_R") == 180
}
