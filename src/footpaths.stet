// Where the plan lets fans walk from one station to another, and how long that takes.
import ./feed { Feed, Row }
import ./globe { Metres, Neighbours, Point, are_measured, is_distance, neighbours }
import ./plan { PlanError, Walking, find_stop }
import ./service_time { minute }
import ./timetable { StopId, Timetable }

pub data Walk { metres: Metres, seconds: Size }

pub type Footpaths {
  terms: Walking,
  points: Map<StopId, Point>,
  forbidden: Set<(StopId, StopId)>,  // Each pair is in the order that the plan gives.
  pub readonly nearby: Neighbours,   // It goes as far as the longer of the two limits.
}
  claim are_measured(@nearby, @points)

pub fn read_footpaths(feed: Feed, timetable: Timetable, terms: Walking) -> Footpaths {
  points = read_points(feed, timetable)
  forbidden = forbidden_pairs(feed, timetable, terms)
  nearby = neighbours(points, max(terms.change_metres, terms.last_metres else 0))
  Footpaths { terms, points, forbidden, nearby }
}

// The walk between two vehicles, if the plan allows it.
pub fn Footpaths.change_walk(self, from: StopId, to: StopId) -> Walk? {
  claim if result is some(walk) {
    @is_sound(walk, from, to) and walk.metres <= @terms.change_metres
  }

  claim if @is_open_within(@terms.change_metres, from, to) { result is not none }

  @walk_within(@terms.change_metres, from, to)
}

// The walk at the end of a journey, if the plan allows it.
pub fn Footpaths.last_walk(self, from: StopId, to: StopId) -> Walk? {
  claim if result is some(walk) {
    @is_sound(walk, from, to) and @terms.last_metres is some(limit) and walk.metres <= limit
  }

  claim if @terms.last_metres is some(limit) and @is_open_within(limit, from, to) {
    result is not none
  }

  @walk_within(try @terms.last_metres, from, to)
}

// It joins two stations that aren't a forbidden pair, and fans have the time to cover its true
// length.
spec fn Footpaths.is_sound(self, walk: Walk, from: StopId, to: StopId) -> Bool {
  from != to
    and not @is_forbidden(from, to)
    and is_distance(walk.metres, @points, from, to)
    and walk.seconds * @terms.metres_per_minute >= walk.metres * 60
}

spec fn Footpaths.is_open_within(self, limit: Int, from: StopId, to: StopId) -> Bool {
  @nearby.get(from) is some(near)
    and near.get(to) is some(metres)
    and metres <= limit
    and not @is_forbidden(from, to)
}

spec fn Footpaths.is_forbidden(self, from: StopId, to: StopId) -> Bool {
  any pair in @forbidden { pair == (from, to) or pair == (to, from) }
}

fn Footpaths.walk_within(self, limit: Metres, from: StopId, to: StopId) -> Walk? {
  metres = try (try @nearby.get(from)).get(to)
  if metres > limit or @forbidden.has((from, to)) or @forbidden.has((to, from)) { return none }
  Walk { metres, seconds: @seconds_for(metres) }
}

// For a change that the feed gives, so neither the limits nor never_between bear on it.
pub fn Footpaths.seconds_between(self, from: StopId, to: StopId) -> Size {
  @seconds_for(@points[from].metres_to(@points[to]))
}

fn Footpaths.seconds_for(self, metres: Metres) -> Size {
  // It's the fewest whole minutes that are enough.
  claim result % 60 == 0
  claim (result - 60) * @terms.metres_per_minute < metres * 60 <= result * @terms.metres_per_minute

  metres.ceil_div(@terms.metres_per_minute) * minute
}

fn read_points(feed: Feed, timetable: Timetable) -> Map<StopId, Point> {
  var points = Map<StopId, Point>()
  feed.each_row("stops.txt", row => {
    place = timetable.stop_ids[row.cell("stop_id")]
    if not timetable.is_station(place) { return }
    points[place] = Point(read_degrees(row, "stop_lat", 90), read_degrees(row, "stop_lon", 180))
  })

  points
}

fn read_degrees(row: Row, column: Str, limit: Int) -> F64 {
  cell = row.cell(column)
  if cell.trim().to_float() is some(degrees) and degrees.abs() <= F64(limit) { return degrees }
  fail row.error(
    "stop \"{row.cell("stop_id")}\" needs a {column} from -{limit} to {limit} for walking, "
      + "but has \"{cell}\""
  )
}

fn forbidden_pairs(feed: Feed, timetable: Timetable, terms: Walking) -> Set<(StopId, StopId)> {
  var parents = Map<StopId, StopId>()
  feed.each_row("stops.txt", row => {
    parent = timetable.stop_in(row, "parent_station") else return
    parents[timetable.stop_ids[row.cell("stop_id")]] = parent
  })

  var pairs = Set<(StopId, StopId)>()
  for (first, second) in terms.never_between {
    pair = (station_for(first, timetable, parents), station_for(second, timetable, parents))
    if pair.0 == pair.1 {
      fail PlanError { message: "never_between's \"{first}\" and \"{second}\" are in one station" }
    }

    pairs.add(pair)
  }

  pairs
}

// A platform or an entrance is one level below its station, and a boarding area is two.
fn station_for(id: Str, timetable: Timetable, parents: Map<StopId, StopId>) -> StopId {
  var place = find_stop(timetable, id)
  for _ in 0..=2 {
    if timetable.is_station(place) { return place }
    place = parents.get(place) else break
  }

  fail PlanError { message: "stop \"{id}\" isn't in any station" }
}
