// Distances between stations, on a round earth.
import ./timetable { StopId }

const earth_radius = 6_371_000.0

// No two places are further apart than half the way round.
pub type Metres = Int where 0 <= it <= 20_015_087

// A place, in metres from the earth's centre. Unlike degrees, these have no seam at the poles or at
// the 180th meridian.
pub type Point { x: F64, y: F64, z: F64 }

pub fn Point.new(latitude: F64, longitude: F64) -> Point {
  (north, east) = (latitude.to_radians(), longitude.to_radians())
  Point {
    x: earth_radius * north.cos() * east.cos(),
    y: earth_radius * north.cos() * east.sin(),
    z: earth_radius * north.sin(),
  }
}

// Along the great circle, to the nearest metre.
pub fn Point.metres_to(self, other: Point) -> Metres {
  apart = length(@x - other.x, @y - other.y, @z - other.z)
  together = length(@x + other.x, @y + other.y, @z + other.z)
  angle = 2.0 * apart.atan2(together)
  Metres((earth_radius * angle).round().to_int() else panic("both points are on the globe"))
}

fn length(x: F64, y: F64, z: F64) -> F64 { (x * x + y * y + z * z).sqrt() }

// For each station, the others that are near it, and how far away they are.
pub type Neighbours = Map<StopId, Map<StopId, Metres>>

pub spec fn are_measured(found: Neighbours, points: Map<StopId, Point>) -> Bool {
  every from, near in found { are_measured_from(from, near, points) }
}

spec fn are_measured_from(
  from: StopId,
  near: Map<StopId, Metres>,
  points: Map<StopId, Point>,
) -> Bool {
  every to, metres in near { to != from and is_distance(metres, points, from, to) }
}

pub spec fn is_distance(metres: Int, points: Map<StopId, Point>, from: StopId, to: StopId) -> Bool {
  points.get(from) is some(here)
    and points.get(to) is some(there)
    and metres == here.metres_to(there)
}

// Space is cut into cubes that are wider than any distance which rounds to `limit`. A straight line
// is no longer than the great circle, so a station's neighbours are all in the cubes around its
// own.
pub fn neighbours(points: Map<StopId, Point>, limit: Metres) -> Neighbours {
  claim are_measured(result, points)

  cubes = points.keys().group_by(station => points[station].cube(F64(limit + 1)))
  var found = Neighbours()
  for cube, stations in cubes {
    candidates = stations_around(cube, cubes)
    for station in stations { found[station] = within(points, station, candidates, limit) }
  }

  found
}

type Cube = (Int, Int, Int)

fn Point.cube(self, width: F64) -> Cube { (slab(@x, width), slab(@y, width), slab(@z, width)) }

fn slab(position: F64, width: F64) -> Int {
  (position / width).floor().to_int() else panic("a point is on the globe")
}

// Those in a cube, and in the 26 that touch it.
fn stations_around(cube: Cube, cubes: Map<Cube, List<StopId>>) -> List<StopId> {
  var stations = List<StopId>()
  for x in cube.0 - 1..=cube.0 + 1 {
    for y in cube.1 - 1..=cube.1 + 1 {
      for z in cube.2 - 1..=cube.2 + 1 { stations.extend(cubes.get((x, y, z)) else []) }
    }
  }

  stations
}

fn within(
  points: Map<StopId, Point>,
  from: StopId,
  candidates: [StopId],
  limit: Metres,
) -> Map<StopId, Metres> {
  claim are_measured_from(from, result, points)

  var near = Map<StopId, Metres>()
  for to in candidates {
    metres = points[from].metres_to(points[to])
    if to != from and metres <= limit { near[to] = metres }
  }

  near
}
