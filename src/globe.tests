import random

test "a distance is along the great circle, to the nearest metre" {
  (from, to, metres) = each(
    ((53.478, -2.24), (53.478, -2.24), 0),
    ((53.478, -2.24), (53.476, -2.238), 259),  // 258.8
    ((53.478, -2.24), (53.48, -2.24), 222),    // 222.4
    ((0.0, 179.999), (0.0, -179.999), 222),
    ((89.999, 0.0), (89.999, 180.0), 222),
    ((90.0, 10.0), (90.0, -70.0), 0),
    ((0.0, 0.0), (90.0, 0.0), 10_007_543),
    ((-33.0, 151.0), (33.0, -29.0), 20_015_087),
  )
  (here, there) = (Point(from.0, from.1), Point(to.0, to.1))
  expect here.metres_to(there) == metres and there.metres_to(here) == metres
}

test "the neighbours are those that trying every pair finds" (seed: u64) {
  var rng = random.new(seed)
  (latitude, longitude) = [(53.48, -2.24), (0.0, 0.0), (-17.0, 180.0), (90.0, 0.0)][rng.below(4)]
  limit = Metres([1, 2, 400, 2000][rng.below(4)])

  // They're spread over about four times the limit, or all the way round at the pole.
  spread = F64(limit) / 28_000.0
  var points = Map<StopId, Point>()
  for id in 0..40 {
    east = (rng.float() - 0.5) * if latitude == 90.0 { 360.0 } else { spread }
    points[StopId(id)] = Point(latitude - rng.float() * spread, longitude + east)
  }

  found = neighbours(points, limit)
  for from, here in points {
    for to, there in points {
      metres = here.metres_to(there)
      expect found[from].get(to) == if from != to and metres <= limit { metres } else { none }
    }
  }
}
