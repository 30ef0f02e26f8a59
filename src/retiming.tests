import ./service_time { hour, minute }

// Each pair is an arrival and a departure, in minutes after 23:00.
fn calls_at(minutes: [(Int, Int)?]) -> List<Call> {
  minutes.map(pair => Call {
    sequence: 0,
    stop: none,
    times: pair.map(((arrival, departure)) => Times {
      arrival: 23 * hour + arrival * minute,
      departure: 23 * hour + departure * minute,
    }),
    picks_up: true,
    drops_off: true,
  })
}

const trip = calls_at([(0, 0), (10, 11), none, (50, 50)])

test "a held trip is on time until its stop, and then runs on past midnight" {
  expect held(trip, 1, 30 * minute) == calls_at([(0, 0), (10, 41), none, (80, 80)])
}

test "a held trip gains time on each later stretch, and stands as long as before" {
  expect held(trip, 0, 10 * minute, 2 * minute) == calls_at([(0, 10), (18, 19), none, (56, 56)])
  expect held(trip, 1, 10 * minute, 2 * minute) == calls_at([(0, 0), (10, 21), none, (58, 58)])
}

test "a stretch keeps at least half of its time" {
  (stretch, gained) = each((0, 0), (1, 0), (2, 1), (3, 1), (4, 2), (5, 2), (6, 3), (8, 3))
  arrival = stretch + 10 - gained
  expect held(calls_at([(0, 0), (stretch, stretch)]), 0, 10 * minute, 3 * minute)
    == calls_at([(0, 10), (arrival, arrival)])
}

test "a stretch gains whole minutes" {
  expect gain(stretch: 239, make_up: 5 * minute, lateness: hour) == minute
  expect gain(stretch: 119, make_up: 5 * minute, lateness: hour) == 0
}

test "a trip gains only until it's back on time" {
  expect held(trip, 0, 3 * minute, 2 * minute) == calls_at([(0, 3), (11, 12), none, (50, 50)])
  expect held(trip, 0, minute, 30 * minute) == calls_at([(0, 1), (10, 11), none, (50, 50)])
}

test "a copy keeps its running times" {
  expect leaving_at(trip, 1, 24 * hour) == calls_at([(49, 49), (59, 60), none, (99, 99)])
  expect leaving_at(trip, 0, 22 * hour) == calls_at([(-60, -60), (-50, -49), none, (-10, -10)])
}

test "a time can't leave its range" {
  expect held(trip, 0, 999 * hour) is none
  expect leaving_at(trip, 1, 5 * minute) is none
}
