// Runs the whole command on random towns, and compares what it prints and writes with the model.
// Those that are about timed transfers are in timed_transfer.tests.
import server/scenarios { read_file, run_command, write_file }
import ./comparison { expect_feed, expect_report }
import ./feed { Feed }
import ./main { with_feed }
import ./towns {
  Town, random_town, random_town_making_up_time, random_town_with_any_delay,
  random_town_with_quick_loops, random_town_with_walking,
}

pub fn with_town(town: Town, scene: fn()) {
  with_feed(Feed { files: town.feed() }, town.plan(), scene)
}

pub fn expect_as_modelled(town: Town) {
  with_town(town, () => {
    result = run_command("feed plan.json --out new")
    expect result.exit_code == 0
    expect_feed(town, Map.of(town.feed().keys(), name => (name, read_file("new/{name}") else "")))
    expect_report(town, result.stdout)
  })
}

test "in a random town, the new feed and the report match the model's" (seed: u64) with scenarios {
  expect_as_modelled(random_town(seed))
}

test "when held trips make up time, the new feed and the report match the model's" (seed: u64)
    with scenarios {
  expect_as_modelled(random_town_making_up_time(seed))
}

test "a delay holds one of the night's own departures, or is refused" (seed: u64) with scenarios {
  town = random_town_with_any_delay(seed)
  delay = town.delays.first_where(delay => town.departure_held(delay) > town.night_ends) else {
    expect_as_modelled(town)
    return
  }

  with_town(town, () => {
    result = run_command("feed plan.json --out new")
    expect result.exit_code == 1 and result.stdout.is_empty()
    expect result.stderr.contains("trip \"{town.trips[delay.trip].id}\" leaves at")
    expect result.stderr.contains("after the night ends")
    expect read_file("new/trips.txt") is none
  })
}

test "where calls share a minute, fans still ride only forward" (seed: u64) with scenarios {
  expect_as_modelled(random_town_with_quick_loops(seed))
}

test "with walking, the report matches the model's, and the new feed is the same" (seed: u64)
    with scenarios {
  town = random_town_with_walking(seed)
  with_town(town, () => {
    result = run_command("feed plan.json --out new")
    expect result.exit_code == 0
    expect_report(town, result.stdout)

    write_file("plain.json", Town { ..town, walking: none }.plan())
    expect run_command("feed plain.json --out plain").exit_code == 0
    for name, _ in town.feed() { expect read_file("new/{name}") == read_file("plain/{name}") }
  })
}
