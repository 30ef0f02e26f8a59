// Runs the whole command on random towns, and compares what it prints and writes with the model.
import server/scenarios { read_file, run_command, write_file }
import ./comparison { expect_feed, expect_report }
import ./feed { Feed }
import ./main { with_feed }
import ./towns {
  Town, random_town, random_town_making_up_time, random_town_with_any_delay,
  random_town_with_quick_loops, random_town_with_timed_transfers, random_town_with_walking,
}

fn with_town(town: Town, scene: fn()) { with_feed(Feed { files: town.feed() }, town.plan(), scene) }

fn expect_as_modelled(town: Town) {
  with_town(town, () => {
    result = run_command("feed plan.json --out new")
    expect result.exit_code == 0
    expect_feed(town, Map.of(town.feed().keys(), name => (name, read_file("new/{name}") else "")))
    expect_report(town, result.stdout)
  })
}

test "in a random town, the new feed and the report match the model's" (seed: u64) with scenarios {
  expect_as_modelled(random_town(seed))
}

test "when held trips make up time, the new feed and the report match the model's" (seed: u64)
    with scenarios {
  expect_as_modelled(random_town_making_up_time(seed))
}

test "no journey or added row relies on a wait that the plan has undone" (seed: u64)
    with scenarios {
  expect_as_modelled(random_town_with_timed_transfers(seed))
}

test "a delay holds one of the night's own departures, or is refused" (seed: u64) with scenarios {
  town = random_town_with_any_delay(seed)
  delay = town.delays.first_where(delay => town.departure_held(delay) > town.night_ends) else {
    expect_as_modelled(town)
    return
  }

  with_town(town, () => {
    result = run_command("feed plan.json --out new")
    expect result.exit_code == 1 and result.stdout.is_empty()
    expect result.stderr.contains("trip \"{town.trips[delay.trip].id}\" leaves at")
    expect result.stderr.contains("after the night ends")
    expect read_file("new/trips.txt") is none
  })
}

test "where calls share a minute, fans still ride only forward" (seed: u64) with scenarios {
  expect_as_modelled(random_town_with_quick_loops(seed))
}

test "with walking, the report matches the model's, and the new feed is the same" (seed: u64)
    with scenarios {
  town = random_town_with_walking(seed)
  with_town(town, () => {
    result = run_command("feed plan.json --out new")
    expect result.exit_code == 0
    expect_report(town, result.stdout)

    write_file("plain.json", Town { ..town, walking: none }.plan())
    expect run_command("feed plain.json --out plain").exit_code == 0
    for name, _ in town.feed() { expect read_file("new/{name}") == read_file("plain/{name}") }
  })
}

// The report, and the new feed's transfer rules that aren't timed.
fn report_and_untimed_rules(town: Town) -> List<Text> {
  var lines = List<Text>()
  with_town(town, () => {
    result = run_command("feed plan.json --out new")
    rules = read_file("new/transfers.txt") else panic("{result.stderr}")
    lines.push(result.stdout)
    for row in rules.lines() {
      if row.split(',').get(6) != "1" { lines.push(row) }
    }
  })

  lines
}

test "it makes no difference whether a timed row has a 0 or no time" (seed: u64) with scenarios {
  var empty = random_town(seed), zero = copy empty
  for index in 0..empty.rules.size {
    if empty.rules[index].kind != :timed { continue }
    empty.rules[index].minutes = none
    zero.rules[index].minutes = 0
  }

  expect report_and_untimed_rules(zero) == report_and_untimed_rules(empty)
}
