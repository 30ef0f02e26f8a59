// The command's files and errors. These tests run the real main on a simulated machine, and other
// modules' tests use the helpers here to do the same.
import server/scenarios {
  CommandResult, check_all_or_nothing, read_file, read_file_bytes, run_command, write_file,
}
import ./feed { Feed }
import ./fixtures { example_files, plan_text, riverton, small_feed }

pub const example_plan: [u8] = embed "../example/plan.json"
const example_report: [u8] = embed "../example/report.txt"

// The machine starts with this feed in feed/, and this plan in plan.json.
pub fn with_feed(feed: Feed, plan: [u8] = [], scene: fn()) {
  paths = feed.files.map((name, _) => "feed/{name}")
  var files: List<(Str, [u8])> = [("plan.json", plan)]
  for index, name in feed.files.keys() { files.push((paths[index], feed.files[name])) }
  scenarios.run(main, autostart: false, files: files, scene)
}

pub fn with_example(scene: fn()) { with_feed(riverton(), example_plan, scene) }

// A plan for `small_feed`.
pub fn small_plan(fields: Str, whistles: Str = `"full time":"21:50"`) -> Text {
  plan_text(fields, walks: `"ST":10`, whistles)
}

// Runs the command with a small plan that has these fields.
pub fn expect_printed(
  report: Str,
  fields: Str,
  whistles: Str = `"full time":"21:50"`,
  args: Str = "feed plan.json --out new",
) {
  write_file("plan.json", small_plan(fields, whistles))
  expect run_command(args) == CommandResult { stdout: "{report}\n" }
}

// Runs the command on the new feed, for the night after the match.
pub fn expect_printed_next_night(report: Str) {
  write_file("next.json", small_plan(`"delays":[]`).replace("2027-03-16", "2027-03-17"))
  expect run_command("new next.json") == CommandResult { stdout: "{report}\n" }
}

pub fn failure(exit_code: Int, message: Str) -> CommandResult {
  CommandResult { exit_code, stderr: "matchnight: {message}\n" }
}

test "the example's report is the same with and without --out" with scenarios {
  with_example(() => {
    expect run_command("feed plan.json {each("", "--out new")}")
      == CommandResult { stdout: example_report.utf8_lossy() }
  })
}

test "a date without service gets a warning" with scenarios {
  with_example(() => {
    write_file(
      "wrong.json",
      `{"date":"2072-03-16","whistles":{"full time":"21:50"},`
        + `"stadium_walk_minutes":{"GATE":5},"transfer_minutes":3}`,
    )
    result = run_command("feed wrong.json")
    expect result.exit_code == 0
    expect result.stderr == "matchnight: warning: the original feed has no service on 2072-03-16\n"
  })
}

test "the new feed has every file, and the original is left alone" with scenarios {
  with_example(() => {
    logo: List<u8> = [0xff, 0, 1]
    write_file("feed/logo.png", logo)
    expect run_command("feed plan.json --out new").exit_code == 0
    expect read_file("new/trips.txt") is some(trips) and trips.contains("M1-2230_20270316")
    expect read_file("new/stops.txt") == read_file("feed/stops.txt")
    expect read_file_bytes("new/logo.png") == logo
    for (name, contents) in example_files { expect read_file_bytes("feed/{name}") == contents }
  })
}

test "whatever fails, the new feed is whole or absent" with scenarios {
  with_example(() => check_all_or_nothing("feed plan.json --out new"))
}

test "nothing that exists is overwritten" with scenarios {
  with_example(() => {
    expect run_command("feed plan.json --out {each("feed", "feed/new", "./feed/../feed")}")
      == failure(3, "--out has to be outside the original feed")
    expect run_command("feed plan.json --out new").exit_code == 0
    expect run_command("feed plan.json --out new")
      == failure(3, `couldn't write the new feed: "new": it already exists`)
  })
}

test "bad input is reported, and nothing is written" with scenarios {
  with_example(() => {
    expect run_command("nowhere plan.json -o new")
      == failure(2, `"nowhere": no such file or folder`)
    write_file("late.json", example_plan.replace("M1-2230", "M9"))
    expect run_command("feed late.json -o new")
      == failure(1, `in the plan, trip "M9" isn't in the feed`)
    write_file("feed/routes.txt", "route_id\nMETRO\n")
    expect run_command("feed plan.json -o new")
      == failure(1, `in the feed, trips.txt line 4: route_id "RAIL" isn't in routes.txt`)
    expect read_file("new/trips.txt") is none
  })
}

test "transfer times that can't be read aren't passed over" with scenarios {
  with_example(() => {
    write_file("feed/transfers.txt", riverton().files["transfers.txt"].replace(",", ";"))
    expect run_command("feed plan.json")
      == failure(1, "in the feed, transfers.txt line 2: transfer_type is missing")
  })
}

test "a trip that calls at a whole station isn't passed over" with scenarios {
  with_example(() => {
    calls = riverton().files["stop_times.txt"].replace("22:30:00,STADIUM_1", "22:30:00,STADIUM")
    write_file("feed/stop_times.txt", calls)
    expect run_command("feed plan.json") == failure(
      1,
      `in the feed, stop_times.txt line 6: stop_id "STADIUM" isn't a stop or platform`,
    )
  })
}

test "a broken reference is refused, even in a file that the report doesn't use" with scenarios {
  feed = small_feed(trips: "METRO,DAILY,M\n", calls: """
    M,22:30:00,22:30:00,ST,1
    M,22:48:00,22:48:00,C1,2
    """)
  with_feed(feed, small_plan(`"delays":[]`), () => {
    write_file(
      "feed/fare_attributes.txt",
      "fare_id,price,currency_type,payment_method,transfers\nSINGLE,2.00,GBP,1,0\n",
    )
    write_file("feed/fare_rules.txt", "fare_id,route_id\nSINGLE,METRO\nSINGLE,TRAM\n")
    expect run_command("feed plan.json")
      == failure(1, `in the feed, fare_rules.txt line 3: route_id "TRAM" isn't in routes.txt`)
  })
}
