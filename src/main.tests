// These tests run the real main on a simulated machine.
import server/scenarios {
  CommandResult, check_all_or_nothing, read_file, read_file_bytes, run_command, write_file,
}
import ./fixtures { example_files }

const example_plan: [u8] = embed "../example/plan.json"

// The machine starts with the example in feed/ and plan.json.
fn with_example(scene: fn()) {
  paths = example_files.map(((name, _)) => "feed/{name}")
  var files: List<(Str, [u8])> = [("plan.json", example_plan)]
  for index, (_, contents) in example_files { files.push((paths[index], contents)) }
  scenarios.run(main, autostart: false, files: files, scene)
}

fn failure(exit_code: Int, message: Str) -> CommandResult {
  CommandResult { exit_code, stderr: "matchnight: {message}\n" }
}

test "the new feed has every file, and the original is left alone" with scenarios {
  with_example(() => {
    logo: List<u8> = [0xff, 0, 1]
    write_file("feed/logo.png", logo)
    expect run_command("feed plan.json --out new").exit_code == 0
    expect read_file("new/trips.txt") is some(trips) and trips.contains("M1-2230_20270316")
    expect read_file("new/stops.txt") == read_file("feed/stops.txt")
    expect read_file_bytes("new/logo.png") == logo
    for (name, contents) in example_files { expect read_file_bytes("feed/{name}") == contents }
  })
}

test "whatever fails, the new feed is whole or absent" with scenarios {
  with_example(() => check_all_or_nothing("feed plan.json --out new"))
}

test "nothing that exists is overwritten" with scenarios {
  with_example(() => {
    expect run_command("feed plan.json --out {each("feed", "feed/new", "./feed/../feed")}")
      == failure(3, "--out has to be outside the original feed")
    expect run_command("feed plan.json --out new").exit_code == 0
    expect run_command("feed plan.json --out new")
      == failure(3, `couldn't write the new feed: "new": it already exists`)
  })
}

test "bad input is reported, and nothing is written" with scenarios {
  with_example(() => {
    expect run_command("nowhere plan.json -o new")
      == failure(2, `"nowhere": no such file or folder`)
    write_file("late.json", example_plan.replace("M1-2230", "M9"))
    expect run_command("feed late.json -o new")
      == failure(1, `in the plan, trip "M9" isn't in the feed`)
    write_file("feed/routes.txt", "route_id\nMETRO\n")
    expect run_command("feed plan.json -o new")
      == failure(1, `in the feed, trips.txt line 4: route_id "RAIL" isn't in routes.txt`)
    expect read_file("new/trips.txt") is none
  })
}
