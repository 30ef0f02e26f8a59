import server/scenarios { run_command, write_file }
import ./fixtures { riverton }
import ./main { example_plan, with_example }

test "a stop that a delay cuts off is named" with scenarios {
  with_example(() => {
    write_file("late.json", example_plan.replace("M1-2230", "M1-2210").replace("22:30", "22:05"))
    report = run_command("feed late.json").stdout
    expect report.count("Cut off by the plan") == 1
    expect report.contains("Cut off by the plan: Hilltop [HILLTOP]\n")
  })
}

test "a journey with two changes is printed in full" with scenarios {
  with_example(() => {
    write_file(
      "feed/transfers.txt",
      riverton().files["transfers.txt"] + "UNIVERSITY,MILLBROOK,2,60\n".bytes,
    )
    write_file(
      "feed/stop_times.txt",
      riverton().files["stop_times.txt"]
        .replace("22:55:00,22:55:00,CENTRAL_R", "22:00:00,22:00:00,CENTRAL_R"),
    )
    expect run_command("feed plan.json").stdout.contains(
      "M1 [M1-2210] from Stadium platform 1, then 42 [42-2235] from Coach Station at 22:35, "
        + "then Airport Line [R-2255] from Millbrook at 23:11\n"
    )
  })
}

test "a whistle after the last departure reaches nothing" with scenarios {
  with_example(() => {
    write_file("late.json", example_plan.replace("22:30", "24:30"))
    expect run_command("feed late.json").stdout
      .contains("(24:30), fans can reach 0 stops (0 without the plan)\nOnly after an earlier")
  })
}

test "a stop's name can't send commands to the terminal" with scenarios {
  with_example(() => {
    write_file("feed/stops.txt", riverton().files["stops.txt"].replace("Hilltop", "Hill\u{1b}[2J"))
    report = run_command("feed plan.json").stdout
    expect report.contains("[HILLTOP]") and not report.contains("\u{1b}")
  })
}

test "the report says what each new trip is, and when a vehicle would be late" with scenarios {
  with_example(() => {
    trips = riverton().files["trips.txt"].replace("trip_headsign", "block_id")
    write_file("feed/trips.txt", trips.replace("R-2350,Millbrook", "R-2350,Harbour"))
    extra = `"extra_trips":[{"like":"R-2255","departures":["24:30"]}],"delays"`
    write_file("late.json", example_plan.replace(": 15", ": 56").replace(`"delays"`, extra))
    report = run_command("feed late.json").stdout
    expect report.contains("in place of M1-2230, and too late for its vehicle's next trip\n")
    expect report.contains("25:00 Airport") and report.contains("as well as R-2255\n")
  })
}
