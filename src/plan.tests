import ./fixtures { plan_with }

fn problem_with(fields: Str) -> Text {
  _ = plan_with(fields) catch e { return "{e}" }
  "none"
}

test "a mistake in a plan is reported with its place" {
  expect problem_with(`"delay":[]`) == "line 1: delay isn't allowed here. Did you mean delays?"
  expect problem_with(`"delays":[{"trip":"a","minutes":0}]`)
    == `"delays[0]": a delay has to be at least a minute`
  expect problem_with(`"delays":[{"trip":"a","minutes":-5}]`)
    == `"delays[0].minutes": must be 0 to 59999`
}

test "make_up_minutes is a whole number from 1 to 30" {
  delay = `"delays":[{"trip":"a","minutes":5,"make_up_minutes":N}]`
  expect problem_with(delay.replace("N", each("1", "30"))) == "none"

  wrong = each("0", "31", "-1", "1.5", "99999999999999999999", `"2"`, "true", "[2]", "null")
  expect problem_with(delay.replace("N", wrong)).contains("make_up_minutes")
}

test "a time after midnight has to be written as one" {
  expect PlanTime.read("24:15") == PlanTime { seconds: 87_300 }
  expect PlanTime.read("06:00") is not none and PlanTime.read("05:59:59") is none
  expect problem_with(`"extra_trips":[{"like":"a","departures":["00:15"]}]`)
    .ends_with("After midnight, write 24:15")
}

test "a plan needs a stadium, and whistles within its night" {
  expect plan_with(`"delays":[]`, walks: "") fails PlanError { .. }
  expect problem_with(`"night_ends":"22:29"`).ends_with("a whistle is after night_ends")
}

test "a shuttle's name has to fit in a feed" {
  name = each("", " ", `a\nb`, `a\tb`)
  expect problem_with(`"shuttles":[{"name":"` + name + `"}]`).ends_with("must be one line of text")
}

test "walking needs a pace and a limit for changes, and its numbers are from 1 to 2,000" {
  walking = `"walking":{"metres_per_minute":1,"change_metres":2000,"last_metres":300}`
  expect problem_with(walking) == "none"

  (field, value) = each(("metres_per_minute", 1), ("change_metres", 2000), ("last_metres", 300))
  wrong = walking.replace("{field}\":{value}", "{field}\":{each("0", "2001", "-5", "1.5")}")
  expect problem_with(wrong).contains("walking.{field}")

  expect problem_with(`"walking":{"metres_per_minute":80}`).contains("change_metres")
  expect problem_with(`"walking":{"change_metres":400}`).contains("metres_per_minute")
}

test "never_between has pairs" {
  pairs = each(`["A","B"]`, `[["A"]]`, `[["A","B","C"]]`)
  walking = `"walking":{"metres_per_minute":80,"change_metres":400,"never_between":` + pairs + "}"
  expect problem_with(walking).contains("walking.never_between")
}
