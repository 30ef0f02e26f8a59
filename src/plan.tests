import ./fixtures { plan_with }

fn problem_with(fields: Str) -> Text {
  _ = plan_with(fields) catch e { return "{e}" }
  "none"
}

test "a mistake in a plan is reported with its place" {
  expect problem_with(`"delay":[]`) == "line 1: delay isn't allowed here. Did you mean delays?"
  expect problem_with(`"delays":[{"trip":"a","minutes":0}]`)
    == `"delays[0]": a delay has to be at least a minute`
  expect problem_with(`"delays":[{"trip":"a","minutes":-5}]`)
    == `"delays[0].minutes": must be 0 to 59999`
}
