import ./feed { FeedError }
import ./fixtures { plan_with, riverton }
import ./timetable { read_timetable }

const usual = `"metres_per_minute":80,"change_metres":400`

// The walk from Central to Coach Station and back, in the example with these stops as well.
fn there_and_back(fields: Str = usual, stops: Str = "") -> (Walk?, Walk?) {
  var feed = riverton()
  feed.files["stops.txt"].extend(stops)
  timetable = read_timetable(feed)
  terms = plan_with("\"walking\":\{{fields}}").walking else panic("it has just been given")
  paths = read_footpaths(feed, timetable, terms)
  (central, coach) = (timetable.stop_ids["CENTRAL"], timetable.stop_ids["COACH"])
  (paths.change_walk(central, coach), paths.change_walk(coach, central))
}

fn never_between(first: Str, second: Str) -> Text {
  "{usual},\"never_between\":[[\"{first}\",\"{second}\"]]"
}

const parts_of_central = """
  DOOR,Door,,,2,CENTRAL
  STAIRS,Stairs,,,3,CENTRAL
  FRONT,Front,,,4,CENTRAL_M
  """

test "a walk's time is rounded up to a whole minute" {
  (pace, minutes) = each((1, 259), (80, 4), (258, 2), (259, 1), (2000, 1))
  walk = Walk { metres: 259, seconds: minutes * 60 }
  expect there_and_back("\"metres_per_minute\":{pace},\"change_metres\":400") == (walk, walk)
}

test "a walk may be as long as its limit, and no longer" {
  (limit, is_allowed) = each((258, false), (259, true))
  (there, _) =
    there_and_back("\"metres_per_minute\":80,\"change_metres\":{limit},\"last_metres\":2000")
  expect (there is not none) == is_allowed
}

test "any part of a station stands for it in a forbidden pair, which holds both ways" {
  part = each("CENTRAL", "CENTRAL_R", "DOOR", "STAIRS", "FRONT")
  expect there_and_back(never_between(part, "COACH"), parts_of_central) == (none, none)
  expect there_and_back(never_between(part, "MARKET"), parts_of_central).0 is not none
}

test "a forbidden pair has to name two stations" {
  (first, second, message) = each(
    ("COACH", "MOON", `stop "MOON" isn't in the feed`),
    ("COACH", "COACH", `never_between's "COACH" and "COACH" are in one station`),
    ("CENTRAL_M", "CENTRAL", `never_between's "CENTRAL_M" and "CENTRAL" are in one station`),
    ("LOST", "COACH", `stop "LOST" isn't in any station`),
    ("LOOP", "COACH", `stop "LOOP" isn't in any station`),
  )
  expect there_and_back(
    never_between(first, second),
    "LOST,Lost,,,2,\nLOOP,Loop,,,3,LOOP\n",
  ) fails PlanError { message }
}

test "a station has to be on the globe, even if no vehicle serves it" {
  place = each(",0", "0,", "north,0", "0,nan", "inf,0", "90.001,0", "-91,0", "0,180.001", "0,-1e3")
  _ = there_and_back(stops: "FAR,Far,{place},{each("", "1")},\n") catch FeedError(e) {
    expect e.message.starts_with(`stop "FAR" needs a stop_l`)
    return
  }

  panic("it wasn't refused")
}

test "the edges of the map are on the globe, and a platform's coordinates aren't read" {
  stops = "N,North, 90 ,180,0,\nS,South,-90,-180,1,\nS1,Platform,none,,0,S\n"
  expect there_and_back(stops: stops).0 is not none
}
