import server/scenarios
import ./fixtures { new_lines, patched, riverton, small_feed }
import ./main { expect_printed, expect_printed_next_night, with_feed }

const late_train = `"delays":[{"trip":"R-2350","minutes":20}]`

test "a plan with no amendments leaves the feed as it is" {
  expect patched(riverton(), `"delays":[]`) == riverton()
}

test "a delayed trip is copied, and its original skips match night" {
  expect new_lines(riverton(), late_train, "trips.txt") == [
    "RAIL,WEEKDAY_except_20270316,R-2350,Millbrook",
    "RAIL,match_night_20270316,R-2350_20270316,Millbrook",
  ]
  expect new_lines(riverton(), late_train, "calendar.txt")
    == ["WEEKDAY_except_20270316,1,1,1,1,1,0,0,20270101,20271231"]
  expect new_lines(riverton(), late_train, "calendar_dates.txt") == [
    "match_night_20270316,20270316,1",
    "WEEKDAY_except_20270316,20270326,2",
    "WEEKDAY_except_20270316,20270316,2",
  ]
  expect new_lines(riverton(), late_train, "stop_times.txt") == [
    "R-2350_20270316,23:50:00,24:10:00,CENTRAL_R,1",
    "R-2350_20270316,24:25:00,24:25:00,MILLBROOK,2",
  ]
}

test "calendar_dates.txt is made if the feed has none" {
  var feed = riverton()
  _ = feed.files.swap_remove("calendar_dates.txt")
  expect new_lines(feed, late_train, "calendar_dates.txt")[0] == "service_id,date,exception_type"
}

test "a service that's only a list of dates keeps its other dates" {
  dates =
    "service_id,date,exception_type\nDAILY,20270316,1\nWEEKDAY,20270316,1\nWEEKDAY,20270317,1\n"
  var feed = riverton([("calendar_dates.txt", dates)])
  _ = feed.files.swap_remove("calendar.txt")
  expect not patched(feed, late_train).files.has("calendar.txt")
  expect new_lines(feed, late_train, "calendar_dates.txt")[1..]
    == ["WEEKDAY_except_20270316,20270317,1", "WEEKDAY_except_20270316,20270316,2"]
}

test "each service's copy has its rows together, in the order of the plan's delays" {
  dates = "service_id,date,exception_type\nDAILY,20270101,2\nWEEKDAY,20270102,1\nDAILY,20270103,2\n"
  fields = `"delays":[{"trip":"R-2350","minutes":20},{"trip":"M1-2230","minutes":5}]`
  expect new_lines(riverton([("calendar_dates.txt", dates)]), fields, "calendar_dates.txt")[1..]
    == [
      "WEEKDAY_except_20270316,20270102,1",
      "WEEKDAY_except_20270316,20270316,2",
      "DAILY_except_20270316,20270101,2",
      "DAILY_except_20270316,20270103,2",
      "DAILY_except_20270316,20270316,2",
    ]
}

test "a copy keeps its other cells, and its stops without times" {
  calls = """
    trip_id,arrival_time,departure_time,stop_id,stop_sequence,note
    R-2350,24:00:00,24:00:00,AIRPORT,10,"a, b"
    R-2350,,,MILLBROOK,9,c
    R-2350,23:50:00,23:50:00,CENTRAL_R,1,d
    """
  expect new_lines(riverton([("stop_times.txt", calls)]), late_train, "stop_times.txt") == [
    "R-2350_20270316,23:50:00,24:10:00,CENTRAL_R,1,d",
    "R-2350_20270316,,,MILLBROOK,9,c",
    "R-2350_20270316,24:20:00,24:20:00,AIRPORT,10,\"a, b\"",
  ]
}

test "an extra trip is another vehicle, and its original isn't touched" {
  feed = riverton([
    ("trips.txt", "route_id,service_id,trip_id,trip_short_name,block_id\nRAIL,DAILY,A,901,B1\n"),
    (
      "stop_times.txt",
      "trip_id,arrival_time,departure_time,stop_id,stop_sequence\nA,9:00:00,,GATE,1\nA,9:10:00,,COACH,2\n",
    ),
  ])
  fields = `"extra_trips":[{"like":"A","departures":["23:55"]}]`
  expect new_lines(feed, fields, "trips.txt") == ["RAIL,match_night_20270316,A_2355_20270316,,"]
  expect new_lines(feed, fields, "calendar_dates.txt") == ["match_night_20270316,20270316,1"]
  expect new_lines(feed, fields, "stop_times.txt")
    == ["A_2355_20270316,23:55:00,23:55:00,GATE,1", "A_2355_20270316,24:05:00,24:05:00,COACH,2"]
}

const shuttle = `"shuttles":[{"name":"Park and Ride","departures":["23:50"],`
  + `"stops":[{"stop":"GATE","minutes":0},{"stop":"PARKWAY","minutes":15}]}]`

test "a shuttle gets a bus route of its own" {
  expect new_lines(riverton(), shuttle, "routes.txt") == ["shuttle_20270316,RT,,Park and Ride,3"]
  expect new_lines(riverton(), shuttle, "trips.txt")
    == ["shuttle_20270316,match_night_20270316,shuttle_2350_20270316,"]
  expect new_lines(riverton(), shuttle, "stop_times.txt") == [
    "shuttle_2350_20270316,23:50:00,23:50:00,GATE,1",
    "shuttle_2350_20270316,24:05:00,24:05:00,PARKWAY,2",
  ]
}

test "a shuttle's route uses the columns that the feed has" {
  routes = "route_id,route_short_name,route_type\nMETRO,M,1\nRAIL,R,2\nBUS,B,3\n"
  expect new_lines(riverton([("routes.txt", routes)]), shuttle, "routes.txt")
    == ["shuttle_20270316,Park and Ride,3"]
}

test "a feed can be patched again for the same night" {
  once = patched(riverton(), shuttle)
  expect new_lines(once, shuttle, "trips.txt")
    == ["shuttle_20270316_2,match_night_20270316_2,shuttle_2350_20270316_2,"]
}

test "a copy keeps its translations and attributions" {
  translations = """
    table_name,field_name,translation,record_id,record_sub_id
    trips,trip_short_name,Neun,R-2350,
    stop_times,stop_headsign,Bach,R-2350,1
    trips,trip_headsign,Flughafen,R-2255,
    feed_info,feed_publisher_name,Stadt,R-2350,
    """
  attributions = "attribution_id,trip_id,organization_name\n1,R-2350,Rail Co\n2,,City\n"
  feed = riverton([("translations.txt", translations), ("attributions.txt", attributions)])
  fields = late_train + `,"extra_trips":[{"like":"R-2350","departures":["24:30"]}]`
  expect new_lines(feed, fields, "translations.txt") == [
    "trips,trip_short_name,Neun,R-2350_20270316,",
    "stop_times,stop_headsign,Bach,R-2350_20270316,1",
    "stop_times,stop_headsign,Bach,R-2350_2430_20270316,1",
  ]
  expect new_lines(feed, fields, "attributions.txt")
    == [",R-2350_20270316,Rail Co", ",R-2350_2430_20270316,Rail Co"]
}

test "a weekly service and a listed one both keep the next night's exceptions" with scenarios {
  var feed = small_feed(trips: "METRO,DAILY,M\nBUS,LIST,B\n", calls: """
    M,23:40:00,23:40:00,ST,1
    M,23:58:00,23:58:00,HAR,2
    B,23:50:00,23:50:00,ST,1
    B,24:10:00,24:10:00,HILL,2
    """)
  feed.files["calendar_dates.txt"] = copy """
    service_id,date,exception_type
    LIST,20270316,1
    DAILY,20270317,2
    LIST,20270317,1
    """.bytes
  report = """
    Match night 2027-03-16, boarding until 28:00

    New trip    Route  From           To             Note
    B_20270316  Bus    24:10 Stadium  24:30 Hilltop  in place of B
    M_20270316  Metro  23:45 Stadium  24:03 Harbour  in place of M

    After full time (21:50), fans can reach 2 stops (2 without the plan)
    Stop            Leave by  Departs  Arrives  Journey
    Harbour [HAR]   23:35     23:45    24:03    Metro [M_20270316] from Stadium
    Hilltop [HILL]  24:00     24:10    24:30    Bus [B_20270316] from Stadium
    """
  next_night = """
    Match night 2027-03-17, boarding until 28:00

    After full time (21:50), fans can reach 1 stop (1 without the plan)
    Stop            Leave by  Departs  Arrives  Journey
    Hilltop [HILL]  23:40     23:50    24:10    Bus [B] from Stadium
    """
  with_feed(feed, () => {
    expect_printed(report, `"delays":[{"trip":"B","minutes":20},{"trip":"M","minutes":5}]`)
    expect_printed_next_night(next_night)
  })
}
