// Checks that every reference in a feed resolves. The tables follow the GTFS Schedule Reference.
import json
import ./feed { Feed, FeedError, Row }

// The things that a row can refer to. Each is defined by a column of the files that are listed.
pub table Kind   | column: Str          | files: [Str] {
  agency         | "agency_id"          | ["agency.txt"]
  area           | "area_id"            | ["areas.txt"]
  attribution    | "attribution_id"     | ["attributions.txt"]
  booking_rule   | "booking_rule_id"    | ["booking_rules.txt"]
  fare           | "fare_id"            | ["fare_attributes.txt"]
  fare_media     | "fare_media_id"      | ["fare_media.txt"]
  fare_product   | "fare_product_id"    | ["fare_products.txt"]
  leg_group      | "leg_group_id"       | ["fare_leg_rules.txt"]
  level          | "level_id"           | ["levels.txt"]
  listed_network | "network_id"         | ["networks.txt"]
  location       | "id"                 | ["locations.geojson"]
  location_group | "location_group_id"  | ["location_groups.txt"]
  network        | "network_id"         | ["networks.txt", "routes.txt"]
  pathway        | "pathway_id"         | ["pathways.txt"]
  rider_category | "rider_category_id"  | ["rider_categories.txt"]
  route          | "route_id"           | ["routes.txt"]
  service        | "service_id"         | ["calendar.txt", "calendar_dates.txt"]
  shape          | "shape_id"           | ["shapes.txt"]
  stop           | "stop_id"            | ["stops.txt"]
  timeframe      | "timeframe_group_id" | ["timeframes.txt"]
  trip           | "trip_id"            | ["trips.txt"]
  zone           | "zone_id"            | ["stops.txt"]
}

// Each file's referring columns. translations.txt is checked apart, since its rows say what they
// refer to.
const references: List<(Str, List<(Str, Kind)>)> = [
  ("stops.txt", [("parent_station", :stop), ("level_id", :level)]),
  ("routes.txt", [("agency_id", :agency)]),
  ("trips.txt", [("route_id", :route), ("service_id", :service), ("shape_id", :shape)]),
  (
    "stop_times.txt",
    [
      ("trip_id", :trip),
      ("stop_id", :stop),
      ("location_group_id", :location_group),
      ("location_id", :location),
      ("pickup_booking_rule_id", :booking_rule),
      ("drop_off_booking_rule_id", :booking_rule),
    ],
  ),
  ("frequencies.txt", [("trip_id", :trip)]),
  (
    "transfers.txt",
    [
      ("from_stop_id", :stop),
      ("from_route_id", :route),
      ("from_trip_id", :trip),
      ("to_stop_id", :stop),
      ("to_route_id", :route),
      ("to_trip_id", :trip),
    ],
  ),
  ("pathways.txt", [("from_stop_id", :stop), ("to_stop_id", :stop)]),
  ("attributions.txt", [("agency_id", :agency), ("route_id", :route), ("trip_id", :trip)]),
  ("fare_attributes.txt", [("agency_id", :agency)]),
  (
    "fare_rules.txt",
    [
      ("fare_id", :fare),
      ("route_id", :route),
      ("origin_id", :zone),
      ("destination_id", :zone),
      ("contains_id", :zone),
    ],
  ),
  ("timeframes.txt", [("service_id", :service)]),
  ("fare_products.txt", [("rider_category_id", :rider_category), ("fare_media_id", :fare_media)]),
  (
    "fare_leg_rules.txt",
    [
      ("network_id", :network),
      ("fare_product_id", :fare_product),
      ("from_area_id", :area),
      ("from_timeframe_group_id", :timeframe),
      ("to_area_id", :area),
      ("to_timeframe_group_id", :timeframe),
    ],
  ),
  (
    "fare_leg_join_rules.txt",
    [
      ("from_network_id", :network),
      ("from_stop_id", :stop),
      ("to_network_id", :network),
      ("to_stop_id", :stop),
    ],
  ),
  (
    "fare_transfer_rules.txt",
    [
      ("from_leg_group_id", :leg_group),
      ("to_leg_group_id", :leg_group),
      ("fare_product_id", :fare_product),
    ],
  ),
  ("stop_areas.txt", [("area_id", :area), ("stop_id", :stop)]),
  ("route_networks.txt", [("network_id", :listed_network), ("route_id", :route)]),
  ("location_group_stops.txt", [("location_group_id", :location_group), ("stop_id", :stop)]),
  ("booking_rules.txt", [("prior_notice_service_id", :service)]),
]

table translated_kind(table_name: Str) -> Kind? {
  "agency"                => :agency
  "attributions"          => :attribution
  "levels"                => :level
  "pathways"              => :pathway
  "routes"                => :route
  "stops"                 => :stop
  "stop_times" or "trips" => :trip
  else                    => none
}

// Fails at the first reference that doesn't resolve. An empty cell refers to nothing.
pub fn check_references(feed: Feed) {
  defined = Kind.all.map(kind => ids_of(feed, kind))
  for (file, columns) in references {
    header = feed.columns(file)
    present = columns.filter(((column, _)) => header.any(name => name == column))
    feed.each_row(file, row => {
      for (column, kind) in present { check_cell(row, column, kind, defined[Int(kind)]) }
    })
  }

  feed.each_row("translations.txt", row => {
    if translated_kind(row.cell("table_name")) is some(kind) {
      check_cell(row, "record_id", kind, defined[Int(kind)])
    }
  })

  check_translated_calls(feed)
}

pub fn ids_of(feed: Feed, kind: Kind) -> Set<Text> {
  if kind is :location { return location_ids(feed) }
  var ids = Set<Text>()
  for file in kind.files {
    feed.each_row(file, row => { ids.add(row.cell(kind.column)) })
  }

  ids
}

fn check_cell(row: Row, column: Str, kind: Kind, ids: Set<Text>) {
  id = row.cell(column)
  if not id.is_empty() and not ids.has(id) {
    fail row.invalid(column, "in {kind.files.join(" or ")}")
  }
}

// A translation names a row of stop_times.txt by its trip and its stop_sequence.
fn check_translated_calls(feed: Feed) {
  var unresolved = Map<(Text, Text), FeedError>()
  feed.each_row("translations.txt", row => {
    trip = row.cell("record_id")
    if row.cell("table_name") == "stop_times" and not trip.is_empty() {
      error = row.invalid("record_sub_id", "a stop_sequence of that trip")
      unresolved[(trip, row.cell("record_sub_id").trim())] = error
    }
  })

  if unresolved.is_empty() { return }
  feed.each_row("stop_times.txt", row => {
    _ = unresolved.swap_remove((row.cell("trip_id"), row.cell("stop_sequence").trim()))
  })

  if unresolved.values().min_by(error => error.line else 0) is some(first) { fail first }
}

fn location_ids(feed: Feed) -> Set<Text> {
  file = "locations.geojson"
  contents = feed.files.get(file) else return Set()
  var ids = Set<Text>()
  {
    for feature in json.parse(contents).at("features").items() { ids.add(feature.at("id").text()) }
  } catch e {
    fail FeedError { file, line: none, message: "{e}" }
  }

  ids
}
