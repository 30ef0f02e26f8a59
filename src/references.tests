import ./feed { Record }
import ./fixtures { feed_of, riverton }

fn problem_with(files: [(Str, Str)]) -> Text {
  check_references(riverton(files)) catch e { return "{e}" }
  "none"
}

test "the example's references resolve" { expect problem_with([]) == "none" }

test "a dangling reference is reported with its place" {
  expect problem_with([("transfers.txt", "from_stop_id,to_stop_id\nGATE,COACH\nGATE,MOON\n")])
    == `transfers.txt line 3: to_stop_id "MOON" isn't in stops.txt`
  expect problem_with([("calendar.txt", "")])
    == `trips.txt line 2: service_id "DAILY" isn't in calendar.txt or calendar_dates.txt`
}

// These lists follow the GTFS Schedule Reference, apart from the program's own tables, so that a
// slip in those shows here. Each name is a file and one of its columns.
const id_columns: List<Str> = [
  "agency.agency_id", "areas.area_id", "attributions.attribution_id",
  "booking_rules.booking_rule_id", "calendar.service_id", "calendar_dates.service_id",
  "fare_attributes.fare_id", "fare_leg_rules.leg_group_id", "fare_media.fare_media_id",
  "fare_products.fare_product_id", "levels.level_id", "location_groups.location_group_id",
  "networks.network_id", "pathways.pathway_id", "rider_categories.rider_category_id",
  "routes.network_id", "routes.route_id", "shapes.shape_id", "stops.stop_id", "stops.zone_id",
  "timeframes.timeframe_group_id", "trips.trip_id",
]

const any_service = "calendar.service_id calendar_dates.service_id"
const any_network = "networks.network_id routes.network_id"

// Each referring column, and the ids that it may name.
const foreign_ids: List<(Str, Str)> = [
  ("attributions.agency_id", "agency.agency_id"),
  ("attributions.route_id", "routes.route_id"),
  ("attributions.trip_id", "trips.trip_id"),
  ("booking_rules.prior_notice_service_id", any_service),
  ("fare_attributes.agency_id", "agency.agency_id"),
  ("fare_leg_join_rules.from_network_id", any_network),
  ("fare_leg_join_rules.from_stop_id", "stops.stop_id"),
  ("fare_leg_join_rules.to_network_id", any_network),
  ("fare_leg_join_rules.to_stop_id", "stops.stop_id"),
  ("fare_leg_rules.fare_product_id", "fare_products.fare_product_id"),
  ("fare_leg_rules.from_area_id", "areas.area_id"),
  ("fare_leg_rules.from_timeframe_group_id", "timeframes.timeframe_group_id"),
  ("fare_leg_rules.network_id", any_network),
  ("fare_leg_rules.to_area_id", "areas.area_id"),
  ("fare_leg_rules.to_timeframe_group_id", "timeframes.timeframe_group_id"),
  ("fare_products.fare_media_id", "fare_media.fare_media_id"),
  ("fare_products.rider_category_id", "rider_categories.rider_category_id"),
  ("fare_rules.contains_id", "stops.zone_id"),
  ("fare_rules.destination_id", "stops.zone_id"),
  ("fare_rules.fare_id", "fare_attributes.fare_id"),
  ("fare_rules.origin_id", "stops.zone_id"),
  ("fare_rules.route_id", "routes.route_id"),
  ("fare_transfer_rules.fare_product_id", "fare_products.fare_product_id"),
  ("fare_transfer_rules.from_leg_group_id", "fare_leg_rules.leg_group_id"),
  ("fare_transfer_rules.to_leg_group_id", "fare_leg_rules.leg_group_id"),
  ("frequencies.trip_id", "trips.trip_id"),
  ("location_group_stops.location_group_id", "location_groups.location_group_id"),
  ("location_group_stops.stop_id", "stops.stop_id"),
  ("pathways.from_stop_id", "stops.stop_id"),
  ("pathways.to_stop_id", "stops.stop_id"),
  ("route_networks.network_id", "networks.network_id"),
  ("route_networks.route_id", "routes.route_id"),
  ("routes.agency_id", "agency.agency_id"),
  ("stop_areas.area_id", "areas.area_id"),
  ("stop_areas.stop_id", "stops.stop_id"),
  ("stop_times.drop_off_booking_rule_id", "booking_rules.booking_rule_id"),
  ("stop_times.location_group_id", "location_groups.location_group_id"),
  ("stop_times.location_id", "locations.id"),
  ("stop_times.pickup_booking_rule_id", "booking_rules.booking_rule_id"),
  ("stop_times.stop_id", "stops.stop_id"),
  ("stop_times.trip_id", "trips.trip_id"),
  ("stops.level_id", "levels.level_id"),
  ("stops.parent_station", "stops.stop_id"),
  ("timeframes.service_id", any_service),
  ("transfers.from_route_id", "routes.route_id"),
  ("transfers.from_stop_id", "stops.stop_id"),
  ("transfers.from_trip_id", "trips.trip_id"),
  ("transfers.to_route_id", "routes.route_id"),
  ("transfers.to_stop_id", "stops.stop_id"),
  ("transfers.to_trip_id", "trips.trip_id"),
  ("trips.route_id", "routes.route_id"),
  ("trips.service_id", any_service),
  ("trips.shape_id", "shapes.shape_id"),
]

// A feed with these cells and one id of each kind, which is named after the column that defines it.
fn feed_with(cells: [(Str, Str)]) -> Feed {
  var feed = feed_of([("locations.geojson", `{"features":[{"id":"locations.id"}]}`)])
  var rows = Map<Text, Record>()
  for (name, value) in id_columns.map(name => (name, name)) + cells {
    (file, some(column)) = name.cut('.') else panic("a name has a file and a column")
    rows.get_or_insert("{file}.txt", Record())[column] = value
  }

  for file, row in rows { feed.append(file, [row]) }
  feed
}

// The ids that `column` can hold. Any other has to be refused in that column's name.
fn accepted_ids(column: Str, other_cells: [(Str, Str)] = []) -> Text {
  var accepted = List<Str>()
  for id in id_columns + ["locations.id", "nowhere"] {
    check_references(feed_with([(column, id)] + other_cells)) catch e {
      expect "{e}".starts_with(column.replace(".", ".txt line 2: ") + " \"{id}\" isn't in ")
      continue
    }

    accepted.push(id)
  }

  accepted.join(" ")
}

test "every referring column takes the ids that GTFS says, and no others" {
  for (column, ids) in foreign_ids { expect accepted_ids(column) == ids }
}

test "the list above has every column that the program checks" {
  for (file, columns) in references {
    for (column, _) in columns {
      expect foreign_ids.any(((name, _)) => name == file.replace(".txt", ".{column}"))
    }
  }
}

test "a translation takes the ids of the table that it names" {
  id = each(
    "agency.agency_id",
    "attributions.attribution_id",
    "levels.level_id",
    "pathways.pathway_id",
    "routes.route_id",
    "stops.stop_id",
    "trips.trip_id",
  )
  expect accepted_ids("translations.record_id", [("translations.table_name", id.cut('.').0)]) == id
}

test "a translation has to name a record, and a call of its trip" {
  header = "table_name,record_id,record_sub_id\n"
  expect problem_with([("translations.txt", header + "stops,GATE,\nstop_times,R-2350,2\n")])
    == "none"
  expect problem_with([("translations.txt", header + "routes,GATE,\n")])
    == `translations.txt line 2: record_id "GATE" isn't in routes.txt`
  expect problem_with([("translations.txt", header + "stop_times,R-2350,3\n")])
    == `translations.txt line 2: record_sub_id "3" isn't a stop_sequence of that trip`
}

test "an on-demand zone is found in locations.geojson" {
  stop_times = "trip_id,location_id\nR-2350,east\n"
  zones = `{"features":[{"id":"east"}]}`
  expect problem_with([("stop_times.txt", stop_times), ("locations.geojson", zones)]) == "none"
  expect problem_with([("stop_times.txt", stop_times)]).ends_with("isn't in locations.geojson")
}
