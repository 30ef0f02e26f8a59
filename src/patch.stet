// Writes a plan's amendments into a copy of the feed.
//
// A delayed trip's original moves to a copy of its service that skips match night, so that the
// other trips of that service aren't touched. Every new trip joins a service that runs on that date
// alone.
import ./calendar { date_for_feed }
import ./amendments { Amendments, NewRoute }
import ./feed { Feed, FeedError, Record, Row }
import ./inherited_transfers { inherited_transfers }
import ./references
import ./service_time
import ./timetable { Call, Timetable }
import ./trip_details { copy_trip_details }

pub fn patched_files(original: Feed, timetable: Timetable, amendments: Amendments) -> Feed {
  var feed = copy original
  if amendments.trips.is_empty() { return feed }

  var service_ids = references.ids_of(original, :service)
  night_service = new_service_id(edit service_ids, "match_night", amendments)
  feed.append("calendar_dates.txt", [exception(night_service, amendments, calendar.added)])
  withdraw_delayed_trips(edit feed, edit service_ids, timetable, amendments)
  feed.append("routes.txt", amendments.routes.map(route => route_record(original, route)))
  feed.append("trips.txt", trip_records(original, amendments, night_service))
  feed.append("stop_times.txt", call_records(original, timetable, amendments))
  copy_trip_details(edit feed, amendments.copies())
  feed.append("transfers.txt", inherited_transfers(original, timetable, amendments))
  feed
}

fn new_service_id(edit taken: Set<Text>, stem: Str, amendments: Amendments) -> Text {
  id = amendments.fresh_id(stem, id => taken.has(id))
  taken.add(id)
  id
}

fn exception(service: Str, amendments: Amendments, exception_type: Int) -> Record {
  Map.of_pairs([
    ("service_id", service),
    ("date", date_for_feed(amendments.date)),
    ("exception_type", "{exception_type}"),
  ])
}

fn withdraw_delayed_trips(
  edit feed: Feed,
  edit service_ids: Set<Text>,
  timetable: Timetable,
  amendments: Amendments,
) {
  var copy_of_service = Map<Text, Text>(), service_of_trip = Map<Text, Text>()
  for trip in amendments.trips {
    :delayed(original, _) = trip.source else continue
    service = timetable.trips[original].service
    if not copy_of_service.has(service) {
      copy_of_service[service] = new_service_id(edit service_ids, "{service}_except", amendments)
    }

    service_of_trip[original] = copy_of_service[service]
  }

  if copy_of_service.is_empty() { return }
  feed.append("calendar.txt", copied_weeks(feed, copy_of_service))
  feed.append("calendar_dates.txt", copied_exceptions(feed, copy_of_service, amendments))
  feed.set_cells("trips.txt", "trip_id", "service_id", service_of_trip)
}

// Each service's copy has its weekly pattern.
fn copied_weeks(feed: Feed, copy_of_service: Map<Text, Text>) -> List<Record> {
  service_rows(feed, "calendar.txt", copy_of_service, _ => true).values().flat_map(rows => rows)
}

// It has its exceptions on other dates too, and then one that skips match night.
fn copied_exceptions(
  feed: Feed,
  copy_of_service: Map<Text, Text>,
  amendments: Amendments,
) -> List<Record> {
  rows = service_rows(feed, "calendar_dates.txt", copy_of_service, row => {
    calendar.read_date(row, "date") != amendments.date
  })

  var records = List<Record>()
  for id, copied in take rows {
    records.append(copied)
    records.push(exception(id, amendments, calendar.removed))
  }

  records
}

// The rows that each service's copy keeps of a calendar file, by the copy's id. The file may be
// huge, so it's read just once.
fn service_rows(
  feed: Feed,
  file: Str,
  copy_of_service: Map<Text, Text>,
  is_kept: fn(Row) -> Bool fails FeedError,
) -> Map<Text, List<Record>> {
  var rows = Map.of(copy_of_service.values(), id => (id, List<Record>()))
  feed.each_row(file, row => {
    id = copy_of_service.get(row.cell("service_id")) else return
    if not is_kept(row) { return }
    var record = row.record()
    record["service_id"] = id
    rows[id].push(record)
  })

  rows
}

const bus_route_type = "3"

// A feed needs only one of the two name columns, and no agency_id if it has one agency.
fn route_record(feed: Feed, route: NewRoute) -> Record {
  var record = Record()
  record["route_id"] = route.id
  record["route_type"] = bus_route_type
  has_long_names = feed.has_column("routes.txt", "route_long_name")
  record[if has_long_names { "route_long_name" } else { "route_short_name" }] = route.name
  if feed.has_column("routes.txt", "agency_id") { record["agency_id"] = route.agency }
  record
}

// Returns the rows of `file` for each trip that's copied.
fn rows_to_copy(feed: Feed, file: Str, amendments: Amendments) -> Map<Text, List<Record>> {
  var rows = Map.of(amendments.copies().keys(), original => (original, List<Record>()))
  feed.each_row(file, row => {
    if edit rows.get(row.cell("trip_id")) is some(records) { records.push(row.record()) }
  })

  rows
}

fn trip_records(feed: Feed, amendments: Amendments, service: Str) -> List<Record> {
  originals = rows_to_copy(feed, "trips.txt", amendments)
  amendments.trips.map(trip => {
    var record: Record = match trip.source {
      // A block's trips can't overlap, so a trip that's too late for the next one leaves it.
      :delayed(original, misses_next_trip) if misses_next_trip =>
        without(originals[original][0], ["block_id"])
      :delayed(original, _) => copy originals[original][0]

      // It's another vehicle, and a trip_short_name such as a train's number is unique in its day.
      :extra(original) => without(originals[original][0], ["block_id", "trip_short_name"])
      :shuttle(route) => Map.of_pairs([("route_id", route)])
    }

    record["trip_id"] = trip.id
    record["service_id"] = service
    record
  })
}

fn without(take record: Record, columns: [Str]) -> Record {
  record.retain((column, _) => not columns.has(column))
  record
}

fn call_records(feed: Feed, timetable: Timetable, amendments: Amendments) -> List<Record> {
  var originals = rows_to_copy(feed, "stop_times.txt", amendments), records = List<Record>()

  // This puts each trip's rows in the order of its calls.
  for _, edit rows in originals { rows.sort_by(row => sequence_of(row)) }
  for trip in amendments.trips {
    for index, call in trip.calls {
      var record: Record = match trip.source {
        :delayed(original, _) | :extra(original) => copy originals[original][index]
        :shuttle(_) => shuttle_call_record(timetable, call)
      }

      record["trip_id"] = trip.id
      if call.times is some(times) {
        record["arrival_time"] = service_time.for_feed(times.arrival)
        record["departure_time"] = service_time.for_feed(times.departure)
      }

      records.push(record)
    }
  }

  records
}

fn shuttle_call_record(timetable: Timetable, call: Call) -> Record {
  stop = call.stop else panic("a shuttle calls at stops")
  Map.of_pairs([("stop_id", timetable.stops[stop].id), ("stop_sequence", "{call.sequence}")])
}

fn sequence_of(call: Record) -> Int {
  call["stop_sequence"].trim().to_int() else panic("the timetable was read from these rows")
}
