// Gives each copied trip the rows that other files hold about its original.
import ./amendments { Amendments, Copies }
import ./feed { Feed, Record, Row }
import ./handover { Handover }
import ./timed_transfer { Timing, stays_timed }
import ./timetable { Call, Timetable }
import ./transfer_terms { Kind, Terms, read_terms }

pub fn copy_trip_details(edit feed: Feed, timetable: Timetable, amendments: Amendments) {
  copies = amendments.copies()
  feed.append("attributions.txt", attributions(feed, copies))
  feed.append("translations.txt", translations(feed, copies))
  feed.append("transfers.txt", transfer_rules(feed, timetable, amendments, copies))
}

fn attributions(feed: Feed, copies: Copies) -> List<Record> {
  var records = List<Record>()
  feed.each_row("attributions.txt", row => {
    for trip in copies.get(row.cell("trip_id")) else [] {
      var record = row.record()
      record["trip_id"] = trip.id
      record["attribution_id"] = ""  // It's optional, but has to be unique.
      records.push(record)
    }
  })

  records
}

fn translations(feed: Feed, copies: Copies) -> List<Record> {
  var records = List<Record>()
  feed.each_row("translations.txt", row => {
    if row.cell("table_name") is not "trips" | "stop_times" { return }
    for trip in copies.get(row.cell("record_id")) else [] {
      if trip.source is :extra(_) and row.cell("field_name") == "trip_short_name" { continue }
      var record = row.record()
      record["record_id"] = trip.id
      records.push(record)
    }
  })

  records
}

// Copies each row for every pair of trips that stand for the two that it names.
fn transfer_rules(
  feed: Feed,
  timetable: Timetable,
  amendments: Amendments,
  copies: Copies,
) -> List<Record> {
  timings = amendments.timings(timetable)
  var records = List<Record>()
  feed.each_row("transfers.txt", row => {
    from = versions(row.cell("from_trip_id"), timetable, copies, timings)
    to = versions(row.cell("to_trip_id"), timetable, copies, timings)
    for i, arriving in from {
      for j, leaving in to {
        if i == 0 and j == 0 { continue }  // That's the row itself.
        kind = inherited_kind(row, arriving, leaving, timetable, amendments, timings) else continue
        var record = row.record()
        record["from_trip_id"] = arriving.id
        record["to_trip_id"] = leaving.id
        terms = read_terms(row)
        if kind != terms.kind {
          record["transfer_type"] = "{Int(kind)}"
          if terms.seconds is none { record["min_transfer_time"] = "" }  // It may have been 0.
        }

        records.push(record)
      }
    }
  })

  records
}

// The type of a row's copy for these two trips, or none if they don't get one. A delayed trip
// inherits its original's rules, but no promise that the delay has undone.
fn inherited_kind(
  row: Row,
  arriving: Version,
  leaving: Version,
  timetable: Timetable,
  amendments: Amendments,
  timings: Map<Text, Timing>,
) -> Kind? {
  terms = read_terms(row)
  if arriving.timing is :added or leaving.timing is :added { return kind_for_extra_trip(terms) }
  match terms.kind {
    :timed if is_copy_timed(row, arriving, leaving, timetable, amendments, timings) => :timed
    :timed => :recommended
    :stay_seated | :leave_seat => {
      handover =
        Handover.by_link(arriving.published, leaving.published, amendments.date, timetable.zone)
      if handover.is_broken_by(arriving.calls, leaving.calls) { none } else { terms.kind }
    }
    :recommended | :minimum_time | :impossible => terms.kind
  }
}

// The type of the row that an extra trip gets from its original's, or none if it gets no row.
fn kind_for_extra_trip(terms: Terms) -> Kind? {
  // It's bound by every ban and stated time. A link is about the original's own vehicle.
  claim (result is not none)
    == (terms.need() is some(:impossible | :stated(_)) and terms.kind != :stay_seated)
  claim if result is some(kind) { (Terms { ..terms, kind }).need() == terms.need() }

  // Nothing is promised to wait for it, or to be the same vehicle.
  claim result is not some(:timed | :stay_seated | :leave_seat)

  match terms.kind {
    :impossible => :impossible
    :stay_seated | :leave_seat => none
    :timed => if terms.seconds is none { none } else { :recommended }
    :recommended | :minimum_time => if terms.seconds is none { none } else { terms.kind }
  }
}

// A row that names no arriving trip has to hold for each held trip that it covers.
fn is_copy_timed(
  row: Row,
  arriving: Version,
  leaving: Version,
  timetable: Timetable,
  amendments: Amendments,
  timings: Map<Text, Timing>,
) -> Bool {
  exit = timetable.stop_ids[row.required("from_stop_id")]
  door = timetable.stop_ids[row.required("to_stop_id")]
  if not arriving.id.is_empty() {
    return stays_timed(arriving.timing, exit, leaving.timing, door)
  }

  route = row.cell("from_route_id")
  amendments.trips.all(trip => {
    :delayed(original, _) = trip.source else return true
    is_covered = route.is_empty() or route == timetable.trips[original].route
    not is_covered or stays_timed(timings[trip.id], exit, leaving.timing, door)
  })
}

// `published` is the original's calls.
type Version { id: Str, published: [Call], calls: [Call], timing: read Timing }

const as_published = Timing.published

// The trip that a rule names, if it names one, and then each of its copies.
fn versions(
  id: Str,
  timetable: Timetable,
  copies: Copies,
  timings: Map<Text, Timing>,
) -> List<Version> {
  original = timetable.trips.get(id)
    else return [Version { id, published: [], calls: [], timing: as_published }]
  published = original.calls[..]
  var found: List<Version> = [Version { id, published, calls: published, timing: as_published }]
  for trip in copies.get(id) else [] {
    found.push(Version { id: trip.id, published, calls: trip.calls, timing: timings[trip.id] })
  }

  found
}
