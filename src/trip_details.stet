// Gives each copied trip the rows that other files hold about its original.
import ./changes { Changes }
import ./feed { Feed, Record, Row }
import ./handover { Handover }
import ./timed_transfer { Meeting, is_tighter }
import ./timetable { Call, StopId, Timetable, is_link }
import ./transfers { Kind, read_kind }

pub fn copy_trip_details(edit feed: Feed, timetable: Timetable, changes: Changes) {
  feed.append("attributions.txt", attributions(feed, changes))
  feed.append("translations.txt", translations(feed, changes))
  feed.append("transfers.txt", transfer_rules(feed, timetable, changes))
}

fn attributions(feed: Feed, changes: Changes) -> List<Record> {
  var records = List<Record>()
  feed.each_row("attributions.txt", row => {
    for trip in changes.trips {
      if not trip.is_copy_of(row.cell("trip_id")) { continue }
      var record = row.record()
      record["trip_id"] = trip.id
      record["attribution_id"] = ""  // It's optional, but has to be unique.
      records.push(record)
    }
  })

  records
}

fn translations(feed: Feed, changes: Changes) -> List<Record> {
  var records = List<Record>()
  feed.each_row("translations.txt", row => {
    if row.cell("table_name") is not "trips" | "stop_times" { return }
    for trip in changes.trips {
      if not trip.is_copy_of(row.cell("record_id")) { continue }
      if trip.source is :extra(_) and row.cell("field_name") == "trip_short_name" { continue }
      var record = row.record()
      record["record_id"] = trip.id
      records.push(record)
    }
  })

  records
}

// A delayed trip inherits its original's transfer rules, but no promise that the delay has undone.
// An extra trip doesn't, since a connection that's promised to one departure isn't promised to
// another.
fn transfer_rules(feed: Feed, timetable: Timetable, changes: Changes) -> List<Record> {
  var records = List<Record>()
  feed.each_row("transfers.txt", row => {
    from = versions(row.cell("from_trip_id"), timetable, changes)
    to = versions(row.cell("to_trip_id"), timetable, changes)
    for i, arriving in from {
      for j, leaving in to {
        if i == 0 and j == 0 { continue }  // That's the row itself.
        handover = Handover.by_link(from[0].calls, to[0].calls, changes.date, timetable.zone)
        if is_link(row) and handover.is_broken_by(arriving.calls, leaving.calls) { continue }
        var record = row.record()
        record["from_trip_id"] = arriving.id
        record["to_trip_id"] = leaving.id
        if read_kind(row) is :timed and not stays_timed(row, arriving, leaving, timetable) {
          record["transfer_type"] = "{Int(Kind.recommended)}"
        }

        records.push(record)
      }
    }
  })

  records
}

// `published` is the original's calls.
type Version { id: Str, published: [Call], calls: [Call] }

// The trip that a rule names, if it names one, and then its delayed copy, if it has one.
fn versions(id: Str, timetable: Timetable, changes: Changes) -> List<Version> {
  trip = timetable.trips.get(id) else return [Version { id, published: [], calls: [] }]
  original = Version { id, published: trip.calls, calls: trip.calls }
  late = changes.replacement(id) else return [original]
  [original, Version { ..original, id: late.id, calls: late.calls }]
}

fn stays_timed(row: Row, arriving: Version, leaving: Version, timetable: Timetable) -> Bool {
  from = arriving.at(timetable.stop_ids[row.required("from_stop_id")])
  to = leaving.at(timetable.stop_ids[row.required("to_stop_id")])
  not is_tighter(timetable, from, to)
}

fn Version.at(self, place: StopId) -> Meeting {
  Meeting { place, published: @published, tonight: @calls }
}
