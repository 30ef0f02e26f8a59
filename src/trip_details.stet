// Gives each copied trip its original's attributions and translations.
import ./amendments { Copies }
import ./feed { Feed, Record }

pub fn copy_trip_details(edit feed: Feed, copies: Copies) {
  feed.append("attributions.txt", attributions(feed, copies))
  feed.append("translations.txt", translations(feed, copies))
}

fn attributions(feed: Feed, copies: Copies) -> List<Record> {
  var records = List<Record>()
  feed.each_row("attributions.txt", row => {
    for trip in copies.get(row.cell("trip_id")) else [] {
      var record = row.record()
      record["trip_id"] = trip.id
      record["attribution_id"] = ""  // It's optional, but has to be unique.
      records.push(record)
    }
  })

  records
}

fn translations(feed: Feed, copies: Copies) -> List<Record> {
  var records = List<Record>()
  feed.each_row("translations.txt", row => {
    if row.cell("table_name") is not "trips" | "stop_times" { return }
    for trip in copies.get(row.cell("record_id")) else [] {
      if trip.source is :extra(_) and row.cell("field_name") == "trip_short_name" { continue }
      var record = row.record()
      record["record_id"] = trip.id
      records.push(record)
    }
  })

  records
}
