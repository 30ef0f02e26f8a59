// Checks the files of a patched feed, including the cells that a Timetable doesn't hold. The
// original's rows have to be there still, and each new row has to be about something new.
import ./feed { Feed, Row }
import ./timetable { Timetable }

// The files that a patch may add lines to. trips.txt has a check of its own.
const growing_files: List<Text> = [
  "attributions.txt", "calendar.txt", "calendar_dates.txt", "routes.txt", "stop_times.txt",
  "transfers.txt", "translations.txt",
]

// Returns a file in which the patch did more than that. `before` is the original's timetable.
pub fn overreaching_file(original: Feed, before: Timetable, patched: Feed) -> Text? {
  claim if succeeds and result is none { keeps_bytes(original, patched) }

  for file, _ in original.files {
    if not patched.files.has(file) { return file }
  }

  for file, _ in patched.files {
    if not is_only_added_to(file, original, before, patched) { return file }
  }

  none
}

// No file is lost. Apart from trips.txt, each is the same, or is one that may grow and has grown.
pub spec fn keeps_bytes(original: Feed, patched: Feed) -> Bool {
  every file: Text {
    (if original.files.has(file) { patched.files.has(file) })
      and (if patched.files.has(file) { keeps_bytes_of(file, original, patched) })
  }
}

spec fn keeps_bytes_of(file: Text, original: Feed, patched: Feed) -> Bool {
  file == "trips.txt"
    or original.files.get(file) == patched.files[file]
    or (growing_files.has(file)
      and (original.files.get(file) else []).is_prefix_of(patched.files[file]))
}

fn is_only_added_to(file: Text, original: Feed, before: Timetable, patched: Feed) -> Bool {
  require patched.files.has(file)
  claim if succeeds and result { keeps_bytes_of(file, original, patched) }

  if original.files.get(file) == patched.files[file] { return true }

  // The comparison of the two timetables covers each trip's service, and the new trips.
  if file == "trips.txt" {
    return patched.starts_with_rows_of(original, file, except: "service_id")
  }

  growing_files.has(file)
    and adds_lines(original.files.get(file) else [], patched.files[file])
    and adds_only_new_things(file, original, before, patched)
}

// Text that ran on from the last line would change its last cell.
fn adds_lines(was: [u8], now: [u8]) -> Bool {
  added = now.strip_prefix(was) else return false
  is_between_lines = was.ends_with("\n") or added.starts_with("\n") or added.starts_with("\r\n")
  is_between_lines or was.is_empty() or was == byte_order_mark.bytes
}

const byte_order_mark = "\u{feff}"

fn adds_only_new_things(file: Str, original: Feed, before: Timetable, patched: Feed) -> Bool {
  // This file is too large to read again. A call that's added to an old trip changes the timetable.
  if file == "stop_times.txt" { return true }

  var old_rows = 0, rows = 0, are_new = true
  original.each_row(file, _ => old_rows += 1)
  patched.each_row(file, row => {
    rows += 1
    if rows > old_rows and not is_about_something_new(file, row, before) { are_new = false }
  })

  are_new
}

fn is_about_something_new(file: Str, row: Row, before: Timetable) -> Bool {
  match file {
    "attributions.txt" => names_new_trip(row, "trip_id", before)
    "calendar.txt" | "calendar_dates.txt" => not before.services.has(row.cell("service_id"))
    "routes.txt" => not before.route_names.has(row.cell("route_id"))
    "transfers.txt" =>
      names_new_trip(row, "from_trip_id", before) or names_new_trip(row, "to_trip_id", before)
    "translations.txt" =>
      row.cell("table_name") is "trips" | "stop_times" and names_new_trip(row, "record_id", before)
    else => false
  }
}

fn names_new_trip(row: Row, column: Str, before: Timetable) -> Bool {
  not row.cell(column).is_empty() and not before.trips.has(row.cell(column))
}
