// Compares what the command wrote and printed for a town with the model. It reads both as plain
// text, and calls nothing of the program's.
import ./model {
  LastJourney, Night, Source, Spot, Walk, new_rules, new_trips, night_in, trips_on, without_plan,
}
import ./towns { Halt, Town, Trip, clock, is_at, stops, whistles }

// A town's cells have no commas or quotes.
fn rows_of(text: Str) -> List<List<Text>> {
  text.lines()[1..].map(line => line.split(',').map(cell => Text(cell)))
}

fn Town.is_written_to_run(self, files: Map<Text, Text>, service: Str, day: Int) -> Bool {
  date = @date(day)
  for row in rows_of(files["calendar_dates.txt"]) {
    if row[0] == service and row[1] == date { return row[2] == "1" }
  }

  rows_of(files["calendar.txt"]).any(row => {
    row[0] == service and row[1 + (day - 1) % 7] == "1" and row[8] <= date <= row[9]
  })
}

// The cells of each trip that the files run on a day, apart from its service and stop_sequences.
// Its route is given by name.
fn Town.written_trips(self, files: Map<Text, Text>, day: Int) -> List<Text> {
  calls = rows_of(files["stop_times.txt"]).sorted_by(row => row[1].to_int() else panic("a number"))
  frequencies = rows_of(files["frequencies.txt"])
  routes = rows_of(files["routes.txt"])
  rows_of(files["trips.txt"]).filter(trip => @is_written_to_run(files, trip[1], day)).map(trip => {
    halts = calls.filter(call => call[0] == trip[0]).map(call => call[2..].join(","))
    headways = frequencies.filter(row => row[0] == trip[0]).map(row => row[1..].join(","))
    route = routes.first_where(row => row[0] == trip[2]) else panic("a trip has a route")
    "{trip[0]},{route[1]},{trip[3..].join(",")} {halts} {headways}"
  })
}

fn described(trip: Trip) -> Text {
  halts = trip.halts.map(halt => halt.cells())
  headways = trip.headways.map(headway => headway.cells())
  "{trip.id},{trip.route},{trip.headsign},{trip.block} {halts} {headways}"
}

pub fn expect_feed(town: Town, files: Map<Text, Text>) {
  for day in town.days() {
    expect town.written_trips(files, day).sorted()
      == trips_on(town, day).map(trip => described(trip)).sorted()
  }

  transfers = rows_of(files["transfers.txt"])
  expect_no_false_promise(town, transfers)
  expect_no_escape(town, transfers)
  expect transfers.map(row => row.join(",")).sorted()
    == new_rules(town).map(rule => rule.cells()).sorted()
}

// The trip that this one copies, or else the trip itself.
fn Town.original_of(self, id: Str) -> Trip? {
  added = new_trips(self).first_where(added => added.trip.id == id)
    else return @trips.first_where(trip => trip.id == id)
  match added.source {
    :delayed(original, _) | :extra(original) => original
    :shuttle => none
  }
}

// The ids of a trip and of its copies. An empty id stands for any trip, and has no copies.
fn Town.with_copies(self, id: Text) -> List<Text> {
  copies = new_trips(self).filter(added => {
    added.source is :delayed(original, _) | :extra(original) and original.id == id
  })

  [id] + copies.map(added => added.trip.id)
}

// Each halt that a trip has at a place, as it was published and as it is now.
fn Town.halts_at(self, id: Str, place: Str) -> List<(Halt, Halt)> {
  trips = @trips + new_trips(self).map(added => added.trip)
  now = trips.first_where(trip => trip.id == id) else return []
  was = @original_of(id) else panic("a copy has an original")
  List
    .filled_by(was.halts.size, index => (was.halts[index], now.halts[index]))
    .filter(((halt, _)) => is_at(halt.stop, place))
}

// The trip that a side of a row names, or else each delayed trip's copy on its route.
fn Town.trips_covered(self, route: Str, trip: Str) -> List<Text> {
  if not trip.is_empty() { return [trip] }
  new_trips(self)
    .filter(added => added.source is :delayed(_, _))
    .filter(added => route.is_empty() or route == added.trip.route.lower_ascii())
    .map(added => added.trip.id)
}

// However the rows were chosen, no vehicle is said to wait where fans have less time than they had.
fn expect_no_false_promise(town: Town, rows: [List<Text>]) {
  for row in rows {
    [from_stop, from_route, from_trip, to_stop, _, to_trip, "1", _] = row else continue
    is_added = [from_trip, to_trip].any(id => {
      not id.is_empty() and town.trips.all(trip => trip.id != id)
    })

    if not is_added { continue }
    arriving = town.trips_covered(from_route, from_trip)
    for (was, now) in arriving.flat_map(id => town.halts_at(id, from_stop)) {
      // With no onward trip, the promise is about every vehicle that keeps to its times.
      if to_trip.is_empty() { expect now.arrival <= was.arrival }
      for (onward_was, onward_now) in town.halts_at(to_trip, to_stop) {
        expect onward_now.departure - now.arrival >= onward_was.departure - was.arrival
      }
    }
  }
}

// Whichever copies of its trips run, a change that's banned stays so, and one with a time keeps it.
fn expect_no_escape(town: Town, rows: [List<Text>]) {
  for row in rows {
    [_, _, from_trip, _, _, to_trip, kind, seconds] = row else panic("a rule has eight cells")
    has_time = not seconds.is_empty() and (kind, seconds) != ("1", "0")
    is_restriction = kind == "3" or (kind is not "4" | "5" and has_time)
    if not is_restriction { continue }

    for from in town.with_copies(from_trip) {
      for to in town.with_copies(to_trip) {
        var change = copy row[..6]
        change[2] = from
        change[5] = to
        expect rows.any(other => {
          other[..6] == change and (other[6] == "3") == (kind == "3") and other[7] == seconds
        })
      }
    }
  }
}

// A table's columns have at least two spaces between them.
fn cells_of(line: Str) -> List<Text> {
  line.split_text("  ").map(cell => Text(cell.trim())).filter(cell => not cell.is_empty())
}

pub fn expect_report(town: Town, report: Str) {
  first_whistle = whistles.map(((_, time)) => time).min() else panic("there's a whistle")
  night = night_in(town, first_whistle)
  now = night.last_journeys()
  before = night_in(without_plan(town), first_whistle).last_journeys()
  var expected = opening_lines(town)
  for (name, whistle) in whistles {
    expected += section(name, whistle, first_whistle, now, before)
  }

  // Several journeys may be equally good, so the one that's printed is tried, and then left out.
  printed = report.lines().map(line => {
    cells = cells_of(line)
    [stop, leave_by, departs, arrives, journey] = cells else return cells.join(" | ")
    if not stop.ends_with("]") { return cells.join(" | ") }
    expect night.can_follow("{journey}", stop, leave_by, departs, arrives)
    ends_on_foot = journey.split_text(", then ").last() is some(step) and step.starts_with("walk ")
    "{stop} | {leave_by} | {arrives} | {ends_on_foot}"
  })

  expect printed.join("\n") == expected.join("\n")
}

fn opening_lines(town: Town) -> List<Text> {
  var lines: List<Text> = [
    "Match night {town.match_date()}, boarding until {clock(town.night_ends)}",
  ]
  if not new_trips(town).is_empty() { lines += ["", "New trip | Route | From | To | Note"] }
  for added in new_trips(town) {
    trip = added.trip
    (first, last) = (trip.halts[0], trip.halts[trip.halts.size - 1])
    lines.push(
      "{trip.id} | {trip.route} | {clock(first.departure)} {stops[first.stop].name} | "
        + "{clock(last.arrival)} {stops[last.stop].name} | {note_on(added.source)}"
    )
  }

  lines
}

fn note_on(source: Source) -> Text {
  match source {
    :delayed(original, false) => "in place of {original.id}"
    :delayed(original, true) =>
      "in place of {original.id}, and too late for its vehicle's next trip"
    :extra(original) => "as well as {original.id}"
    :shuttle => "shuttle"
  }
}

fn name_of(station: Str) -> Text {
  station.to_int().map(stop => stops[stop].name[..]) else station
}

fn label(station: Str) -> Text { "{name_of(station)} [{station}]" }

// The stations that fans can reach after a whistle, by name.
fn reached(journeys: Map<Text, LastJourney>, whistle: Int) -> List<Text> {
  journeys.keys()
    .filter(station => journeys[station].leave_by >= whistle)
    .sorted_by(station => label(station))
}

fn section(
  name: Str,
  whistle: Int,
  first_whistle: Int,
  now: Map<Text, LastJourney>,
  before: Map<Text, LastJourney>,
) -> List<Text> {
  (listed, listed_before) = (reached(now, whistle), reached(before, whistle))
  var lines: List<Text> = [
    "",
    "After {name} ({clock(whistle)}), fans can reach {listed.size.with_noun("stop", "stops")} "
      + "({listed_before.size} without the plan)",
  ]
  if not listed.is_empty() { lines.push("Stop | Leave by | Departs | Arrives | Journey") }
  for station in listed {
    best = now[station]
    lines.push(
      "{label(station)} | {clock(best.leave_by)} | {clock(best.arrival)} | {best.ends_on_foot}"
    )
  }

  for station in reached(now, first_whistle) {
    if listed.has(station) or listed_before.has(station) { continue }
    lines.push("Only after an earlier whistle: {label(station)}")
  }

  for station in listed_before {
    if not listed.has(station) { lines.push("Cut off by the plan: {label(station)}") }
  }

  lines
}

// Whether fans who do just what a row of the report says get to its stop at its time.
fn Night.can_follow(
  self,
  journey: Str,
  stop: Str,
  leave_by: Str,
  departs: Str,
  arrives: Str,
) -> Bool {
  var exits = List<Spot>(), walk = ""
  for index, leg in journey.split_text(", then ").list() {
    if leg.starts_with("walk ") and index > 0 and walk.is_empty() {
      walk = leg
      continue
    }

    doors = @doors().filter(door => {
      if index > 0 {
        return @boarding(door) == leg and exits.any(exit => {
          @can_change(exit, door)
            and not @has_false_wait(exit, door)
            and @walk_from(exit, @change_walk(exit, door)) == walk
        })
      }

      @boarding(door) == "{leg} at {departs}"
        and @leave_by(door).map(time => clock(time)) == leave_by
    })

    exits = doors.flat_map(door => @exits(door))
    walk = ""
  }

  exits.any(exit => @endings(exit).any(((station, last_walk)) => {
    label(station) == stop
      and @walk_from(exit, last_walk) == walk
      and clock(@halt(exit).arrival + (last_walk?.minutes else 0)) == arrives
  }))
}

// Whether a change fits only if the next vehicle waits, though the feed never had these two meet
// with so little time.
fn Night.has_false_wait(self, exit: Spot, door: Spot) -> Bool {
  if @with_nobody_waiting().can_change(exit, door) { return false }
  (arrived, arrives) = @was_and_is(exit) else return true
  (left, leaves) = @was_and_is(door) else return true
  leaves.departure - arrives.arrival < left.departure - arrived.arrival
}

// A halt as it was published and as it is now. An extra trip's or a shuttle's wasn't published.
fn Night.was_and_is(self, spot: Spot) -> (Halt, Halt)? {
  (id, halt) = (@vehicles[spot.vehicle].id, @halt(spot))
  added = new_trips(@town).first_where(added => added.trip.id == id) else return (halt, halt)
  :delayed(was, _) = added.source else return none
  (was.halts[spot.halt], added.trip.halts[spot.halt])
}

fn Night.walk_from(self, exit: Spot, walk: Walk?) -> Text {
  walk.map(found => "walk {found.metres} m from {name_of(@station(exit))}") else ""
}

fn Night.boarding(self, door: Spot) -> Text {
  (trip, halt) = (@vehicles[door.vehicle], @halt(door))
  "{trip.route} [{trip.id}] from {stops[halt.stop].name} at {clock(halt.departure)}"
}
