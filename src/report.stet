// The text that the planner reads.
import printf
import unicode
import ./amendments { Amendments, NewTrip }
import ./footpaths { Walk }
import ./plan { Plan }
import ./reach { Reach }
import ./search { Journey, Leg, Network }
import ./service_time { for_people }
import ./timetable { StopId, Timetable }

// `timetable` is the new feed's. `reach` is on that feed, and `unpatched` on the original.
pub data Report {
  plan: read Plan,
  amendments: read Amendments,
  timetable: read Timetable,
  reach: read Reach,
  unpatched: read Reach,
}

pub fn Report.render(self) -> Text {
  var text = "Match night {@plan.date}, boarding until {@plan.night_ends}\n" + @new_trips()
  for name, whistle in @plan.whistles { text.add(@section(name, whistle.seconds)) }
  text
}

fn Report.new_trips(self) -> Text {
  if @amendments.trips.is_empty() { return "" }
  rows = @amendments.trips.map(trip => @new_trip_row(trip))
  "\n" + table_of(["New trip", "Route", "From", "To", "Note"], rows)
}

fn Report.new_trip_row(self, trip: NewTrip) -> List<Text> {
  timed = trip.calls.filter_map(call => (@timetable.stops[try call.stop].name[..], try call.times))
  (first_stop, first_times) = timed[0]
  (last_stop, last_times) = timed[timed.size - 1]
  note = match trip.source {
    :delayed(original, misses_next_trip) if misses_next_trip =>
      "in place of {original}, and too late for its vehicle's next trip"
    :delayed(original, _) => "in place of {original}"
    :extra(original) => "as well as {original}"
    :shuttle(_) => "shuttle"
  }

  [
    trip.id,
    @timetable.route_names[@timetable.trips[trip.id].route],
    "{for_people(first_times.departure)} {first_stop}",
    "{for_people(last_times.arrival)} {last_stop}",
    note,
  ]
}

fn Report.section(self, name: Str, whistle: Int) -> Text {
  var rows = List<List<Text>>(), missed = List<Text>(), cut_off = List<Text>(), count_before = 0
  for station in @stations_by_name() {
    was_reachable = @unpatched.journey_to(station, whistle) is not none
    if was_reachable { count_before += 1 }
    if @reach.journey_to(station, whistle) is some(journey) {
      rows.push(@journey_row(station, journey))
    } else if was_reachable {
      cut_off.push(@label(station))
    } else if @reach.journey_to(station, @plan.first_whistle()) is not none {
      missed.push(@label(station))
    }
  }

  var text = "\nAfter {printable(name)} ({for_people(whistle)}), fans can reach "
    + "{rows.size.with_noun("stop", "stops")} ({count_before.with_commas()} without the plan)\n"
  if not rows.is_empty() {
    text.add(table_of(["Stop", "Leave by", "Departs", "Arrives", "Journey"], rows))
  }

  for stop in missed {
    text.add("Only after an earlier whistle: {printable(stop)}\n")
  }

  for stop in cut_off { text.add("Cut off by the plan: {printable(stop)}\n") }
  text
}

fn Report.stations_by_name(self) -> List<StopId> {
  @timetable.stop_ids.values()
    .sorted_by(id => (@timetable.stops[id].name[..], @timetable.stops[id].id[..]))
}

fn Report.label(self, station: StopId) -> Text {
  "{@timetable.stops[station].name} [{@timetable.stops[station].id}]"
}

fn Report.journey_row(self, station: StopId, journey: Journey) -> List<Text> {
  network = @reach.network
  var route = @boarding(journey.legs[0])
  for index in 1..journey.legs.size {
    (previous, leg) = (journey.legs[index - 1], journey.legs[index])
    if network.walk_between(previous, leg) is some(walk) { route.add(@walk_after(previous, walk)) }
    route.add(", then {@boarding(leg)} at {departure(network, leg)}")
  }

  if journey.last_walk is some(walk) {
    route.add(@walk_after(journey.legs[journey.legs.size - 1], walk))
  }

  [
    @label(station),
    for_people(journey.leave_by),
    departure(network, journey.legs[0]),
    for_people(journey.arrival),
    route,
  ]
}

fn departure(network: Network, leg: Leg) -> Text {
  for_people(network.visit(leg.run, leg.board).departure else panic("a leg starts at a departure"))
}

fn Report.boarding(self, leg: Leg) -> Text {
  run = @reach.network.runs[leg.run]
  stop = @timetable.stops[run.visits[leg.board].stop]
  "{@timetable.route_names[run.route]} [{run.trip}] from {stop.name}"
}

fn Report.walk_after(self, leg: Leg, walk: Walk) -> Text {
  station = @timetable.stops[@reach.network.visit(leg.run, leg.alight).station]
  ", then walk {walk.metres} m from {station.name}"
}

fn table_of(header: List<Text>, rows: [List<Text>]) -> Text {
  unicode.format_table([header] + rows.map(row => row.map(cell => printable(cell))), [])
}

// A feed's names could otherwise send commands to the terminal.
fn printable(text: Str) -> Text { printf.replace_control_chars(text) }
