// Reads the rows of transfers.txt as the rules that transfers.stet judges a change by.
import ./feed { Feed, Row }
import ./footpaths { Footpaths }
import ./timetable { Call, StopId, Timetable }
import ./transfer_terms { read_terms }
import ./transfers { Rule, Side, Transfers }

pub fn read_transfers(
  feed: Feed,
  timetable: Timetable,
  usual_seconds: Size,
  take footpaths: Footpaths? = none,
) -> Transfers {
  var transfers = Transfers { usual_seconds, footpaths }
  feed.each_row("transfers.txt", row => {
    rule = read_rule(row, timetable) else return
    from = timetable.stops[rule.from.place].station
    to = timetable.stops[rule.to.place].station
    transfers.rules.get_or_insert((from, to), []).push(rule)
  })

  transfers
}

// Returns none for a row that says nothing about whether a change can be made.
fn read_rule(row: Row, timetable: Timetable) -> Rule? {
  row.require_column("transfer_type")
  terms = read_terms(row)
  need = try terms.need()
  var from = timetable.stop_in(row, "from_stop_id"), to = timetable.stop_in(row, "to_stop_id")
  if terms.kind is :stay_seated {
    from = try (from else calls_of(timetable, row, "from_trip_id").last()?.stop)
    to = try (to else calls_of(timetable, row, "to_trip_id").first()?.stop)
  }

  // Some feeds recommend a change from one trip to another without saying where.
  names_trips = not row.cell("from_trip_id").is_empty() and not row.cell("to_trip_id").is_empty()
  is_plain_advice = terms.kind is :recommended and terms.seconds is none
  if is_plain_advice and names_trips and from is none and to is none { return none }

  Rule {
    from: read_side(row, timetable, "from", from),
    to: read_side(row, timetable, "to", to),
    need,
  }
}

fn calls_of(timetable: Timetable, row: Row, column: Str) -> [Call] {
  timetable.trips[row.required(column)].calls
}

// `prefix` begins the side's columns. One that no vehicle could match is refused, since its rule
// would otherwise be lost.
fn read_side(row: Row, timetable: Timetable, prefix: Str, stop: StopId?) -> Side {
  place = stop else fail row.error("{prefix}_stop_id is missing")
  kind = timetable.stops[place].kind
  if kind is not :platform | :station { fail row.invalid("{prefix}_stop_id", "a stop or station") }

  (route, trip) = (row.cell("{prefix}_route_id"), row.cell("{prefix}_trip_id"))
  if not route.is_empty() and not trip.is_empty() and timetable.trips[trip].route != route {
    fail row.invalid("{prefix}_trip_id", "on the route \"{route}\"")
  }

  Side { place, is_platform: kind is :platform, route, trip }
}
