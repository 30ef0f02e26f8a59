// The rows of transfers.txt that a copied trip inherits from its original. A delayed trip gets them
// all, but no promise that the delay has undone. An extra trip gets only those that restrict it.
import time { Date }
import ./amendments { Amendments, Copies }
import ./feed { Feed, Record, Row }
import ./handover { Handover }
import ./timed_transfer { Timing, stays_timed }
import ./timetable { Call, Timetable }
import ./transfer_terms { Kind, Terms, read_terms }

// Copies each row for every pair of trips that stand for the two that it names.
pub fn inherited_transfers(
  feed: Feed,
  timetable: Timetable,
  amendments: Amendments,
) -> List<Record> {
  heirs = Heirs(timetable, amendments)
  var records = List<Record>()
  feed.each_row("transfers.txt", row => {
    (from_id, to_id) = (row.cell("from_trip_id"), row.cell("to_trip_id"))
    if not heirs.copies.has(from_id) and not heirs.copies.has(to_id) { return }
    source = SourceRow { row, terms: read_terms(row) }
    (arriving, leaving) = (heirs.parties(from_id), heirs.parties(to_id))
    for i, from in arriving {
      for j, to in leaving {
        if i == 0 and j == 0 { continue }  // That's the row itself.
        kind = heirs.inherited_kind(source, from, to) else continue
        records.push(source.copy_for(from, to, kind))
      }
    }
  })

  records
}

type SourceRow { row: Row, terms: Terms }

// Whom one side of a row is about.
type Party = any_trip | trip(Version)

// An original or one of its copies. `published` is the original's calls.
type Version { id: Str, published: [Call], calls: [Call], timing: read Timing }

const as_published = Timing.published

// `any_trip` is taken to be on time.
fn Party.timing(self) -> read Timing {
  if self is :trip(version) { version.timing } else { as_published }
}

fn SourceRow.copy_for(self, from: Party, to: Party, kind: Kind) -> Record {
  var record = @row.record()
  if from is :trip(version) { record["from_trip_id"] = version.id }
  if to is :trip(version) { record["to_trip_id"] = version.id }
  if kind != @terms.kind {
    record["transfer_type"] = "{Int(kind)}"
    if @terms.seconds is none { record["min_transfer_time"] = "" }  // It may have been 0.
  }

  record
}

// The new trips, and the published timetable that they're judged against.
type Heirs {
  timetable: read Timetable,
  date: Date,
  copies: Copies,
  timings: Map<Text, Timing>,
  held: List<HeldTrip>,
}

type HeldTrip { route: Str, timing: Timing }

fn Heirs.new(timetable: Timetable, amendments: Amendments) -> Heirs {
  timings = amendments.timings(timetable)
  var held = List<HeldTrip>()
  for trip in amendments.trips {
    :delayed(original, _) = trip.source else continue
    held.push(HeldTrip { route: timetable.trips[original].route, timing: timings[trip.id] })
  }

  Heirs { timetable, date: amendments.date, copies: amendments.copies(), timings, held }
}

// Whom a row's trip_id names, and then each copy of that trip.
fn Heirs.parties(self, id: Str) -> List<Party> {
  if id.is_empty() { return [:any_trip] }
  published = @timetable.trips[id].calls[..]
  original = Version { id, published, calls: published, timing: as_published }
  var parties: List<Party> = [:trip(original)]
  for trip in @copies.get(id) else [] {
    timing = @timings[trip.id]
    parties.push(:trip(Version { id: trip.id, published, calls: trip.calls, timing }))
  }

  parties
}

// The type of a row's copy for these two, or none if they don't get one.
fn Heirs.inherited_kind(self, source: SourceRow, from: Party, to: Party) -> Kind? {
  terms = source.terms
  if from.timing() is :added or to.timing() is :added { return kind_for_extra_trip(terms) }
  match terms.kind {
    :timed => if @is_copy_timed(source.row, from, to) { :timed } else { :recommended }
    :stay_seated | :leave_seat => if @is_link_broken(from, to) { none } else { terms.kind }
    :recommended | :minimum_time | :impossible => terms.kind
  }
}

// The type of the row that an extra trip gets from its original's, or none if it gets no row.
fn kind_for_extra_trip(terms: Terms) -> Kind? {
  // It's bound by every ban and stated time. A link is about the original's own vehicle.
  claim (result is not none)
    == (terms.need() is some(:impossible | :stated(_)) and terms.kind != :stay_seated)
  claim if result is some(kind) { (Terms { ..terms, kind }).need() == terms.need() }

  // Nothing is promised to wait for it, or to be the same vehicle.
  claim result is not some(:timed | :stay_seated | :leave_seat)

  match terms.kind {
    :impossible => :impossible
    :stay_seated | :leave_seat => none
    :timed => if terms.seconds is none { none } else { :recommended }
    :recommended | :minimum_time => if terms.seconds is none { none } else { terms.kind }
  }
}

fn Heirs.is_copy_timed(self, row: Row, from: Party, to: Party) -> Bool {
  exit = @timetable.stop_ids[row.required("from_stop_id")]
  door = @timetable.stop_ids[row.required("to_stop_id")]
  if from is :trip(version) { return stays_timed(version.timing, exit, to.timing(), door) }

  // A row from any trip has to hold for each held trip that it covers.
  route = row.cell("from_route_id")
  @held.all(trip => {
    is_covered = route.is_empty() or route == trip.route
    not is_covered or stays_timed(trip.timing, exit, to.timing(), door)
  })
}

// A link that doesn't name both trips has no times to go by.
fn Heirs.is_link_broken(self, from: Party, to: Party) -> Bool {
  (:trip(first), :trip(second)) = (from, to) else return false
  Handover.by_link(first.published, second.published, @date, @timetable.zone)
    .is_broken_by(first.calls, second.calls)
}
