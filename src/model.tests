// A slow, plain model of what the command should do with a town. It works from the town itself and
// not from its files, and calls nothing of the program's.
import ./towns {
  Delay, Halt, Rule, Side, Town, Trip, Walking, clock, is_at, station_of, stops, usual_transfer,
}

fn later(take trip: Trip, minutes: Int) -> Trip {
  for edit halt in trip.halts {
    halt.arrival += minutes
    halt.departure += minutes
  }

  trip
}

pub data NewTrip { trip: Trip, source: Source }

pub type Source = delayed(original: Trip, misses_next_trip: Bool) | extra(original: Trip) | shuttle

// A trip's halts on match night, whether or not it's delayed.
fn Town.halts_tonight(self, trip: Trip) -> List<Halt> {
  delay = @delays.first_where(delay => @trips[delay.trip].id == trip.id) else return trip.halts
  var halts = copy trip.halts, late = delay.minutes, from = trip.leaves(delay.at)
  halts[from].departure += late
  for to in from + 1..halts.size {
    if not halts[to].is_timed { continue }
    stretch = trip.halts[to].arrival - trip.halts[from].departure
    var gain = delay.make_up else 0
    while 2 * (stretch - gain) < stretch or gain > late { gain -= 1 }

    // The time may be gained anywhere on the stretch. So at worst, a halt without times is reached
    // as late as the stretch began, and left only as late as it ends.
    for index in from + 1..=to {
      halts[index].arrival += if index == to { late - gain } else { late }
      halts[index].departure += late - gain
    }

    late -= gain
    from = to
  }

  halts
}

fn can_follow(first: [Halt], second: [Halt]) -> Bool {
  first[first.size - 1].arrival <= second[0].departure
}

fn Town.is_late_for_its_block(self, trip: Trip) -> Bool {
  not trip.block.is_empty() and @trips.any(next => {
    next.id != trip.id
      and next.block == trip.block
      and @runs(next, @match_day)
      and can_follow(trip.halts, next.halts)
      and not can_follow(@halts_tonight(trip), @halts_tonight(next))
  })
}

// A trip that leaves before the one that it's linked from has arrived is the next service day's.
fn Town.day_of_second(self, first: [Halt], second: [Halt]) -> Int {
  if can_follow(first, second) { @match_day } else { @match_day + 1 }
}

fn Town.can_follow_on(self, day: Int, first: [Halt], second: [Halt]) -> Bool {
  @start_of(@match_day) + first[first.size - 1].arrival <= @start_of(day) + second[0].departure
}

fn Town.is_late_for_a_link(self, trip: Trip) -> Bool {
  @rules.any(rule => {
    if rule.kind is not :in_seat | :not_in_seat or rule.from.trip != trip.id { return false }
    next = @trips.first_where(next => next.id == rule.to.trip) else panic("a link has two trips")
    day = @day_of_second(trip.halts, next.halts)
    next_halts = if day == @match_day { @halts_tonight(next) } else { copy next.halts }
    @runs(next, day)
      and @can_follow_on(day, trip.halts, next.halts)
      and not @can_follow_on(day, @halts_tonight(trip), next_halts)
  })
}

fn Town.delayed(self, trip: Trip) -> NewTrip {
  misses_next_trip = @is_late_for_its_block(trip) or @is_late_for_a_link(trip)
  late = Trip {
    ..trip,
    id: "{trip.id}_{@date(@match_day)}",
    block: if misses_next_trip { "" } else { trip.block },
    halts: @halts_tonight(trip),
  }

  NewTrip { trip: late, source: :delayed(trip, misses_next_trip) }
}

// An id has a number if an earlier trip has taken it.
fn Town.timed_id(self, stem: Str, time: Int, earlier: [NewTrip]) -> Text {
  id = "{stem}_{clock(time).replace(":", "")}_{@date(@match_day)}"
  taken = earlier.count(added => added.trip.id.starts_with(id))
  if taken == 0 { id } else { "{id}_{taken + 1}" }
}

pub fn new_trips(town: Town) -> List<NewTrip> {
  var added = town.delays.map(delay => town.delayed(town.trips[delay.trip]))
  for extra in town.extras {
    like = town.trips[extra.like]
    for time in extra.departures {
      moved = later(like, time - like.halts[like.leaves(extra.at)].departure)
      trip = Trip { ..moved, id: town.timed_id(like.id, time, added), block: "", headways: [] }
      added.push(NewTrip { trip, source: :extra(like) })
    }
  }

  for shuttle in town.shuttles {
    for time in shuttle.departures {
      id = town.timed_id("shuttle", time, added)
      trip = Trip {
        id,
        route: shuttle.name,
        headsign: "",
        block: "",
        service: 0,
        halts: shuttle.halts,
      }

      added.push(NewTrip { trip: later(trip, time), source: :shuttle })
    }
  }

  added
}

fn Town.is_delayed(self, trip: Trip) -> Bool {
  @delays.any(delay => @trips[delay.trip].id == trip.id)
}

// What should run on a service day once the plan has been made.
pub fn trips_on(town: Town, day: Int) -> List<Trip> {
  running = town.trips.filter(trip => town.runs(trip, day))
  if day != town.match_day { return running }
  running.filter(trip => not town.is_delayed(trip)) + new_trips(town).map(added => added.trip)
}

// The side as it is, and with its trip's delayed copy if there's one. Each comes with its halts.
fn Town.versions(self, side: Side) -> List<(Side, List<Halt>)> {
  trip = @trips.first_where(trip => trip.id == side.trip) else return [(side, [])]
  if not @is_delayed(trip) { return [(side, trip.halts)] }
  late = @delayed(trip).trip
  [(side, trip.halts), (Side { ..side, trip: late.id }, late.halts)]
}

// The delay whose copy a side names.
fn Town.delay_of(self, side: Side) -> Delay? {
  @delays.first_where(delay => @delayed(@trips[delay.trip]).trip.id == side.trip)
}

// How much later a delayed trip arrives and leaves, at each of its halts at a place.
fn Town.lateness_at(self, delay: Delay, place: Str) -> List<(Int, Int)> {
  trip = @trips[delay.trip]
  var lateness = List<(Int, Int)>()
  for index, now in @halts_tonight(trip) {
    was = trip.halts[index]
    if not is_at(was.stop, place) { continue }
    lateness.push((now.arrival - was.arrival, now.departure - was.departure))
  }

  lateness
}

// Whether a timed transfer stays timed between these two sides.
fn Town.stays_timed(self, from: Side, to: Side) -> Bool {
  delay = @delay_of(from) else return true
  @lateness_at(delay, from.place).all(((arrives, _)) => {
    if arrives == 0 { return true }
    onward = @lateness_at(@delay_of(to) else return false, to.place)
    not onward.is_empty() and onward.all(((_, leaves)) => leaves >= arrives)
  })
}

// A copy that names no arriving trip has to stay timed for each held trip that it covers.
fn Town.is_copied_as_timed(self, from: Side, to: Side) -> Bool {
  if not from.trip.is_empty() or @delay_of(to) is none { return @stays_timed(from, to) }
  @delays
    .map(delay => @delayed(@trips[delay.trip]).trip)
    .filter(held => from.route.is_empty() or from.route == held.route)
    .all(held => @stays_timed(Side { ..from, trip: held.id }, to))
}

// The side with each of its trip's extra copies.
fn Town.extra_versions(self, side: Side) -> List<Side> {
  new_trips(self)
    .filter(added => added.source is :extra(original) and original.id == side.trip)
    .map(added => Side { ..side, trip: added.trip.id })
}

// On a timed row, a 0 means the same as an empty cell.
fn Rule.stated_minutes(self) -> Int? {
  if @kind == :timed and @minutes == 0 { none } else { @minutes }
}

fn Rule.without_timing(self) -> Rule {
  if @kind != :timed { return self }
  Rule { ..self, kind: :recommended, minutes: @stated_minutes() }
}

// The copies of a rule that have an extra trip on one side or on both.
fn Town.rules_for_extra_trips(self, rule: Rule) -> List<Rule> {
  if rule.kind is :in_seat | :not_in_seat { return [] }
  if rule.kind != :forbidden and rule.stated_minutes() is none { return [] }
  (arriving, leaving) = (@extra_versions(rule.from), @extra_versions(rule.to))
  var rules = List<Rule>()
  for from in @versions(rule.from).map(((side, _)) => side) + arriving {
    for to in @versions(rule.to).map(((side, _)) => side) + leaving {
      if arriving.has(from) or leaving.has(to) {
        rules.push(Rule { ..rule.without_timing(), from, to })
      }
    }
  }

  rules
}

// The town's rules, and those that its delayed and extra trips inherit.
pub fn new_rules(town: Town) -> List<Rule> {
  var rules = town.rules.flat_map(rule => town.rules_for_extra_trips(rule))
  for rule in town.rules {
    (arriving, leaving) = (town.versions(rule.from), town.versions(rule.to))
    is_link = rule.kind is :in_seat | :not_in_seat
    day = if is_link { town.day_of_second(arriving[0].1, leaving[0].1) } else { town.match_day }
    is_handover = is_link and town.can_follow_on(day, arriving[0].1, leaving[0].1)
    for (from, first) in arriving {
      for (to, second) in leaving {
        if is_handover and not town.can_follow_on(day, first, second) { continue }
        copied = Rule { ..rule, from, to }
        rules.push(if town.is_copied_as_timed(from, to) { copied } else { copied.without_timing() })
      }
    }
  }

  rules
}

pub fn without_plan(town: Town) -> Town { Town { ..town, delays: [], extras: [], shuttles: [] } }

// Fans count on the worst: the vehicle leaves as it left the last timed stop, and arrives as it
// does at the next.
fn with_safe_times(take trip: Trip) -> Trip {
  for index in 1..trip.halts.size {
    if not trip.halts[index].is_timed {
      trip.halts[index].departure = trip.halts[index - 1].departure
    }
  }

  for index in reverse 0..trip.halts.size - 1 {
    if not trip.halts[index].is_timed { trip.halts[index].arrival = trip.halts[index + 1].arrival }
  }

  trip
}

// The vehicles that run a trip, on its own day's clock.
fn vehicles_of(trip: Trip) -> List<Trip> {
  if trip.headways.is_empty() { return [with_safe_times(trip)] }
  var vehicles = List<Trip>()
  for headway in trip.headways {
    var start = headway.start
    while start < headway.end {
      var vehicle = later(with_safe_times(trip), start - trip.halts[0].departure)
      if not headway.is_exact {
        for edit halt in vehicle.halts { halt.arrival += headway.interval }
      }

      vehicles.push(vehicle)
      start += headway.interval
      if not headway.is_exact and headway.end - start < headway.interval { break }
    }
  }

  vehicles
}

// The vehicles around match night, on match day's clock. Nobody boards after the night has ended.
pub data Night { town: Town, vehicles: List<Trip>, rules: List<Rule> }

pub fn night_in(town: Town, first_whistle: Int) -> Night {
  var vehicles = List<Trip>()
  for day in town.match_day - 5..=town.match_day + 2 {
    for trip in trips_on(town, day).flat_map(trip => vehicles_of(trip)) {
      var vehicle = later(trip, town.start_of(day) - town.start_of(town.match_day))
      for edit halt in vehicle.halts {
        if not first_whistle <= halt.departure <= town.night_ends { halt.picks_up = false }
      }

      if vehicle.halts.any(halt => halt.picks_up) { vehicles.push(vehicle) }
    }
  }

  Night { town, vehicles, rules: new_rules(town) }
}

pub fn Night.with_nobody_waiting(self) -> Night {
  Night { ..self, rules: @rules.map(rule => rule.without_timing()) }
}

// A position in `Night.vehicles`, and one in that vehicle's halts.
pub data Spot { vehicle: Int, halt: Int }

pub fn Night.halt(self, spot: Spot) -> Halt { @vehicles[spot.vehicle].halts[spot.halt] }

// Wherever fans can get on.
pub fn Night.doors(self) -> List<Spot> {
  var doors = List<Spot>()
  for vehicle, trip in @vehicles {
    for index, halt in trip.halts {
      if halt.picks_up { doors.push(Spot { vehicle, halt: index }) }
    }
  }

  doors
}

// Wherever fans can get off, if they got on at `door`.
pub fn Night.exits(self, door: Spot) -> List<Spot> {
  var exits = List<Spot>()
  for index, halt in @vehicles[door.vehicle].halts {
    if index > door.halt and halt.drops_off { exits.push(Spot { ..door, halt: index }) }
  }

  exits
}

// The last time that fans can leave their seats and walk to `door`.
pub fn Night.leave_by(self, door: Spot) -> Int? {
  @halt(door).departure - (try stops[@halt(door).stop].walk)
}

fn Night.is_on(self, side: Side, spot: Spot) -> Bool {
  trip = @vehicles[spot.vehicle]
  is_at(@halt(spot).stop, side.place)
    and (side.route.is_empty() or side.route == trip.route)
    and (side.trip.is_empty() or side.trip == trip.id)
}

// GTFS ranks a rule by the trips that it names, and then by the routes. After those come platforms.
fn rank(rule: Rule) -> (Int, Int, Int) {
  sides = [rule.from, rule.to]
  (
    sides.count(side => not side.trip.is_empty()),
    sides.count(side => side.trip.is_empty() and not side.route.is_empty()),
    sides.count(side => stops.all(stop => stop.station != side.place)),
  )
}

fn most_specific(rules: [Rule]) -> List<Rule> {
  rules.filter(rule => rules.all(other => rank(other) <= rank(rule)))
}

// By the haversine formula.
fn Walking.metres(self, from: Str, to: Str) -> Int {
  (here, there) = (@places[from], @places[to])
  north = ((there.0 - here.0).to_radians() / 2.0).sin()
  east = ((there.1 - here.1).to_radians() / 2.0).sin()
  share = north * north + here.0.to_radians().cos() * there.0.to_radians().cos() * east * east
  (2.0 * 6_371_000.0 * share.sqrt().asin()).round().to_int() else panic("it's a number")
}

pub data Walk { metres: Int, minutes: Int }

fn Walking.walk(self, from: Str, to: Str) -> Walk {
  metres = @metres(from, to)
  Walk { metres, minutes: (metres + @pace - 1) / @pace }
}

fn Walking.allowed_walk(self, from: Str, to: Str, limit: Int) -> Walk? {
  is_forbidden = @never_between.any(((first, second)) => {
    pair = [first, second].map(place => place.to_int().map(stop => station_of(stop)) else place)
    pair.has(from) and pair.has(to)
  })

  walk = @walk(from, to)
  if from == to or is_forbidden or walk.metres > limit { none } else { walk }
}

pub fn Night.station(self, spot: Spot) -> Text { station_of(@halt(spot).stop) }

fn Town.is_extra_or_shuttle(self, side: Side) -> Bool {
  @trips.all(trip => trip.id != side.trip) and @delay_of(side) is none
}

// Whatever a timed rule names, it's judged by the two vehicles in the change.
fn Night.as_read(self, rule: Rule, exit: Spot, door: Spot) -> Rule {
  if rule.kind != :timed { return rule }
  from = Side { ..rule.from, trip: @vehicles[exit.vehicle].id }
  to = Side { ..rule.to, trip: @vehicles[door.vehicle].id }
  has_new_vehicle = @town.is_extra_or_shuttle(from) or @town.is_extra_or_shuttle(to)
  if not has_new_vehicle and @town.stays_timed(from, to) { rule } else { rule.without_timing() }
}

fn Night.rules_for(self, exit: Spot, door: Spot) -> List<Rule> {
  @rules
    .filter(rule => rule.kind != :not_in_seat and @is_on(rule.from, exit) and @is_on(rule.to, door))
    .map(rule => @as_read(rule, exit, door))
}

// The walk that the report should show between two vehicles.
pub fn Night.change_walk(self, exit: Spot, door: Spot) -> Walk? {
  walking = try @town.walking
  if not @rules_for(exit, door).is_empty() { return none }
  walking.allowed_walk(@station(exit), @station(door), walking.change_metres)
}

// Each station where a journey can end if fans get off at `exit`, with the walk to it if any.
pub fn Night.endings(self, exit: Spot) -> List<(Text, Walk?)> {
  var endings: List<(Text, Walk?)> = [(@station(exit), none)]
  walking = @town.walking else return endings
  limit = walking.last_metres else return endings
  for to, _ in walking.places {
    if walking.allowed_walk(@station(exit), to, limit) is some(walk) { endings.push((to, walk)) }
  }

  endings
}

pub fn Night.can_change(self, exit: Spot, door: Spot) -> Bool {
  wait = @halt(door).departure - @halt(exit).arrival
  if wait < 0 or (door.vehicle == exit.vehicle and door.halt < exit.halt) { return false }
  rules = @rules_for(exit, door)
  (from, to) = (@station(exit), @station(door))
  usual = usual_transfer + (@town.walking.map(walking => walking.walk(from, to).minutes) else 0)
  if rules.is_empty() {
    return (from == to or @change_walk(exit, door) is not none) and wait >= usual
  }

  minimums = rules.filter(rule => rule.kind != :forbidden and rule.stated_minutes() is not none)
  walk = most_specific(minimums).filter_map(rule => rule.minutes).max() else usual
  most_specific(rules).all(rule => {
    unless_given = if rule.kind is :timed | :in_seat { 0 } else { walk }
    rule.kind != :forbidden and wait >= (rule.minutes else unless_given)
  })
}

// Wherever fans can get off, after any number of changes, if they first got on at `first`.
fn Night.all_exits(self, first: Spot) -> List<Spot> {
  doors = @doors()
  var exits = @exits(first), tried = 0
  while tried < exits.size {
    from = exits[tried]
    tried += 1
    for door in doors {
      if not @can_change(from, door) { continue }
      for exit in @exits(door) { exits.push_unique(exit) }
    }
  }

  exits
}

pub data LastJourney { leave_by: Int, arrival: Int, ends_on_foot: Bool }

fn LastJourney.merit(self) -> (Int, Int, Bool) { (@leave_by, -@arrival, not @ends_on_foot) }

fn is_at_stadium(station: Str) -> Bool {
  any id, stop in stops { station_of(id) == station and stop.walk is not none }
}

// For each station away from the stadium, the last time to set off, and the earliest arrival for
// fans who do.
pub fn Night.last_journeys(self) -> Map<Text, LastJourney> {
  var last = Map<Text, LastJourney>()
  for door in @doors() {
    leave_by = @leave_by(door) else continue
    for exit in @all_exits(door) {
      for (station, walk) in @endings(exit) {
        if is_at_stadium(station) { continue }
        arrival = @halt(exit).arrival + (walk?.minutes else 0)
        journey = LastJourney { leave_by, arrival, ends_on_foot: walk is not none }
        edit best = last.get_or_insert(station, journey)
        if journey.merit() > best.merit() { best = journey }
      }
    }
  }

  last
}
