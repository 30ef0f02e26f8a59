// Finds the last journey from the stadium to each station.
//
// The departures from the stadium are tried from last to first, and each is followed through every
// change that fits. What a later departure has reached isn't explored again, so the first journey
// that's found to a station is the last one that gets there. search_proof.stet shows why.
// Last walks are added afterwards, from the best journey to each station where fans can get off.
part search_proof

import ./footpaths { Walk }
import ./night { Run, Visit }
import ./timetable { StopId }
import ./transfers { Transfers, Vehicle }

// `walks` has the seconds from the stadium to each of its platforms.
pub data Network { runs: List<Run>, transfers: Transfers, walks: Map<StopId, Size> }

// A position in `Network.runs`, and two in that run's visits.
pub data Leg { run: Size, board: Size, alight: Size }

// `leave_by` is when fans have to set off from the stadium on foot. `arrival` is after any last
// walk.
pub data Journey { leave_by: Int, legs: List<Leg>, arrival: Int, last_walk: Walk? = none }

pub fn Network.visit(self, run: Size, position: Size) -> read Visit { @runs[run].visits[position] }

fn Network.vehicle(self, run: Size, position: Size) -> Vehicle {
  visit = @visit(run, position)
  Vehicle {
    stop: visit.stop,
    station: visit.station,
    route: @runs[run].route,
    trip: @runs[run].trip,
    timing: @runs[run].timing,
  }
}

// The walk from the end of one leg to the start of the next, if that change is made on foot.
pub fn Network.walk_between(self, first: Leg, second: Leg) -> Walk? {
  @transfers.walk_in(@vehicle(first.run, first.alight), @vehicle(second.run, second.board))
}

// Fans can make this journey, and it ends at `station`.
pub spec fn Network.allows(self, journey: Journey, station: StopId) -> Bool {
  walk = journey.last_walk else return @allows_ride(journey, station)
  last = journey.legs.last() else return false
  @allows_legs(journey.leave_by, journey.legs)
    and @transfers.footpaths is some(footpaths)
    and footpaths.last_walk(@runs[last.run].visits[last.alight].station, station) == walk
    and @runs[last.run].visits[last.alight].arrival is some(gets_off)
    and gets_off + walk.seconds == journey.arrival
}

// The same, for a journey that ends on a vehicle.
spec fn Network.allows_ride(self, journey: Journey, station: StopId) -> Bool {
  legs = journey.legs
  last = legs.last() else return false
  journey.last_walk is none
    and @allows_legs(journey.leave_by, legs)
    and @runs[last.run].visits[last.alight].station == station
    and @runs[last.run].visits[last.alight].arrival == journey.arrival
}

spec fn Network.allows_legs(self, leave_by: Int, legs: [Leg]) -> Bool {
  every i in 0..legs.size {
    @is_ride(legs[i])
      and if i == 0 {
        @can_walk_to(leave_by, legs[i].run, legs[i].board)
      } else {
        @can_change(legs[i - 1].run, legs[i - 1].alight, legs[i].run, legs[i].board)
      }
  }
}

spec fn Network.has_visit(self, run: Size, position: Size) -> Bool {
  run < @runs.size and position < @runs[run].visits.size
}

spec fn Network.is_ride(self, leg: Leg) -> Bool {
  leg.board < leg.alight
    and @has_visit(leg.run, leg.alight)
    and @runs[leg.run].visits[leg.alight].arrival is not none
}

spec fn Network.can_walk_to(self, leave_by: Int, run: Size, position: Size) -> Bool {
  @last_chance(run, position) is some(time) and leave_by <= time
}

// The last time at which fans can set off on foot, and get on at a run's visit.
spec fn Network.last_chance(self, run: Size, position: Size) -> Int? {
  if not @has_visit(run, position) { return none }
  visit = @runs[run].visits[position]
  (try visit.departure) - (try @walks.get(visit.stop))
}

// Fans who get off one run have time to get on another, or on the same one if it hasn't left yet.
spec fn Network.can_change(self, from: Size, alight: Size, to: Size, board: Size) -> Bool {
  @has_visit(from, alight)
    and @has_visit(to, board)
    and (to != from or board >= alight)
    and @runs[from].visits[alight].arrival is some(arrival)
    and @runs[to].visits[board].departure is some(departure)
    and @transfers.required_seconds(@vehicle(from, alight), @vehicle(to, board)) is some(required)
    and arrival + required <= departure
}

// Fans can make these legs, and then get on at a run's visit.
spec fn Network.can_board(self, leave_by: Int, earlier: [Leg], run: Size, position: Size) -> Bool {
  @allows_legs(leave_by, earlier)
    and if earlier.last() is some(leg) {
      @can_change(leg.run, leg.alight, run, position)
    } else {
      @can_walk_to(leave_by, run, position)
    }
}

// No change puts fans back on the vehicle that they've just left, at a call that it has made
// already.
pub spec fn never_turns_back(legs: [Leg]) -> Bool {
  every i in 1..legs.size {
    if legs[i].run == legs[i - 1].run { legs[i].board >= legs[i - 1].alight }
  }
}

// `found` has a journey to `station` that leaves later than this, or as late and arrives no later.
pub spec fn has_as_good(
  found: Map<StopId, Journey>,
  station: StopId,
  leave_by: Int,
  arrival: Int,
) -> Bool {
  found.get(station) is some(best)
    and (best.leave_by > leave_by or (best.leave_by == leave_by and best.arrival <= arrival))
}

// A journey in `found` ends on foot only if it's better than every one that ends on a vehicle.
pub spec fn prefers_vehicles(found: Map<StopId, Journey>, network: Network) -> Bool {
  every station: StopId, ride: Journey {
    if network.allows_ride(ride, station) and found.get(station) is some(best) {
      best.last_walk is none
        or best.leave_by > ride.leave_by
        or (best.leave_by == ride.leave_by and best.arrival < ride.arrival)
    }
  }
}

// Returns a journey for each station that has one. Of those that leave equally late, it's the first
// to arrive.
pub fn last_journeys(network: Network) -> Map<StopId, Journey> {
  claim every station, journey in result { network.allows(journey, station) }
  claim prefers_vehicles(result, network)

  // No station is left out, and no journey that fans could make is better than the one that's
  // given.
  claim every station: StopId, other: Journey {
    if network.allows(other, station) {
      has_as_good(result, station, other.leave_by, other.arrival)
    }
  }

  rides = last_rides(network)
  var found = copy rides
  for from, ride in rides {
    invariant is_improved(found, rides, network)
    invariant every done, earlier in rides {
      _rest.has(done) or has_walks_from(found, network, done, earlier)
    }

    add_last_walks(edit found, network, from, ride)
  }

  proof finds_the_best_walks(found, rides, network)
  found
}

// `ride` ends on a vehicle at `from`.
fn add_last_walks(edit found: Map<StopId, Journey>, network: Network, from: StopId, ride: Journey) {
  proved require network.allows_ride(ride, from)
  claim is_improved(found, old found, network)
  claim has_walks_from(found, network, from, ride)

  footpaths = network.transfers.footpaths else return
  near = footpaths.nearby.get(from) else return
  for to, _ in near {
    invariant is_improved(found, old found, network)
    invariant every done, _ in near {
      _rest.has(done) or has_walk(found, network, from, done, ride)
    }

    walk = footpaths.last_walk(from, to) else continue
    arrival = ride.arrival + walk.seconds
    if improves_on(found, to, ride.leave_by, arrival) {
      found[to] = Journey { ..ride, arrival, last_walk: walk }
    }
  }
}

fn improves_on(found: Map<StopId, Journey>, station: StopId, leave_by: Int, arrival: Int) -> Bool {
  claim result == not has_as_good(found, station, leave_by, arrival)

  best = found.get(station) else return true
  leave_by > best.leave_by or (leave_by == best.leave_by and arrival < best.arrival)
}

// Like `last_journeys`, but only of the journeys that end on a vehicle.
fn last_rides(network: Network) -> Map<StopId, Journey> {
  claim every station, journey in result { network.allows_ride(journey, station) }
  claim every station: StopId, other: Journey {
    if network.allows_ride(other, station) {
      has_as_good(result, station, other.leave_by, other.arrival)
    }
  }

  var search = Search.new(network)
  starts = stadium_departures(network)
  times = starts.keys().sorted()
  for at, leave_by in reverse times {
    // What is settled for fans who leave later is settled for those who leave earlier too.
    invariant every time in times[..at] { search.is_up_to_date(time) }
    invariant every time in times[at..] { has_journeys_at(search.found, network, time) }

    search.set_off(leave_by, starts[leave_by])
  }

  proof finds_the_best(search.found, network)
  search.found
}

data Start { run: Size, position: Size }

// They're keyed by the last time to set off for them.
fn stadium_departures(network: Network) -> Map<Int, List<Start>> {
  claim every leave_by, starts in result { are_starts_at(starts, network, leave_by) }
  claim every run: Size, position: Size {
    if network.last_chance(run, position) is some(leave_by) { result.has(leave_by) }
  }

  var starts = Map<Int, List<Start>>()
  for run, each in network.runs {
    for position, visit in each.visits {
      invariant has_starts_before(starts, network, run, position)

      departure = visit.departure else continue
      walk = network.walks.get(visit.stop) else continue
      starts.get_or_insert(departure - walk, []).push(Start { run, position })
    }
  }

  starts
}

data Departure { time: Int, run: Size, position: Size }

// Each station's departures, by time.
fn departures_by_station(network: Network) -> Map<StopId, List<Departure>> {
  claim every _, departures in result { is_by_time(departures) }
  claim every run: Size, position: Size { is_waiting(result, network, run, position) }

  var waiting = Map<StopId, List<Departure>>()
  for run, each in network.runs {
    invariant has_departures_before(waiting, network, run, 0)

    for position, visit in each.visits {
      invariant has_departures_before(waiting, network, run, position)

      time = visit.departure else continue
      waiting.get_or_insert(visit.station, []).push(Departure { time, run, position })
    }
  }

  spec unsorted = waiting
  for _, edit departures in waiting { departures.sort_by(departure => departure.time) }
  prove every station, departures in unsorted {
    waiting.get(station) is some(sorted) and every departure in departures { sorted.has(departure) }
  }

  waiting
}

// A station that fans may be able to change to, though never in less than this time.
data OnwardStation { station: StopId, least_seconds: Size }

// For each station, where else a rule or a walk lets fans change to.
fn onward_stations(transfers: Transfers) -> Map<StopId, List<OnwardStation>> {
  claim has_every_onward(result, transfers) and has_true_times(result, transfers)

  var onward = Map<StopId, List<OnwardStation>>()
  for (from, to), _ in transfers.rules {
    invariant has_true_times(onward, transfers)
    invariant every pair, _ in transfers.rules {
      _rest.has(pair) or has_onward(onward, transfers, pair.0, pair.1)
    }

    add_onward(edit onward, transfers, from, to)
  }

  footpaths = transfers.footpaths else return onward
  spec by_rules = onward
  for from, near in footpaths.nearby {
    invariant keeps_onward(onward, by_rules, transfers) and has_true_times(onward, transfers)
    invariant every done, others in footpaths.nearby {
      _rest.has(done) or every other, _ in others { has_onward(onward, transfers, done, other) }
    }

    spec so_far = onward
    for to, _ in near {
      invariant keeps_onward(onward, so_far, transfers) and has_true_times(onward, transfers)
      invariant every done, _ in near {
        _rest.has(done) or has_onward(onward, transfers, from, done)
      }

      if not transfers.rules.has((from, to)) { add_onward(edit onward, transfers, from, to) }
    }
  }

  onward
}

fn add_onward(
  edit onward: Map<StopId, List<OnwardStation>>,
  transfers: Transfers,
  from: StopId,
  to: StopId,
) {
  claim has_onward(onward, transfers, from, to) and keeps_onward(onward, old onward, transfers)
  claim if has_true_times(old onward, transfers) { has_true_times(onward, transfers) }

  least_seconds = transfers.least_seconds(from, to) else return
  if from != to {
    onward.get_or_insert(from, []).push(OnwardStation { station: to, least_seconds })
  }
}

// Fans who are on a vehicle. Its visits after `last` have been explored already.
data Ride { leave_by: Int, earlier: List<Leg>, run: Size, board: Size, last: Size }

type Search {
  network: read Network,
  onward_stations: Map<StopId, List<OnwardStation>>,
  waiting: Map<StopId, List<Departure>>,  // It has at least the unexplored departures.
  explored_after: List<Size>,             // For each run, the first visit that was boarded.
  rides: Deque<Ride> = Deque(),           // Those with the fewest changes come first.
  found: Map<StopId, Journey> = Map(),
}
  claim @explored_after.size == @network.runs.size
  claim has_every_onward(@onward_stations, @network.transfers)
  claim has_true_times(@onward_stations, @network.transfers)
  claim every _, departures in @waiting { is_by_time(departures) }
  claim every run: Size, position: Size {
    is_waiting(@waiting, @network, run, position) or has_boarded(@explored_after, run, position)
  }
  claim every ride in @rides {
    @network.can_board(ride.leave_by, ride.earlier, ride.run, ride.board)
  }
  claim every station, journey in @found { @network.allows_ride(journey, station) }

fn Search.new(network: Network) -> Search {
  Search {
    network,
    onward_stations: onward_stations(network.transfers),
    waiting: departures_by_station(network),
    explored_after: network.runs.map(run => run.visits.size),
  }
}

// Explores all that fans can reach if they leave their seats at this time.
fn Search.set_off(edit self, leave_by: Int, starts: [Start]) {
  proved require are_starts_at(starts, @network, leave_by)
  proved require @rides.is_empty() and @is_up_to_date(leave_by)
  claim @rides.is_empty() and @is_up_to_date(leave_by)
  claim identical(@network, old @network) and is_no_worse(@found, old @found)
  claim has_journeys_at(@found, @network, leave_by)

  for start in starts { @board(leave_by, [], start.run, start.position) }

  while not @rides.is_empty() {
    invariant identical(@network, old @network) and is_no_worse(@found, old @found)

    // Each visit that fans can ride to is settled or is on a queued ride, so none is left at the
    // end.
    invariant @is_up_to_date(leave_by) and every ride in @rides { ride.leave_by == leave_by }

    @follow_first_ride(leave_by)
  }

  proof finds_every_journey(self, leave_by)
}

fn Search.board(edit self, leave_by: Int, earlier: [Leg], run: Size, position: Size) {
  proved require @network.can_board(leave_by, earlier, run, position)
  claim has_boarded(@explored_after, run, position)
  claim @builds_on(old self, leave_by)

  if position >= @explored_after[run] { return }
  last = min(@explored_after[run], @network.runs[run].visits.size - 1)
  @rides.push_back(Ride { leave_by, earlier, run, board: position, last })
  @explored_after[run] = position
}

fn Search.follow_first_ride(edit self, leave_by: Int) {
  proved require @is_up_to_date(leave_by) and every ride in @rides { ride.leave_by == leave_by }
  claim @is_up_to_date(leave_by) and every ride in @rides { ride.leave_by == leave_by }
  claim identical(@network, old @network) and is_no_worse(@found, old @found)
  claim has_boarded_all(@explored_after, old @explored_after)

  ride = @rides.pop_front() else return
  spec popped = self
  for alight in ride.board + 1..ride.last + 1 {
    invariant @builds_on(popped, leave_by)
    invariant every done: Size {
      if ride.board < done < alight { @is_settled(leave_by, ride.run, done) }
    }

    @get_off(ride, alight)
  }
}

fn Search.get_off(edit self, ride: Ride, alight: Size) {
  proved require @network.can_board(ride.leave_by, ride.earlier, ride.run, ride.board)
  proved require ride.board < alight
  claim @is_settled(ride.leave_by, ride.run, alight)
  claim @builds_on(old self, ride.leave_by)

  visit = @network.visit(ride.run, alight)
  arrival = visit.arrival else return
  station = visit.station
  legs = ride.earlier + [Leg { run: ride.run, board: ride.board, alight }]
  journey = Journey { leave_by: ride.leave_by, legs, arrival }
  @change_at(OnwardStation { station, least_seconds: 0 }, journey)
  onward = copy (@onward_stations.get(station) else [])
  for at, other in onward {
    invariant @builds_on(old self, ride.leave_by)
    invariant @has_changed_at(station, ride.run, alight)
    invariant every done in onward[..at] { @has_changed_at(done.station, ride.run, alight) }

    @change_at(other, journey)
  }

  @keep_if_best(station, journey)
}

// Boards every unexplored departure from an onward station that fans can make after `journey`.
fn Search.change_at(edit self, target: OnwardStation, journey: Journey) {
  proved require @network.allows_legs(journey.leave_by, journey.legs)
  proved require journey.legs.last() is some(leg)
    and @network.runs[leg.run].visits[leg.alight].arrival == journey.arrival
    and @network.transfers.least_seconds(
      @network.runs[leg.run].visits[leg.alight].station,
      target.station,
    ) == target.least_seconds
  claim journey.legs.last() is some(leg) and @has_changed_at(target.station, leg.run, leg.alight)
  claim @builds_on(old self, journey.leave_by)

  last_leg = journey.legs[journey.legs.size - 1]
  departures = @unexplored_departures(target.station, journey.arrival + target.least_seconds)
  for at, departure in departures {
    invariant @builds_on(old self, journey.leave_by)
    invariant every done in departures[..at] {
      if @network.can_change(last_leg.run, last_leg.alight, done.run, done.position) {
        has_boarded(@explored_after, done.run, done.position)
      }
    }

    if @network.fits(last_leg, departure.run, departure.position) {
      @board(journey.leave_by, journey.legs, departure.run, departure.position)
    }
  }
}

// Returns a station's from `time` on. The explored ones are dropped, so they aren't scanned again.
fn Search.unexplored_departures(edit self, station: StopId, time: Int) -> List<Departure> {
  claim identical(self, Search { ..old self, waiting: @waiting })
  claim every run: Size, position: Size {
    if @network.has_visit(run, position) {
      visit = @network.runs[run].visits[position]
      if visit.station == station and visit.departure is some(leaves) and leaves >= time {
        has_boarded(@explored_after, run, position)
          or result.has(Departure { time: leaves, run, position })
      }
    }
  }

  edit waiting = @waiting.get(station) else return []
  if waiting.last() is some(latest) and latest.time < time { return [] }  // The usual case.
  first = waiting.partition_point(departure => departure.time < time)
  later = waiting[first..].filter(departure => departure.position < @explored_after[departure.run])
  waiting.truncate(first)
  waiting.extend(later)
  later
}

// Whether there's time to change from the end of `leg` to a run's visit.
fn Network.fits(self, leg: Leg, run: Size, position: Size) -> Bool {
  claim result == @can_change(leg.run, leg.alight, run, position)

  // Several calls may have the same time, so the times alone don't rule this out.
  if run == leg.run and position < leg.alight { return false }

  arrival = @visit(leg.run, leg.alight).arrival else return false
  departure = @visit(run, position).departure else return false
  required = @transfers.required_seconds(@vehicle(leg.run, leg.alight), @vehicle(run, position))
  required is some(seconds) and departure - arrival >= seconds
}

fn Search.keep_if_best(edit self, station: StopId, take journey: Journey) {
  proved require @network.allows_ride(journey, station)
  claim identical(self, Search { ..old self, found: @found })
  claim is_no_worse(@found, old @found)
  claim has_as_good(@found, station, old journey.leave_by, old journey.arrival)

  if improves_on(@found, station, journey.leave_by, journey.arrival) { @found[station] = journey }
}
