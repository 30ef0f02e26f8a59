// Finds the last journey from the stadium to each station.
//
// The departures from the stadium are tried from last to first, and each is followed through every
// change that fits. What a later departure has reached isn't explored again, so the first journey
// that's found to a station is the last one that gets there.
import ./night { Run, Visit }
import ./timetable { StopId }
import ./transfers { Transfers, Vehicle }

// `walks` has the seconds from the stadium to each of its platforms.
pub data Network { runs: List<Run>, transfers: Transfers, walks: Map<StopId, Size> }

// A position in `Network.runs`, and two in that run's visits.
pub data Leg { run: Size, board: Size, alight: Size }

// `leave_by` is when fans have to set off from the stadium on foot.
pub data Journey { leave_by: Int, legs: List<Leg>, arrival: Int }

pub fn Network.visit(self, run: Size, position: Size) -> read Visit { @runs[run].visits[position] }

fn Network.vehicle(self, run: Size, position: Size) -> Vehicle {
  visit = @visit(run, position)
  Vehicle {
    stop: visit.stop,
    station: visit.station,
    route: @runs[run].route,
    trip: @runs[run].trip,
  }
}

// Fans can make this journey, and it ends at `station`.
pub spec fn Network.allows(self, journey: Journey, station: StopId) -> Bool {
  legs = journey.legs
  last = legs.last() else return false
  @allows_legs(journey.leave_by, legs)
    and @runs[last.run].visits[last.alight].station == station
    and @runs[last.run].visits[last.alight].arrival == journey.arrival
}

spec fn Network.allows_legs(self, leave_by: Int, legs: [Leg]) -> Bool {
  every i in 0..legs.size {
    @is_ride(legs[i])
      and if i == 0 {
        @can_walk_to(leave_by, legs[i].run, legs[i].board)
      } else {
        @can_change_to(legs[i - 1], legs[i].run, legs[i].board)
      }
  }
}

spec fn Network.has_visit(self, run: Size, position: Size) -> Bool {
  run < @runs.size and position < @runs[run].visits.size
}

spec fn Network.is_ride(self, leg: Leg) -> Bool {
  leg.board < leg.alight
    and @has_visit(leg.run, leg.alight)
    and @runs[leg.run].visits[leg.alight].arrival is not none
}

spec fn Network.can_walk_to(self, leave_by: Int, run: Size, position: Size) -> Bool {
  @has_visit(run, position)
    and @runs[run].visits[position].departure is some(departure)
    and @walks.get(@runs[run].visits[position].stop) is some(walk)
    and leave_by + walk <= departure
}

spec fn Network.can_change_to(self, leg: Leg, run: Size, position: Size) -> Bool {
  @has_visit(leg.run, leg.alight)
    and @has_visit(run, position)
    and @runs[leg.run].visits[leg.alight].arrival is some(arrival)
    and @runs[run].visits[position].departure is some(departure)
    and @transfers.required_seconds(@vehicle(leg.run, leg.alight), @vehicle(run, position))
      is some(required)
    and arrival + required <= departure
}

// Fans can make these legs, and then get on at a run's visit.
spec fn Network.can_board(self, leave_by: Int, earlier: [Leg], run: Size, position: Size) -> Bool {
  @allows_legs(leave_by, earlier)
    and if earlier.last() is some(leg) {
      @can_change_to(leg, run, position)
    } else {
      @can_walk_to(leave_by, run, position)
    }
}

// Returns a journey for each station that has one. Of those that leave equally late, it's the first
// to arrive.
pub fn last_journeys(network: Network) -> Map<StopId, Journey> {
  claim every station, journey in result { network.allows(journey, station) }

  var search = Search.new(network)
  for starts in stadium_departures(network).chunks_by(start => start.leave_by) {
    for start in starts { search.board(start.leave_by, [], start.run, start.position) }
    while search.rides.pop_front() is some(ride) { search.follow(ride) }
  }

  search.found
}

data Start { leave_by: Int, run: Size, position: Size }

// The last comes first.
fn stadium_departures(network: Network) -> List<Start> {
  claim every start in result {
    network.can_walk_to(start.leave_by, start.run, start.position)
  }

  var starts = List<Start>()
  for run, each in network.runs {
    for position, visit in each.visits {
      departure = visit.departure else continue
      walk = network.walks.get(visit.stop) else continue
      starts.push(Start { leave_by: departure - walk, run, position })
    }
  }

  starts.sorted_by(start => -start.leave_by)
}

data Departure { time: Int, run: Size, position: Size }

// Fans who are on a vehicle. Its visits after `last` have been explored already.
data Ride { leave_by: Int, earlier: List<Leg>, run: Size, board: Size, last: Size }

type Search {
  network: read Network,
  linked_stations: Map<StopId, List<StopId>>,  // Where else a rule lets fans change to.
  waiting: Map<StopId, List<Departure>>,       // Each station's unexplored departures, by time.
  explored_after: List<Size>,                  // For each run, the first visit that was boarded.
  rides: Deque<Ride> = Deque(),                // Those with the fewest changes come first.
  found: Map<StopId, Journey> = Map(),
}
  claim every ride in @rides {
    @network.can_board(ride.leave_by, ride.earlier, ride.run, ride.board)
  }
  claim every station, journey in @found { @network.allows(journey, station) }

fn Search.new(network: Network) -> Search {
  var linked_stations = Map<StopId, List<StopId>>(), waiting = Map<StopId, List<Departure>>()
  for (from, to), _ in network.transfers.rules {
    if from != to { linked_stations.get_or_insert(from, []).push(to) }
  }

  for run, each in network.runs {
    for position, visit in each.visits {
      time = visit.departure else continue
      waiting.get_or_insert(visit.station, []).push(Departure { time, run, position })
    }
  }

  for _, edit departures in waiting { departures.sort_by(departure => departure.time) }
  Search {
    network,
    linked_stations,
    waiting,
    explored_after: network.runs.map(run => run.visits.size),
  }
}

fn Search.board(edit self, leave_by: Int, earlier: [Leg], run: Size, position: Size) {
  proved require @network.can_board(leave_by, earlier, run, position)

  if position >= @explored_after[run] { return }
  last = min(@explored_after[run], @network.runs[run].visits.size - 1)
  @rides.push_back(Ride { leave_by, earlier, run, board: position, last })
  @explored_after[run] = position
}

// Gets off at each stop in turn.
fn Search.follow(edit self, ride: Ride) {
  proved require @network.can_board(ride.leave_by, ride.earlier, ride.run, ride.board)

  for alight in ride.board + 1..ride.last + 1 {
    visit = @network.visit(ride.run, alight)
    arrival = visit.arrival else continue
    station = visit.station
    legs = ride.earlier + [Leg { run: ride.run, board: ride.board, alight }]
    journey = Journey { leave_by: ride.leave_by, legs, arrival }
    @change_at(station, journey)
    for linked in copy (@linked_stations.get(station) else []) { @change_at(linked, journey) }
    @keep_if_best(station, journey)
  }
}

// Boards every unexplored departure from `station` that fans can make at the end of `journey`.
fn Search.change_at(edit self, station: StopId, journey: Journey) {
  proved require @network.allows_legs(journey.leave_by, journey.legs)

  last_leg = journey.legs[journey.legs.size - 1]
  edit waiting = @waiting.get(station) else return
  later = waiting.split_off(waiting.partition_point(departure => departure.time < journey.arrival))
  for departure in later {
    if departure.position >= @explored_after[departure.run] { continue }
    if @network.fits(last_leg, departure.run, departure.position) {
      @board(journey.leave_by, journey.legs, departure.run, departure.position)
    } else {
      @waiting[station].push(departure)
    }
  }
}

// Whether there's time to change from the end of `leg` to a run's visit.
fn Network.fits(self, leg: Leg, run: Size, position: Size) -> Bool {
  claim result == @can_change_to(leg, run, position)

  arrival = @visit(leg.run, leg.alight).arrival else return false
  departure = @visit(run, position).departure else return false
  required = @transfers.required_seconds(@vehicle(leg.run, leg.alight), @vehicle(run, position))
  required is some(seconds) and departure - arrival >= seconds
}

fn Search.keep_if_best(edit self, station: StopId, take journey: Journey) {
  proved require @network.allows(journey, station)

  if @found.get(station) is some(best) {
    if best.leave_by > journey.leave_by or best.arrival <= journey.arrival { return }
  }

  @found[station] = journey
}
