// Why the search misses nothing.
//
// Each visit that fans can ride to is either on a ride in the queue, or is settled: its station has
// a journey at least as good, and every change from it has been boarded. So once the queue is
// empty, any journey from a departure that was boarded can be followed leg by leg through settled
// visits.
part of search

spec fn are_starts_at(starts: [Start], network: Network, leave_by: Int) -> Bool {
  (every start in starts { network.last_chance(start.run, start.position) == leave_by })
    and every run: Size, position: Size {
      if network.last_chance(run, position) == leave_by { starts.has(Start { run, position }) }
    }
}

// Each start is under its own time, and none is missing up to this visit of this run.
spec fn has_starts_before(
  found: Map<Int, List<Start>>,
  network: Network,
  end_run: Int,
  end_position: Int,
) -> Bool {
  (every time, starts in found {
    every start in starts { network.last_chance(start.run, start.position) == time }
  })
    and every run: Size, position: Size {
      if (run < end_run or (run == end_run and position < end_position))
          and network.last_chance(run, position) is some(time) {
        found.get(time) is some(starts) and starts.has(Start { run, position })
      }
    }
}

spec fn has_departures_before(
  waiting: Map<StopId, List<Departure>>,
  network: Network,
  end_run: Int,
  end_position: Int,
) -> Bool {
  every run: Size, position: Size {
    if run < end_run or (run == end_run and position < end_position) {
      is_waiting(waiting, network, run, position)
    }
  }
}

spec fn has_onward(
  onward: Map<StopId, List<OnwardStation>>,
  transfers: Transfers,
  from: StopId,
  to: StopId,
) -> Bool {
  least_seconds = transfers.least_seconds(from, to) else return true
  from == to
    or (onward.get(from) is some(targets)
      and targets.has(OnwardStation { station: to, least_seconds }))
}

spec fn has_every_onward(onward: Map<StopId, List<OnwardStation>>, transfers: Transfers) -> Bool {
  every from: StopId, to: StopId { has_onward(onward, transfers, from, to) }
}

spec fn has_true_times(onward: Map<StopId, List<OnwardStation>>, transfers: Transfers) -> Bool {
  every from, targets in onward {
    every target in targets {
      transfers.least_seconds(from, target.station) == target.least_seconds
    }
  }
}

spec fn keeps_onward(
  now: Map<StopId, List<OnwardStation>>,
  before: Map<StopId, List<OnwardStation>>,
  transfers: Transfers,
) -> Bool {
  every from: StopId, to: StopId {
    if has_onward(before, transfers, from, to) { has_onward(now, transfers, from, to) }
  }
}

spec fn is_by_time(departures: [Departure]) -> Bool {
  every i in 0..departures.size {
    every j in i..departures.size { departures[i].time <= departures[j].time }
  }
}

// If this visit is a departure, its station's list has it.
spec fn is_waiting(
  waiting: Map<StopId, List<Departure>>,
  network: Network,
  run: Size,
  position: Size,
) -> Bool {
  if not network.has_visit(run, position) { return true }
  visit = network.runs[run].visits[position]
  time = visit.departure else return true
  waiting.get(visit.station) is some(departures)
    and departures.has(Departure { time, run, position })
}

// Fans have got on this run at this visit, or before it.
spec fn has_boarded(explored_after: [Size], run: Size, position: Size) -> Bool {
  run < explored_after.size and explored_after[run] <= position
}

spec fn has_boarded_all(now: [Size], before: [Size]) -> Bool {
  now.size == before.size and every run in 0..now.size { now[run] <= before[run] }
}

spec fn is_no_worse(now: Map<StopId, Journey>, before: Map<StopId, Journey>) -> Bool {
  every station, journey in before { has_as_good(now, station, journey.leave_by, journey.arrival) }
}

// Fans can't ride to this visit yet, or else a ride in the queue will take them there.
spec fn Search.is_ahead(self, run: Size, position: Size) -> Bool {
  position <= @explored_after[run]
    or any ride in @rides { ride.run == run and ride.board < position <= ride.last }
}

// Every change from this visit to a vehicle at `station` has been boarded.
spec fn Search.has_changed_at(self, station: StopId, from: Size, alight: Size) -> Bool {
  every to: Size, board: Size {
    if @network.can_change(from, alight, to, board)
        and @network.runs[to].visits[board].station == station {
      has_boarded(@explored_after, to, board)
    }
  }
}

spec fn Search.is_settled(self, leave_by: Int, run: Size, alight: Size) -> Bool {
  if not @network.has_visit(run, alight) { return true }
  visit = @network.runs[run].visits[alight]
  arrival = visit.arrival else return true
  has_as_good(@found, visit.station, leave_by, arrival) and every to: Size, board: Size {
    if @network.can_change(run, alight, to, board) { has_boarded(@explored_after, to, board) }
  }
}

spec fn Search.is_up_to_date(self, leave_by: Int) -> Bool {
  every run: Size, position: Size {
    if @network.has_visit(run, position) {
      @is_ahead(run, position) or @is_settled(leave_by, run, position)
    }
  }
}

// Nothing that `before` had is lost, and any new rides are for fans who set off at `leave_by`.
spec fn Search.builds_on(self, before: Search, leave_by: Int) -> Bool {
  identical(@network, before.network)
    and is_no_worse(@found, before.found)
    and has_boarded_all(@explored_after, before.explored_after)
    and (if every ride in before.rides { ride.leave_by == leave_by } {
      every ride in @rides { ride.leave_by == leave_by }
    })
    and every run: Size, position: Size {
      if @network.has_visit(run, position) and before.is_ahead(run, position) {
        @is_ahead(run, position)
      }
    }
}

// `found` is as good as any journey whose first vehicle fans can just catch from `leave_by`.
spec fn has_journeys_at(found: Map<StopId, Journey>, network: Network, leave_by: Int) -> Bool {
  every station: StopId, journey: Journey {
    if network.allows_ride(journey, station)
        and network.last_chance(journey.legs[0].run, journey.legs[0].board) == leave_by {
      has_as_good(found, station, leave_by, journey.arrival)
    }
  }
}

proof fn finds_every_journey(search: Search, leave_by: Int) {
  require search.rides.is_empty() and search.is_up_to_date(leave_by)
  require every run: Size, position: Size {
    if search.network.last_chance(run, position) == leave_by {
      has_boarded(search.explored_after, run, position)
    }
  }

  claim has_journeys_at(search.found, search.network, leave_by)

  prove every station: StopId, journey: Journey {
    if search.network.allows_ride(journey, station)
        and search.network.last_chance(journey.legs[0].run, journey.legs[0].board) == leave_by {
      has_as_good(search.found, station, leave_by, journey.arrival)
    }
  } by {
    settles_each_leg(search, leave_by, journey, journey.legs.size - 1)
  }
}

proof fn settles_each_leg(search: Search, leave_by: Int, journey: Journey, index: Size) {
  require search.rides.is_empty() and search.is_up_to_date(leave_by)
  require index < journey.legs.size and search.network.allows_legs(journey.leave_by, journey.legs)
  require has_boarded(search.explored_after, journey.legs[0].run, journey.legs[0].board)
  claim search.is_settled(leave_by, journey.legs[index].run, journey.legs[index].alight)

  if index > 0 { settles_each_leg(search, leave_by, journey, index - 1) }
}

// Fans who set off before their last chance gain nothing by it.
proof fn finds_the_best(found: Map<StopId, Journey>, network: Network) {
  require every run: Size, position: Size {
    if network.last_chance(run, position) is some(time) { has_journeys_at(found, network, time) }
  }

  claim every station: StopId, other: Journey {
    if network.allows_ride(other, station) {
      has_as_good(found, station, other.leave_by, other.arrival)
    }
  }
}

// A journey is new or replaced only by one that fans can make, and that's strictly better.
spec fn is_improved(
  now: Map<StopId, Journey>,
  before: Map<StopId, Journey>,
  network: Network,
) -> Bool {
  is_no_worse(now, before) and every station, journey in now {
    before.get(station) == journey
      or (network.allows(journey, station)
        and not has_as_good(before, station, journey.leave_by, journey.arrival))
  }
}

// If fans can walk on to `to` after `ride`, `found` has a journey that's as good.
spec fn has_walk(
  found: Map<StopId, Journey>,
  network: Network,
  from: StopId,
  to: StopId,
  ride: Journey,
) -> Bool {
  footpaths = network.transfers.footpaths else return true
  walk = footpaths.last_walk(from, to) else return true
  found.get(to) is some(best)
    and (best.leave_by > ride.leave_by
      or (best.leave_by == ride.leave_by and best.arrival <= ride.arrival + walk.seconds))
}

spec fn has_walks_from(
  found: Map<StopId, Journey>,
  network: Network,
  from: StopId,
  ride: Journey,
) -> Bool {
  every to: StopId { has_walk(found, network, from, to, ride) }
}

// A last walk takes as long whenever it begins, so it's best taken after the best ride to its
// start.
proof fn finds_the_best_walks(
  found: Map<StopId, Journey>,
  rides: Map<StopId, Journey>,
  network: Network,
) {
  require every station: StopId, other: Journey {
    if network.allows_ride(other, station) {
      has_as_good(rides, station, other.leave_by, other.arrival)
    }
  }

  require is_no_worse(found, rides)
  require every from, ride in rides { has_walks_from(found, network, from, ride) }
  claim every station: StopId, other: Journey {
    if network.allows(other, station) { has_as_good(found, station, other.leave_by, other.arrival) }
  } by {
    if network.allows(other, station) and other.last_walk is not none {
      last = other.legs[other.legs.size - 1]
      visit = network.runs[last.run].visits[last.alight]
      if visit.arrival is some(arrival) {
        // Without its walk, it's a ride that `rides` has matched or beaten.
        prove network.allows_ride(Journey { ..other, arrival, last_walk: none }, visit.station)
      }
    }
  }
}
