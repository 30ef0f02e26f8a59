// Which stations fans can reach after a final whistle, on one feed.
import ./feed { Feed }
import ./footpaths { read_footpaths }
import ./night { Window, runs_in }
import ./plan { Plan, PlanError, find_stop }
import ./search { Journey, Network, has_as_good, last_journeys, never_turns_back, prefers_vehicles }
import ./service_time { minute }
import ./timed_transfer { Timing }
import ./timetable { StopId, Timetable }
import ./transfer_rows { read_transfers }

// The last journey to a station doesn't depend on the whistle, so one search serves them all.
// `stadium` has the stadium's own stations, which aren't destinations.
pub type Reach {
  pub readonly network: Network,
  pub readonly stadium: Set<StopId>,
  journeys: Map<StopId, Journey>,
}
  claim every station, journey in @journeys { @network.allows(journey, station) }
  claim prefers_vehicles(@journeys, @network)
  claim every station: StopId, other: Journey {
    if @network.allows(other, station) {
      has_as_good(@journeys, station, other.leave_by, other.arrival)
    }
  }

// `timings` has those of the feed's trips that the plan has put there.
pub fn Reach.new(
  feed: Feed,
  timetable: Timetable,
  plan: Plan,
  timings: Map<Text, Timing> = Map(),
) -> Reach {
  claim if succeeds {
    every station in result.stadium {
      any platform, _ in result.network.walks { timetable.stops[platform].station == station }
    }
  }

  window = Window { opens: plan.first_whistle(), closes: plan.night_ends.seconds }
  footpaths = plan.walking.map(terms => read_footpaths(feed, timetable, terms))
  network = Network {
    runs: runs_in(timetable, plan.date, window, timings),
    transfers: read_transfers(feed, timetable, plan.transfer_minutes * minute, footpaths),
    walks: walks_from_stadium(timetable, plan),
  }

  stadium = Set.of(network.walks.keys().map(platform => timetable.stops[platform].station))
  journeys = last_journeys(network)
  Reach { network, stadium, journeys }
}

// Returns the last journey to a station, if fans who set off at `whistle` are in time for it.
pub fn Reach.journey_to(self, station: StopId, whistle: Int) -> read Journey? {
  claim if result is some(found) {
    whistle <= found.leave_by and @network.allows(found, station)
  }

  claim if result is some(found) { never_turns_back(found.legs) }

  // Nobody is told that there's no way home, or to leave sooner than they have to.
  claim every other: Journey {
    if whistle <= other.leave_by and @network.allows(other, station) and not @stadium.has(station) {
      result is some(found)
        and found.leave_by >= other.leave_by
        and (found.leave_by > other.leave_by or found.arrival <= other.arrival)
    }
  }

  // Nor are they told to walk the last part, if a vehicle would do as well.
  claim every other: Journey {
    if result is some(found) and @network.allows(other, station) and other.last_walk is none {
      found.last_walk is none or found.leave_by > other.leave_by or found.arrival < other.arrival
    }
  }

  if @stadium.has(station) { return none }
  journey = try @journeys.get(station)
  if whistle <= journey.leave_by { journey } else { none }
}

// A platform's own walk overrides its station's.
fn walks_from_stadium(timetable: Timetable, plan: Plan) -> Map<StopId, Size> {
  var walks = Map<StopId, Size>()
  for id, minutes in plan.stadium_walk_minutes {
    place = find_stop(timetable, id)
    var has_platform = false
    for platform: StopId, stop in timetable.stops {
      if stop.kind is not :platform or not timetable.is_at(platform, place) { continue }
      has_platform = true
      if platform == place or not walks.has(platform) { walks[platform] = minutes * minute }
    }

    if not has_platform {
      fail PlanError { message: "stop \"{id}\" has nowhere to board" }
    }
  }

  walks
}
