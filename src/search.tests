import server/scenarios { CommandResult, run_command }
import ./fixtures { small_feed }
import ./main { small_plan, with_feed }

// Each stop is its own station, and stop 0 is at the stadium, 5 seconds' walk away. A change takes
// `change_seconds`. Each run is a list of stops and times.
fn journeys(runs: [List<(Int, Int)>], change_seconds: Size = 3) -> Map<StopId, Journey> {
  last_journeys(Network {
    runs: runs.map(calls => Run {
      trip: "trip",
      route: "route",
      timing: :published,
      visits: calls.map(((stop, time)) => {
        Visit { stop: StopId(stop), station: StopId(stop), arrival: time, departure: time }
      }),
    }),
    transfers: Transfers { usual_seconds: change_seconds },
    walks: Map.of_pairs([(StopId(0), Size(5))]),
  })
}

test "a connection counts when the time fits exactly, and not a second sooner" {
  expect journeys([[(0, 10), (1, 20)], [(1, 23), (2, 30)]])[StopId(2)] == Journey {
    leave_by: 5,
    legs: [Leg { run: 0, board: 0, alight: 1 }, Leg { run: 1, board: 0, alight: 1 }],
    arrival: 30,
  }

  expect not journeys([[(0, 10), (1, 20)], [(1, 22), (2, 30)]]).has(StopId(2))
}

test "the last departure to a stop is the last that makes its connection" {
  found = journeys([[(0, 10), (1, 20)], [(0, 40), (1, 50)], [(1, 25), (2, 30)]])
  expect found[StopId(1)].leave_by == 35 and found[StopId(2)].leave_by == 5
}

test "staying on board takes no transfer time" {
  expect journeys([[(0, 10), (1, 10), (2, 10)]])[StopId(2)].legs.size == 1
}

test "a vehicle doesn't take fans to the stops that it has passed" {
  expect journeys([[(1, 5), (0, 10), (2, 20)]]).keys() == [StopId(2)]
}

test "fans can't go back to an earlier call of their own run, but can to another run's" {
  circuit: List<(Int, Int)> = [(1, 10), (2, 10), (0, 10), (1, 10)]
  expect not journeys([circuit], change_seconds: 0).has(StopId(2))
  expect journeys([circuit, [(1, 10), (2, 10)]], change_seconds: 0).has(StopId(2))
}

test "an earlier departure can board the same vehicle further back" {
  found = journeys([[(1, 20), (2, 30), (0, 40), (3, 50)], [(0, 10), (1, 15)]])
  expect found[StopId(3)].leave_by == 35 and found[StopId(2)].leave_by == 5
}

test "of equally late journeys, the first to arrive is chosen" {
  expect journeys([[(0, 10), (1, 20), (2, 90)], [(1, 25), (2, 30)]])[StopId(2)].arrival == 30
}

test "with no vehicles, nothing can be reached" { expect journeys([[]]).is_empty() }

test "fans aren't sent to catch their own bus at a stop that it has left" with scenarios {
  feed = small_feed(trips: "BUS,DAILY,L\nRAIL,DAILY,R\n", calls: """
    L,22:30:00,22:30:00,C1,1
    L,22:30:00,22:30:00,MILL,2
    L,22:30:00,22:30:00,ST,3
    L,22:30:00,22:30:00,C2,4
    L,22:50:00,22:50:00,HAR,5
    R,22:30:00,22:30:00,C2,1
    R,23:00:00,23:00:00,AIR,2
    """)
  plan = small_plan(`"delays":[]`).replace(`"transfer_minutes":3`, `"transfer_minutes":0`)
  report = """
    Match night 2027-03-16, boarding until 28:00

    After full time (21:50), fans can reach 3 stops (3 without the plan)
    Stop           Leave by  Departs  Arrives  Journey
    Airport [AIR]  22:20     22:30    23:00    Bus [L] from Stadium, then Rail [R] from Central rail at 22:30
    Central [C]    22:20     22:30    22:30    Bus [L] from Stadium
    Harbour [HAR]  22:20     22:30    22:50    Bus [L] from Stadium
    """
  with_feed(feed, plan, () => {
    expect run_command("feed plan.json") == CommandResult { stdout: "{report}\n" }
  })
}
