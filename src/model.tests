// Compares the program with a slow, plain model, on small random towns. The model counts in
// minutes, works from the town itself and not from its files, and calls nothing of the program's.
import random { Rng }
import time { Date }
import ./changes { changes_for }
import ./feed { Feed }
import ./fixtures { feed_of }
import ./patch { patched_files }
import ./plan { read_plan }
import ./reach { Reach }
import ./safeguard { check_patch }
import ./timetable { Timetable, read_timetable }

// Stops 0 and 1 are at the stadium, and 2 and 3 are the platforms of the station S2.
const stop_count = 8
const walks = [2, 6]
const usual_transfer = 3
const whistles = [23 * 60, 23 * 60 + 20]
const night_ends = 24 * 60 + 50

// Days are those of March 2027, which begins on a Monday.
const match_day = 16
const days = [14, 15, 16, 17, 18, 23]

data Halt { stop: Int, arrival: Int, departure: Int, picks_up: Bool, drops_off: Bool }
data Trip { number: Int?, service: Int, halts: List<Halt> }
data Service { weekdays: List<Bool>, exceptions: Map<Int, Bool> }

// It's for changes from one trip if `from_trip` is given, and `minutes` is none if it forbids them.
data Rule { from: Int, to: Int, from_trip: Int?, minutes: Int? }

// Each delay is of a trip's halt by some minutes, and each extra trip leaves at some time.
data Town {
  services: List<Service> = [],
  trips: List<Trip> = [],
  rules: List<Rule> = [],
  delays: Map<Int, (Int, Int)> = Map(),
  extras: List<(Int, Int)> = [],
}

fn random_town(edit rng: Rng) -> Town {
  var town = Town {}
  for _ in 0..3 {
    var service = Service { weekdays: List.filled_by(7, _ => rng.below(4) > 0), exceptions: Map() }
    for day in days {
      if rng.below(4) == 0 { service.exceptions[day] = rng.below(2) == 0 }
    }

    town.services.push(service)
  }

  for number in 0..14 {
    trip = Trip { number, service: rng.below(3), halts: random_halts(edit rng) }
    is_in_evening = trip.halts[0].departure > 12 * 60
    if town.runs(trip, match_day) and is_in_evening and rng.below(4) == 0 {
      town.delays[number] = (rng.below(trip.halts.size - 1), 1 + rng.below(30))
    }

    if rng.below(8) == 0 { town.extras.push((number, 23 * 60 + rng.below(90))) }
    town.trips.push(trip)
  }

  for _ in 0..rng.below(25) {
    trip = town.trips[rng.below(town.trips.size)]
    from = trip.halts[1 + rng.below(trip.halts.size - 1)].stop
    town.rules.push(Rule {
      from,
      to: if rng.below(2) == 0 { from } else { rng.below(stop_count) },
      from_trip: if rng.below(2) == 0 { trip.number } else { none },
      minutes: if rng.below(4) > 0 { rng.below(8) } else { none },
    })
  }

  town
}

// Most trips start around midnight at the end of their day, and some just after it begins.
fn random_halts(edit rng: Rng) -> List<Halt> {
  var stops = List.filled_by(stop_count, stop => stop), halts = List<Halt>()
  rng.shuffle(edit stops)
  var now = if rng.below(5) == 0 { rng.below(50) } else { 22 * 60 + 50 + rng.below(90) }
  for stop in stops[..2 + rng.below(3)] {
    departure = now + rng.below(2)
    halts.push(Halt {
      stop,
      arrival: now,
      departure,
      picks_up: rng.below(9) > 0,
      drops_off: rng.below(9) > 0,
    })

    now = departure + rng.below(9)
  }

  halts
}

fn clock(minutes: Int) -> Text { "{minutes / 60}:{(minutes % 60).zero_pad(2)}:00" }

fn flag(is_set: Bool) -> Str {
  if is_set { "1" } else { "0" }
}

fn Town.feed(self) -> Feed {
  var stops = "stop_id,location_type,parent_station\nS2,1,\n"
  for stop in 0..stop_count {
    stops.add("{stop},0,{if stop is 2 | 3 { "S2" } else { "" }}\n")
  }

  var calendar =
    "service_id,monday,tuesday,wednesday,thursday,friday,saturday,sunday,start_date,end_date\n"
  var dates = "service_id,date,exception_type\n"
  for id, service in @services {
    calendar.add("{id},{service.weekdays.map(runs => flag(runs)).join(",")},20270301,20270331\n")
    for day, runs in service.exceptions {
      dates.add("{id},202703{day},{if runs { 1 } else { 2 }}\n")
    }
  }

  var trips = "route_id,service_id,trip_id\n"
  var calls =
    "trip_id,stop_sequence,stop_id,arrival_time,departure_time,pickup_type,drop_off_type\n"
  for id, trip in @trips {
    trips.add("R,{trip.service},{id}\n")
    for sequence, halt in reverse trip.halts {
      calls.add("{id},{sequence * 5},{halt.stop},{clock(halt.arrival)},{clock(halt.departure)},")
      calls.add("{flag(not halt.picks_up)},{flag(not halt.drops_off)}\n")
    }
  }

  var transfers = "from_stop_id,to_stop_id,from_trip_id,transfer_type,min_transfer_time\n"
  for rule in @rules {
    trip = rule.from_trip.map(number => "{number}") else ""
    need = rule.minutes.map(minutes => "2,{minutes * 60}") else "3,"
    transfers.add("{rule.from},{rule.to},{trip},{need}\n")
  }

  feed_of([
    ("agency.txt", "agency_timezone\nUTC\n"),
    ("routes.txt", "route_id\nR\n"),
    ("stops.txt", stops),
    ("calendar.txt", calendar),
    ("calendar_dates.txt", dates),
    ("trips.txt", trips),
    ("stop_times.txt", calls),
    ("transfers.txt", transfers),
  ])
}

fn Town.plan(self) -> Text {
  delays = @delays.map((trip, (halt, minutes)) => {
    "\{'trip':'{trip}','at':'{@trips[trip].halts[halt].stop}','minutes':{minutes}}"
  })

  extras = @extras.map(((trip, time)) => "\{'like':'{trip}','departures':['{clock(time)}']}")
  text = "\{'date':'2027-03-{match_day}','night_ends':'{clock(night_ends)}',"
    + "'whistles':\{'normal':'{clock(whistles[0])}','extra':'{clock(whistles[1])}'},"
    + "'stadium_walk_minutes':\{'0':{walks[0]},'1':{walks[1]}},'transfer_minutes':{usual_transfer},"
    + "'delays':[{delays.join(",")}],'extra_trips':[{extras.join(",")}]}"
  text.replace("'", "\"")
}

fn Town.runs(self, trip: Trip, day: Int) -> Bool {
  service = @services[trip.service]
  service.exceptions.get(day) else service.weekdays[(day - 1) % 7]
}

fn later(take trip: Trip, minutes: Int) -> Trip {
  for edit halt in trip.halts {
    halt.arrival += minutes
    halt.departure += minutes
  }

  trip
}

// What should run on a service day once the plan has been made.
fn Town.trips_on(self, day: Int) -> List<Trip> {
  var running = List<Trip>()
  for number, trip in @trips {
    if not @runs(trip, day) { continue }
    if day == match_day and @delays.get(number) is some((hold, minutes)) {
      var late = later(trip, minutes)
      for index in 0..hold { late.halts[index] = trip.halts[index] }
      late.halts[hold].arrival = trip.halts[hold].arrival
      running.push(late)
    } else {
      running.push(trip)
    }
  }

  if day != match_day { return running }
  for (number, time) in @extras {
    running.push(Trip {
      ..later(@trips[number], time - @trips[number].halts[0].departure),
      number: none,
    })
  }

  running
}

fn station_of(stop: Int) -> Text {
  if stop is 2 | 3 { "S2" } else { "{stop}" }
}

fn Town.transfer_minutes(self, trip: Trip, from: Int, to: Int) -> Int? {
  between = @rules.filter(rule => rule.from == from and rule.to == to)
  for_trip = between.filter(rule => rule.from_trip is not none and rule.from_trip == trip.number)
  deciding = if for_trip.is_empty() {
    between.filter(rule => rule.from_trip is none)
  } else {
    for_trip
  }

  if deciding.any(rule => rule.minutes is none) { return none }
  if deciding.is_empty() and station_of(from) == station_of(to) { return usual_transfer }
  deciding.filter_map(rule => rule.minutes).max()
}

// The earliest arrival at each station, for fans who set off from the stadium at `start`.
fn Town.arrivals(self, tonight: [Trip], start: Int) -> Map<Text, Int> {
  var alighted = List<(Int, Int)>(), size_before = -1
  while alighted.size > size_before {
    size_before = alighted.size
    for t, trip in tonight {
      for board, halt in trip.halts {
        if not halt.picks_up or halt.departure > night_ends { continue }
        on_foot = halt.stop < 2 and start + walks[halt.stop] <= halt.departure
        by_change = alighted.any(((from, at)) => {
          end = tonight[from].halts[at]
          @transfer_minutes(tonight[from], end.stop, halt.stop) is some(minutes)
            and end.arrival + minutes <= halt.departure
        })

        if not on_foot and not by_change { continue }
        for at in board + 1..trip.halts.size {
          if trip.halts[at].drops_off { alighted.push_unique((t, at)) }
        }
      }
    }
  }

  var earliest = Map<Text, Int>()
  for (t, at) in alighted {
    halt = tonight[t].halts[at]
    if halt.stop < 2 { continue }
    edit time = earliest.get_or_insert(station_of(halt.stop), halt.arrival)
    time = min(time, halt.arrival)
  }

  earliest
}

// For each station, the last time to set off, and the earliest arrival for fans who do.
fn Town.last_journeys(self, whistle: Int) -> Map<Text, (Int, Int)> {
  var tonight = List<Trip>(), starts = List<Int>()
  for day in match_day - 1..=match_day + 1 {
    for trip in @trips_on(day) {
      moved = later(trip, (day - match_day) * 24 * 60)
      if not moved.halts.any(halt => whistle <= halt.departure <= night_ends) { continue }
      for halt in moved.halts {
        if halt.stop < 2 { starts.push(halt.departure - walks[halt.stop]) }
      }

      tonight.push(moved)
    }
  }

  var last = Map<Text, (Int, Int)>()
  for start in starts.filter(start => start >= whistle).sorted() {
    for station, arrival in @arrivals(tonight, start) { last[station] = (start * 60, arrival * 60) }
  }

  last
}

fn described(halts: [Halt]) -> Text { "{halts}" }

// What the program's feed runs on a day, in the model's terms.
fn written_trips(timetable: Timetable, day: Int) -> List<Text> {
  date = Date.of(2027, 3, day) else panic("that's a day of March")
  running = timetable.trips.values().filter(trip => timetable.runs_on(trip, date))
  running
    .map(trip => described(trip.calls.filter_map(call => Halt {
      stop: try timetable.stops[try call.stop].id.to_int(),
      arrival: (try call.times).arrival / 60,
      departure: (try call.times).departure / 60,
      picks_up: call.picks_up,
      drops_off: call.drops_off,
    })))
    .sorted()
}

test "the new feed and the last journeys match the model's" (seed: u64) {
  var rng = random.new(seed)
  town = random_town(edit rng)
  plan = read_plan(town.plan())
  before = read_timetable(town.feed())
  after = check_patch(
    town.feed(),
    before,
    patched_files(town.feed(), before, changes_for(plan, before)),
    plan,
  )
  for day in days {
    expect written_trips(after.timetable, day)
      == town.trips_on(day).map(trip => described(trip.halts)).sorted()
  }

  reach = Reach(after.feed, after.timetable, plan)
  for whistle in whistles {
    var found = Map<Text, (Int, Int)>()
    for id, stop in after.timetable.stop_ids {
      journey = reach.journey_to(stop, whistle * 60) else continue
      found[id] = (journey.leave_by, journey.arrival)
    }

    expect found == town.last_journeys(whistle)
  }
}
