// Small random towns, each with a plan, and the files that describe them. Times are in minutes.
import random { Rng }

// A stop's id is its position here. `station` is empty for a plain stop, and `walk` is the time
// from the stadium.
pub data Stop { name: Text, station: Text = "", walk: Int? = none }

pub const stops: List<Stop> = [
  Stop { name: "Gate", walk: 2 },
  Stop { name: "Arena 1", station: "Arena", walk: 6 },
  Stop { name: "Arena 2", station: "Arena", walk: 4 },
  Stop { name: "Mill 1", station: "Mill" },
  Stop { name: "Mill 2", station: "Mill" },
  Stop { name: "Quay" },
  Stop { name: "Dock" },
  Stop { name: "Zoo" },
  Stop { name: "Bank" },
]

pub const usual_transfer = 3
pub const whistles: List<(Text, Int)> = [("extra time", 23 * 60 + 20), ("full time", 23 * 60)]

pub data Halt { stop: Int, arrival: Int, departure: Int, picks_up: Bool, drops_off: Bool }
pub data Trip { id: Text, route: Text, headsign: Text, service: Int, halts: List<Halt> }
pub data Service { weekdays: List<Bool>, exceptions: Map<Int, Bool> }

// It's for changes from any trip if `from_trip` is empty. `minutes` is none if it forbids them.
pub data Rule { from: Int, to: Int, from_trip: Text, minutes: Int? }

// These name a trip by its position in the town's list.
pub data Delay { trip: Int, at: Int, minutes: Int }
pub data Extra { like: Int, departure: Int }

// Days are those of March 2027, which begins on a Monday.
pub data Town {
  match_day: Int = 16,
  night_ends: Int = 24 * 60 + 50,
  services: List<Service> = [],
  trips: List<Trip> = [],
  rules: List<Rule> = [],
  delays: List<Delay> = [],
  extras: List<Extra> = [],
}

// The days that have exceptions, and that the tests look at.
pub fn Town.days(self) -> List<Int> { [-2, -1, 0, 1, 2, 7].map(distance => @match_day + distance) }

pub fn Town.date(self, day: Int) -> Text { "202703{day.zero_pad(2)}" }

pub fn Town.runs(self, trip: Trip, day: Int) -> Bool {
  service = @services[trip.service]
  service.exceptions.get(day) else service.weekdays[(day - 1) % 7]
}

pub fn station_of(stop: Int) -> Text {
  if stops[stop].station.is_empty() { "{stop}" } else { stops[stop].station }
}

pub fn random_town(seed: u64) -> Town {
  var rng = random.new(seed), town = Town {}
  for _ in 0..3 { town.services.push(town.random_service(edit rng)) }
  for number in 0..16 { town.trips.push(random_trip(edit rng, number)) }
  for _ in 0..rng.below(25) { town.rules.push(town.random_rule(edit rng)) }
  town.add_random_plan(edit rng)
  town
}

fn Town.random_service(self, edit rng: Rng) -> Service {
  var service = Service { weekdays: List.filled_by(7, _ => rng.below(4) > 0), exceptions: Map() }
  for day in @days() {
    if rng.below(4) == 0 { service.exceptions[day] = rng.below(2) == 0 }
  }

  service
}

fn random_trip(edit rng: Rng, number: Int) -> Trip {
  Trip {
    id: "T{number}",
    route: "R{rng.below(3)}",
    headsign: "Sign {number}",
    service: rng.below(3),
    halts: random_halts(edit rng),
  }
}

// Most trips start around midnight at the end of their day, and some just after it begins.
fn random_halts(edit rng: Rng) -> List<Halt> {
  var order = List.filled_by(stops.size, stop => stop), halts = List<Halt>()
  rng.shuffle(edit order)
  var now = if rng.below(5) == 0 { rng.below(50) } else { 22 * 60 + 50 + rng.below(90) }
  for stop in order[..2 + rng.below(3)] {
    departure = now + rng.below(2)
    halts.push(Halt {
      stop,
      arrival: now,
      departure,
      picks_up: rng.below(9) > 0,
      drops_off: rng.below(9) > 0,
    })

    now = departure + rng.below(9)
  }

  halts
}

fn Town.random_rule(self, edit rng: Rng) -> Rule {
  trip = @trips[rng.below(@trips.size)]
  from = trip.halts[1 + rng.below(trip.halts.size - 1)].stop
  Rule {
    from,
    to: if rng.below(2) == 0 { from } else { rng.below(stops.size) },
    from_trip: if rng.below(2) == 0 { trip.id } else { "" },
    minutes: if rng.below(4) > 0 { rng.below(8) } else { none },
  }
}

fn Town.add_random_plan(edit self, edit rng: Rng) {
  for number in 0..@trips.size {
    trip = copy @trips[number]
    is_in_evening = trip.halts[0].departure > 12 * 60
    if @runs(trip, @match_day) and is_in_evening and rng.below(4) == 0 {
      at = trip.halts[rng.below(trip.halts.size - 1)].stop
      @delays.push(Delay { trip: number, at, minutes: 1 + rng.below(30) })
    }

    if rng.below(8) == 0 {
      @extras.push(Extra { like: number, departure: 23 * 60 + rng.below(90) })
    }
  }
}

pub fn clock(minutes: Int) -> Text { "{(minutes / 60).zero_pad(2)}:{(minutes % 60).zero_pad(2)}" }

fn flag(is_set: Bool) -> Str {
  if is_set { "1" } else { "0" }
}

// The cells of stop_times.txt from stop_id on.
pub fn Halt.cells(self) -> Text {
  "{@stop},{clock(@arrival)}:00,{clock(@departure)}:00,{flag(not @picks_up)},{flag(not @drops_off)}"
}

// A line of transfers.txt.
pub fn Rule.cells(self) -> Text {
  need = @minutes.map(minutes => "2,{minutes * 60}") else "3,"
  "{@from},{@to},{@from_trip},{need}"
}

// Each of the feed's files by its name.
pub fn Town.feed(self) -> Map<Text, Text> {
  var places = "stop_id,stop_name,location_type,parent_station\nArena,Arena,1,\n"
  for id, stop in stops { places.add("{id},{stop.name},0,{stop.station}\n") }

  var calendar =
    "service_id,monday,tuesday,wednesday,thursday,friday,saturday,sunday,start_date,end_date\n"
  var dates = "service_id,date,exception_type\n"
  for id, service in @services {
    calendar.add(
      "{id},{service.weekdays.map(runs => flag(runs)).join(",")},{@date(1)},{@date(30)}\n"
    )
    for day, runs in service.exceptions {
      dates.add("{id},{@date(day)},{if runs { 1 } else { 2 }}\n")
    }
  }

  var trips = "trip_id,service_id,route_id,trip_headsign\n"
  var calls =
    "trip_id,stop_sequence,stop_id,arrival_time,departure_time,pickup_type,drop_off_type\n"
  for trip in @trips {
    trips.add("{trip.id},{trip.service},{trip.route},{trip.headsign}\n")
    for index, halt in reverse trip.halts { calls.add("{trip.id},{index * 5},{halt.cells()}\n") }
  }

  var transfers = "from_stop_id,to_stop_id,from_trip_id,transfer_type,min_transfer_time\n"
  for rule in @rules { transfers.add("{rule.cells()}\n") }

  Map.of_pairs([
    ("agency.txt", "agency_timezone\nUTC\n"),
    ("routes.txt", "route_id\nR0\nR1\nR2\n"),
    ("stops.txt", places + "Mill,Mill,1,\n"),
    ("calendar.txt", calendar),
    ("calendar_dates.txt", dates),
    ("trips.txt", trips),
    ("stop_times.txt", calls),
    ("transfers.txt", transfers),
  ])
}

pub fn Town.plan(self) -> Text {
  delays = @delays.map(delay => {
    "\{'trip':'{@trips[delay.trip].id}','at':'{delay.at}','minutes':{delay.minutes}}"
  })

  extras = @extras.map(extra => {
    "\{'like':'{@trips[extra.like].id}','departures':['{clock(extra.departure)}']}"
  })

  text = "\{'date':'2027-03-{@match_day}','night_ends':'{clock(@night_ends)}',"
    + "'whistles':\{{whistles.map(((name, time)) => "'{name}':'{clock(time)}'").join(",")}},"
    + "'stadium_walk_minutes':\{'0':2,'2':4,'Arena':6},'transfer_minutes':{usual_transfer},"
    + "'delays':[{delays.join(",")}],'extra_trips':[{extras.join(",")}]}"
  text.replace("'", "\"")
}
