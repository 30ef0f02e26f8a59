// Small random towns, each with a plan, and the files that describe them. Times are in minutes.
import random { Rng }

// A stop's id is its position here. `station` is empty for a plain stop, and `walk` is the time
// from the stadium.
pub data Stop { name: Text, station: Text = "", walk: Int? = none }

pub const stops: List<Stop> = [
  Stop { name: "Gate", walk: 2 },
  Stop { name: "Arena 1", station: "Arena", walk: 6 },
  Stop { name: "Arena 2", station: "Arena", walk: 4 },
  Stop { name: "Mill 1", station: "Mill" },
  Stop { name: "Mill 2", station: "Mill" },
  Stop { name: "Quay" },
  Stop { name: "Dock" },
  Stop { name: "Zoo" },
  Stop { name: "Bank" },
]

// A route's id is its name in lower case.
const routes: List<Text> = ["Red", "Green", "Blue"]

const whole_day = 24 * 60
pub const usual_transfer = 3
pub const whistles: List<(Text, Int)> = [("extra time", 23 * 60 + 20), ("full time", 23 * 60)]

// The feed leaves out a halt's times unless `is_timed`.
pub data Halt {
  stop: Int,
  arrival: Int,
  departure: Int,
  picks_up: Bool,
  drops_off: Bool,
  is_timed: Bool = true,
}

pub data Headway { start: Int, end: Int, interval: Int, is_exact: Bool }

pub data Trip {
  id: Text,
  route: Text,
  headsign: Text,
  block: Text,
  service: Int,
  halts: List<Halt>,
  headways: List<Headway> = [],
}

pub data Service { weekdays: List<Bool>, first_day: Int, last_day: Int, exceptions: Map<Int, Bool> }

// `place` is a stop or a station. An empty route or trip stands for any.
pub data Side { place: Text, route: Text, trip: Text }

// In the order of transfer_type's values.
pub type RuleKind = recommended | timed | minimum | forbidden | in_seat | not_in_seat

// A rule about staying in one's seat may leave its stops out of the feed.
pub data Rule { from: Side, to: Side, kind: RuleKind, minutes: Int?, omits_stops: Bool = false }

// These name a trip by its position in the town's list. `at` is a stop or a station.
pub data Delay { trip: Int, at: Text?, minutes: Int, make_up: Int? = none }
pub data Extra { like: Int, at: Text?, departures: List<Int> }

// Its halts count from its departure.
pub data Shuttle { name: Text, halts: List<Halt>, departures: List<Int> }

// `places` has each station's latitude and longitude. `never_between` names stops or stations.
pub data Walking {
  places: Map<Text, (F64, F64)>,
  pace: Int,
  change_metres: Int,
  last_metres: Int?,
  never_between: List<(Text, Text)>,
}

// Days are those of March or November 2027, which both begin on a Monday. The town's clocks go
// forward on 14 March, and back on 7 November.
pub data Town {
  month: Int,
  match_day: Int,
  night_ends: Int,
  services: List<Service> = [],
  trips: List<Trip> = [],
  rules: List<Rule> = [],
  delays: List<Delay> = [],
  extras: List<Extra> = [],
  shuttles: List<Shuttle> = [],
  walking: Walking? = none,
}

// The days that have exceptions, and that the tests look at.
pub fn Town.days(self) -> List<Int> {
  [-3, -2, -1, 0, 1, 2, 7].map(distance => @match_day + distance)
}

pub fn Town.date(self, day: Int) -> Text { "2027{@month.zero_pad(2)}{day.zero_pad(2)}" }

pub fn Town.match_date(self) -> Text { "2027-{@month.zero_pad(2)}-{@match_day.zero_pad(2)}" }

// When a service day's 00:00 is, counting from the month's.
pub fn Town.start_of(self, day: Int) -> Int {
  shift = if @month == 3 and day >= 14 { -60 } else if @month == 11 and day >= 7 { 60 } else { 0 }
  (day - 1) * whole_day + shift
}

pub fn Town.runs(self, trip: Trip, day: Int) -> Bool {
  service = @services[trip.service]
  is_usual = service.first_day <= day <= service.last_day and service.weekdays[(day - 1) % 7]
  service.exceptions.get(day) else is_usual
}

pub fn station_of(stop: Int) -> Text {
  if stops[stop].station.is_empty() { "{stop}" } else { stops[stop].station }
}

pub fn is_at(stop: Int, place: Str) -> Bool { place == "{stop}" or place == station_of(stop) }

// The position of the last halt at which the trip leaves `at`, or else of its first halt.
pub fn Trip.leaves(self, at: Text?) -> Int {
  place = at else return 0
  @halts[..@halts.size - 1].find_last_where(halt => is_at(halt.stop, place))
    else panic("it calls there")
}

pub fn random_town(seed: u64) -> Town {
  var rng = random.new(seed)
  (month, match_day) = [(3, 13), (3, 14), (3, 16), (3, 19), (11, 6), (11, 7)][rng.below(6)]
  night_ends = [23 * 60 + 55, 24 * 60 + 50, 26 * 60][rng.below(3)]
  var town = Town { month, match_day, night_ends }
  for _ in 0..3 { town.services.push(town.random_service(edit rng)) }
  for number in 0..16 { town.trips.push(random_trip(edit rng, number)) }
  for _ in 0..rng.below(25) { town.rules += town.random_rules(edit rng) }
  for _ in 0..rng.below(6) { town.rules += town.random_link_overnight(edit rng) }
  town.add_random_plan(edit rng)
  for _ in 0..rng.below(12) { town.rules += town.random_rule_about_copies(edit rng) }
  town
}

// Most of its held trips make up time, and some are held so briefly that they catch up.
pub fn random_town_making_up_time(seed: u64) -> Town {
  var rng = random.new(~seed), town = random_town(seed)
  for edit delay in town.delays {
    if rng.below(5) > 0 { delay.make_up = [1, 1, 2, 3, 30][rng.below(5)] }
    if rng.below(2) == 0 { delay.minutes = 1 + rng.below(6) }
  }

  for _ in 0..rng.below(12) { town.rules += town.random_rule_about_copies(edit rng) }
  town
}

// It has at most one delay, which may be on any night. Its own often ends within a minute of that.
pub fn random_town_with_any_delay(seed: u64) -> Town {
  var rng = random.new(~seed), town = Town { ..random_town(seed), delays: [] }
  numbers = List.filled_by(town.trips.size, number => number)
  trip =
    rng.choice(numbers.filter(number => town.has_one_late_run(town.trips[number]))) else return town
  delay = Delay { trip, at: random_at(edit rng, town.trips[trip]), minutes: 1 + rng.below(300) }
  town.delays.push(delay)
  close = town.departure_held(delay) + rng.below(3) - 1
  if whistles.all(((_, time)) => time <= close) and close < 28 * 60 { town.night_ends = close }
  town
}

// Many of its changes are slow unless the next vehicle waits, and few of those rows name a trip.
pub fn random_town_with_timed_transfers(seed: u64) -> Town {
  var rng = random.new(seed ^ 1), town = random_town_making_up_time(seed)
  for _ in 0..20 {
    sides = List.filled_by(2, _ => {
      held = if rng.below(2) == 0 { rng.choice(town.delays)?.trip } else { none }
      trip = town.trips[held else rng.below(town.trips.size)]
      halt = trip.halts[rng.below(trip.halts.size)]
      station = Side { place: station_of(halt.stop), route: "", trip: "" }
      (random_side(edit rng, trip, halt), station)
    })

    town.rules.push(Rule { from: sides[0].0, to: sides[1].0, kind: :timed, minutes: none })
    town.rules.push(Rule { from: sides[0].1, to: sides[1].1, kind: :minimum, minutes: 40 })
  }

  town
}

// Its last few trips pass the stadium and four other stops within a minute, and fans need no time
// to get from the end of that loop to its start. Some run again a minute later.
pub fn random_town_with_quick_loops(seed: u64) -> Town {
  var rng = random.new(~seed), town = random_town(seed)
  for _ in 0..3 {
    start = town.night_ends - rng.below(4)
    halts = List.filled_by(5, index => {
      stop = if index == 2 { 0 } else { rng.below(stops.size) }
      Halt { stop, arrival: start, departure: start, picks_up: true, drops_off: true }
    })

    var trip = Trip { ..random_trip(edit rng, town.trips.size), halts, headways: [] }
    if rng.below(3) == 0 {
      trip.headways.push(Headway { start, end: start + 2, interval: 1, is_exact: true })
    }

    from = random_side(edit rng, trip, trip.halts[3 + rng.below(2)])
    to = random_side(edit rng, trip, trip.halts[0])
    town.rules.push(Rule { from, to, kind: :minimum, minutes: 0 })
    town.trips.push(trip)
  }

  town
}

// Its stations are within a kilometre of each other. No vehicle serves the park.
pub fn random_town_with_walking(seed: u64) -> Town {
  var rng = random.new(~seed), places = Map<Text, (F64, F64)>()
  for station in List.filled_by(stops.size, stop => station_of(stop)) + ["Park"] {
    // They're on a coarse grid, so some walks are equally long, and a few have no length.
    places[station] = (40.7 + 0.001 * F64(rng.below(6)), -74.0 + 0.001 * F64(rng.below(6)))
  }

  var never_between = List<(Text, Text)>()
  for _ in 0..rng.below(6) {
    (first, second) = (rng.below(stops.size), rng.below(stops.size))
    if station_of(first) == station_of(second) { continue }
    never_between.push((random_place(edit rng, first), random_place(edit rng, second)))
  }

  // One step north is 111 m, and three east are 253 m.
  limits = [1, 110, 111, 252, 253, 400, 2000]
  walking = Walking {
    places,
    pace: [50, 111, 300, 2000][rng.below(4)],
    change_metres: limits[rng.below(limits.size)],
    last_metres: if rng.below(3) > 0 { limits[rng.below(limits.size)] } else { none },
    never_between,
  }

  var town = Town { ..random_town(seed), walking }
  for _ in 0..rng.below(12) { town.rules.push(random_rule_without_time(edit rng)) }
  town
}

// Few of the other rules fall back on the walk's time.
fn random_rule_without_time(edit rng: Rng) -> Rule {
  sides = List.filled_by(2, _ => {
    Side { place: random_place(edit rng, rng.below(stops.size)), route: "", trip: "" }
  })

  Rule { from: sides[0], to: sides[1], kind: :recommended, minutes: none }
}

fn Town.random_service(self, edit rng: Rng) -> Service {
  var service = Service {
    weekdays: List.filled_by(7, _ => rng.below(4) > 0),
    first_day: if rng.below(6) == 0 { @match_day + rng.below(2) } else { 1 },
    last_day: if rng.below(6) == 0 { @match_day + rng.below(2) } else { 30 },
    exceptions: Map(),
  }

  for day in @days() {
    if rng.below(4) == 0 { service.exceptions[day] = rng.below(2) == 0 }
  }

  service
}

fn random_trip(edit rng: Rng, number: Int) -> Trip {
  Trip {
    id: "T{number}",
    route: routes[rng.below(routes.size)],
    headsign: "Sign {number}",
    block: if rng.below(2) == 0 { "" } else { "B{rng.below(2)}" },
    service: rng.below(3),
    halts: random_halts(edit rng),
    headways: if rng.below(8) == 0 {
      List.filled_by(1 + rng.below(2), _ => random_headway(edit rng))
    } else {
      []
    },
  }
}

// Most trips start around midnight at the end of their day. Some start just after it begins, and a
// few a day or two after it ends.
fn random_start(edit rng: Rng) -> Int {
  evening = 22 * 60 + 50 + rng.below(90)
  match rng.below(30) {
    0..=5 => rng.below(110)
    6 => evening + whole_day
    7 => evening + 2 * whole_day
    else => evening
  }
}

// Some repeat once a day. They end within a minute of a whole number of intervals.
fn random_headway(edit rng: Rng) -> Headway {
  start = random_start(edit rng)
  interval = if rng.below(3) == 0 { whole_day } else { 5 + rng.below(20) }
  end = start + interval * (1 + rng.below(3)) + rng.below(3) - 1
  Headway { start, end, interval, is_exact: interval == whole_day or rng.below(2) == 0 }
}

// A trip may come back to a stop.
fn random_halts(edit rng: Rng) -> List<Halt> {
  var halts = List<Halt>(), now = random_start(edit rng)
  count = 2 + rng.below(4)
  for index in 0..count {
    departure = now + rng.below(2)
    halts.push(Halt {
      stop: rng.below(stops.size),
      arrival: now,
      departure,
      picks_up: rng.below(9) > 0,
      drops_off: rng.below(9) > 0,
      is_timed: index == 0 or index == count - 1 or rng.below(5) > 0,
    })

    now = departure + rng.below(9)
  }

  halts
}

// A few rules about one change. It's mostly one that's quick, so that they decide it.
fn Town.random_rules(self, edit rng: Rng) -> List<Rule> {
  from = @trips[rng.below(@trips.size)]
  exit = from.halts[1 + rng.below(from.halts.size - 1)]
  var doors = List<(Int, Halt)>()
  for number, trip in @trips { doors += trip.halts.map(halt => (number, halt)) }

  quick = doors.filter(((_, halt)) => 0 <= halt.departure - exit.arrival <= 8)
  close = quick.filter(((_, halt)) => station_of(halt.stop) == station_of(exit.stop))
  choices = [doors, quick, close][rng.below(3)]
  (number, door) = choices[rng.below(choices.size)]
  to = @trips[number]
  List.filled_by(1 + rng.below(3), _ => {
    kind = RuleKind.all[rng.below(RuleKind.all.size)]
    minutes: Int? = if rng.below(3) > 0 { rng.below(8) } else { none }
    if kind is :in_seat | :not_in_seat {
      return Rule {
        from: Side { place: "{from.halts[from.halts.size - 1].stop}", route: "", trip: from.id },
        to: Side { place: "{to.halts[0].stop}", route: "", trip: to.id },
        kind,
        minutes,
        omits_stops: rng.below(2) == 0,
      }
    }

    Rule {
      from: random_side(edit rng, from, exit),
      to: random_side(edit rng, to, door),
      kind,
      minutes,
    }
  })
}

// A vehicle that goes on as a trip of the next service day, soon after it has arrived.
fn Town.random_link_overnight(self, edit rng: Rng) -> List<Rule> {
  from = @trips[rng.below(@trips.size)]
  exit = from.halts[from.halts.size - 1]
  next_day = @start_of(@match_day + 1) - @start_of(@match_day)
  soon = @trips.filter(trip => 0 <= next_day + trip.halts[0].departure - exit.arrival <= 30)
  to = rng.choice(soon) else return []
  [
    Rule {
      from: Side { place: "{exit.stop}", route: "", trip: from.id },
      to: Side { place: "{to.halts[0].stop}", route: "", trip: to.id },
      kind: if rng.below(2) == 0 { :in_seat } else { :not_in_seat },
      minutes: none,
    },
  ]
}

// Few of the other rules name a trip that the plan copies, and fewer still name two.
fn Town.random_rule_about_copies(self, edit rng: Rng) -> List<Rule> {
  copied = @delays.map(delay => delay.trip) + @extras.map(extra => extra.like)
  if copied.is_empty() { return [] }
  sides = List.filled_by(2, _ => {
    trip = @trips[copied[rng.below(copied.size)]]
    side = random_side(edit rng, trip, trip.halts[rng.below(trip.halts.size)])
    if rng.below(4) > 0 { Side { ..side, trip: trip.id } } else { side }
  })

  minutes: Int? = if rng.below(2) == 0 { rng.below(8) } else { none }
  kinds: List<RuleKind> = [:timed, :timed, :timed, :recommended, :minimum, :forbidden]
  [Rule { from: sides[0], to: sides[1], kind: kinds[rng.below(kinds.size)], minutes }]
}

fn random_side(edit rng: Rng, trip: Trip, halt: Halt) -> Side {
  Side {
    place: random_place(edit rng, halt.stop),
    route: if rng.below(3) == 0 { trip.route } else { "" },
    trip: if rng.below(3) == 0 { trip.id } else { "" },
  }
}

// A stop, or its station.
fn random_place(edit rng: Rng, stop: Int) -> Text {
  if rng.below(2) == 0 { "{stop}" } else { station_of(stop) }
}

fn random_at(edit rng: Rng, trip: Trip) -> Text? {
  place = random_place(edit rng, trip.halts[rng.below(trip.halts.size - 1)].stop)
  if trip.halts[trip.leaves(place)].is_timed and rng.below(3) > 0 { place } else { none }
}

// They're in no order, and two may be the same.
fn random_departures(edit rng: Rng) -> List<Int> {
  List.filled_by(1 + rng.below(2), _ => 23 * 60 + 5 * rng.below(18))
}

fn Town.has_one_late_run(self, trip: Trip) -> Bool {
  @runs(trip, @match_day) and trip.halts[0].departure > 12 * 60 and trip.headways.is_empty()
}

// When the trip is timetabled to leave the stop where it's held.
pub fn Town.departure_held(self, delay: Delay) -> Int {
  trip = @trips[delay.trip]
  trip.halts[trip.leaves(delay.at)].departure
}

fn Town.add_random_plan(edit self, edit rng: Rng) {
  for number, trip in copy @trips {
    if @has_one_late_run(trip) and rng.below(4) == 0 {
      delay = Delay {
        trip: number,
        at: random_at(edit rng, trip),
        minutes: if rng.below(2) == 0 { 10 } else { 1 + rng.below(30) },  // Some are equal.
      }

      if @departure_held(delay) <= @night_ends { @delays.push(delay) }
    }

    if rng.below(12) == 0 {
      @extras.push(Extra {
        like: number,
        at: random_at(edit rng, trip),
        departures: random_departures(edit rng),
      })
    }
  }

  rng.shuffle(edit @delays)
  for number in 0..rng.below(3) { @shuttles.push(random_shuttle(edit rng, number)) }
}

fn random_shuttle(edit rng: Rng, number: Int) -> Shuttle {
  var halts = List<Halt>(), now = 0
  for _ in 0..2 + rng.below(2) {
    stop = rng.below(stops.size)
    halts.push(Halt { stop, arrival: now, departure: now, picks_up: true, drops_off: true })
    now += rng.below(9)
  }

  Shuttle { name: "Shuttle {number}", halts, departures: random_departures(edit rng) }
}

pub fn clock(minutes: Int) -> Text { "{(minutes / 60).zero_pad(2)}:{(minutes % 60).zero_pad(2)}" }

fn flag(is_set: Bool) -> Str {
  if is_set { "1" } else { "0" }
}

// The cell for pickup_type or drop_off_type.
fn service_type(is_served: Bool) -> Str {
  if is_served { "" } else { "1" }
}

// The cells of stop_times.txt from stop_id on.
pub fn Halt.cells(self) -> Text {
  times = if @is_timed { "{clock(@arrival)}:00,{clock(@departure)}:00" } else { "," }
  "{@stop},{times},{service_type(@picks_up)},{service_type(@drops_off)}"
}

// The cells of frequencies.txt from start_time on.
pub fn Headway.cells(self) -> Text {
  "{clock(@start)}:00,{clock(@end)}:00,{@interval * 60},{flag(@is_exact)}"
}

// A line of transfers.txt.
pub fn Rule.cells(self) -> Text {
  sides = [@from, @to].map(side => {
    "{if @omits_stops { "" } else { side.place }},{side.route.lower_ascii()},{side.trip}"
  })

  "{sides.join(",")},{Int(@kind)},{@minutes.map(minutes => "{minutes * 60}") else ""}"
}

// Only stations have coordinates, and only in a town with walking.
fn Town.stops_file(self) -> Text {
  var rows: List<Text> = ["Arena,Arena,1,"]
  for id, stop in stops { rows.push("{id},{stop.name},0,{stop.station}") }
  rows += ["Mill,Mill,1,", "Park,Park,1,", "Door,Door,2,Mill"]

  header = "stop_id,stop_name,location_type,parent_station"
  walking = @walking else return "{header}\n{rows.join("\n")}\n"
  var text = "{header},stop_lat,stop_lon\n"
  for row in rows {
    place = walking.places.get(row.cut(',').0).map(((north, east)) => "{north},{east}")
    text.add("{row},{place else ","}\n")
  }

  text
}

// Each of the feed's files by its name.
pub fn Town.feed(self) -> Map<Text, List<u8>> {
  var calendar =
    "service_id,monday,tuesday,wednesday,thursday,friday,saturday,sunday,start_date,end_date\n"
  var dates = "service_id,date,exception_type\n"
  for id, service in @services {
    weekdays = service.weekdays.map(runs => flag(runs)).join(",")
    calendar.add("{id},{weekdays},{@date(service.first_day)},{@date(service.last_day)}\n")
    for day, runs in service.exceptions {
      dates.add("{id},{@date(day)},{if runs { 1 } else { 2 }}\n")
    }
  }

  var trips = "trip_id,service_id,route_id,trip_headsign,block_id\n"
  var calls =
    "trip_id,stop_sequence,stop_id,arrival_time,departure_time,pickup_type,drop_off_type\n"
  var frequencies = "trip_id,start_time,end_time,headway_secs,exact_times\n"
  for trip in @trips {
    trips.add("{trip.id},{trip.service},{trip.route.lower_ascii()},{trip.headsign},{trip.block}\n")
    for index, halt in reverse trip.halts { calls.add("{trip.id},{index * 5},{halt.cells()}\n") }
    for headway in trip.headways { frequencies.add("{trip.id},{headway.cells()}\n") }
  }

  var transfers = "from_stop_id,from_route_id,from_trip_id,to_stop_id,to_route_id,to_trip_id,"
    + "transfer_type,min_transfer_time\n"
  for rule in @rules { transfers.add("{rule.cells()}\n") }

  files: List<(Text, Text)> = [
    ("agency.txt", "agency_timezone\nAmerica/New_York\n"),
    ("routes.txt", "route_id,route_long_name,route_type\nred,Red,3\ngreen,Green,3\nblue,Blue,3\n"),
    ("stops.txt", @stops_file()),
    ("calendar.txt", calendar),
    ("calendar_dates.txt", dates),
    ("trips.txt", trips),
    ("stop_times.txt", calls),
    ("frequencies.txt", frequencies),
    ("transfers.txt", transfers),
  ]
  Map.of(files, ((name, text)) => (name, copy text.bytes))
}

fn at_field(at: Text?) -> Text { at.map(place => ",'at':'{place}'") else "" }

fn departures_field(times: [Int]) -> Text {
  "'departures':[{times.map(time => "'{clock(time)}'").join(",")}]"
}

fn Walking.field(self) -> Text {
  last = @last_metres.map(metres => ",'last_metres':{metres}") else ""
  pairs = @never_between.map(((first, second)) => "['{first}','{second}']")
  ",'walking':\{'metres_per_minute':{@pace},'change_metres':{@change_metres}{last},"
    + "'never_between':[{pairs.join(",")}]}"
}

pub fn Town.plan(self) -> Text {
  delays = @delays.map(delay => {
    make_up = delay.make_up.map(minutes => ",'make_up_minutes':{minutes}") else ""
    "\{'trip':'{@trips[delay.trip].id}','minutes':{delay.minutes}{at_field(delay.at)}{make_up}}"
  })

  extras = @extras.map(extra => {
    "\{'like':'{@trips[extra.like].id}',{departures_field(extra.departures)}{at_field(extra.at)}}"
  })

  shuttles = @shuttles.map(shuttle => {
    calls = shuttle.halts.map(halt => "\{'stop':'{halt.stop}','minutes':{halt.departure}}")
    "\{'name':'{shuttle.name}','stops':[{calls.join(",")}],{departures_field(shuttle.departures)}}"
  })

  text = "\{'date':'{@match_date()}','night_ends':'{clock(@night_ends)}',"
    + "'whistles':\{{whistles.map(((name, time)) => "'{name}':'{clock(time)}'").join(",")}},"
    + "'stadium_walk_minutes':\{'0':2,'2':4,'Arena':6},'transfer_minutes':{usual_transfer},"
    + "'delays':[{delays.join(",")}],'extra_trips':[{extras.join(",")}],"
    + "'shuttles':[{shuttles.join(",")}]{@walking.map(walking => walking.field()) else ""}}"
  text.replace("'", "\"")
}
