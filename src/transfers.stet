// How long it takes to change from one vehicle to another, by transfers.txt and the plan.
import ./footpaths { Footpaths, Walk }
import ./timed_transfer { Timing, stays_timed }
import ./timetable { StopId }
import ./transfer_terms { Need }

// One of the two vehicles in a change, and where it's standing.
pub data Vehicle { stop: StopId, station: StopId, route: Str, trip: Str, timing: read Timing }

// One side of a rule. `place` is a stop or a station, and an empty route or trip stands for any.
pub data Side { place: StopId, is_platform: Bool, route: Text, trip: Text }

// `need` is what it says of the published timetable.
pub data Rule { from: Side, to: Side, need: Need }

// `rules` is keyed by the stations that a rule leads from and to. `footpaths` is none if the plan
// has no walking.
pub data Transfers {
  usual_seconds: Size,
  rules: Map<(StopId, StopId), List<Rule>> = Map(),
  footpaths: Footpaths? = none,
}

// Returns none if fans can't make this change, however long they have.
pub fn Transfers.required_seconds(self, from: Vehicle, to: Vehicle) -> Size? {
  spec rules = @rules_between(from.station, to.station)

  // Without a rule, fans change within a station in the usual time, or take a walk as well.
  claim if not rules.any(rule => rule.applies(from, to)) {
    if from.station == to.station {
      result == @usual_seconds
    } else if @allowed_walk(from.station, to.station) is some(walk) {
      result is some(seconds) and seconds == walk.seconds + @usual_seconds
    } else {
      result is none
    }
  }

  // Otherwise the highest-ranking rule gives the answer.
  claim if rules.any(rule => rule.applies(from, to)) {
    any chosen in rules {
      is_highest(chosen, rules, from, to, only_stated: false) and match chosen.need_for(from, to) {
        :next_waits | :same_vehicle => result == 0
        :unstated => result == @stated_or_usual_seconds(from, to)
        :stated(seconds) => result == seconds
        :impossible => result is none
      }
    }
  }

  // Fans never get less than a time that the feed gives, unless a more specific rule says so.
  claim every rule in rules {
    if rule.applies(from, to) and rule.need is :stated(minimum) and result is some(seconds) {
      seconds >= minimum or any other in rules {
        other.applies(from, to)
          and other.specificity() > rule.specificity()
          and (other.need_for(from, to) is :next_waits | :same_vehicle
            or other.need == :stated(seconds))
      }
    }
  }

  // Nor do they get round a ban, on foot or otherwise, unless a more specific rule lets them.
  claim every rule in rules {
    if rule.applies(from, to) and rule.need is :impossible and result is not none {
      any other in rules {
        other.applies(from, to) and other.specificity() > rule.specificity()
      }
    }
  }

  // A rule lets them skip the time that a change takes only if they stay on board, or if it's a
  // timed transfer that the plan hasn't undone.
  claim if rules.any(rule => rule.applies(from, to)) and result is some(seconds) {
    seconds == @stated_or_usual_seconds(from, to) or any rule in rules {
      rule.applies(from, to) and match rule.need {
        :same_vehicle => true
        :next_waits => stays_timed(from.timing, rule.from.place, to.timing, rule.to.place)
        :unstated | :stated(_) | :impossible => false
      }
    }
  }

  claim if result is some(seconds) {
    @least_seconds(from.station, to.station) is some(least) and least <= seconds
  }

  rule = highest(@rules_between(from.station, to.station), from, to, only_stated: false) else {
    if from.station == to.station { return @usual_seconds }
    return (try @allowed_walk(from.station, to.station)).seconds + @usual_seconds
  }

  match rule.need_for(from, to) {
    :next_waits | :same_vehicle => 0
    :unstated => @stated_or_usual_seconds(from, to)
    :stated(seconds) => seconds
    :impossible => none
  }
}

// No change between these stations is quicker than this, and none can be made if it's none.
pub fn Transfers.least_seconds(self, from: StopId, to: StopId) -> Size? {
  if from == to or @rules.has((from, to)) { return 0 }
  (try @allowed_walk(from, to)).seconds + @usual_seconds
}

// The walk in a change that's made on foot, which is one that no rule decides.
pub fn Transfers.walk_in(self, from: Vehicle, to: Vehicle) -> Walk? {
  spec has_rule = @rules_between(from.station, to.station).any(rule => rule.applies(from, to))

  // A walk that's shown is one that the plan allows and no rule overrides, and it gets its time.
  claim if result is some(walk) {
    not has_rule
      and @footpaths is some(footpaths)
      and footpaths.change_walk(from.station, to.station) == walk
  }

  claim if @required_seconds(from, to) returns required {
    if result is some(walk) {
      required is some(seconds) and seconds == walk.seconds + @usual_seconds
    }
  }

  // Fans are never sent to another station without a rule or a walk.
  claim if result is none and @required_seconds(from, to) is not none {
    has_rule or from.station == to.station
  }

  if @rules_between(from.station, to.station).any(rule => rule.applies(from, to)) { return none }
  @allowed_walk(from.station, to.station)
}

fn Transfers.allowed_walk(self, from: StopId, to: StopId) -> Walk? {
  (try @footpaths).change_walk(from, to)
}

// Recommending a change doesn't make the walk any shorter, so a less specific rule's time holds.
fn Transfers.stated_or_usual_seconds(self, from: Vehicle, to: Vehicle) -> Size {
  spec rules = @rules_between(from.station, to.station)
  claim if rules.any(rule => rule.competes(from, to, only_stated: true)) {
    any chosen in rules {
      is_highest(chosen, rules, from, to, only_stated: true) and chosen.need == :stated(result)
    }
  } else if from.station != to.station and @footpaths is some(footpaths) {
    result == footpaths.seconds_between(from.station, to.station) + @usual_seconds
  } else {
    result == @usual_seconds
  }

  rule = highest(@rules_between(from.station, to.station), from, to, only_stated: true)
  if rule?.need is some(:stated(seconds)) { return seconds }
  if from.station == to.station { return @usual_seconds }
  footpaths = @footpaths else return @usual_seconds
  footpaths.seconds_between(from.station, to.station) + @usual_seconds
}

fn highest(rules: [Rule], from: Vehicle, to: Vehicle, only_stated: Bool) -> read Rule? {
  claim if result is some(chosen) {
    rules.has(chosen) and is_highest(chosen, rules, from, to, only_stated)
  } else {
    not rules.any(rule => rule.competes(from, to, only_stated))
  }

  var best: (read Rule)? = none
  for rule in rules {
    if not rule.competes(from, to, only_stated) { continue }
    if best is some(so_far) and not rule.outranks(so_far, from, to) { continue }
    best = rule
  }

  best
}

spec fn is_highest(
  chosen: Rule,
  rules: [Rule],
  from: Vehicle,
  to: Vehicle,
  only_stated: Bool,
) -> Bool {
  chosen.competes(from, to, only_stated) and every other in rules {
    if other.competes(from, to, only_stated) { not other.outranks(chosen, from, to) }
  }
}

fn Rule.competes(self, from: Vehicle, to: Vehicle, only_stated: Bool) -> Bool {
  @applies(from, to) and (not only_stated or @need is :stated(_))
}

fn Transfers.rules_between(self, from: StopId, to: StopId) -> [Rule] {
  @rules.get((from, to)) else []
}

fn Rule.applies(self, from: Vehicle, to: Vehicle) -> Bool {
  @from.matches(from) and @to.matches(to)
}

fn Side.matches(self, vehicle: Vehicle) -> Bool {
  (@place == vehicle.stop or @place == vehicle.station)
    and (@route.is_empty() or @route == vehicle.route)
    and (@trip.is_empty() or @trip == vehicle.trip)
}

// A timed transfer that can't be counted on is read as a recommended one.
fn Rule.need_for(self, from: Vehicle, to: Vehicle) -> Need {
  if @need is :next_waits and not stays_timed(from.timing, @from.place, to.timing, @to.place) {
    return :unstated
  }

  @need
}

// The more specific rule wins. GTFS doesn't settle a tie, so then it's the stricter one.
fn Rule.outranks(self, other: Rule, from: Vehicle, to: Vehicle) -> Bool {
  if @specificity() != other.specificity() { return @specificity() > other.specificity() }
  strictness(@need_for(from, to)) > strictness(other.need_for(from, to))
}

fn strictness(need: Need) -> Int {
  match need {
    :next_waits | :same_vehicle => -2
    :unstated => -1
    :stated(seconds) => seconds
    :impossible => Int.max_value()
  }
}

fn Rule.specificity(self) -> Int { @from.specificity() + @to.specificity() }

// The weights give GTFS's order: a trip outweighs two routes, and a route outweighs two platforms.
fn Side.specificity(self) -> Int {
  vehicles = if not @trip.is_empty() { 9 } else if not @route.is_empty() { 3 } else { 0 }
  vehicles + if @is_platform { 1 } else { 0 }
}
