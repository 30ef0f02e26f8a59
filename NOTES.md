# Notes

## Rules that must always hold
1. Service on every other date stays exactly the same.
2. On match night, the new feed runs what the plan says: each delayed trip once, at its new times,
   each extra trip, and all the rest as before.
3. No trip leaves a stop earlier than it used to, and no stretch gains more than `make_up_minutes`, or
   more than half of its timetabled time.
4. Times after midnight stay with the day on which their service began.
5. A stop is listed only if fans can get there. A connection counts only when the required transfer
   time fits, and never puts them back on the vehicle that they've just left, at an earlier call.
6. No stop that fans can reach, with the walks that the plan allows, is left out, and no later
   departure gets there than the one that's listed.
7. No journey or added row relies on a wait at a change that a delay has made tighter.
8. An extra trip is bound by every ban and stated time that names its original, other than in a link.
9. Every walk that's shown is within its limit, isn't forbidden and gets its full time. No change on
   foot gets round a ban or a stated time.
10. Every reference in the new feed resolves.
11. The original feed is never changed, and the new one is written whole or not at all.

## Other rules
These are the ones that SPEC.md and README.md don't give.

The report:
- A station is listed once for all its platforms, and only if a vehicle lets fans off there or a last
  walk ends there. The stadium's own stations aren't listed, nor are entrances and the like.
- The last departure is the one that lets fans leave their seats latest. Of those, the first to arrive
  is shown, and then one that ends on a vehicle. A platform's walk from the stadium overrides its
  station's.
- Times count elapsed hours, so after a change of the clocks they're an hour off the wall clock. The
  time zone is the first agency's.
- Fans board and alight unless pickup_type or drop_off_type is 1. An on-demand call, which has a
  booking window or an area, isn't counted.
- At a stop without times, a vehicle is taken to leave as early, and arrive as late, as the timed
  stops around it allow.
- Unless exact_times is 1, a vehicle counts only if it's the first of its frequencies.txt row, or
  starts at least a whole headway before end_time. It's taken to arrive a whole headway late.
- If the original feed has no service on the date, there's a warning, and the command goes on.

Changes:
- Fans change within a stop or a station, where transfers.txt joins two stops, or by one walk if the
  plan has `walking`. pathways.txt isn't used.
- Another run of the same trip is another vehicle, so fans may change to any of its calls.
- The stricter of two equally specific rules wins. A rule's time overrides the plan's, even if it's
  shorter. A timed or in-seat transfer needs no time unless it gives one. Any other rule without a
  time takes it from the most specific one that gives a time, or else from the plan.
- A type 5 row isn't a rule, so its min_transfer_time binds no change.
- A timed transfer that counts as a recommended one keeps its rank.
- Whether a change is tighter is judged at the row's stop or station. For a trip that calls there
  twice, the worse case counts, even if that call is closed to fans.

Walking:
- A distance is the great circle on a sphere of radius 6,371,000 m, to the nearest metre.
- The walk in a change that a rule decides isn't printed.
- A last walk takes the walk's time alone. It may start from a station of the stadium's, if fans have
  ridden there.
- In `never_between`, an entrance, node or boarding area stands for its station too, and is refused if
  it has none. A pair with an unknown stop, or within one station, is refused.
- Coordinates are read only with `walking`. A station whose coordinates are missing, not numbers or
  off the globe is then refused, even if no vehicle serves it.

The patch:
- A trip can be delayed once, and only if it leaves the stop where it's held from 06:00 to the night's
  end, and isn't repeated by frequencies.txt. It may be held past that end. An extra trip can copy a
  trip of any day. Neither can be on demand.
- If a trip leaves `at` more than once, the last time is meant. It has to have a time there.
- A `make_up_minutes` of null is refused.
- If a delayed trip would be late for its vehicle's next trip, it loses its block and its link to that
  trip, and the report says so. A link to a trip that leaves before the first arrives is to the next
  service day's.
- A timed row's copy that becomes type 0 keeps its other cells, but a min_transfer_time of 0 becomes
  empty. If it names no arriving trip, the held trips that it covers may include its own onward trip.
  The report reads that copy, so the change is then untimed from every trip.
- An extra trip has no block or trip_short_name. Both kinds of copy keep their translations and
  attributions.
- A shuttle's route gets no fare rules or shape.
- New ids end with the date, and then a number if that id is taken.
- Files that aren't part of GTFS are copied unchanged and aren't checked. Subfolders aren't copied.

A feed is refused for any of these faults, even far from the stadium:
- A reference is broken, or a cell that the report depends on is empty or would be misread.
- Its CSV is malformed or isn't UTF-8, or a stop, route, trip or calendar id is repeated.
- A trip goes back in time or has no time at its first or last stop, or a headway doesn't end after it
  starts.
- A scheduled call isn't at a stop or platform, or a platform's parent isn't a station.
- A transfer rule has no transfer_type column, names a place other than a stop or station, or names a
  trip that isn't on its route. A rule needs both stops, unless it links two trips, or just recommends
  a change between two.
