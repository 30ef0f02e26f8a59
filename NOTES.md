# Notes

## Rules that must always hold
1. Service on every other date stays exactly the same.
2. On match night, the new feed runs what the plan says: each delayed trip once, at its new times,
   each extra trip, and all the rest as before. No trip leaves a stop earlier than it used to.
3. Times after midnight stay with the day on which their service began.
4. A stop is listed only if fans can get there, and a connection counts only when the required
   transfer time fits.
5. No stop that fans can reach, with the walks that the plan allows, is left out, and no later
   departure gets there than the one that's listed.
6. Every reference in the new feed resolves.
7. The original feed is never changed, and the new one is written whole or not at all.
8. No journey or added row relies on a wait at a change that a delay has made tighter.
9. An extra trip is bound by every ban and stated time that names its original, other than in a link.
10. Every walk that's shown is within its limit, isn't forbidden and gets its full time.
11. No change on foot gets round a ban or a stated time.
12. The new feed is the same with or without `walking`.
13. No stretch gains more than `make_up_minutes`, or more than half of its timetabled time.
14. Without `make_up_minutes`, a held trip is late by the whole delay to the end of its line.
15. No change puts fans back on the vehicle that they've just left, at an earlier call.

## Other rules
The report:
- The night ends at 28:00 (4 a.m.), unless the plan sets another time. A vehicle counts if it's
  boarded by then.
- A journey begins on a vehicle at one of the plan's stops. It ends as fans get off a vehicle, or
  after a last walk.
- A station is listed once for all its platforms, and only if a vehicle lets fans off there or a last
  walk ends there. The stadium's own stations aren't listed, nor are entrances and the like.
- With several stadium stops, the last departure is the one that lets fans leave their seats latest.
  Of those, the first to arrive is shown. A platform's walk overrides its station's.
- Vehicles of other service days count, so the next day's 00:30 appears as 24:30. Times count elapsed
  hours, so after a change of the clocks they're an hour off the wall clock. The time zone is the
  first agency's.
- Fans change within a stop or a station, where transfers.txt links two stops, or on foot if the plan
  has `walking`. Coordinates are read only then, and pathways.txt isn't used.
- Another run of the same trip is another vehicle, so fans may change to any of its calls. A return
  to their own through another vehicle, all within one second, isn't ruled out.
- A time in transfers.txt overrides the plan's, even if it's shorter.
- The most specific transfer rule wins, and the stricter one wins a tie. A timed or in-seat transfer
  needs no time unless it gives one. Any other rule without a time takes it from the most specific
  one that gives a time, or else from the plan.
- Whatever a timed row names, it counts as timed only if neither vehicle is an extra trip or a
  shuttle, and no hold has made the change tighter. Otherwise it's a recommended one of the same rank.
- A change is tighter if the first vehicle now arrives later at the row's stop or station, unless the
  second leaves later by at least as much. For a trip that calls there twice, the worse case counts,
  even if that call is closed to fans. At a stop without times, the first is as late as it left the
  previous timed stop, and the second as late as it reaches the next.
- On a timed row, a min_transfer_time of 0 means the same as an empty cell, in the patch too. A copy
  that becomes type 0 has that cell empty, and an extra trip gets no copy.
- Staying on board counts only where transfers.txt says so, and the stops let fans off and on.
  Sharing a block doesn't make a connection.
- Fans board and alight unless pickup_type or drop_off_type is 1. On-demand service isn't counted.
- At a stop without times, a vehicle is taken to leave as early, and arrive as late, as the timed
  stops around it allow.
- Unless exact_times is 1, a vehicle counts only if it's the first of its frequencies.txt row, or
  starts at least a whole headway before end_time. It's taken to arrive a whole headway late.
- If the original feed has no service on the date, there's a warning, and the command goes on.

Walking:
- Walks are between stations, by their own coordinates, and a stop with no parent is its own station.
  The distance is the great circle on a sphere of radius 6,371,000 m, to the nearest metre. The time
  is that distance at the plan's pace, rounded up to a whole minute.
- Where no transfer rule applies, fans may walk once between two vehicles, at most `change_metres`.
  That takes the walk's time plus `transfer_minutes`. A type 5 row isn't such a rule, so its
  min_transfer_time doesn't bind the change.
- A rule between two stations that falls back on `transfer_minutes` takes the walk's time as well,
  however far it is, and even if `never_between` names them. Its walk isn't printed.
- A last walk is at most `last_metres`, takes the walk's time alone, and ignores transfer rules. It
  may start from a station of the stadium's, if fans have ridden there.
- Of two journeys that leave and arrive together, one that ends on a vehicle wins.
- `never_between` forbids both kinds of walk, in both directions. A platform, entrance, node or
  boarding area stands for its station, and one of the last three is refused if it has none. A pair
  with an unknown stop, or within one station, is refused.
- The count "without the plan" and the "Cut off" lines allow the same walks.
- A station whose coordinates are missing, not numbers or off the globe is refused, even if no
  vehicle serves it.

The patch:
- A trip can be delayed once, and only if it belongs to match day's service, leaves the stop where
  it's held from 06:00 to the night's end, and isn't repeated by frequencies.txt. It may be held past
  that end. An extra trip can copy a trip of any day. Neither can be on demand.
- Another service day's trips can't be delayed, even if the report shows one as a last departure.
- Delaying one portion of a train that divides or joins doesn't copy the others.
- If a trip leaves `at` more than once, the last time is meant. It has to have a time there.
- With `make_up_minutes`, a held trip gains that much on each stretch after the hold, from one stop with
  times to the next. It gains less if that would leave the stretch under half of its timetabled time, and
  then takes the most whole minutes that leave it half. It gains only until it's back on time, and
  stands at each later stop as long as before. The report, timed transfers, blocks and links all go by
  the new times, but an extra trip that copies it keeps the timetabled ones.
- `make_up_minutes` is a whole number from 1 to 30. Anything else is refused, even null.
- A delayed trip keeps its transfer rules, except as follows. If it would be late for its vehicle's
  next trip, it loses its block and its link to that trip, and the report says so. The next trip
  isn't delayed. A link (transfer_type 4 or 5) to a trip that leaves before the first arrives is to
  the next service day's.
- A timed transfer (type 1) from a delayed trip is copied as a recommended one (type 0), with its
  other cells as before, if the change is tighter. If it names no onward trip, that's taken to be on
  time.
- A timed transfer that names no arriving trip is copied for a held onward trip as type 0 if the change
  is tighter for any held trip that it covers, even the onward trip itself. The report reads that
  copy, so the change is then untimed from every trip.
- An extra trip gets each transfer row that names its original, on either side, and that bans a
  change or gives a min_transfer_time. A timed one becomes type 0. It gets no other rows, and never a
  link, even one with a time. A row that names two trips holds between every pair of their copies.
- An extra trip has no block or trip_short_name. Both kinds of copy keep their translations and
  attributions.
- A shuttle's route gets no fare rules or shape. feed_info.txt isn't changed.
- New ids end with the date, and then a number if that id is taken.
- Files that aren't part of GTFS are copied unchanged and aren't checked. Subfolders aren't copied.
- A feed with a broken reference, or one that would be misread, is refused, even if the fault is far
  from the stadium.
- A feed is refused if its CSV is malformed or isn't UTF-8, if a stop, route, trip or calendar id is
  repeated, if a trip goes back in time or has no time at its first or last stop, or if a headway
  doesn't end after it starts.
- It's also refused if a scheduled call isn't at a stop or platform, or a platform's parent isn't a
  station.
- It's also refused if a transfer rule has no transfer_type column, names a place other than a stop
  or station, or names a trip that isn't on its route. A rule needs both stops, unless it links two
  trips, or just recommends a change between two.
