# Reviews

## 2027-01-09, at e95065b

One bug, which is slowness. No panic or lost data was found, and no wrong answer outside the gaps
that are listed below.

### What was tried
- Each of the example's files in 37 forms: line endings, byte-order marks, quotes, blank lines,
  reordered rows and columns, doubled content, and empty. Each is read rightly or refused.
- Odd file names, links, a pipe and a feed inside the feed. An `--out` that exists, is inside the feed
  through a link, or is written by four runs at once. A full disk for the report. Patching a patched
  feed, for the same night and for another.
- 3,000 random feeds with holds, `make_up_minutes`, stops without times, loops, blocks, every type of
  transfer and walking. All ran, and each held trip's times and every trip's dates in March matched
  a separate script. Their reports weren't compared.
- The edges of `make_up_minutes`, dates and times, both changes of the clocks, old time zone names
  and odd shuttle names.
- Size: 900,000 transfer rows with 500 delays (3 s), 21,000 trip-to-trip rules between two stops
  (3 s), and a large calendar_dates.txt.

### Bug: delaying trips of many services takes minutes on a large calendar_dates.txt
**Input.** A regional or national feed may list each service's dates one by one, and have thousands of
services. Copy example/feed to `big`, and run this, which gives it 9 million such rows (160 MB):

```python
import datetime, json
days = [f"{datetime.date(2027, 1, 1) + datetime.timedelta(n):%Y%m%d}" for n in range(365)]
dates, trips, calls = (open(f"big/{n}.txt", "a") for n in ("calendar_dates", "trips", "stop_times"))
for i in range(25000):
    dates.writelines(f"S{i},{day},1\n" for day in days)
    trips.write(f"METRO,S{i},T{i},Harbour\n")
    calls.write(f"T{i},22:30:00,22:30:00,STADIUM_1,1\nT{i},22:55:00,22:55:00,HARBOUR,2\n")
json.dump({"date": "2027-03-16", "whistles": {"ft": "22:00"}, "transfer_minutes": 3,
           "stadium_walk_minutes": {"STADIUM": 10},
           "delays": [{"trip": f"T{i}", "minutes": 15} for i in range(520)]}, open("plan.json", "w"))
```

Then run `tmp/main big plan.json`. The 520 delays are as many as holding every line's last trip in
test/large.py's city at a width of 130.

**Right answer.** The report in a few seconds. README.md gives about 5 for 8 million stop times. With
the same 520 trips moved to one service, the same report, byte for byte, takes 3 seconds.

**What it did.** It took 117 seconds, even without `--out`. With 100 delays it took 26, and with one
it took 5. A plan with a handful of delays is hardly affected.

### Gaps for the owner to decide
README.md or NOTES.md allows most of these, but each could hurt a user, and each ran with exit code 0.
They use the example's stops. In 1 to 4, metro A leaves Stadium at 22:30 and reaches Central at 22:42.
Train B leaves there for Airport at 22:50.

Fans may be promised too much:
1. **A timed transfer that names no arriving trip survives any delay.** Central's change takes 6
   minutes, but METRO to RAIL is timed. Delay A by 8 minutes, and Airport is still listed, with no
   time to change. If the row names A, Airport is cut off. An extra trip gets the same free change.
   With a row from METRO to B, and delays of 10 for A and 2 for B, the new feed even gains a timed
   row to B's copy. An earlier ticket asks for this, but NOTES.md's rule 8 reads as forbidding it.
2. **A timed transfer with a min_transfer_time of 0 keeps the 0** when a delay makes it type 0. With
   A to B written that way, and A delayed by 8, Airport is listed despite Central's 6 minutes. In the
   same way, a timed exception to a ban still beats the ban once it's type 0.
3. **A type 5 row's time is ignored within a station too.** With 600 seconds from A to B, fans are
   sent to make that change in 8 minutes. The owner has settled this only for a change on foot.
4. **A type 4 row that names no trip is taken as staying on board.** GTFS doesn't allow such a row.
   One from route METRO makes Central's change take no time, and the feed isn't refused.
5. **Stations at 0,0 are neighbours.** With that placeholder for Market Street and Airport, fans get
   to Airport by "walk 0 m from Market Street".
6. **A rule beats `never_between`, and its walk isn't printed.** A type 0 row from Central to Coach
   Station sends fans between the two, though the plan forbids that pair.
7. **A vehicle's later trips are counted on time,** even after the note that it's too late for the
   next. And if that next trip is the next service day's 00:05, in the same block, there's no note.
8. **A timed transfer is kept at a stop without times, on a run that gains time** (open in NOTES.md).
   A trip that leaves 10 minutes late, and gains all 10 by the next timed stop, keeps one in between.

Fans may be told too little:

9. **A stadium stop without times can lose its trips.** A bus leaves Market Street at 22:05, calls at
   Stadium, and reaches Harbour at 22:50. With a 22:00 whistle and a 10-minute walk, no stop is listed.
10. **A bus that runs on under its block_id** a minute after it arrives isn't counted, so the stops
    beyond are left out.
11. **A stop_times.txt that's cut short at a line's end** is accepted, with no warning that trips have
    no calls. The example, cut to six rows, lists 3 stops.

Others:

12. **Two held trips of one block can overlap in the new feed.** One ends at 22:25 and the next starts
    at 22:30. Delay both by 15, and the first arrives at 22:40, while the second's first
    arrival_time is still 22:30. A GTFS validator may object, though none was run.
13. **On the night that the clocks go forward,** the next service day's 00:30 is shown as 23:30, before
    they change. That follows GTFS, but is an hour early if the feed meant the wall clock.
14. **A delay of `"minutes": 2245`,** a slip for the time 22:45, is accepted, and the trip runs at 59:55.
15. **A link in the feed's folder** that leads outside it, to a subfolder or to nothing stops the run,
    even if it's no GTFS file. This one exits with 2. For the first kind, the message tells the
    planner to edit package.stet.
