# Reviews

Fixed since these reviews: the second's bug 1, the first's bug, and gaps 1, 2 and 8, the sleeper in 16,
and the shuttle's timed transfer in 20. A timed exception to a ban still beats it as type 0.

## 2027-01-09, second review, at 4ff81b9

Two bugs: a journey that fans can't make, on a rare kind of trip, and another slow case. No panic or
lost data was found. The first review's bug and gaps, further down, still stand.

### What was tried
- The reports of 6,000 random feeds, against a separate script written from NOTES.md: each row's
  "Leave by" and "Arrives", whether it ends on foot, the count without the plan, and the "Cut off" and
  "Only after" lines. All matched, as did the trips that run on nearby dates. They had seconds in their
  times, other `night_ends`, several stadium stops, ids that need quotes or clash with new ones, clocks
  that change at midnight or by half an hour, and walks across the 180th meridian. The script reads the
  new feed as it's written, so it doesn't check the copied transfer rows. It also shares bug 1.
- 60,000 small corruptions of those feeds and plans, such as an odd cell, a lost column or stray line
  endings. Each ended with exit code 0 or 1. Their reports weren't compared.
- Interrupting and killing a save, and then running again. A piped plan, a plan with a byte-order
  mark, and a 4.7 GB file in the feed, which is copied whole but takes twice that in memory.
- Size, on a city of 16,900 stops: 10,400 extra trips (5 s), 6,000 shuttle trips (6 s), 40 whistles
  (4 s), 3.9 million translations with 520 delays (21 s), and a noon whistle with walks of 2,000 m
  (32 s). Also 590,000 trips, each with a block and an attribution, and 520 delays (10 s).

### Bug 1: fans are sent to catch their own bus at a stop that it has already left
**Input.** Many feeds round times to the minute, so neighbouring stops share a time. Here a bus goes
round a small loop within a minute. Copy example/feed, and add `BUS,DAILY,L,Harbour` to trips.txt and
these rows to stop_times.txt:

    L,22:30:00,22:30:00,CENTRAL_M,1
    L,22:30:00,22:30:00,PARKWAY,2
    L,22:30:00,22:30:00,STADIUM_1,3
    L,22:30:00,22:30:00,CENTRAL_R,4
    L,22:50:00,22:50:00,HARBOUR,5

The plan is:

    {"date": "2027-03-16", "whistles": {"ft": "22:15"}, "stadium_walk_minutes": {"STADIUM": 10},
     "transfer_minutes": 0}

**Right answer.** Parkway isn't listed. L is the only trip that calls there, and it does so before it
gets to the stadium. NOTES.md's rule 4 says that a stop is listed only if fans can get there, and
README.md calls it proved that fans can make every journey that's found.

**What it did.** It listed Parkway, with exit code 0:

    42 [L] from Stadium platform 1, then 42 [L] from Central metro at 22:30

That has fans get off at the bus's fourth call, and on again at its first. It also happens with a
`transfer_minutes` of 3, if transfers.txt has `CENTRAL,CENTRAL,1,`. It takes four calls with the same
time and a change that needs no time, so it will be rare.

### Bug 2: an afternoon match takes well over a minute with many trip-to-trip rules at one interchange
**Input.** A feed may list each date's trips separately, and give its connections trip by trip. Here a
metro and a bus each run every 90 seconds for a month. Each metro has rows to ten buses, and every
second bus has none. Copy example/feed to `hub`, and run this, which makes a feed of 14 MB, with 217,000
transfer rows:

```python
import json
clock = lambda s: f"{s // 3600:02}:{s // 60 % 60:02}:{s % 60:02}"
dates, trips, calls = (open(f"hub/{n}.txt", "a") for n in ("calendar_dates", "trips", "stop_times"))
rules = open("hub/transfers.txt", "w")
rules.write("from_stop_id,to_stop_id,from_trip_id,to_trip_id,transfer_type,min_transfer_time\n")
for day in range(1, 32):
    dates.write(f"D{day},202703{day:02},1\n")
    for i in range(720):
        leaves, arrives = clock(21600 + 90 * i), clock(22200 + 90 * i)
        for route, start, end in (("METRO", "STADIUM_1", "CENTRAL_M"), ("BUS", "COACH", "HILLTOP")):
            trip = f"{route}{day}_{i}"
            trips.write(f"{route},D{day},{trip},\n")
            calls.write(f"{trip},{leaves},{leaves},{start},1\n{trip},{arrives},{arrives},{end},2\n")
        for j in range(i // 2 * 2 + 10, min(i // 2 * 2 + 30, 720), 2):
            rules.write(f"CENTRAL_M,COACH,METRO{day}_{i},BUS{day}_{j},2,120\n")
json.dump({"date": "2027-03-16", "whistles": {"ft": "14:20"}, "transfer_minutes": 3,
           "stadium_walk_minutes": {"STADIUM": 10}}, open("plan.json", "w"))
```

Then run `tmp/main hub plan.json`.

**Right answer.** The report in a few seconds. README.md gives about 5 for a feed with 90 times as many
stop times. With just match day's rows left in transfers.txt, the same report, byte for byte, takes
1.6 seconds.

**What it did.** It took 86 seconds, with no delays, no copied trips and no `--out`. With a whistle at
21:50 it lists the same journeys in 5. A smaller interchange, with 87,000 rows, took 12 seconds.

### More gaps for the owner to decide
Each ran with exit code 0 and no warning. They're numbered on from the first review's.

The wrong departure may be held:

16. **Holding a long-distance train can hold the next night's.** A daily trip starts at 20:00 and calls
    at Stadium at 46:30, so the report shows yesterday's, at 22:30. Delay that id at Stadium, and the
    train that's held is the one on the night after the match. Fans' train is unchanged, and the only
    sign is an arrival of 47:15 in the list of new trips. Likewise, with `night_ends` at 31:00, delaying
    the trip that's shown at 30:10 holds the 06:10 on the morning before the match.
17. **`at` can pick a call where nobody may board.** A loop leaves North Gate at 22:10, and passes it
    again at 22:40, with pickup_type 1, on its way to Parkway. A delay at North Gate holds the second
    call, so fans gain nothing.
18. **A departure of 11:15,** a slip for 23:15, adds a trip on the morning of the match. One at 28:15,
    after `night_ends`, is added too, and counts in no journey.

Fans may be promised too much:

19. **A bus that has to be booked the day before counts.** With fixed times, pickup_type 2 and such a
    booking rule, it's shown as an ordinary last departure.
20. **A rule between far-apart stops can give a shuttle an impossible change.** Harbour is 3.5 km from
    Coach Station. With a type 0 row between them and no `walking`, fans get 3 minutes. With a type 1
    row they get none, even with `walking`, and even from a new shuttle that no bus waits for.
21. **A misspelled min_transfer_time column drops every stated time.** With it named min_transfer_secs,
    the example's type 2 rows fall back on `transfer_minutes`. Delay M1-2230 by 9, and Airport is still
    listed, with 4 minutes for a change that takes 6.
22. **A delay can turn a link to the next day into one to the same day.** A arrives at 22:42, and has a
    type 4 row to B, which leaves at 22:40, so that means tomorrow's B. Delay B by 2, and the copied row
    lets fans stay on board from A to tonight's B. Only an odd feed would have such a link.

Others:

23. **On the feed's last date, the night's later trips vanish.** A daily 00:30 belongs to the next service
    day, which the feed doesn't cover, so its stops are left out.
24. **Direction marks in Hebrew or Arabic stop names** are printed as U+FFFD.

## 2027-01-09, at e95065b

One bug, which is slowness. No panic or lost data was found, and no wrong answer outside the gaps
that are listed below.

### What was tried
- Each of the example's files in 37 forms: line endings, byte-order marks, quotes, blank lines,
  reordered rows and columns, doubled content, and empty. Each is read rightly or refused.
- Odd file names, links, a pipe and a feed inside the feed. An `--out` that exists, is inside the feed
  through a link, or is written by four runs at once. A full disk for the report. Patching a patched
  feed, for the same night and for another.
- 3,000 random feeds with holds, `make_up_minutes`, stops without times, loops, blocks, every type of
  transfer and walking. All ran, and each held trip's times and every trip's dates in March matched
  a separate script. Their reports weren't compared.
- The edges of `make_up_minutes`, dates and times, both changes of the clocks, old time zone names
  and odd shuttle names.
- Size: 900,000 transfer rows with 500 delays (3 s), 21,000 trip-to-trip rules between two stops
  (3 s), and a large calendar_dates.txt.

### Bug: delaying trips of many services takes minutes on a large calendar_dates.txt
**Input.** A regional or national feed may list each service's dates one by one, and have thousands of
services. Copy example/feed to `big`, and run this, which gives it 9 million such rows (160 MB):

```python
import datetime, json
days = [f"{datetime.date(2027, 1, 1) + datetime.timedelta(n):%Y%m%d}" for n in range(365)]
dates, trips, calls = (open(f"big/{n}.txt", "a") for n in ("calendar_dates", "trips", "stop_times"))
for i in range(25000):
    dates.writelines(f"S{i},{day},1\n" for day in days)
    trips.write(f"METRO,S{i},T{i},Harbour\n")
    calls.write(f"T{i},22:30:00,22:30:00,STADIUM_1,1\nT{i},22:55:00,22:55:00,HARBOUR,2\n")
json.dump({"date": "2027-03-16", "whistles": {"ft": "22:00"}, "transfer_minutes": 3,
           "stadium_walk_minutes": {"STADIUM": 10},
           "delays": [{"trip": f"T{i}", "minutes": 15} for i in range(520)]}, open("plan.json", "w"))
```

Then run `tmp/main big plan.json`. The 520 delays are as many as holding every line's last trip in
test/large.py's city at a width of 130.

**Right answer.** The report in a few seconds. README.md gives about 5 for 8 million stop times. With
the same 520 trips moved to one service, the same report, byte for byte, takes 3 seconds.

**What it did.** It took 117 seconds, even without `--out`. With 100 delays it took 26, and with one
it took 5. A plan with a handful of delays is hardly affected.

### Gaps for the owner to decide
README.md or NOTES.md allows most of these, but each could hurt a user, and each ran with exit code 0.
They use the example's stops. In 1 to 4, metro A leaves Stadium at 22:30 and reaches Central at 22:42.
Train B leaves there for Airport at 22:50.

Fans may be promised too much:
1. **A timed transfer that names no arriving trip survives any delay.** Central's change takes 6
   minutes, but METRO to RAIL is timed. Delay A by 8 minutes, and Airport is still listed, with no
   time to change. If the row names A, Airport is cut off. An extra trip gets the same free change.
   With a row from METRO to B, and delays of 10 for A and 2 for B, the new feed even gains a timed
   row to B's copy. An earlier ticket asks for this, but NOTES.md's rule 8 reads as forbidding it.
2. **A timed transfer with a min_transfer_time of 0 keeps the 0** when a delay makes it type 0. With
   A to B written that way, and A delayed by 8, Airport is listed despite Central's 6 minutes. In the
   same way, a timed exception to a ban still beats the ban once it's type 0.
3. **A type 5 row's time is ignored within a station too.** With 600 seconds from A to B, fans are
   sent to make that change in 8 minutes. The owner has settled this only for a change on foot.
4. **A type 4 row that names no trip is taken as staying on board.** GTFS doesn't allow such a row.
   One from route METRO makes Central's change take no time, and the feed isn't refused.
5. **Stations at 0,0 are neighbours.** With that placeholder for Market Street and Airport, fans get
   to Airport by "walk 0 m from Market Street".
6. **A rule beats `never_between`, and its walk isn't printed.** A type 0 row from Central to Coach
   Station sends fans between the two, though the plan forbids that pair.
7. **A vehicle's later trips are counted on time,** even after the note that it's too late for the
   next. And if that next trip is the next service day's 00:05, in the same block, there's no note.
8. **A timed transfer is kept at a stop without times, on a run that gains time** (open in NOTES.md).
   A trip that leaves 10 minutes late, and gains all 10 by the next timed stop, keeps one in between.

Fans may be told too little:

9. **A stadium stop without times can lose its trips.** A bus leaves Market Street at 22:05, calls at
   Stadium, and reaches Harbour at 22:50. With a 22:00 whistle and a 10-minute walk, no stop is listed.
10. **A bus that runs on under its block_id** a minute after it arrives isn't counted, so the stops
    beyond are left out.
11. **A stop_times.txt that's cut short at a line's end** is accepted, with no warning that trips have
    no calls. The example, cut to six rows, lists 3 stops.

Others:

12. **Two held trips of one block can overlap in the new feed.** One ends at 22:25 and the next starts
    at 22:30. Delay both by 15, and the first arrives at 22:40, while the second's first
    arrival_time is still 22:30. A GTFS validator may object, though none was run.
13. **On the night that the clocks go forward,** the next service day's 00:30 is shown as 23:30, before
    they change. That follows GTFS, but is an hour early if the feed meant the wall clock.
14. **A delay of `"minutes": 2245`,** a slip for the time 22:45, is accepted, and the trip runs at 59:55.
15. **A link in the feed's folder** that leads outside it, to a subfolder or to nothing stops the run,
    even if it's no GTFS file. This one exits with 2. For the first kind, the message tells the
    planner to edit package.stet.
