#!/usr/bin/env python3
# Patches the feed of a made-up city, a square grid with a line along each street in each direction.
# The arguments are the grid's width and the minutes between trips. With a width of up to 130, and a
# trip at 22:40, every stop can be reached in time. It's then run with walking, where a stop has a
# dozen others in range.
import filecmp
import os
import sys

from timed_run import timed_run

width, headway = (int(word) for word in sys.argv[1:] or (70, 20))
first_departure, last_departure = 5 * 60, 24 * 60


def clock(minutes):
    return f"{minutes // 60:02}:{minutes % 60:02}:00"


def write(name, header, rows):
    with open(f"feed/{name}", "w") as file:
        file.write(header + "\n")
        file.writelines(row + "\n" for row in rows)


lines = {}
for i in range(width):
    lines[f"east{i}"] = [f"{x}-{i}" for x in range(width)]
    lines[f"north{i}"] = [f"{i}-{y}" for y in range(width)]
    lines[f"west{i}"] = lines[f"east{i}"][::-1]
    lines[f"south{i}"] = lines[f"north{i}"][::-1]
trips = [(line, start) for line in lines for start in range(first_departure, last_departure + 1, headway)]

os.mkdir("feed")
write("agency.txt", "agency_name,agency_timezone", ["City,Europe/Berlin"])
write("stops.txt", "stop_id,stop_name,stop_lat,stop_lon", (  # They're 189 m apart.
    f"{x}-{y},Corner,{52 + y * 0.0017:.4f},{13 + x * 0.00276:.5f}" for x in range(width) for y in range(width)))
write("routes.txt", "route_id,route_short_name,route_type", (f"{line},{line},3" for line in lines))
write("calendar_dates.txt", "service_id,date,exception_type", (f"all,202703{day},1" for day in (15, 16, 17)))
write("trips.txt", "route_id,service_id,trip_id,block_id", (f"{line},all,{line}@{start},{line}@{start}" for line, start in trips))
write("stop_times.txt", "trip_id,arrival_time,departure_time,stop_id,stop_sequence", (
    f"{line}@{start},{clock(start + i)},{clock(start + i)},{stop},{i}"
    for line, start in trips for i, stop in enumerate(lines[line])))

# Every line's last trip is an hour late.
plan = {
    "date": "2027-03-16",
    "whistles": {"full time": "21:50", "extra time": "22:30"},
    "stadium_walk_minutes": {"0-0": 10},
    "transfer_minutes": 3,
    "delays": [{"trip": f"{line}@{last_departure}", "minutes": 60} for line in lines],
}

report, seconds = timed_run(plan, "--out", "new")
print(f"{len(trips) * width:,} stop times in {seconds:.1f} s")

assert report.count(f"fans can reach {width * width - 1:,} stops") == 2
last_on_street = next(line for line in report.splitlines() if line.startswith("Corner [9-0]"))
assert last_on_street.split()[2:5] == ["24:50", "25:00", "25:09"], last_on_street
with open("feed/stop_times.txt", "rb") as before, open("new/stop_times.txt", "rb") as after:
    original = before.read()
    assert after.read(len(original)) == original
    assert len(after.readlines()) == len(lines) * width

walking = {"metres_per_minute": 80, "change_metres": 400, "last_metres": 400}
report, seconds_with_walking = timed_run({**plan, "walking": walking}, "--out", "walked")
print(f"with walking, {seconds_with_walking:.1f} s")

assert report.count(f"fans can reach {width * width - 1:,} stops") == 2
off_the_street = next(line for line in report.splitlines() if line.startswith("Corner [9-1]"))
assert off_the_street.split()[2:5] == ["24:50", "25:00", "25:12"], off_the_street
assert off_the_street.endswith("then walk 267 m from Corner"), off_the_street
assert all(filecmp.cmp(f"new/{name}", f"walked/{name}", shallow=False) for name in os.listdir("new"))

# The aim is at most twice as long. The rest is for a busy machine.
assert seconds_with_walking < 3 * seconds
