#!/usr/bin/env python3
# Whichever of a feed's files is large, 520 delays should take about as long as one. test/city.sh has
# the large stop_times.txt.
import datetime
import os
import shutil

from timed_run import timed_run

example = os.path.join(os.path.dirname(__file__), "../example/feed")
delayed = 520


def append(name, rows):
    with open(f"feed/{name}.txt", "a") as file:
        file.writelines(row + "\n" for row in rows)


def write(name, header, rows):
    with open(f"feed/{name}.txt", "w") as file:
        file.write(header + "\n")
    append(name, rows)


def add_trips(count, service=lambda i: "DAILY"):
    append("trips", (f"METRO,{service(i)},T{i},Harbour" for i in range(count)))
    add_calls(count)


def add_calls(count):
    append("stop_times", (
        f"T{i},22:30:00,22:30:00,STADIUM_1,1\nT{i},22:55:00,22:55:00,HARBOUR,2" for i in range(count)))


# A national feed, which lists each date of 25,000 services.
def many_dates():
    days = [f"{datetime.date(2027, 1, 1) + datetime.timedelta(n):%Y%m%d}" for n in range(365)]
    append("calendar_dates", (f"S{i},{day},1" for i in range(25_000) for day in days))
    add_trips(25_000, lambda i: f"S{i}")


def many_weekly_services():
    append("calendar", (f"S{i},1,1,1,1,1,1,1,20270101,20271231" for i in range(300_000)))
    add_trips(delayed, lambda i: f"S{i}")


# The trips' headsigns become their blocks, and each new trip has its own.
def many_blocks():
    with open("feed/trips.txt") as file:
        write("trips", "route_id,service_id,trip_id,block_id", file.read().splitlines()[1:])
    append("trips", (f"METRO,DAILY,T{i},B{i}" for i in range(1_000_000)))
    add_calls(delayed)


def many_attributions():
    add_trips(10_000)
    write("attributions", "trip_id,organization_name", (f"T{i % 10_000},Firm {i}" for i in range(1_000_000)))


def many_translations():
    add_trips(10_000)
    write("translations", "table_name,field_name,language,translation,record_id", (
        f"trips,trip_headsign,x-{i // 10_000},Hafen,T{i % 10_000}" for i in range(1_000_000)))


# They're timed, and half of them name no arriving trip.
def many_transfers():
    add_trips(20_000)
    write("transfers", "from_stop_id,to_stop_id,from_trip_id,to_trip_id,transfer_type", (
        f"GATE,GATE,{f'T{i // 50}' if i % 2 else ''},T{i % 20_000},1" for i in range(1_000_000)))


# Returns the seconds of processor time that a run takes.
def seconds_for(delays):
    report, seconds = timed_run({
        "date": "2027-03-16",
        "whistles": {"full time": "22:00"},
        "stadium_walk_minutes": {"STADIUM": 10},
        "transfer_minutes": 3,
        "delays": [{"trip": f"T{i}", "minutes": 15} for i in range(delays)],
    })
    assert report.count("in place of") == delays
    return seconds


slow = []
for enlarge in [
    many_dates, many_weekly_services, many_blocks, many_attributions, many_translations, many_transfers,
]:
    shutil.rmtree("feed", ignore_errors=True)
    shutil.copytree(example, "feed")
    enlarge()
    one, many = seconds_for(1), seconds_for(delayed)
    print(f"{enlarge.__name__}: {one:.1f} s for one delay, and {many:.1f} s for {delayed}")

    # The margin is for a busy machine.
    if many > 2 * one + 0.5:
        slow.append(enlarge.__name__)

assert not slow, slow
