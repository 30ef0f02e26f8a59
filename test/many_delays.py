#!/usr/bin/env python3
# On a large feed, 520 delays should take about as long as one.
import datetime
import json
import os
import shutil
import subprocess

example = os.path.join(os.path.dirname(__file__), "../example/feed")
delayed = 520


def append(name, rows):
    with open(f"feed/{name}.txt", "a") as file:
        file.writelines(row + "\n" for row in rows)


def add_trips(count, service):
    append("trips", (f"METRO,{service(i)},T{i},Harbour" for i in range(count)))
    append("stop_times", (
        f"T{i},22:30:00,22:30:00,STADIUM_1,1\nT{i},22:55:00,22:55:00,HARBOUR,2" for i in range(count)))


# A national feed, which lists each date of 25,000 services.
def many_dates():
    days = [f"{datetime.date(2027, 1, 1) + datetime.timedelta(n):%Y%m%d}" for n in range(365)]
    append("calendar_dates", (f"S{i},{day},1" for i in range(25_000) for day in days))
    add_trips(25_000, lambda i: f"S{i}")


# Returns the seconds of processor time that a run takes.
def seconds_for(delays):
    with open("plan.json", "w") as file:
        json.dump({
            "date": "2027-03-16",
            "whistles": {"full time": "22:00"},
            "stadium_walk_minutes": {"STADIUM": 10},
            "transfer_minutes": 3,
            "delays": [{"trip": f"T{i}", "minutes": 15} for i in range(delays)],
        }, file)
    before = os.times()
    report = subprocess.run(
        [os.environ["PROGRAM"], "feed", "plan.json"], check=True, stdout=subprocess.PIPE, text=True).stdout
    after = os.times()
    assert report.count("in place of") == delays
    return after.children_user + after.children_system - before.children_user - before.children_system


slow = []
for enlarge in [many_dates]:
    shutil.rmtree("feed", ignore_errors=True)
    shutil.copytree(example, "feed")
    enlarge()
    one, many = seconds_for(1), seconds_for(delayed)
    print(f"{enlarge.__name__}: {one:.1f} s for one delay, and {many:.1f} s for {delayed}")

    # The margin is for a busy machine.
    if many > 2 * one + 0.5:
        slow.append(enlarge.__name__)

assert not slow, slow
