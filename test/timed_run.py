# Runs the built program for the scripts that time it.
import json
import os
import subprocess


def children_seconds():
    times = os.times()
    return times.children_user + times.children_system


# Runs this plan on feed/. Returns the report, and the seconds of processor time that it took.
def timed_run(plan, *options):
    with open("plan.json", "w") as file:
        json.dump(plan, file)
    before = children_seconds()
    report = subprocess.run(
        [os.environ["PROGRAM"], "feed", "plan.json", *options],
        check=True, stdout=subprocess.PIPE, text=True).stdout
    return report, children_seconds() - before
