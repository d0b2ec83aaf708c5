"""Runs the built program, $PROGRAM, for the scripts in this folder."""
import json
import os
import resource
import subprocess


def run(weeks):
    """Returns what's printed for all of the weeks, and the processor time that it took."""
    files = [f"week{number}.json" for number in range(len(weeks))]
    for name, week in zip(files, weeks):
        with open(name, "w") as file:
            json.dump(week, file)

    before = resource.getrusage(resource.RUSAGE_CHILDREN).ru_utime
    printed = subprocess.check_output([os.environ["PROGRAM"], "--all", *files], text=True)
    return printed, resource.getrusage(resource.RUSAGE_CHILDREN).ru_utime - before
