#!/usr/bin/env python3
"""Checks that calculators which flood don't use up the time limits of others."""
import os
import subprocess
import time

# The site's name says how this calculator behaves.
CALCULATOR = """#!/bin/bash
case ${1#--site=} in
  good)   paste -d' ' <(seq 0 31535999) <(seq 1 31536000) ;;
  flood*) yes '0 60' ;;
esac
"""

with open("calculator", "w") as file:
    file.write(CALCULATOR)
os.chmod("calculator", 0o755)


def sweep(sites, limit, elements="/dev/null"):
    """Runs all the sites at once. Returns the report's summaries, the log and the seconds taken."""
    with open("sites.csv", "w") as file:
        file.write("name,latitude,longitude,min_elevation\n")
        file.writelines(f"{site},0,0,0\n" for site in sites)
    command = [os.environ["PROGRAM"], "run", "sites.csv", elements, "--calculator=./calculator"]
    command += ["--start=1970-01-01T00:00:00Z", "--end=1971-01-01T00:00:00Z"]
    command += [f"--jobs={len(sites)}", f"--timeout={limit}s"]
    began = time.monotonic()
    done = subprocess.run(command, capture_output=True, text=True)
    assert done.returncode == 1, done
    summaries = [section.partition("\n")[0] for section in done.stdout.split("\n\n")[1:]]
    return summaries, sorted(done.stderr.splitlines()), time.monotonic() - began


def unknown(sites):
    return [f"Site {site}: unknown for the whole span" for site in sites]


def killed(sites):
    problem = 'calculator="killed at its time limit"'
    return sorted(f'warn: site marked unknown site="{site}" {problem}' for site in sites)


# One job at a time, this would take a little over three limits.
floods = ["flood1", "flood2", "flood3"]
summaries, log, seconds = sweep(["good", *floods], 10)
assert summaries == ["Site good: no gaps", *unknown(floods), "Constellation: no gaps"], summaries
assert log == killed(floods), log
assert seconds < 45, seconds
