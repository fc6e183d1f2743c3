#!/usr/bin/env python3
"""Checks that calculators which print without end cost only their own sites, and little memory."""
import os
import resource
import subprocess

# The site's name says how this calculator behaves. `largest` prints as many windows as it may.
CALCULATOR = """#!/bin/sh
case ${1#--site=} in
  new*)    seq 0 999999999999 | paste - - ;;
  largest) seq 0 1999999 | paste - - ;;
  steady)  echo 0 60 ;;
esac
"""

with open("calculator", "w") as file:
    file.write(CALCULATOR)
os.chmod("calculator", 0o755)


def sweep_a_year(action, sites, *options):
    with open("sites.csv", "w") as file:
        file.write("name,latitude,longitude,min_elevation\n")
        file.writelines(f"{site},0,0,0\n" for site in sites)
    command = [os.environ["PROGRAM"], action, "sites.csv", "/dev/null", "--calculator=./calculator"]
    command += ["--start=1970-01-01T00:00:00Z", "--end=1971-01-01T00:00:00Z", "--jobs=4"]
    return subprocess.run([*command, *options], capture_output=True, text=True)


def sweep(*sites):
    """Returns run's exit code, the first line of each section, and the log."""
    done = sweep_a_year("run", sites)
    summaries = [section.partition("\n")[0] for section in done.stdout.split("\n\n")[1:]]
    return done.returncode, summaries, sorted(done.stderr.splitlines())


floods = ["new1", "new2", "new3"]
code, summaries, log = sweep(*floods, "steady")
assert code == 1, code
assert summaries == [f"Site {site}: unknown for the whole span" for site in floods] + [
    "Site steady: 1 gap, 31,535,940 s in all",
    "Constellation: unknown for 31,535,940 s, and covered for the rest",
], summaries
problem = "printed over 1000000 separate windows (see --max-windows)"
warnings = [f'warn: site marked unknown site="{site}" calculator="{problem}"' for site in floods]
assert log == warnings, log

# With no limit on windows, these floods took over 2 GB.
megabytes = resource.getrusage(resource.RUSAGE_CHILDREN).ru_maxrss // 1024
assert megabytes < 300, f"the sweep took {megabytes} MB"

all_gaps = "1,000,000 gaps, 30,536,000 s in all"
largest = sweep("largest")
assert largest == (0, [f"Site largest: {all_gaps}", f"Constellation: {all_gaps}"], []), largest

# check lists each of those gaps twice, and they all join once the short windows are dropped.
done = sweep_a_year("check", ["largest"], "--max-gap=0s")
assert (done.returncode, done.stdout.count("\n  over ")) == (4, 2_000_000), done.stderr
done = sweep_a_year("check", ["largest"], "--max-gap=0s", "--min-contact=2s", "--csv")
assert done.stdout.splitlines()[1] == "site,largest,fails,0,1,31535999,0,1,1,31535999", done.stdout

# Its 1,000,000 covered seconds are just over 3.17% of the year.
done = sweep_a_year("check", ["largest"], "--max-gap=8760h", "--min-covered=3.18")
assert (done.returncode, done.stdout.count("\n  short    of 3.18% by 2,845 s\n")) == (4, 2), done
