#!/usr/bin/env python3
"""Checks that calculators which flood don't use up the time limits of others."""
import glob
import os
import subprocess
import time

# The site's name says how this calculator behaves.
CALCULATOR = """#!/bin/bash
case ${1#--site=} in
  good)   paste -d' ' <(seq 0 31535999) <(seq 1 31536000) ;;
  flood*) yes '0 60' ;;

  # Each of these moves much through one of its streams, in a small part of its time limit.
  prints)    yes '0 31536000' | head -n 3000000; touch prints.done ;;
  complains) head -c 30000000 /dev/zero >&2; echo 0 31536000; touch complains.done ;;
  reads)     test "$(wc -c)" -eq 30000000 && echo 0 31536000; touch reads.done ;;

  # These would be over their limits even if they ran alone.
  sleeps)   cat > /dev/null; sleep 2; echo 0 60 ;;
  trickles) cat > /dev/null; for _ in {1..40}; do echo 0 60; sleep 0.05; done ;;
  hangs)    sleep 600 ;;

  # To save time, these floods crash once the three healthy calculators are done.
  *) case ${1#--site=} in
       repeats*)  yes '0 60' & ;;
       blanks*)   yes '' & ;;
       scatters*) while :; do cat scattered; done & ;;
       rants*)    yes >&2 & ;;
     esac
     until [[ -e prints.done && -e complains.done && -e reads.done ]]; do sleep 0.2; done
     kill $!; exit 1 ;;
esac
"""

with open("calculator", "w") as file:
    file.write(CALCULATOR)
os.chmod("calculator", 0o755)
with open("scattered", "w") as file:
    file.writelines(f"{n * 7919 % 100_000 * 2} {n * 7919 % 100_000 * 2 + 1}\n" for n in range(100_000))
with open("large", "wb") as file:
    file.write(bytes(30_000_000))
with open("small", "w") as file:
    file.write("elements\n")


def sweep(sites, limit, elements="/dev/null"):
    """Runs all the sites at once. Returns the report's summaries, the log and the seconds taken."""
    with open("sites.csv", "w") as file:
        file.write("name,latitude,longitude,min_elevation\n")
        file.writelines(f"{site},0,0,0\n" for site in sites)
    command = [os.environ["PROGRAM"], "run", "sites.csv", elements, "--calculator=./calculator"]
    command += ["--start=1970-01-01T00:00:00Z", "--end=1971-01-01T00:00:00Z"]
    command += [f"--jobs={len(sites)}", f"--timeout={limit}s"]
    began = time.monotonic()
    done = subprocess.run(command, capture_output=True, text=True)
    assert done.returncode == 1, done
    summaries = [section.partition("\n")[0] for section in done.stdout.split("\n\n")[1:]]
    return summaries, sorted(done.stderr.splitlines()), time.monotonic() - began


def unknown(sites):
    return [f"Site {site}: unknown for the whole span" for site in sites]


def killed(sites):
    problem = 'calculator="killed at its time limit"'
    return sorted(f'warn: site marked unknown site="{site}" {problem}' for site in sites)


# Whatever a flood prints, and whichever stream a healthy calculator needs, its site is known.
healthy = ["prints", "complains", "reads"]
for kind in ["repeats", "blanks", "scatters", "rants"]:
    floods = [f"{kind}{n}" for n in range(16)]
    summaries, log, _ = sweep(floods[:8] + healthy + floods[8:], 3, "large")
    assert summaries[8:11] == [f"Site {site}: no gaps" for site in healthy], (kind, summaries[8:11])
    assert summaries[:8] + summaries[11:-1] == unknown(floods), summaries
    for path in glob.glob("*.done"):
        os.remove(path)

# Floods don't save a calculator that's slow by itself, and all take about as long as one at a time.
floods = ["flood1", "flood2", "flood3", "flood4"]
for elements, slow in [("small", ["sleeps", "trickles"]), ("large", ["hangs"])]:
    summaries, log, seconds = sweep(slow + floods, 1, elements)
    assert (summaries[:-1], log) == (unknown(slow + floods), killed(slow + floods)), (summaries, log)
    assert seconds < len(slow + floods) + 3, seconds

# A flood that runs alone is killed at its limit.
summaries, log, seconds = sweep(["flood"], 2)
assert log == killed(["flood"]) and 2 <= seconds < 3.5, (log, seconds)

# One job at a time, this would take a little over three limits.
floods = ["flood1", "flood2", "flood3"]
summaries, log, seconds = sweep(["good", *floods], 10)
assert summaries == ["Site good: no gaps", *unknown(floods), "Constellation: no gaps"], summaries
assert log == killed(floods), log
assert seconds < 45, seconds
