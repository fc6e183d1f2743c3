#!/usr/bin/env python3
"""Tries each way that a calculator can leave a helper process behind.

A site is known just if its calculator exits with 0 and the helper soon ends by itself. All that
either printed then counts. No helper outlives the sweep.
"""
import itertools
import os
import subprocess

# The site's name says how this calculator behaves.
CALCULATOR = """#!/bin/sh
set -- ${1#--site=}
code=$1 stays=$2 session=$3 holds=$4 input=$5
if [ $input = reads ]; then cat > /dev/null; fi
echo 0 20
case $holds in
  output)  exec 2> /dev/null ;;
  errors)  exec > /dev/null ;;
  neither) exec > /dev/null 2>&1 ;;
esac
$session sh -c "sleep $stays; echo 20 30" &
echo $! >> helpers
exit $code
"""

with open("calculator", "w") as file:
    file.write(CALCULATOR)
os.chmod("calculator", 0o755)
with open("large", "wb") as file:
    file.write(bytes(300_000))  # This is more than a pipe holds.

cases = list(
    itertools.product(
        ["0", "7"],
        ["0", "0.2", "60"],
        ["env", "setsid"],
        ["both", "output", "errors", "neither"],
        ["reads", "ignores"],
    )
)
with open("sites.csv", "w") as file:
    file.write("name,latitude,longitude,min_elevation\n")
    file.writelines(f"{' '.join(case)},0,0,0\n" for case in cases)


def expected(code, stays, _session, holds, _input):
    if code != "0" or stays == "60":
        return "unknown for the whole span"
    return f"1 gap, {30 if holds in ('both', 'output') else 40} s in all"


command = [os.environ["PROGRAM"], "run", "sites.csv", "large", "--calculator=./calculator"]
command += ["--start=1970-01-01T00:00:00Z", "--end=1970-01-01T00:01:00Z", "--jobs=16"]
done = subprocess.run(command, capture_output=True, text=True)
summaries = {line for line in done.stdout.splitlines() if line.startswith("Site")}
missing = {f"Site {' '.join(case)}: {expected(*case)}" for case in cases} - summaries
assert not missing, f"{len(missing)} of {len(cases)} sites are wrong: expected {sorted(missing)}"
assert done.returncode == 1, done.returncode

with open("helpers") as file:
    helpers = file.read().split()
assert len(helpers) == len(cases), len(helpers)
assert not [pid for pid in helpers if os.path.exists(f"/proc/{pid}")], "a helper outlived the sweep"
