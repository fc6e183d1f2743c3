#!/usr/bin/env python3
"""Tries each way that a calculator can leave a helper process behind.

A site is known just if its calculator exits with 0 and the helper soon ends by itself. All that
either printed then counts. No helper outlives the sweep.
"""
import itertools
import os

from harness import FIRST_MINUTE, sweep, write_calculator

# The site's name says how this calculator behaves.
write_calculator("""#!/bin/sh
set -- ${1#--site=}
code=$1 stays=$2 session=$3 holds=$4 input=$5
if [ $input = reads ]; then cat > /dev/null; fi
echo 0 20
case $holds in
  output)  exec 2> /dev/null ;;
  errors)  exec > /dev/null ;;
  neither) exec > /dev/null 2>&1 ;;
esac
$session sh -c "sleep $stays; echo 20 30" &
echo $! >> helpers
exit $code
""")

with open("large", "wb") as file:
    file.write(bytes(300_000))  # This is more than a pipe holds.

cases = list(
    itertools.product(
        ["0", "7"],
        ["0", "0.2", "60"],
        ["env", "setsid"],
        ["both", "output", "errors", "neither"],
        ["reads", "ignores"],
    )
)


def expected(code, stays, _session, holds, _input):
    if code != "0" or stays == "60":
        return "unknown for the whole span"
    return f"1 gap, {30 if holds in ('both', 'output') else 40} s in all"


sites = [" ".join(case) for case in cases]
done = sweep("run", sites, FIRST_MINUTE, "--jobs=16", elements="large")
missing = {f"Site {' '.join(case)}: {expected(*case)}" for case in cases} - set(done.summaries)
assert not missing, f"{len(missing)} of {len(cases)} sites are wrong: expected {sorted(missing)}"
assert done.code == 1, done.code

with open("helpers") as file:
    helpers = file.read().split()
assert len(helpers) == len(cases), len(helpers)
assert not [pid for pid in helpers if os.path.exists(f"/proc/{pid}")], "a helper outlived the sweep"
