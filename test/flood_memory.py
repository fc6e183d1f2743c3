#!/usr/bin/env python3
"""Checks that calculators which print without end cost only their own sites, and little memory."""
import resource

from harness import FIRST_YEAR, sweep, unknown, warnings, write_calculator

# The site's name says how this calculator behaves.
write_calculator("""#!/bin/sh
case ${1#--site=} in
  new*)   seq 0 999999999999 | paste - - ;;
  steady) echo 0 60 ;;
esac
""")

floods = ["new1", "new2", "new3"]
done = sweep("run", [*floods, "steady"], FIRST_YEAR, "--jobs=4")
assert done.code == 1, done.code
assert done.summaries == unknown(floods) + [
    "Site steady: 1 gap, 31,535,940 s in all",
    "Constellation: unknown for 31,535,940 s, and covered for the rest",
], done.summaries
problem = "printed over 1000000 separate windows (see --max-windows)"
assert done.log == warnings(floods, problem), done.log

# With no limit on windows, these floods took over 2 GB.
megabytes = resource.getrusage(resource.RUSAGE_CHILDREN).ru_maxrss // 1024
assert megabytes < 300, f"the sweep took {megabytes} MB"
