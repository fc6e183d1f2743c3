#!/usr/bin/env python3
"""Runs both commands on a site that has as many separate windows as it may."""
from harness import FIRST_YEAR, sweep, write_calculator

write_calculator("#!/bin/sh\nseq 0 1999999 | paste - -\n")


def sweep_largest(command, *options):
    return sweep(command, ["largest"], FIRST_YEAR, "--jobs=4", *options)


done = sweep_largest("run")
all_gaps = "1,000,000 gaps, 30,536,000 s in all"
assert (done.code, done.log) == (0, []), (done.code, done.log)
assert done.summaries == [f"Site largest: {all_gaps}", f"Constellation: {all_gaps}"], done.summaries

# check lists each of those gaps twice, and they all join once the short windows are dropped.
done = sweep_largest("check", "--max-gap=0s")
assert (done.code, done.output.count("\n  over ")) == (4, 2_000_000), done.log
done = sweep_largest("check", "--max-gap=0s", "--min-contact=2s", "--csv")
assert done.output.splitlines()[1] == "site,largest,fails,0,1,31535999,0,1,1,31535999", done.output

# Its 1,000,000 covered seconds are just over 3.17% of the year.
done = sweep_largest("check", "--max-gap=8760h", "--min-covered=3.18")
assert (done.code, done.output.count("\n  short    of 3.18% by 2,845 s\n")) == (4, 2), done
