#!/usr/bin/env python3
"""Compares check's report, table, log and exit code with a second-by-second model, and with run."""
import csv
import io
import itertools
import os
import random
import subprocess
from datetime import datetime, timezone
from decimal import Decimal

from harness import write_calculator

START, END = 100, 160
SPAN = range(START, END)

# Each site's calculator is a script that's named after the site.
write_calculator('#!/bin/sh\n. "./${1#--site=}.sh"\n')


def stamp(second):
    return datetime.fromtimestamp(second, timezone.utc).strftime("%Y-%m-%dT%H:%M:%SZ")


def describe(stretch):
    return f"{stamp(stretch[0])} to {stamp(stretch[-1] + 1)}  {len(stretch)} s"


def stretches(seconds):
    groups = itertools.groupby(SPAN, key=lambda second: second in seconds)
    return [list(group) for is_in, group in groups if is_in]


def contact_seconds(windows, min_contact):
    seen = {second for start, end in windows for second in range(start, end)}
    usable = [s for s in stretches(seen) if len(s) >= min_contact or START in s or END - 1 in s]
    return {second for stretch in usable for second in stretch}


def judge(title, covered, is_known, limit, min_covered):
    """Returns the verdict, its lines in the report, and its cells in the table."""
    rest = stretches(set(SPAN) - covered)
    over = [stretch for stretch in rest if len(stretch) > limit]
    short = next(n for n in itertools.count() if (len(covered) + n) * 100 >= min_covered * len(SPAN))
    verdict = "meets" if not over and not short else "fails" if is_known else "undecided"
    longest, missing = max(map(len, rest), default=0), len(SPAN) - len(covered)
    share = "{}.{:02}% covered".format(*divmod(len(covered) * 10_000 // len(SPAN), 100))
    if is_known or not rest:
        summary = f"{share}, longest gap {longest} s" if rest else f"{share}, no gaps"
        counts = [missing, 0, len(rest), len(over), longest]
    else:
        partly = f"at least {share}, longest unknown {longest} s"
        summary = partly if covered else "unknown for the whole span"
        counts = [0, missing, "", "", ""]
    lines = [f"{title}: {verdict}, limit {limit} s, {summary}"]
    lines += [f"  {'over' if is_known else 'unknown':9}{describe(stretch)}" for stretch in over]
    if short and is_known:
        lines.append(f"  short    of {min_covered:.2f}% by {short} s")
    return verdict, lines, [verdict, limit, len(covered), *counts]


def sweep(command, *options):
    arguments = [os.environ["PROGRAM"], command, "sites.csv", "/dev/null", *options]
    arguments += [f"--start={stamp(START)}", f"--end={stamp(END)}", "--calculator=./calculator"]
    done = subprocess.run(arguments, capture_output=True)
    return done.returncode, done.stdout.decode(), sorted(done.stderr.splitlines())


def listed(report):
    """Returns the titles, and the rows of gaps and unknown time, of either command's report."""
    rows = report.replace("  over     ", "  gap      ").splitlines()
    rows = [row for row in rows if row and not row.startswith(("  longest", "Sites:"))]
    return [row if row.startswith(" ") else row.partition(":")[0] for row in rows]


def write_sites(names, limits):
    with open("sites.csv", "w") as file:
        header = ["max_gap_s", "name", "latitude", "longitude", "min_elevation"]
        csv.writer(file).writerows([header] + [[l, n, 0, 0, 0] for n, l in zip(names, limits)])


def try_case(rng, min_covered):
    lengths = [0, 1, 2, 3, 5, 8, 13, 21, 59, 60]
    max_gap, min_contact = rng.choice(lengths), rng.choice(lengths)
    names = rng.sample(["a", "Tromsø, N", 'the "dish"', "=1"], rng.randint(1, 4))
    limits = [rng.choice(["", rng.choice(lengths)]) for _ in names]
    write_sites(names, limits)

    findings, anywhere, is_all_known = [], set(), True
    for name, limit in zip(names, limits):
        starts = [rng.randint(START - 9, END + 3) for _ in range(rng.randint(0, 8))]
        windows = [(start, start + rng.choice(lengths)) for start in starts]
        is_known = rng.random() < 0.8
        with open(f"{name}.sh", "w") as file:
            file.writelines(f"echo {start} {end}\n" for start, end in windows)
            file.write("exit 0\n" if is_known else "exit 9\n")
        covered = contact_seconds(windows, min_contact) if is_known else set()
        own_limit = max_gap if limit == "" else limit
        findings.append(judge(f"Site {name}", covered, is_known, own_limit, min_covered))
        anywhere, is_all_known = anywhere | covered, is_all_known and is_known
    findings.append(judge("Constellation", anywhere, is_all_known, max_gap, min_covered))

    verdicts, sections, cells = zip(*findings)
    code = 4 if "fails" in verdicts else 0 if is_all_known else 1
    tally = ", ".join(f"{v} {verdicts[:-1].count(v)}" for v in ["meets", "fails", "undecided"])
    report = [f"Span: {describe(SPAN)}", "", *itertools.chain(*sections), "", f"Sites: {tally}", ""]
    table = io.StringIO()
    table.write("kind,name,verdict,limit_s,covered_s,gap_s,unknown_s,gaps,over,longest_gap_s\n")
    labels = [["site", name] for name in names] + [["constellation", ""]]
    csv.writer(table, lineterminator="\n").writerows(a + b for a, b in zip(labels, cells))

    _, gaps, log = sweep("run")
    options = [f"--max-gap={max_gap}s", f"--min-contact={min_contact}s"]
    options += [f"--min-covered={min_covered}"] if min_covered else []
    for form, text in [([], "\n".join(report)), (["--csv"], table.getvalue())]:
        actual = sweep("check", *options, *form)
        assert actual == (code, text, log), f"expected {code}:\n{text}\nbut got:\n{actual}"

    # With every limit at 0, check lists all that it judges.
    write_sites(names, [""] * len(names))
    assert listed(sweep("check", "--max-gap=0s")[1]) == listed(gaps), gaps
    return code, verdicts[-1]


def any_share(rng):
    """Returns a share that's within a hundredth of some whole number of seconds, and isn't 0."""
    hundredths = rng.randint(0, len(SPAN)) * 10_000 // len(SPAN) + rng.randint(0, 1)
    return Decimal(min(max(hundredths, 1), 10_000)) / 100


# The cases have to reach every exit code that each of the constellation's verdicts can come with.
possible = {(0, "meets"), (1, "meets"), (4, "meets"), (4, "fails"), (1, "undecided"), (4, "undecided")}
reached = {try_case(random.Random(seed), 0) for seed in range(200)}
assert reached == possible, reached
reached = {try_case(rng, any_share(rng)) for rng in map(random.Random, range(200, 400))}
assert reached == possible, reached
