#!/usr/bin/env python3
"""Checks that calculators which flood don't use up the time limits of others."""
import glob
import os

from harness import FIRST_YEAR, sweep, unknown, warnings, write_calculator

# The site's name says how this calculator behaves.
write_calculator("""#!/bin/bash
case ${1#--site=} in
  good)   paste -d' ' <(seq 0 31535999) <(seq 1 31536000) ;;
  flood*) yes '0 60' ;;

  # Each of these moves much through one of its streams, in a small part of its time limit.
  prints)    yes '0 31536000' | head -n 3000000; touch prints.done ;;
  complains) head -c 30000000 /dev/zero >&2; echo 0 31536000; touch complains.done ;;
  reads)     test "$(wc -c)" -eq 30000000 && echo 0 31536000; touch reads.done ;;

  # These would be over their limits even if they ran alone.
  sleeps)   cat > /dev/null; sleep 2; echo 0 60 ;;
  trickles) cat > /dev/null; for _ in {1..40}; do echo 0 60; sleep 0.05; done ;;
  hangs)    sleep 600 ;;

  # To save time, these floods crash once the three healthy calculators are done.
  *) case ${1#--site=} in
       repeats*)  yes '0 60' & ;;
       blanks*)   yes '' & ;;
       scatters*) while :; do cat scattered; done & ;;
       rants*)    yes >&2 & ;;
     esac
     until [[ -e prints.done && -e complains.done && -e reads.done ]]; do sleep 0.2; done
     kill $!; exit 1 ;;
esac
""")

with open("scattered", "w") as file:
    file.writelines(f"{n * 7919 % 100_000 * 2} {n * 7919 % 100_000 * 2 + 1}\n" for n in range(100_000))
with open("large", "wb") as file:
    file.write(bytes(30_000_000))
with open("small", "w") as file:
    file.write("elements\n")


def run_at_once(sites, limit, elements="/dev/null"):
    """Runs all the sites at once, of which some have to end up unknown."""
    options = [f"--jobs={len(sites)}", f"--timeout={limit}s"]
    done = sweep("run", sites, FIRST_YEAR, *options, elements=elements)
    assert done.code == 1, done
    return done


def killed(sites):
    return warnings(sites, "killed at its time limit")


# Whatever a flood prints, and whichever stream a healthy calculator needs, its site is known.
healthy = ["prints", "complains", "reads"]
for kind in ["repeats", "blanks", "scatters", "rants"]:
    floods = [f"{kind}{n}" for n in range(16)]
    summaries = run_at_once(floods[:8] + healthy + floods[8:], 3, "large").summaries
    assert summaries[8:11] == [f"Site {site}: no gaps" for site in healthy], (kind, summaries[8:11])
    assert summaries[:8] + summaries[11:-1] == unknown(floods), summaries
    for path in glob.glob("*.done"):
        os.remove(path)

# Floods don't save a calculator that's slow by itself, and all take about as long as one at a time.
floods = ["flood1", "flood2", "flood3", "flood4"]
for elements, slow in [("small", ["sleeps", "trickles"]), ("large", ["hangs"])]:
    done = run_at_once(slow + floods, 1, elements)
    assert (done.summaries[:-1], done.log) == (unknown(slow + floods), killed(slow + floods)), done
    assert done.seconds < len(slow + floods) + 3, done.seconds

# A flood that runs alone is killed at its limit.
done = run_at_once(["flood"], 2)
assert done.log == killed(["flood"]) and 2 <= done.seconds < 3.5, done

# One job at a time, this would take a little over three limits.
floods = ["flood1", "flood2", "flood3"]
done = run_at_once(["good", *floods], 10)
assert done.summaries == ["Site good: no gaps", *unknown(floods), "Constellation: no gaps"], done
assert done.log == killed(floods), done.log
assert done.seconds < 45, done.seconds
