# Site Coverage Sweep

This program tells the planners of a small satellite constellation when their ground sites have no
satellite in view. You give it a list of sites, a file of orbital elements and a span of time. It
runs a visibility calculator for each site, and then lists the gaps in coverage, or checks them
against a limit. It has a calculator of its own, and it runs on Linux.

## Finding the gaps
From the top of this project, build the program and run it on the example's two sites and four
satellites:

    stet build
    tmp/main run examples/sites.csv examples/elements.csv \
      --start 2027-01-07T03:00:00Z --end 2027-01-07T03:40:00Z

That prints:

    Span: 2027-01-07T03:00:00Z to 2027-01-07T03:40:00Z  2,400 s

    Site Svalbard: 2 gaps, 1,669 s in all
      gap      2027-01-07T03:05:46Z to 2027-01-07T03:18:16Z  750 s
      gap      2027-01-07T03:24:41Z to 2027-01-07T03:40:00Z  919 s
      longest  2027-01-07T03:24:41Z to 2027-01-07T03:40:00Z  919 s

    Site Fairbanks: 2 gaps, 1,832 s in all
      gap      2027-01-07T03:00:00Z to 2027-01-07T03:18:05Z  1,085 s
      gap      2027-01-07T03:23:43Z to 2027-01-07T03:36:10Z  747 s
      longest  2027-01-07T03:00:00Z to 2027-01-07T03:18:05Z  1,085 s

    Constellation: 2 gaps, 1,428 s in all
      gap      2027-01-07T03:05:46Z to 2027-01-07T03:18:05Z  739 s
      gap      2027-01-07T03:24:41Z to 2027-01-07T03:36:10Z  689 s
      longest  2027-01-07T03:05:46Z to 2027-01-07T03:18:05Z  739 s

A time range includes its start but not its end. The constellation has a gap when no site has a
satellite in view.

A site whose calculator is killed or crashes is logged on standard error, and is **unknown** for the
whole span. It may have seen a satellite at any time, so whatever the other sites don't cover is then
listed as unknown for the constellation, and not as a gap.

`--start` and `--end` are required, and these options aren't:

| Option | What it sets |
|-|-|
| `--timeout 5m` | The time limit for each calculator, which is 1m by default |
| `--jobs 8` | How many calculators run at once, which is one for each CPU by default |
| `--max-windows 5000000` | How many separate windows of visibility a site may have before it's unknown, so that one calculator can't use up the memory. It's 1,000,000 by default |
| `--calculator ./mine` | A calculator of your own |

The exit code is 0 if every site is known, even with gaps, 1 if any site is unknown, 2 for a bad
option or file, and 3 if the report couldn't be written. Every command refuses an option that's given
twice, even with the same value.

## The input files
Both files are CSV with a header, like those in examples/. Angles are in degrees, and other columns
are ignored.
- **The sites file** needs the columns `name`, `latitude` (north), `longitude` (east) and
  `min_elevation`.
- **The elements file** needs `epoch`, `semi_major_axis_km`, `eccentricity`, `inclination`, `raan`,
  `arg_of_perigee` and `mean_anomaly`. These are mean elements, for the equator and equinox of date.

The built-in calculator is for planning. It follows Kepler orbits with the drift from the Earth's
flattening (J2), and leaves out drag, the Sun and Moon, refraction, terrain and a site's height. On
four cores, 48 satellites over 50 sites for a year take about a minute and 300 MB.

## Checking against a limit
`check` takes the files and options of `run`, and says whether each site and the constellation keep
their gaps within a limit, and are covered for enough of the time.

    tmp/main check examples/sites.csv examples/elements.csv \
      --start 2027-01-07T03:00:00Z --end 2027-01-07T03:40:00Z --max-gap 16m --min-contact 385s

That prints:

    Span: 2027-01-07T03:00:00Z to 2027-01-07T03:40:00Z  2,400 s

    Site Svalbard: meets, limit 960 s, 30.45% covered, longest gap 919 s
    Site Fairbanks: fails, limit 960 s, 9.58% covered, longest gap 2,170 s
      over     2027-01-07T03:00:00Z to 2027-01-07T03:36:10Z  2,170 s
    Constellation: meets, limit 960 s, 40.04% covered, longest gap 750 s

    Sites: meets 1, fails 1, undecided 0

| Option | What it sets |
|-|-|
| `--max-gap 16m` | The limit, in whole seconds, for the constellation and each site that has no `max_gap_s`. It's required |
| `--min-contact 385s` | The shortest usable window, in whole seconds, which is 0s by default |
| `--min-covered 99.5` | The least share of the span for which each site and the constellation have to be covered, in percent. It's from 0 to 100, no finer than a hundredth, and 0 by default |
| `--csv` | Prints a table in place of the report |

Only **contacts** count as covered. Those are a site's merged windows that last at least
`--min-contact`, or touch the span's start or end, since they may go on outside it. The constellation
is covered when any known site has a contact.

A site or the constellation `fails` if a gap is longer than its limit, or if it's known to be covered
for less than `--min-covered`. It's `undecided` if a stretch of unknown time is longer than the limit,
or if only unknown time could make up the share, for which it gets no `short` row. Otherwise it
`meets` them. Just the gaps and stretches that are over the limit are listed. Shares are rounded
down, and say "at least" if some of the span is unknown. With `--csv`, the example prints:

    kind,name,verdict,limit_s,covered_s,gap_s,unknown_s,gaps,over,longest_gap_s
    site,Svalbard,meets,960,731,1669,0,2,0,919
    site,Fairbanks,fails,960,230,2170,0,1,1,2170
    constellation,,meets,960,961,1439,0,2,0,750

`gaps` counts all gaps, and `over` those longer than the limit. The last three cells are empty where
there's unknown time.

In the report, one that fails for its share gets a last row, with the fewest whole seconds more that
would reach it. With just `--max-gap 20m --min-covered 30`, the example has:

    Site Fairbanks: fails, limit 1,200 s, 23.66% covered, longest gap 1,085 s
      short    of 30.00% by 152 s

A site can have its own limit, in whole seconds, in a column `max_gap_s` of the sites file. A blank
cell leaves it with `--max-gap`. If there's no such column, `check` refuses any heading that begins
with "maxgap", ignoring case and everything but its letters, such as `Max_Gap_S` or `max gap (min)`.
That can't catch other spellings, such as `mx_gap_s` or `limit`, a misspelled column beside a real
`max_gap_s`, or limits that are in minutes. `run` ignores all of these columns, whatever they hold.

The exit code is 4 if any verdict is `fails`, else 1 if any site is unknown, else 0. Codes 2 and 3 are
as in `run`, and come first.

## A calculator of your own
A calculator that you name with `--calculator` gets the same arguments as the built-in one. It gets
the elements file on standard input, unchanged and in any format. This runs the built-in one by hand:

    tmp/main visibility --site=Svalbard --latitude=78.23 --longitude=15.39 --min-elevation=5 \
      --start=1799290800 --end=1799293200 < examples/elements.csv

A calculator prints one `START END` line for each window in which a satellite is in view, in whole
seconds since 1970, and exits with 0. The windows may be in any order, overlap, and reach outside the
span.

If it starts helper processes, it has to fail when one of them does. The sweep sees only its own exit
code, so the windows that a crashed helper didn't print would count as gaps. Helpers that it doesn't
wait for have 2 s by the clock to end.

A calculator that floods the sweep with output harms other sites no more than one that only uses the
CPU, except that it can use up their helpers' 2 s. That's because the sweep reads its calculators in
turn, and the time that one spends waiting while the others are read doesn't count toward its limit.
Calculators that flood or hang are still killed, but the sweep may then take about as long as with
`--jobs 1`. One that runs alone is killed at its limit.

## Warnings
`run` and `check` warn of two likely mistakes. Neither warning changes the output or the exit code.

**The elements may be too old, or have a mistyped year.** Without `--calculator`, one line is logged
if any epoch is more than 30 days before the span's start or after its end. It says how many
satellites are that far off, and gives the farthest epoch, or the first of those that tie:

    warn: epoch more than 30 days from the span satellites=4 farthest="2026-01-07T00:00:00Z"

It's only a warning because old elements may be meant. It can't catch a wrong epoch that's inside the
span or within 30 days of it, the same wrong year in both the span and the epochs, or any epoch that
goes to a calculator of your own.

**A calculator may be printing milliseconds, or counting from the span's start.** A known site is
logged if its calculator printed a window that isn't empty, but none that has a second in the span:

    warn: every window is outside the span site="Svalbard"

It's only a warning because a stored list of passes can rightly miss a short span. Windows that
`--min-contact` drops still count as inside. It can't catch wrong times if even one second of them
lands in the span, as with the wrong time zone over a long span, or a calculator that prints nothing,
or only empty windows.

NOTES.md has the finer rules, and the program's limits on time and memory.

## What's proved
These hold for every sweep that finishes, whatever its calculators print, and in whatever order. The
proofs trust what Stet's library reports of each calculator's output and of how it ended.

**The gaps are exactly what the calculators found.** The sweep is planned with the sites, elements,
span, time limit and window limit that were read, and each site's result comes from the calculator
that was started for it. A known site is covered in just the seconds of the span that its calculator
printed, and the rest are its gaps. Windows that overlap or touch are joined. The constellation has
a gap just when every site is known to see nothing. Covered time, gaps and unknown time make up the
span, with no overlap.

**A failed calculator never shows as a gap.** A site is known only if its calculator exited with 0
in time, left no process running, and had all of its output read, which was nothing but windows and
blank lines of at most 1,024 bytes each. An unknown site is unknown for the whole span, and has no
gaps. That doesn't cover a helper whose crash its calculator hides by exiting with 0.

**A healthy calculator isn't thrown away.** One that ends and prints in that way, in fewer lines
than `--max-windows`, is always believed. Apart from its time limit, the sweep stops one only for a
bad line, or for more lines than that. No site is given up for lack of files or processes while
other calculators are running. Giving time back never brings a deadline forward, and none is given
for a round of reading in which only that calculator had anything to report.

**The report says what was found.** `run` lists just those gaps and that unknown time, under the right
site, with their true lengths, counts and totals. It names the longest gap, and the first if several
tie. `check`'s report and table are written from the same verdicts and seconds, so they agree. The
text of all three is proved byte for byte, against src/wording.stet and src/check_wording.stet.

**A verdict follows the rules above, and an unknown site can't make it wrong.** `check` counts just
the contacts as covered, and judges by the limits and the share that were read. Without
`--min-contact`, it judges the same gaps that `run` lists. `meets` and `fails` would stand whatever
the unknown sites had seen. An `undecided` would be `fails` if they had seen nothing, and `meets` if
they had always had a satellite in view.

**A share never contradicts its verdict.** Though it's rounded, the share that's shown is at least the
required one beside `meets`, and is less than it above a `short` row. That row has the fewest seconds
that would make up the share. Raising the share never makes a verdict better, and at 0 only the limit
decides, and there's no `short` row.

**A script can go by the exit code.** It's 0, 1 or 4 only when the output was written, and then it
follows the rules above.

**The warnings are due when their rules say.** Just the right sites are picked as outside the span.
The warning about epochs is due just when one is more than 30 days off, and has the right count and
the first of the farthest.

**No calculator's output can grow without bound in the sweep.** However much one prints, the sweep
keeps at most twice `--max-windows` of its windows plus one, 1,024 bytes of an unfinished line, and
500 bytes of its errors. Merging briefly takes more.

**The built-in calculator misses no pass by skipping ahead,** provided that no satellite rises or
sinks faster than the rate that it works out, which is only tested. It then finds the same passes as
trying every second would. Its search ends, and it prints every pass that it finds. The proof assumes
that Kepler's equation is solved within 50 steps, which is checked on every call. If it weren't, the
calculator would crash and its site be unknown. The hardest cases in the tests take 12 steps.

## What's only tested
- **The orbits and elevations** are compared with a separate model of the same physics, by
  test/orbit_model.py, but never with real tracking data. The rate above is tried on generated orbits,
  sites and years from the whole range that's allowed.
- **Reading the options and the files** is tested, with each site's `max_gap_s`, the epochs, and the
  refusals of repeated options and misspelled headings. It's proved only that there's at least one
  site, and that no two have the same name. test/verdict_model.py compares `check`, from its options
  and files to its output and log, with a second-by-second model and with `run`.
- **Starting a calculator** is tested: that the right program is run, that it gets the site's
  coordinates, the span and the elements, that the built-in one uses them, and that `--jobs` run at
  once.
- **Timing and killing a calculator** are tested with real ones, though it's proved that each is
  started with its time limit, and set up to be killed along with its helpers. They crash, hang and
  try to escape in test/real_processes.sh, and leave helpers behind in test/leftover_processes.py.
  test/flood_timing.py checks that deadlines are really moved beside floods, and by enough.
  src/end_to_end/model.tests runs a sweep under simulated faults.
- **Writing the log** is tested, and so is leaving out the warning about epochs with `--calculator`.
- **A calculator that prints `--max-windows` lines or more** is tested to be believed, if they merge
  into few enough windows as they arrive.
- **How a time is spelled** is tested. The proof of the report takes it from Stet's library.
- **Memory in bytes** is tested by test/flood_memory.py, which keeps three endless floods under 300 MB.
  test/largest_answer.py runs a site that has 1,000,000 windows.

To check all of this, run `stet prove --thorough` and then `stet test --thorough --scripts`.
