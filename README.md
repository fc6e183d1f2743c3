# Site Coverage Sweep

Finds the times when ground sites have no satellite in view. It runs a visibility calculator for
each site as a child process with a time limit, merges the windows that each one prints, and reports
the gaps, or checks them against a limit. It runs on Linux.

    stet build
    tmp/main run examples/sites.csv examples/elements.csv \
      --start 2027-01-07T03:00:00Z --end 2027-01-07T03:40:00Z

That prints:

    Span: 2027-01-07T03:00:00Z to 2027-01-07T03:40:00Z  2,400 s

    Site Svalbard: 2 gaps, 1,669 s in all
      gap      2027-01-07T03:05:46Z to 2027-01-07T03:18:16Z  750 s
      gap      2027-01-07T03:24:41Z to 2027-01-07T03:40:00Z  919 s
      longest  2027-01-07T03:24:41Z to 2027-01-07T03:40:00Z  919 s

    Site Fairbanks: 2 gaps, 1,832 s in all
      gap      2027-01-07T03:00:00Z to 2027-01-07T03:18:05Z  1,085 s
      gap      2027-01-07T03:23:43Z to 2027-01-07T03:36:10Z  747 s
      longest  2027-01-07T03:00:00Z to 2027-01-07T03:18:05Z  1,085 s

    Constellation: 2 gaps, 1,428 s in all
      gap      2027-01-07T03:05:46Z to 2027-01-07T03:18:05Z  739 s
      gap      2027-01-07T03:24:41Z to 2027-01-07T03:36:10Z  689 s
      longest  2027-01-07T03:05:46Z to 2027-01-07T03:18:05Z  739 s

A time range includes its start but not its end. The constellation has a gap when no site has a
satellite in view.

A site whose calculator is killed or crashes is logged on standard error, and is **unknown** for the
whole span. It may have seen a satellite at any time, so whatever the other sites don't cover is then
listed as unknown for the constellation, and not as a gap.

The sweep reads its calculators in turn. Time that one spends waiting while the others are read
doesn't count toward its limit, so a calculator that floods harms other sites no more than one that
only uses the CPU. Calculators that flood or hang are still killed, but the sweep may then take about
as long as with `--jobs 1`. One that runs alone is killed at its limit.

| Option | What it sets |
|-|-|
| `--timeout 5m` | The time limit for each calculator, which is 1m by default. It runs on while the sweep is suspended |
| `--jobs 8` | How many run at once, which is one for each CPU by default |
| `--max-windows 5000000` | How many separate windows a site may have before it's unknown, which is 1,000,000 by default |
| `--calculator ./mine` | A calculator of your own |

The exit code is 0 if every site is known, even with gaps, 1 if any site is unknown, 2 for a bad
option or file, and 3 if the report couldn't be written. Every command refuses an option that's given
twice, even with the same value.

## Checking against a limit
`check` takes the files and options of `run`, and says whether each site and the constellation keep
their gaps within a limit, and are covered for enough of the time.

    tmp/main check examples/sites.csv examples/elements.csv \
      --start 2027-01-07T03:00:00Z --end 2027-01-07T03:40:00Z --max-gap 16m --min-contact 385s

That prints:

    Span: 2027-01-07T03:00:00Z to 2027-01-07T03:40:00Z  2,400 s

    Site Svalbard: meets, limit 960 s, 30.45% covered, longest gap 919 s
    Site Fairbanks: fails, limit 960 s, 9.58% covered, longest gap 2,170 s
      over     2027-01-07T03:00:00Z to 2027-01-07T03:36:10Z  2,170 s
    Constellation: meets, limit 960 s, 40.04% covered, longest gap 750 s

    Sites: meets 1, fails 1, undecided 0

| Option | What it sets |
|-|-|
| `--max-gap 16m` | The limit, in whole seconds, for the constellation and each site that has no `max_gap_s`. It's required |
| `--min-contact 385s` | The shortest usable window, in whole seconds, which is 0s by default |
| `--min-covered 99.5` | The least share of the span for which each site and the constellation have to be covered, in percent. It's from 0 to 100, no finer than a hundredth, and 0 by default |
| `--csv` | Prints a table in place of the report |

Only **contacts** count as covered. Those are a site's merged windows that last at least
`--min-contact`, or touch the span's start or end, since they may go on outside it. The constellation
is covered when any known site has a contact.

A site or the constellation `fails` if a gap is longer than its limit, or if it's known to be covered
for less than `--min-covered`. It's `undecided` if a stretch of unknown time is longer than the limit,
or if only unknown time could make up the share, for which it gets no `short` row. Otherwise it
`meets` them. Just the gaps and stretches that are over the limit are listed. Shares are rounded
down, and say "at least" if some of the span is unknown. With `--csv`, the example prints:

    kind,name,verdict,limit_s,covered_s,gap_s,unknown_s,gaps,over,longest_gap_s
    site,Svalbard,meets,960,731,1669,0,2,0,919
    site,Fairbanks,fails,960,230,2170,0,1,1,2170
    constellation,,meets,960,961,1439,0,2,0,750

`gaps` counts all gaps, and `over` those longer than the limit. The last three cells are empty where
there's unknown time.

In the report, one that fails for its share gets a last row, with the fewest whole seconds more that
would reach it. With just `--max-gap 20m --min-covered 30`, the example has:

    Site Fairbanks: fails, limit 1,200 s, 23.66% covered, longest gap 1,085 s
      short    of 30.00% by 152 s

The exit code is 4 if any verdict is `fails`, else 1 if any site is unknown, else 0. Codes 2 and 3 are
as in `run`, and come first.

## The input files
Both are CSV with a header, as in examples/. Angles are in degrees, and other columns are ignored.
- **Sites:** `name`, `latitude` (north), `longitude` (east) and `min_elevation`. `check` also
  reads `max_gap_s`, if it's there: a site's own limit in whole seconds, or blank for `--max-gap`.
  If it isn't there, `check` refuses any heading that begins with "maxgap", ignoring case and
  everything but its letters, such as `Max_Gap_S` or `max gap (min)`. That can't catch other
  spellings, such as `mx_gap_s` or `limit`, a misspelled column beside a real `max_gap_s`, or limits
  that are in minutes.
- **Elements:** `epoch`, `semi_major_axis_km`, `eccentricity`, `inclination`, `raan`,
  `arg_of_perigee` and `mean_anomaly`. These are mean elements, for the equator and equinox of date.

Without `--calculator`, if any epoch is more than 30 days before the span's start or after its end,
`run` and `check` log one line, with how many satellites are that far off, and the farthest epoch, or
the first of those that tie:

    warn: epoch more than 30 days from the span satellites=4 farthest="2026-01-07T00:00:00Z"

That changes neither the output nor the exit code, since old elements may be meant. It can't catch a
wrong epoch that's inside the span or within 30 days of it, the same wrong year in both the span and
the epochs, or any epoch that goes to a calculator of your own.

The built-in calculator is for planning. It follows Kepler orbits with the drift from the Earth's
flattening (J2), and leaves out drag, the Sun and Moon, refraction, terrain and a site's height. On
four cores, 48 satellites over 50 sites for a year take about a minute and 300 MB.

## A calculator of your own
It gets the same arguments as the built-in one, and the elements file on standard input, unchanged
and in any format:

    tmp/main visibility --site=Svalbard --latitude=78.23 --longitude=15.39 --min-elevation=5 \
      --start=1799290800 --end=1799293200 < examples/elements.csv

It prints one `START END` line for each window, in whole seconds since 1970, and exits with 0. The
windows may be in any order, overlap, and reach outside the span. If it starts other processes, it
has to fail when one of them does, since the sweep sees only its own exit code. Any that it doesn't
wait for have 2 s by the clock to end, and floods at other sites can use that up.

If a known site's calculator printed a window that isn't empty, but none that has a second in the
span, it may be printing milliseconds, or counting from the span's start. So `run` and `check` log:

    warn: every window is outside the span site="Svalbard"

That changes neither the output nor the exit code, since a stored list of passes can rightly miss a
short span. Windows that `--min-contact` drops still count as inside. It can't catch wrong times if
even one second of them lands in the span, as with the wrong time zone over a long span, or a
calculator that prints nothing, or only empty windows.

## What's proved
**From what the calculators print to the report,** for any output, split into any chunks, and with
the calculators taking turns in any order:
- The sweep is planned with the sites, elements, span, time limit and window limit that were read.
  There's at least one site, and no two have the same name. That the right program is then run, and
  gets the site's coordinates, the span and the elements, is only tested.
- Each site's outcome comes from the output and the ending of the calculator started for that site.
- A site isn't given up for lack of files or processes to start its calculator while others run.
- A site is known only if its calculator ended cleanly, and printed nothing but windows and blank
  lines, of at most 1,024 bytes each. To end cleanly is to exit with 0 in time, with all output read
  and no process left running. If it did all that, in fewer lines than `--max-windows`, the site is
  always known.
- A known site is covered in exactly the seconds of the span that its calculator's lines show, so no
  line is dropped.
- The sites that are picked for the "outside the span" warning are exactly those of its rule. Writing
  their lines is only tested.
- Apart from its time limit, a calculator is stopped only if it has printed a bad line, or more lines
  than `--max-windows`.
- Giving time back never makes a calculator's deadline earlier, and none is given for a round of
  reading in which only it had anything to report. Setting that deadline, and that enough is given
  back, are only tested.
- Merged windows are sorted and disjoint, and those that touch are joined. Covered time, gaps and
  unknown time cover the span exactly, with no overlap.
- A known site's gaps are exactly the seconds that its windows leave out. An unknown site is unknown
  for the whole span, and has no gaps.
- The constellation's gaps are exactly the seconds when every site is known to see nothing.
- `run`'s report lists just those gaps and that unknown time, under the right site, with their true
  lengths, counts and totals. It names the longest gap, and the first if several tie.
  src/wording.stet gives its text, byte for byte.
- `run` exits with 0 or 1 only when its report was written, and then with 1 just when a site is
  unknown.
- However much a calculator prints, the sweep keeps at most twice `--max-windows` of its windows plus
  one, 1,024 bytes of an unfinished line, and 500 bytes of its errors. A merge briefly takes more.

**`check`** gets its sites' outcomes in the same way, and from there:
- A site is covered in exactly the seconds of its contacts, and the constellation when any known site
  is. With no `--min-contact`, the gaps and unknown time are those of `run`.
- Each verdict follows the rule above, with the share that was read from `--min-covered`, and the
  limit that was read for that site, or else `--max-gap`. Reading the options, and `max_gap_s` from
  the site's row, is only tested.
- With a share of 0, only the limit decides a verdict, and there's no `short` row. Raising the share
  never makes a verdict better.
- Rounding never makes a share contradict its verdict. The share that's shown is at least the required
  one beside `meets`, and is less than it above a `short` row.
- A `short` row has the fewest whole seconds more that would reach the required share.
- `meets` and `fails` would stand whatever the unknown sites had seen. An `undecided` would be `fails`
  if they had seen nothing, and `meets` if they had always had a satellite in view.
- Covered, gap and unknown seconds add up to the span.
- The report and the table are both written from those verdicts and seconds, so they agree.
  src/check_wording.stet gives their text, byte for byte.
- It exits with 0, 1 or 4 only when its output was written, and then by the rule above.

**The warning about epochs** is due exactly when one is more than 30 days from the span, and has the
right count and the first of the farthest. Reading the epochs, leaving it out with `--calculator` and
writing its line are only tested.

These proofs are about sweeps that finish, and they trust what Stet's `children` reports of each
calculator's output and ending. That has only the calculator's own exit code, so if it exits with 0
after one of its workers has crashed, the lost windows count as gaps. It's proved that each calculator
is started with the time limit, and set up to be killed along with its processes. The killing itself
is only tested.

**The built-in calculator** prints every pass that it finds, for each satellite. Its search ends,
and a satellite's passes are sorted, apart and inside the span. Skipping ahead finds the same passes
as trying every second, *provided that* no satellite rises or sinks faster than the rate that the
calculator works out from its speed limit. That condition is only tested.

## What's checked at run time
Kepler's equation has to be solved within 50 steps. If it weren't, the calculator would crash and
its site be unknown. The proof about skipping assumes that it's solved at every second. The hardest
cases in the tests take 12 steps.

## What's only tested
- The orbits and elevations. The speed limit and the rate above are tried on generated orbits, sites
  and years from the whole range that's allowed. test/orbit_model.py compares a whole report with a
  separate model of the same physics, but nothing is compared with real tracking data.
- Reading the options and the CSV files, with the refusals of repeated options and misspelled headings.
- A calculator's arguments and their use by the built-in one, and that its input arrives.
- test/verdict_model.py compares `check`, from its options and files to its output and log, with a
  second-by-second model and with `run`.
- Timing and killing the calculators, `--jobs`, and the log. test/real_processes.sh uses real calculators that
  crash, hang, flood and try to escape, and test/leftover_processes.py ones that leave a process behind.
  test/flood_timing.py runs healthy and slow ones beside floods of several kinds.
  src/main.tests runs a sweep under simulated faults.
- That a site can be known though its calculator prints `--max-windows` lines or more, if they merge
  into few enough windows as they arrive.
- How a time is spelled. The proof of the report takes that from Stet's `time`, less the ".000".
- Memory in bytes. test/flood_memory.py keeps three endless floods under 300 MB. The report is built in
  memory, at about 125 bytes a gap, so 1,000 sites with 26,000 gaps each take over 3 GB. `check`
  takes 2 GB for those even if it lists none. Nothing limits the memory that a calculator uses itself.
