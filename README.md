# Site Coverage Sweep

Finds the times when ground sites have no satellite in view. It runs a visibility calculator for
each site as a child process with a time limit, merges the windows that each one prints, and reports
the gaps. It runs on Linux.

    stet build
    tmp/main run examples/sites.csv examples/elements.csv \
      --start 2027-01-07T03:00:00Z --end 2027-01-07T03:40:00Z

That prints:

    Span: 2027-01-07T03:00:00Z to 2027-01-07T03:40:00Z  2,400 s

    Site Svalbard: 2 gaps, 1,669 s in all
      gap      2027-01-07T03:05:46Z to 2027-01-07T03:18:16Z  750 s
      gap      2027-01-07T03:24:41Z to 2027-01-07T03:40:00Z  919 s
      longest  2027-01-07T03:24:41Z to 2027-01-07T03:40:00Z  919 s

    Site Fairbanks: 2 gaps, 1,832 s in all
      gap      2027-01-07T03:00:00Z to 2027-01-07T03:18:05Z  1,085 s
      gap      2027-01-07T03:23:43Z to 2027-01-07T03:36:10Z  747 s
      longest  2027-01-07T03:00:00Z to 2027-01-07T03:18:05Z  1,085 s

    Constellation: 2 gaps, 1,428 s in all
      gap      2027-01-07T03:05:46Z to 2027-01-07T03:18:05Z  739 s
      gap      2027-01-07T03:24:41Z to 2027-01-07T03:36:10Z  689 s
      longest  2027-01-07T03:05:46Z to 2027-01-07T03:18:05Z  739 s

A time range includes its start but not its end. The constellation has a gap when no site has a
satellite in view.

A site whose calculator is killed or crashes is logged on standard error, and is **unknown** for the
whole span. It may have seen a satellite at any time, so whatever the other sites don't cover is then
listed as unknown for the constellation, and not as a gap.

| Option | What it sets |
|-|-|
| `--timeout 5m` | The time limit for each calculator, which is 1m by default |
| `--jobs 8` | How many run at once, which is one for each CPU by default |
| `--max-windows 5000000` | How many separate windows a site may have before it's unknown, which is 1,000,000 by default |
| `--calculator ./mine` | A calculator of your own |

The exit code is 0 if every site is known, even with gaps, 1 if any site is unknown, 2 for a bad
option or file, and 3 if the report couldn't be written.

## The input files
Both are CSV with a header, as in examples/. Angles are in degrees, and other columns are ignored.
- **Sites:** `name`, `latitude` (north), `longitude` (east) and `min_elevation`.
- **Elements:** `epoch`, `semi_major_axis_km`, `eccentricity`, `inclination`, `raan`,
  `arg_of_perigee` and `mean_anomaly`. These are mean elements, for the equator and equinox of date.

The built-in calculator is for planning. It follows Kepler orbits with the drift from the Earth's
flattening (J2), and leaves out drag, the Sun and Moon, refraction, terrain and a site's height. On
four cores, 48 satellites over 50 sites for a year take about a minute and 300 MB.

## A calculator of your own
It gets the same arguments as the built-in one, and the elements file on standard input, unchanged
and in any format:

    tmp/main visibility --site=Svalbard --latitude=78.23 --longitude=15.39 --min-elevation=5 \
      --start=1799290800 --end=1799293200 < examples/elements.csv

It prints one `START END` line for each window, in whole seconds since 1970, and exits with 0. The
windows may be in any order, overlap, and reach outside the span.

## What's proved
For any windows and any span:
- Merged windows are sorted and disjoint, and those that touch are joined. They hold exactly the
  seconds of the span that the given windows held.
- Covered time, gaps and unknown time cover the span exactly, with no overlap.
- A known site's gaps are exactly the seconds that its windows leave out. An unknown site is unknown
  for the whole span, and has no gaps.
- The constellation's gaps are exactly the seconds when every site is known to see nothing.
- A calculator is believed only if it exited with 0 and all of its output was read.
- The window that's picked as the longest of a list is in that list, and none there is longer.

## What's only tested
Reading the files and a calculator's lines, the orbits and elevations, starting, timing and killing
the calculators, keeping each one's answer with its own site, the log, and the text of the report
with its lengths and totals. test/run.sh uses real calculators that crash, hang and flood.
test/model.py compares a whole report with a separate model of the same physics, but nothing is
compared with real tracking data.
