# Notes

## Open questions
- **What is a gap of the constellation as a whole?** Taken as a time when *no* site has a satellite
  in view, since SPEC.md merges the sites' windows into these gaps. The other reading is a time when
  *some* site has none. Each site's own gaps answer that.
- **Can the constellation have a gap while a site is unknown?** Taken as no, since that site may
  have had a satellite in view. The times that no other site covers are listed as unknown, with
  their lengths, so one failed calculator turns all of the constellation's gaps into unknown time.
- **How many windows may a site have?** SPEC.md sets no limit, but without one a calculator that
  prints ever new windows uses up the sweep's memory, and every site is lost. Taken as 1,000,000
  separate windows, after which the site is unknown. `--max-windows` changes it.
- **How large may a whole sweep be?** Taken as what fits in memory, since the report is built there
  and takes about twice its own size. 1,000 sites with 26,000 gaps each take 3.2 GB, and a year of 48
  low satellites can give a site 43,000. A larger sweep would need its report written in pieces.
- **Does a time limit run on while the sweep is held up?** Taken as yes, as it goes by the clock. If
  the sweep is suspended, or its log is piped to a pager that isn't reading, a healthy calculator
  with much to print has to wait, and can be killed at its limit. Its site is then unknown. The other
  choice is to stop the clock, and let a calculator that hangs run longer too.
- **Does the sweep have to withstand a hostile calculator?** Taken as no, since it runs with the
  operator's rights. One that sends SIGKILL to its parent, which watches it for the sweep, is unknown,
  but the processes that it started outlive the sweep. Ruling that out would take a sandbox.
- **Is a calculator believed if its helpers end just after it?** Taken as yes, within 2 s, since
  ordinary ones do, such as a Python pool's. But only the calculator's own exit code is seen. If it
  exits with 0 without waiting for a worker, and that crashes by then, the lost windows look like
  gaps. The other choice marks such ordinary calculators unknown, some of them at random.
- **Who supplies the calculator, and what format do the elements have?** SPEC.md doesn't say. The
  program has a calculator of its own, which reads Keplerian elements from CSV, since a planned
  constellation has no TLEs yet. An operator can name another, which may read any format.

## Rules that must always hold
1. A site's merged windows are sorted and disjoint, and two that touch are joined.
2. Merging neither loses nor invents a second of visibility inside the span, and keeps none outside.
3. A site's windows and gaps cover the span exactly, with no overlap.
4. A site whose calculator was killed or crashed is unknown for the whole span, whatever it printed.
5. Unknown time is never counted as a gap, for a site or for the constellation.
6. No gap is longer than the one that's reported as the longest.
7. A calculator that hangs or misbehaves costs only its own site, and doesn't outlive the sweep.
   A hostile one and a log that nobody reads are exceptions (see above).
8. A site's outcome comes from its own calculator, and every line that a believed one printed counts.
9. The built-in calculator finds the same passes as it would by trying every second.

## Other rules
- A satellite is in view for a second if it's at or above the minimum elevation as that second
  begins. Times are UTC without leap seconds, and the span has to be whole seconds in the years 0 to
  9999.
- Sites are reported in the order of their file. Of gaps that tie for the longest, the first is named.
- A file with no sites or no satellites is refused, and so is a site name that's blank, is repeated or
  has control characters.
- An orbit is refused if its perigee is underground or its apogee is beyond 1,500,000 km. With
  `--calculator`, the elements aren't checked.
- A calculator's time limit counts from its own start, and a failed one isn't run again.
- If the system is short of files, processes or memory to start a calculator, its site waits until
  another calculator ends, so fewer than `--jobs` may run. It's unknown if none is running.
- A site is also unknown if its calculator can't be started, leaves a process running for 2 s after
  it exits, or prints a line that isn't a window. That includes a window that ends before it starts,
  and a line of over 1,024 bytes before its line feed. Blank lines and empty windows are ignored.
- `--max-windows` counts a site's windows once they're clipped and merged. They're also counted now
  and then as they arrive, so a calculator may be stopped though its later windows would have joined
  them up.
- A calculator that exits with 0 and prints nothing saw nothing, so its whole span is a gap.
- A calculator's standard error is shown only if it fails, and then just the last 500 bytes.
- A sweep that's ended by a signal while its calculators run prints no report.
