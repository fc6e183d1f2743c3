# Notes

## Rules that must always hold
1. A site's merged windows are sorted and disjoint, and two that touch are joined.
2. Merging neither loses nor invents a second of visibility inside the span, and keeps none outside.
3. A site's windows and gaps cover the span exactly, with no overlap. For `check`, its contacts do
   so in place of its windows.
4. A site whose calculator was killed or crashed is unknown for the whole span, whatever it printed.
5. Unknown time is never counted as a gap, for a site or for the constellation.
6. No gap is longer than the one that's reported as the longest.
7. A calculator that hangs or misbehaves costs only its own site, and doesn't outlive the sweep.
   A hostile one and a log that nobody reads are exceptions (see the limits below).
8. A site's outcome comes from its own calculator, and every line that a believed one printed counts.
9. The built-in calculator finds the same passes as it would by trying every second.
10. A verdict of `meets` or `fails` would stand whatever the unknown sites had seen, and it's
    `undecided` only when they could tip it.
11. Covered, gap and unknown seconds add up to the span, and `check`'s report and table agree.
12. Without `--min-contact`, `check` judges exactly the gaps and unknown time that `run` lists.
13. `--min-covered 0` is the same as leaving it out, and then only the limit decides a verdict.
14. Raising `--min-covered` never makes a verdict better. From best to worst, they're `meets`,
    `undecided` and `fails`.
15. If only unknown time could make up the share, and no gap is over the limit, the verdict is
    `undecided`, and it gets no `short` row.
16. A warning never changes the report, the table or the exit code, and is logged exactly when its
    rule in README.md says.
17. A calculator that floods harms other sites no more than one that only uses the CPU. A helper's 2 s
    are an exception (see the limits below).

## Other rules
- The constellation has a gap when *no* site has a satellite in view, or for `check`, a contact.
- The constellation has no gap while a site is unknown. The times that no other site covers are
  unknown, so one failed calculator turns all of its gaps into unknown time.
- The program has a calculator of its own, which reads Keplerian elements from CSV. An operator can
  name another, which may read any format.
- A satellite is in view for a second if it's at or above the minimum elevation as that second
  begins. Times are UTC without leap seconds, and the span has to be whole seconds in the years 0 to
  9999.
- Sites are reported in the order of their file. Of gaps that tie for the longest, the first is named.
- A file with no sites or no satellites is refused, and so is a site name that's blank, is repeated or
  has control characters.
- An orbit is refused if its perigee is underground or its apogee is beyond 1,500,000 km. With
  `--calculator`, the elements aren't checked.
- Epochs are compared with the span to the microsecond. Far ones are logged, in UTC, before any
  calculator starts.
- A calculator's time limit counts from its own start, and a failed one isn't run again.
- A calculator gets back the time that the sweep spends on others while it may be waiting, which is
  while it has 4,096 bytes or more in a pipe to be read, or has input still to be written. So one
  that leaves a large elements file unread has longer beside floods. Otherwise one that's just slow,
  and prints little, is killed at its limit.
- If the system is short of files, processes or memory to start a calculator, its site waits until
  another calculator ends, so fewer than `--jobs` may run. It's unknown if none is running.
- A calculator is believed if its helpers end within 2 s after it. Only its own exit code is seen, so
  if it exits with 0 without waiting for a worker, and that crashes by then, the lost windows look
  like gaps.
- A site is also unknown if its calculator can't be started, leaves a process running for 2 s after
  it exits, or prints a line that isn't a window. That includes a window that ends before it starts,
  and a line of over 1,024 bytes before its line feed. Blank lines and empty windows are ignored.
- `--max-windows` counts a site's windows once they're clipped and merged. They're also counted now
  and then as they arrive, so a calculator may be stopped though its later windows would have joined
  them up.
- A calculator that exits with 0 and prints nothing saw nothing, so its whole span is a gap.
- Sites whose windows are all outside the span are logged once every calculator has ended, in the
  order of their file.
- A calculator's standard error is shown only if it fails, and then just the last 500 bytes.
- A sweep that's ended by a signal while its calculators run prints no report.

### Checking against a limit
- A site's merged window is a contact if it lasts at least `--min-contact`, or touches the span's
  start or end. Only contacts count as covered, and short windows at different sites don't add up.
  `--max-windows` counts the short ones too.
- Only time inside the span is judged. A site or the constellation `fails` if a gap is longer than
  its limit, or if it's short of `--min-covered` even with its unknown time. Otherwise it's
  `undecided` if a stretch of unknown time is longer than the limit, or if it needs unknown time to
  reach the share, and else it `meets`. So with no share required, an unknown site meets a limit
  that's as long as the span, though the exit code still tells of it.
- `--min-covered` is the same for every site and the constellation, and exactly that share is enough.
  One that fails for it gets a `short` row, with the fewest whole seconds more that would reach it.
- `--min-covered` goes by its value, so `99.500`, `+99.5` and `9.95e1` are all taken as 99.5.
- A site's limit is its `max_gap_s`, or `--max-gap` if that's blank or missing. The constellation's
  is always `--max-gap`. `run` ignores the column, whatever it holds.
- Spaces and tabs around a heading don't count. Of several misspelled headings, the first is named.
- `max_gap_s` may be written as `600` or `600.0`, and has to fit in 64 bits.
- Shares are rounded down, so that 100.00% means every second. The tally's counts have commas.
- The table has names as they are, even one that a spreadsheet would take for a formula.
- `check` exits with 4 if any verdict is `fails`, even if a site is unknown. Codes 2 and 3 come first.

### Limits
- A site may have 1,000,000 separate windows, after which it's unknown, so that one calculator can't
  use up the sweep's memory. `--max-windows` changes that.
- A whole sweep has to fit in memory, since the report is built there and takes about twice its own
  size. 1,000 sites with 26,000 gaps each take 3.2 GB for `run` and 2 to 3 GB for `check`, and a year
  of 48 low satellites can give a site 43,000.
- Apart from the time that's given back, a time limit goes by the clock. If the sweep is suspended,
  or its log is piped to a pager that isn't reading, a healthy calculator with much to print has to
  wait, and can be killed at its limit. Its site is then unknown.
- A calculator's helpers have 2 s by the clock after it exits, and get no time back. So beside
  floods, one that still has tens of megabytes to print can run out of time, and its site is then
  logged and unknown. A calculator that waits for its helpers isn't affected.
- The sweep needn't withstand a hostile calculator, which runs with the operator's rights. One that
  sends SIGKILL to its parent is unknown, but the processes that it started outlive the sweep.
