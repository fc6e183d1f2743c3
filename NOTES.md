# Notes

## Rules that must always hold
1. A site's merged windows are sorted and disjoint, and two that touch are joined. Merging neither
   loses nor invents a second of visibility inside the span, and keeps none outside.
2. Covered time, gaps and unknown time cover the span exactly, with no overlap, so their seconds add
   up to it. Covered time is a site's windows for `run`, and its contacts for `check`.
3. A site whose calculator was killed or crashed is unknown for the whole span, whatever it printed.
   Unknown time is never counted as a gap, for a site or for the constellation.
4. A site's outcome comes from its own calculator, and every line that a believed one printed counts.
5. No gap is longer than the one that's reported as the longest.
6. A calculator that hangs or misbehaves costs only its own site, and doesn't outlive the sweep. One
   that floods harms other sites no more than one that only uses the CPU. The exceptions are a
   helper's 2 s, a log that nobody reads and a hostile calculator (see the limits below).
7. The built-in calculator finds the same passes as it would by trying every second.
8. A verdict of `meets` or `fails` would stand whatever the unknown sites had seen, and it's
   `undecided` just when they could tip it. So a share that only unknown time could make up is
   `undecided` unless a gap is over the limit, and it gets no `short` row.
9. `check`'s report and table agree. Without `--min-contact`, they judge exactly the gaps and unknown
   time that `run` lists.
10. Raising `--min-covered` never makes a verdict better. From best to worst, they're `meets`,
    `undecided` and `fails`. A share of 0 is the same as none, and then only the limit decides.
11. A warning never changes the report, the table or the exit code, and is logged exactly when its
    rule in README.md says.

## Other rules
### Files and times
- A satellite is in view for a second if it's at or above the minimum elevation as that second
  begins. Times are UTC without leap seconds, and the span has to be whole seconds in the years 0 to
  9999.
- A file with no sites or no satellites is refused, and so is a site name that's blank, is repeated or
  has control characters. Spaces and tabs around a heading don't count.
- An orbit is refused if its perigee is underground or its apogee is beyond 1,500,000 km. With
  `--calculator`, the elements aren't checked.
- Epochs are compared with the span to the microsecond.

### Calculators
- A calculator's time limit counts from its own start, and a failed one isn't run again.
- A calculator is taken to be waiting for the sweep while it has 4,096 bytes or more in a pipe to be
  read, or has input still to be written. So one that leaves a large elements file unread has longer
  beside floods. Otherwise one that's just slow, and prints little, is killed at its limit.
- If the system is short of files, processes or memory to start a calculator, its site waits until
  another calculator ends, so fewer than `--jobs` may run. It's unknown if none is running.
- A site is also unknown if its calculator can't be started, leaves a process running for 2 s after
  it exits, or prints a line that isn't a window. That includes a window that ends before it starts,
  and a line of over 1,024 bytes before its line feed. Blank lines and empty windows are ignored.
- `--max-windows` counts a site's windows once they're clipped and merged, even those too short for
  `--min-contact`. They're also counted now and then as they arrive, so a calculator may be stopped
  though its later windows would have joined them up.
- A calculator that exits with 0 and prints nothing saw nothing, so its whole span is a gap.

### The report and the log
- Sites are reported in the order of their file.
- Far epochs are logged, in UTC, before any calculator starts. Sites whose windows are all outside
  the span are logged once every calculator has ended, in the order of their file.
- A calculator's standard error is shown only if it fails, and then just the last 500 bytes.
- A sweep that's ended by a signal while its calculators run prints no report.

### Checking against a limit
- Only time inside the span is judged. So with no share required, an unknown site meets a limit
  that's as long as the span, though the exit code still tells of it.
- Short windows at different sites don't add up to a contact.
- Exactly the share of `--min-covered` is enough. It goes by its value, so `99.500`, `+99.5` and
  `9.95e1` are all taken as 99.5.
- `max_gap_s` may be written as `600` or `600.0`, and has to fit in 64 bits. Of several misspelled
  headings, the first is named.
- The tally's counts have commas.
- The table has names as they are, even one that a spreadsheet would take for a formula.

### Limits
- A file that's cut off inside its last number is taken as whole, since its last line needs no ending.
- A calculator's helpers have 2 s by the clock after it exits, and get no time back. So beside
  floods, one that still has tens of megabytes to print can run out of time, and its site is then
  logged and unknown. A calculator that waits for its helpers isn't affected.
- A helper also has to end within its calculator's time limit, even if its 2 s aren't up.
- Apart from the time that's given back, a time limit goes by the clock. If the sweep is suspended,
  or its log is piped to a pager that isn't reading, a healthy calculator with much to print or much
  to read has to wait, and can be killed at its limit. Its site is then unknown.
- More jobs than CPUs can push healthy calculators past their time limit.
- A calculator can't ask for a password at the terminal, as ssh or sudo might. Its site is unknown.
- Each running calculator costs the sweep a copy of the elements file. Nothing limits the memory that
  a calculator uses itself.
- A whole sweep has to fit in memory, since the report is built there and takes about twice its own
  size. 1,000 sites with 26,000 gaps each take 3.2 GB for `run`, and 2 to 3 GB for `check` even if it
  lists none. A year of 48 low satellites can give a site 43,000.
- The sweep needn't withstand a hostile calculator, which runs with the operator's rights. One that
  sends SIGKILL to its parent is unknown, but the processes that it started outlive the sweep.
