# Reviews

## 2027-01-07, at 4d54f9b: no bug found

### What was tried, on the built program
- **Verdicts:** 1,500 random `check` runs against a new second-by-second model, with shares at the
  edge and a hundredth either side, short contacts, sites' own limits and unknown sites. The report,
  the table and the exit code all agreed.
- **Orbits:** 150 random orbits and sites, from 1 km up to 1,490,000 km, against separate formulas at
  each of 20,000 seconds. They agreed wherever the satellite was over 0.0001 degrees from the
  minimum elevation.
- **Options and files:** odd spellings and extremes of shares, durations, times and `max_gap_s`, a span
  of the years 0 to 9999, byte order marks, CRLF, blank rows, names that look like options, and files
  that are cut short, doubled or piped in.
- **Calculators:** ones that crash, can't start, exit with 0 on SIGTERM, print late through a helper
  or print odd lines, and healthy ones among 31 that flood.
- **The system:** closed and full streams, a pipe that doesn't block, SIGCHLD ignored, 8 to 32 open
  files, too little memory, and the program replaced during a sweep.
- **Size:** 10,000 sites (8 s), 3,000 jobs at once (6 s), four sites with 1,000,000 shuffled windows
  each (2 s), and 48 satellites over 50 sites for a year (47 s).

### For the owner to decide
Each of these was seen, and could hurt a user. None is counted as a bug, since NOTES.md names it or an
owner could fairly want it. The first three give a misleading answer with no warning.
1. **A crash inside a calculator can show as a gap.** A shell calculator runs `worker | cat`, or
   `worker &`, and the worker is killed after printing `0 20` of a 60 s span. The script exits with 0,
   so the site has "1 gap, 40 s in all", nothing is logged, and the exit code is 0.
2. **A misspelled heading drops every site's own limit.** With the heading `Max_Gap_S` or `max_gap`,
   a limit of 5 and `--max-gap 20m`, a site with a 919 s gap `meets`, and the exit code is 0. With
   `max_gap_s` it `fails`, and the code is 4. Only the limit that's printed gives it away.
3. **A file that's cut inside its last number is taken as whole.** Without its last two bytes,
   examples/elements.csv has a mean anomaly of 27 for 270, and Svalbard's gaps in the README's example
   go from 1,669 s to 1,445 s. The only sign is that the last line has no line ending.
4. **Unknown time can leave a share `undecided` with no row to say why** (NOTES.md's open questions).
   With one site 20% covered, one unknown and `--max-gap 1m --min-covered 95` over 60 s, the
   constellation is "undecided, limit 60 s, at least 20.00% covered, longest unknown 48 s". Nothing on
   that line, or under it, names the 95%.
5. **An unknown site can be tallied as `meets`.** With a limit as long as the span and no share, it's
   "meets, limit 60 s, unknown for the whole span". The exit code is 1.
6. **A healthy calculator can be lost.** Its site is logged and unknown if:
   - the sweep is suspended, or its log isn't being read, until the time limit is past, and the
     calculator has more to print than a pipe holds. A suspension does the same to one that has more
     than that to read, such as 300 KB of elements, which NOTES.md doesn't mention;
   - it leaves a process running for 2 s after it, even one that has none of its streams;
   - it exits with 0 in time, but its helper ends after the limit, though within the 2 s. The log then
     says "killed at its time limit";
   - it prints 30 separate windows and then one that joins them all, with `--max-windows 10`.
7. **The table doesn't guard a spreadsheet.** A site named `=1+1` is written as it is.
8. **A large sweep that runs out of memory loses every site.** It prints no report, and under a
   `ulimit -d` it exits with 102. 1,000 sites with 26,000 gaps each took 3.2 GB for `run`, and 2.1 GB
   for `check`.
9. **A calculator that sends SIGKILL to its parent** leaves its other processes running after the sweep.
