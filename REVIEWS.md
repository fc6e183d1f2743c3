# Reviews

## 2027-01-07, at 4d54f9b: no bug found

### What was tried, on the built program
- **Verdicts:** 1,500 random `check` runs against a new second-by-second model, with shares at the
  edge and a hundredth either side, short contacts, sites' own limits and unknown sites. The report,
  the table and the exit code all agreed.
- **Orbits:** 150 random orbits and sites, from 1 km up to 1,490,000 km, against separate formulas at
  each of 20,000 seconds. They agreed wherever the satellite was over 0.0001 degrees from the
  minimum elevation.
- **Options and files:** odd spellings and extremes of shares, durations, times and `max_gap_s`, a span
  of the years 0 to 9999, byte order marks, CRLF, blank rows, names that look like options, and files
  that are cut short, doubled or piped in.
- **Calculators:** ones that crash, can't start, exit with 0 on SIGTERM, print late through a helper
  or print odd lines, and healthy ones among 31 that flood.
- **The system:** closed and full streams, a pipe that doesn't block, SIGCHLD ignored, 8 to 32 open
  files, too little memory, and the program replaced during a sweep.
- **Size:** 10,000 sites (8 s), 3,000 jobs at once (6 s), four sites with 1,000,000 shuffled windows
  each (2 s), and 48 satellites over 50 sites for a year (47 s).

### For the owner to decide
Each of these was seen, and could hurt a user. None is counted as a bug, since NOTES.md names it or an
owner could fairly want it. The first three give a misleading answer with no warning.
1. **A crash inside a calculator can show as a gap.** A shell calculator runs `worker | cat`, or
   `worker &`, and the worker is killed after printing `0 20` of a 60 s span. The script exits with 0,
   so the site has "1 gap, 40 s in all", nothing is logged, and the exit code is 0.
2. **A misspelled heading drops every site's own limit.** With the heading `Max_Gap_S` or `max_gap`,
   a limit of 5 and `--max-gap 20m`, a site with a 919 s gap `meets`, and the exit code is 0. With
   `max_gap_s` it `fails`, and the code is 4. Only the limit that's printed gives it away.
3. **A file that's cut inside its last number is taken as whole.** Without its last two bytes,
   examples/elements.csv has a mean anomaly of 27 for 270, and Svalbard's gaps in the README's example
   go from 1,669 s to 1,445 s. The only sign is that the last line has no line ending.
4. **Unknown time can leave a share `undecided` with no row to say why** (NOTES.md's open questions).
   With one site 20% covered, one unknown and `--max-gap 1m --min-covered 95` over 60 s, the
   constellation is "undecided, limit 60 s, at least 20.00% covered, longest unknown 48 s". Nothing on
   that line, or under it, names the 95%.
5. **An unknown site can be tallied as `meets`.** With a limit as long as the span and no share, it's
   "meets, limit 60 s, unknown for the whole span". The exit code is 1.
6. **A healthy calculator can be lost.** Its site is logged and unknown if:
   - the sweep is suspended, or its log isn't being read, until the time limit is past, and the
     calculator has more to print than a pipe holds. A suspension does the same to one that has more
     than that to read, such as 300 KB of elements, which NOTES.md doesn't mention;
   - it leaves a process running for 2 s after it, even one that has none of its streams;
   - it exits with 0 in time, but its helper ends after the limit, though within the 2 s. The log then
     says "killed at its time limit";
   - it prints 30 separate windows and then one that joins them all, with `--max-windows 10`.
7. **The table doesn't guard a spreadsheet.** A site named `=1+1` is written as it is.
8. **A large sweep that runs out of memory loses every site.** It prints no report, and under a
   `ulimit -d` it exits with 102. 1,000 sites with 26,000 gaps each took 3.2 GB for `run`, and 2.1 GB
   for `check`.
9. **A calculator that sends SIGKILL to its parent** leaves its other processes running after the sweep.

## 2027-01-07, second review, at 31779c7: one minor bug

### Bug: calculators that flood can cost a healthy one its site
It's logged, and gives unknown time, never a false gap. It takes a healthy calculator with tens of
millions of lines to print, or a tight time limit.

**Input,** on four cores. sites.csv has the sites `good`, `flood1`, `flood2` and `flood3`, each with
`0,0,0`. This is `calc`, where `good` prints a window for each second of a year:

    #!/bin/bash
    case $1 in
      --site=good)   paste -d' ' <(seq 0 31535999) <(seq 1 31536000) ;;
      --site=flood*) yes '0 60' ;;
      --site=spin*)  while :; do :; done ;;
    esac

    tmp/main run sites.csv examples/elements.csv --calculator ./calc \
      --start 1970-01-01T00:00:00Z --end 1971-01-01T00:00:00Z --timeout 10s

**The right answer** is "Site good: no gaps" and "Constellation: no gaps". NOTES.md's rule 7 says that
a calculator that hangs or misbehaves costs only its own site, and neither of its exceptions applies.
`good` takes 2 s alone. It gets that answer with `--jobs 1`, and also when the other three are named
`spin1` to `spin3`, and so use a whole CPU each but print nothing.

**The program,** in three runs of three, logged `good` as "killed at its time limit", and printed
"Site good: unknown for the whole span" and "Constellation: unknown for the whole span". The same
happens at the default time limit with 11 floods and `--jobs 12`, but not with 11 that spin.

### What else was tried, on the built program
- **Files:** 30 odd site names, columns that are repeated, blank, spaced or named `site`, ragged rows,
  Latin-1 and UTF-16, and 17 spellings of a latitude, each through both `run` and `check`. Also 27
  spellings of an epoch. None was misread, but for a no-break space after the heading `max_gap_s`,
  which is another way into the first review's item 2.
- **Known answers:** a geostationary satellite's horizon, a sun-synchronous orbit's hours and three
  Molniya orbits for a year, and a constellation like GPS for a month. 220,000 printed times from the
  years 1 to 9999 agreed with Python's.
- **The same question in two ways:** 300 random sweeps gave the same gaps with the span cut in two, and
  with the satellites doubled and shuffled, the sites reversed, 360 added to each longitude and the
  times in other zones.
- **Starting a calculator:** by PATH, a link or a path with spaces, and ones with no `#!`, with CRLF or
  with no right to run. Its environment, limits and folder are the operator's.
- **Helpers:** 6,000 calculators whose helpers read or print late, or that leave their input unread.
  No line was lost.
- **A real terminal:** Ctrl-C, Ctrl-\, Ctrl-Z, a hangup, `nohup`, `stty tostop`, and calculators that
  prompt or that signal their group or parent. None outlived the sweep.
- **Size:** 10,000 satellites over 8 sites for a day (4 s), 2.2 GB of elements, and a report that's cut
  off by `ulimit -f` (exit 3).

### For the owner to decide
The first review's nine items still stand. These were seen too, and aren't counted as bugs. The first
three give a misleading answer with no warning.
1. **A calculator that uses the wrong units shows as one long gap.** If it prints milliseconds, or
   counts from the span's start, all of its windows fall outside the span. In the README's example,
   each site then has "1 gap, 2,400 s in all", nothing is logged, and the exit code is 0.
2. **Elements of any age are taken.** With the example's epochs mistyped as 2026, or even 0027, the
   report looks as usual, and Svalbard's gaps come to 1,946 s or 1,555 s in place of 1,669 s.
3. **Of an option that's given twice, the last wins.** With `--max-gap 10m --max-gap 20m`, both of the
   example's sites meet the limit, though their longest gaps are 919 s and 1,085 s.
4. **More jobs can lose healthy sites.** 32 calculators that each print 26 million lines are all known
   with four jobs (84 s), and all killed at the default limit with `--jobs 32`. The default limit was
   also too short for the built-in one at 2 of 8 sites, with 10,000 satellites for 30 days.
5. **A calculator can't ask for a password,** as ssh or sudo might. Its site is unknown, and its log
   line says only "ended before all of its work was done". One more line, from the runtime, mentions
   the terminal, but advises `group: :inherit`, which an operator can't set.
6. **Each running calculator costs the sweep a copy of the elements file.** With 200 MB of elements,
   it took 0.4 GB for one job and 3.2 GB for 16.
