#!/bin/sh
# Tests the built program, $PROGRAM, with real processes. It runs in an empty folder.
set -eu

cat > elements.csv <<END
epoch,semi_major_axis_km,eccentricity,inclination,raan,arg_of_perigee,mean_anomaly
2000-01-01T12:00:00Z,7000,0,90,0,0,90
END

"$PROGRAM" visibility --site=pole --latitude=90 --longitude=0 --min-elevation=10 \
  --start=946728000 --end=946734000 < elements.csv > out
diff - out <<END
946728000 946728269
946733568 946734000
END

# The site's name says how this calculator behaves.
cat > calculator <<'END'
#!/bin/sh
case ${1#--site=} in
  reads)    test "$(wc -c)" -eq 3000000 && echo 0 20 ;;
  -ignores) echo 20 30 ;;
  crashes)  echo 0 60; echo 'no license' >&2; exit 7 ;;
  killed)   echo 0 60; kill -KILL $$ ;;
  hangs)    echo 0 60; trap '' TERM; sleep 60 & echo $! > sleeper; wait ;;
  floods)   yes '0 60' ;;
  babbles)  cat /dev/zero ;;
  abandons) (sleep 60; echo 0 60) & ;;
  escapes)  setsid sh -c 'echo $$ > sleeper; exec sleep 60' > /dev/null 2>&1 & wait ;;
  freezes)  kill -STOP $$ ;;
  closes)   echo 0 60; exec sleep 60 <&- >&- 2>&- ;;
  rants)    yes >&2 ;;
  outside*) echo 1000 2000 ;;
  lengthy)  sleep 0.5; yes '0 20' | head -n 100000 ;;
  slow*)    sleep 0.2; echo 0 20 ;;
  first)    head -c 1 > /dev/null; test ! -e last-started ;;
  last)     touch last-started ;;
esac
END
chmod +x calculator
head -c 3000000 /dev/zero > large  # This is more than a pipe holds.

write_sites() {
  echo name,latitude,longitude,min_elevation > sites.csv
  printf '%s,0,0,0\n' "$@" >> sites.csv
}

expect_sleeper_gone() {
  for _ in $(seq 100); do
    kill -0 "$(cat sleeper)" 2> /dev/null || return 0
    sleep 0.1
  done

  echo "a calculator's child outlived the sweep"
  exit 1
}

span="--start 1970-01-01T00:00:00Z --end 1970-01-01T00:01:00Z"
options="$span --calculator ./calculator"

write_sites reads -ignores crashes killed hangs floods babbles abandons
code=0
"$PROGRAM" run sites.csv large $options --jobs 8 --timeout 5s > out 2> err || code=$?
test "$code" -eq 1
expect_sleeper_gone

grep -E '^(Site|Constellation)' out > summaries
diff - summaries <<END
Site reads: 1 gap, 40 s in all
Site -ignores: 2 gaps, 50 s in all
Site crashes: unknown for the whole span
Site killed: unknown for the whole span
Site hangs: unknown for the whole span
Site floods: unknown for the whole span
Site babbles: unknown for the whole span
Site abandons: unknown for the whole span
Constellation: unknown for 30 s, and covered for the rest
END

# The runtime adds a line of its own about the process that was abandoned.
grep -v '^Exec: ' err | sort > log
diff - log <<END
warn: site marked unknown site="abandons" calculator="ended before all of its work was done"
warn: site marked unknown site="babbles" calculator="line 1 of its output isn't a window"
warn: site marked unknown site="crashes" calculator="crashed with exit code 7" stderr="no license"
warn: site marked unknown site="floods" calculator="killed at its time limit"
warn: site marked unknown site="hangs" calculator="killed at its time limit"
warn: site marked unknown site="killed" calculator="killed by signal 9"
END

# Nor can a calculator dodge its time limit, or leave the sweep's reach by starting its own session.
rm sleeper
write_sites escapes freezes closes rants reads
code=0
"$PROGRAM" run sites.csv large $options --jobs 8 --timeout 5s > out 2> err || code=$?
test "$code" -eq 1
test -s sleeper
expect_sleeper_gone
test "$(grep -c 'calculator="killed at its time limit"' err)" -eq 4
test "$(grep -c '^Site .*: unknown for the whole span' out)" -eq 4
grep -qx 'Site reads: 1 gap, 40 s in all' out

# Python starts a helper for this pool, which only ends once the calculator has.
cat > pool <<'END'
#!/usr/bin/env python3
import multiprocessing

if __name__ == "__main__":
    with multiprocessing.get_context("spawn").Pool(2) as pool:
        print(*pool.map(abs, [0, 20]))
END
chmod +x pool
write_sites a b c
"$PROGRAM" run sites.csv large $span --calculator ./pool > out
test "$(grep -c '^Site .*: 1 gap, 40 s in all' out)" -eq 3

# A report that can't be written isn't taken for a success.
write_sites reads
code=0
"$PROGRAM" run sites.csv large $options > /dev/full 2> err || code=$?
test "$code" -eq 3

# Nor is it taken for a verdict.
code=0
"$PROGRAM" check sites.csv large $options --max-gap 0s > /dev/full 2> err || code=$?
test "$code" -eq 3

# Warnings change nothing, even if they can't be written, or fill a log that's read late.
write_sites $(seq -f "outside%0900g" 100) lengthy
"$PROGRAM" run sites.csv /dev/null $options > expected 2> err
test "$(grep -c 'outside the span' err)" -eq 100
"$PROGRAM" run sites.csv /dev/null $options > out 2> /dev/full
cmp expected out
"$PROGRAM" run sites.csv /dev/null $options --jobs 101 --timeout 4s 2>&1 > out | (sleep 6; cat > err)
cmp expected out

# A calculator gets its input without waiting for all of the others to be started.
write_sites first $(seq 500) last
echo elements > small
"$PROGRAM" run sites.csv small $options --jobs 1000 > out

# There aren't enough open files for this many jobs, so sites have to wait for their turn.
write_sites $(seq -f slow%g 60)
(ulimit -n 64; exec "$PROGRAM" run sites.csv large $options --jobs 60 > out)
test "$(grep -c '^Site .*: 1 gap, 40 s in all' out)" -eq 60

# A sweep that's ended by a signal prints no report, and takes its calculators with it.
write_sites hangs
for signal in TERM KILL; do
  rm sleeper
  "$PROGRAM" run sites.csv large $options > out &
  for _ in $(seq 100); do test -s sleeper || sleep 0.1; done
  test -s sleeper
  kill -$signal $!
  wait $! 2> /dev/null || true
  expect_sleeper_gone
  test ! -s out
done
