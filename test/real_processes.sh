#!/bin/sh
# Tests the built program, $PROGRAM, with real processes, signals and streams. Each scenario is a
# function, which the list at the end runs in a folder of its own.
set -eu

first_minute="--start 1970-01-01T00:00:00Z --end 1970-01-01T00:01:00Z"
options="$first_minute --calculator ./calculator"

write_sites() {
  echo name,latitude,longitude,min_elevation > sites.csv
  printf '%s,0,0,0\n' "$@" >> sites.csv
}

# Takes the script on standard input. Its first argument is --site=NAME.
write_calculator() {
  cat > calculator
  chmod +x calculator
}

# Takes the arms of a `case` on standard input, which say what to do for each site's name.
write_behaviors() {
  { echo '#!/bin/sh'; echo 'case ${1#--site=} in'; cat; echo esac; } | write_calculator
}

write_large_elements() {
  head -c 3000000 /dev/zero > large  # This is more than a pipe holds.
}

# Runs a command, which has to exit with the code that comes before it.
expect_exit() {
  expected=$1 code=0
  shift
  "$@" || code=$?
  test "$code" -eq "$expected"
}

# The file `sleeper` has the id of a process that a calculator started.
expect_sleeper_gone() {
  for _ in $(seq 100); do
    kill -0 "$(cat sleeper)" 2> /dev/null || return 0
    sleep 0.1
  done

  echo "a calculator's child outlived the sweep"
  exit 1
}

the_built_in_calculator_prints_its_passes() {
  cat > elements.csv <<END
epoch,semi_major_axis_km,eccentricity,inclination,raan,arg_of_perigee,mean_anomaly
2000-01-01T12:00:00Z,7000,0,90,0,0,90
END
  "$PROGRAM" visibility --site=pole --latitude=90 --longitude=0 --min-elevation=10 \
    --start=946728000 --end=946734000 < elements.csv > out
  diff - out <<END
946728000 946728269
946733568 946734000
END
}

each_kind_of_failure_is_logged_and_costs_only_its_site() {
  write_behaviors <<'END'
    reads)    test "$(wc -c)" -eq 3000000 && echo 0 20 ;;
    -ignores) echo 20 30 ;;
    crashes)  echo 0 60; echo 'no license' >&2; exit 7 ;;
    killed)   echo 0 60; kill -KILL $$ ;;
    hangs)    echo 0 60; trap '' TERM; sleep 60 & echo $! > sleeper; wait ;;
    floods)   yes '0 60' ;;
    babbles)  cat /dev/zero ;;
    abandons) (sleep 60; echo 0 60) & ;;
END
  write_sites reads -ignores crashes killed hangs floods babbles abandons
  write_large_elements
  expect_exit 1 "$PROGRAM" run sites.csv large $options --jobs 8 --timeout 5s > out 2> err
  expect_sleeper_gone

  grep -E '^(Site|Constellation)' out > summaries
  diff - summaries <<END
Site reads: 1 gap, 40 s in all
Site -ignores: 2 gaps, 50 s in all
Site crashes: unknown for the whole span
Site killed: unknown for the whole span
Site hangs: unknown for the whole span
Site floods: unknown for the whole span
Site babbles: unknown for the whole span
Site abandons: unknown for the whole span
Constellation: unknown for 30 s, and covered for the rest
END

  # The runtime adds a line of its own about the process that was abandoned.
  grep -v '^Exec: ' err | sort > log
  diff - log <<END
warn: site marked unknown site="abandons" calculator="ended before all of its work was done"
warn: site marked unknown site="babbles" calculator="line 1 of its output isn't a window"
warn: site marked unknown site="crashes" calculator="crashed with exit code 7" stderr="no license"
warn: site marked unknown site="floods" calculator="killed at its time limit"
warn: site marked unknown site="hangs" calculator="killed at its time limit"
warn: site marked unknown site="killed" calculator="killed by signal 9"
END
}

no_calculator_dodges_its_time_limit_or_escapes_to_its_own_session() {
  write_behaviors <<'END'
    escapes) setsid sh -c 'echo $$ > sleeper; exec sleep 60' > /dev/null 2>&1 & wait ;;
    freezes) kill -STOP $$ ;;
    closes)  echo 0 60; exec sleep 60 <&- >&- 2>&- ;;
    rants)   yes >&2 ;;
    reads)   test "$(wc -c)" -eq 3000000 && echo 0 20 ;;
END
  write_sites escapes freezes closes rants reads
  write_large_elements
  expect_exit 1 "$PROGRAM" run sites.csv large $options --jobs 8 --timeout 5s > out 2> err
  test -s sleeper
  expect_sleeper_gone
  test "$(grep -c 'calculator="killed at its time limit"' err)" -eq 4
  test "$(grep -c '^Site .*: unknown for the whole span' out)" -eq 4
  grep -qx 'Site reads: 1 gap, 40 s in all' out
}

# Python starts a helper for this pool, which only ends once the calculator has.
a_calculator_with_a_python_pool_is_believed() {
  write_calculator <<'END'
#!/usr/bin/env python3
import multiprocessing

if __name__ == "__main__":
    with multiprocessing.get_context("spawn").Pool(2) as pool:
        print(*pool.map(abs, [0, 20]))
END
  write_sites a b c
  write_large_elements
  "$PROGRAM" run sites.csv large $options > out
  test "$(grep -c '^Site .*: 1 gap, 40 s in all' out)" -eq 3
}

a_lost_report_is_taken_for_neither_a_success_nor_a_verdict() {
  write_behaviors <<'END'
    reads) test "$(wc -c)" -eq 3000000 && echo 0 20 ;;
END
  write_sites reads
  write_large_elements
  expect_exit 3 "$PROGRAM" run sites.csv large $options > /dev/full 2> err
  expect_exit 3 "$PROGRAM" check sites.csv large $options --max-gap 0s > /dev/full 2> err
}

warnings_change_nothing_even_if_they_are_lost_or_read_late() {
  write_behaviors <<'END'
    outside*) echo 1000 2000 ;;
    lengthy)  sleep 0.5; yes '0 20' | head -n 100000 ;;
END
  write_sites $(seq -f "outside%0900g" 100) lengthy  # Their warnings are more than a pipe holds.
  "$PROGRAM" run sites.csv /dev/null $options > expected 2> err
  test "$(grep -c 'outside the span' err)" -eq 100

  "$PROGRAM" run sites.csv /dev/null $options > out 2> /dev/full
  cmp expected out

  "$PROGRAM" run sites.csv /dev/null $options --jobs 101 --timeout 4s 2>&1 > out |
    (sleep 6; cat > err)
  cmp expected out
}

a_calculator_gets_its_input_before_all_the_others_have_started() {
  write_behaviors <<'END'
    first) head -c 1 > /dev/null; test ! -e last-started ;;
    last)  touch last-started ;;
END
  write_sites first $(seq 500) last
  echo elements > small
  "$PROGRAM" run sites.csv small $options --jobs 1000 > out
}

sites_wait_for_their_turn_when_open_files_run_short() {
  write_behaviors <<'END'
    slow*) sleep 0.2; echo 0 20 ;;
END
  write_sites $(seq -f slow%g 60)
  write_large_elements
  (ulimit -n 64; exec "$PROGRAM" run sites.csv large $options --jobs 60 > out)
  test "$(grep -c '^Site .*: 1 gap, 40 s in all' out)" -eq 60
}

a_signal_ends_the_sweep_and_its_calculators_with_no_report() {
  write_behaviors <<'END'
    hangs) echo 0 60; trap '' TERM; sleep 60 & echo $! > sleeper; wait ;;
END
  write_sites hangs
  write_large_elements
  for signal in TERM KILL; do
    rm -f sleeper
    "$PROGRAM" run sites.csv large $options > out &
    for _ in $(seq 100); do test -s sleeper || sleep 0.1; done
    test -s sleeper
    kill -$signal $!
    wait $! 2> /dev/null || true
    expect_sleeper_gone
    test ! -s out
  done
}

for scenario in \
  the_built_in_calculator_prints_its_passes \
  each_kind_of_failure_is_logged_and_costs_only_its_site \
  no_calculator_dodges_its_time_limit_or_escapes_to_its_own_session \
  a_calculator_with_a_python_pool_is_believed \
  a_lost_report_is_taken_for_neither_a_success_nor_a_verdict \
  warnings_change_nothing_even_if_they_are_lost_or_read_late \
  a_calculator_gets_its_input_before_all_the_others_have_started \
  sites_wait_for_their_turn_when_open_files_run_short \
  a_signal_ends_the_sweep_and_its_calculators_with_no_report
do
  echo "$scenario"  # The last one that's named is the one that failed.
  mkdir "$scenario"
  (cd "$scenario"; "$scenario")
done
