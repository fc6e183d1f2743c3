// How `check` judges gaps against a limit, and which windows count as contacts.
import server/scenarios { run_command }
import /src/main { script, with_files }
import /src/samples {
  arctic, arctic_with_limits, first_minute, five_minutes, forty_minutes, four_satellites,
  one_satellite, thirty_minutes, three_sites,
}

with scenarios

test "a check passes if no gap is longer than the limit" {
  with_files(arctic, four_satellites, () => {
    result = run_command("check sites elements {forty_minutes} --max-gap 1085s")
    expect result.exit_code == 0 and result.stderr == ""
    expect result.stdout == """
      Span: 2027-01-07T03:00:00Z to 2027-01-07T03:40:00Z  2,400 s

      Site Svalbard: meets, limit 1,085 s, 30.45% covered, longest gap 919 s
      Site Fairbanks: meets, limit 1,085 s, 23.66% covered, longest gap 1,085 s
      Constellation: meets, limit 1,085 s, 40.50% covered, longest gap 739 s

      Sites: meets 2, fails 0, undecided 0

      """
  })
}

test "a limit may be 0, or as long as the span" {
  with_files(arctic_with_limits("", "300"), four_satellites, () => {
    result = run_command("check sites elements {five_minutes} --max-gap 0s")
    expect result.exit_code == 0 and result.stderr == ""
    expect result.stdout == """
      Span: 2027-01-07T03:00:00Z to 2027-01-07T03:05:00Z  300 s

      Site Svalbard: meets, limit 0 s, 100.00% covered, no gaps
      Site Fairbanks: meets, limit 300 s, 0.00% covered, longest gap 300 s
      Constellation: meets, limit 0 s, 100.00% covered, no gaps

      Sites: meets 2, fails 0, undecided 0

      """
  })
}

test "a site may have its own limit, and a pass that's too short ends no gap" {
  with_files(arctic_with_limits("919", ""), four_satellites, () => {
    result = run_command("check sites elements {forty_minutes} --max-gap 12m --min-contact 385s")
    expect result.exit_code == 4 and result.stderr == ""
    expect result.stdout == """
      Span: 2027-01-07T03:00:00Z to 2027-01-07T03:40:00Z  2,400 s

      Site Svalbard: meets, limit 919 s, 30.45% covered, longest gap 919 s
      Site Fairbanks: fails, limit 720 s, 9.58% covered, longest gap 2,170 s
        over     2027-01-07T03:00:00Z to 2027-01-07T03:36:10Z  2,170 s
      Constellation: fails, limit 720 s, 40.04% covered, longest gap 750 s
        over     2027-01-07T03:05:46Z to 2027-01-07T03:18:16Z  750 s

      Sites: meets 1, fails 1, undecided 0

      """
  })
}

test "a pass that's one second too short is dropped, but not one at an end of the span" {
  with_files(arctic_with_limits("", "3600"), four_satellites, () => {
    result = run_command("check sites elements {forty_minutes} --max-gap 30m --min-contact 386s")
    expect result.exit_code == 4 and result.stderr == ""
    expect result.stdout == """
      Span: 2027-01-07T03:00:00Z to 2027-01-07T03:40:00Z  2,400 s

      Site Svalbard: fails, limit 1,800 s, 14.41% covered, longest gap 2,054 s
        over     2027-01-07T03:05:46Z to 2027-01-07T03:40:00Z  2,054 s
      Site Fairbanks: meets, limit 3,600 s, 9.58% covered, longest gap 2,170 s
      Constellation: fails, limit 1,800 s, 24.00% covered, longest gap 1,824 s
        over     2027-01-07T03:05:46Z to 2027-01-07T03:36:10Z  1,824 s

      Sites: meets 1, fails 1, undecided 0

      """
  })
}

test "the constellation can meet its limit while a site is unknown" {
  with_files(arctic, four_satellites, () => {
    result = run_command("check sites elements {thirty_minutes} --max-gap 1085s --max-windows 1")
    expect result.exit_code == 1 and result.stderr.contains("Svalbard")
    expect result.stdout == """
      Span: 2027-01-07T03:00:00Z to 2027-01-07T03:30:00Z  1,800 s

      Site Svalbard: undecided, limit 1,085 s, unknown for the whole span
        unknown  2027-01-07T03:00:00Z to 2027-01-07T03:30:00Z  1,800 s
      Site Fairbanks: meets, limit 1,085 s, 18.77% covered, longest gap 1,085 s
      Constellation: meets, limit 1,085 s, at least 18.77% covered, longest unknown 1,085 s

      Sites: meets 1, fails 0, undecided 1

      """
  })
}

test "a failure outranks an unknown site in the exit code" {
  with_files(arctic, four_satellites, () => {
    result = run_command("check sites elements {thirty_minutes} --max-gap 10m --max-windows 1")
    expect result.exit_code == 4 and result.stderr.contains("Svalbard")
    expect result.stdout == """
      Span: 2027-01-07T03:00:00Z to 2027-01-07T03:30:00Z  1,800 s

      Site Svalbard: undecided, limit 600 s, unknown for the whole span
        unknown  2027-01-07T03:00:00Z to 2027-01-07T03:30:00Z  1,800 s
      Site Fairbanks: fails, limit 600 s, 18.77% covered, longest gap 1,085 s
        over     2027-01-07T03:00:00Z to 2027-01-07T03:18:05Z  1,085 s
      Constellation: undecided, limit 600 s, at least 18.77% covered, longest unknown 1,085 s
        unknown  2027-01-07T03:00:00Z to 2027-01-07T03:18:05Z  1,085 s

      Sites: meets 0, fails 1, undecided 1

      """
  })
}

test "an unknown site sets the exit code even if its limit is as long as the span" {
  with_files(three_sites, one_satellite, () => {
    for site in ["a", "b", "c"] {
      script(site, [], code: if site == "b" { 9 } else { 0 })
    }

    result = run_command("check sites elements {first_minute} --calculator calc --max-gap 1m")
    expect result.exit_code == 1 and result.stdout.ends_with("meets 3, fails 0, undecided 0\n")
  })
}
