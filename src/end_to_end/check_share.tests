// How `check` judges the time that's covered against --min-covered.
import server/scenarios { run_command }
import /src/main { with_files }
import /src/samples {
  arctic, arctic_with_limits, five_minutes, forty_minutes, four_satellites, thirty_minutes,
}

with scenarios

test "a site that's covered for less than the share fails, though no gap is too long" {
  with_files(arctic, four_satellites, () => {
    result = run_command("check sites elements {forty_minutes} --max-gap 1200s --min-covered 30")
    expect result.exit_code == 4 and result.stderr == ""
    expect result.stdout == """
      Span: 2027-01-07T03:00:00Z to 2027-01-07T03:40:00Z  2,400 s

      Site Svalbard: meets, limit 1,200 s, 30.45% covered, longest gap 919 s
      Site Fairbanks: fails, limit 1,200 s, 23.66% covered, longest gap 1,085 s
        short    of 30.00% by 152 s
      Constellation: meets, limit 1,200 s, 40.50% covered, longest gap 739 s

      Sites: meets 1, fails 1, undecided 0

      """
  })
}

test "the share that's shown for a site is enough" {
  with_files(arctic, four_satellites, () => {
    result = run_command("check sites elements {forty_minutes} --max-gap 1200s --min-covered 23.66")
    expect result.exit_code == 0 and result.stderr == ""
    expect result.stdout == """
      Span: 2027-01-07T03:00:00Z to 2027-01-07T03:40:00Z  2,400 s

      Site Svalbard: meets, limit 1,200 s, 30.45% covered, longest gap 919 s
      Site Fairbanks: meets, limit 1,200 s, 23.66% covered, longest gap 1,085 s
      Constellation: meets, limit 1,200 s, 40.50% covered, longest gap 739 s

      Sites: meets 2, fails 0, undecided 0

      """
  })
}

test "a site fails a share that's a hundredth more than the one that's shown for it" {
  with_files(arctic, four_satellites, () => {
    result = run_command("check sites elements {forty_minutes} --max-gap 1200s --min-covered 23.67")
    expect result.exit_code == 4 and result.stderr == ""
    expect result.stdout == """
      Span: 2027-01-07T03:00:00Z to 2027-01-07T03:40:00Z  2,400 s

      Site Svalbard: meets, limit 1,200 s, 30.45% covered, longest gap 919 s
      Site Fairbanks: fails, limit 1,200 s, 23.66% covered, longest gap 1,085 s
        short    of 23.67% by 1 s
      Constellation: meets, limit 1,200 s, 40.50% covered, longest gap 739 s

      Sites: meets 1, fails 1, undecided 0

      """
  })
}

test "a share may be all of the span" {
  with_files(arctic, four_satellites, () => {
    result = run_command("check sites elements {five_minutes} --max-gap 300s --min-covered 100")
    expect result.exit_code == 4 and result.stderr == ""
    expect result.stdout == """
      Span: 2027-01-07T03:00:00Z to 2027-01-07T03:05:00Z  300 s

      Site Svalbard: meets, limit 300 s, 100.00% covered, no gaps
      Site Fairbanks: fails, limit 300 s, 0.00% covered, longest gap 300 s
        short    of 100.00% by 300 s
      Constellation: meets, limit 300 s, 100.00% covered, no gaps

      Sites: meets 1, fails 1, undecided 0

      """
  })
}

test "only contacts count toward the share, and its row follows the gaps" {
  with_files(arctic_with_limits("919", ""), four_satellites, () => {
    result = run_command(
      "check sites elements {forty_minutes} --max-gap 720s --min-contact 385s --min-covered 60"
    )
    expect result.exit_code == 4 and result.stderr == ""
    expect result.stdout == """
      Span: 2027-01-07T03:00:00Z to 2027-01-07T03:40:00Z  2,400 s

      Site Svalbard: fails, limit 919 s, 30.45% covered, longest gap 919 s
        short    of 60.00% by 709 s
      Site Fairbanks: fails, limit 720 s, 9.58% covered, longest gap 2,170 s
        over     2027-01-07T03:00:00Z to 2027-01-07T03:36:10Z  2,170 s
        short    of 60.00% by 1,210 s
      Constellation: fails, limit 720 s, 40.04% covered, longest gap 750 s
        over     2027-01-07T03:05:46Z to 2027-01-07T03:18:16Z  750 s
        short    of 60.00% by 479 s

      Sites: meets 0, fails 2, undecided 0

      """
  })
}

test "a share that an unknown site could make up is undecided, and exits with 1" {
  with_files(arctic, four_satellites, () => {
    result = run_command(
      "check sites elements {thirty_minutes} --max-gap 30m --max-windows 1 --min-covered 18"
    )
    expect result.exit_code == 1 and result.stderr.contains("Svalbard")
    expect result.stdout == """
      Span: 2027-01-07T03:00:00Z to 2027-01-07T03:30:00Z  1,800 s

      Site Svalbard: undecided, limit 1,800 s, unknown for the whole span
      Site Fairbanks: meets, limit 1,800 s, 18.77% covered, longest gap 1,085 s
      Constellation: meets, limit 1,800 s, at least 18.77% covered, longest unknown 1,085 s

      Sites: meets 1, fails 0, undecided 1

      """
  })
}

test "a known site can fail a share that's undecided for the constellation" {
  with_files(arctic, four_satellites, () => {
    result = run_command(
      "check sites elements {thirty_minutes} --max-gap 30m --min-covered 50 --max-windows 1"
    )
    expect result.exit_code == 4 and result.stderr.contains("Svalbard")
    expect result.stdout == """
      Span: 2027-01-07T03:00:00Z to 2027-01-07T03:30:00Z  1,800 s

      Site Svalbard: undecided, limit 1,800 s, unknown for the whole span
      Site Fairbanks: fails, limit 1,800 s, 18.77% covered, longest gap 1,085 s
        short    of 50.00% by 562 s
      Constellation: undecided, limit 1,800 s, at least 18.77% covered, longest unknown 1,085 s

      Sites: meets 0, fails 1, undecided 1

      """
  })
}

test "a share goes by its value, and 0 is the same as none" {
  with_files(arctic, four_satellites, () => {
    check = "check sites elements {forty_minutes} --max-gap 1000s"
    expect run_command("{check} --min-covered 0") == run_command(check)
    for spelling in ["99.5", "99.50", "99.500", "+99.5", "9.95e1"] {
      expect run_command("{check} --min-covered {spelling}").stdout.contains(" of 99.50% by ")
    }
  })
}
