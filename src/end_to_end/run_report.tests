// What `run` prints.
import server/scenarios { run_command }
import /src/main { script, with_files }
import /src/samples { arctic, five_minutes, forty_minutes, four_satellites, thirty_minutes }

with scenarios

test "of gaps that tie for the longest, the first is named" {
  with_files(arctic, four_satellites, () => {
    span = "--start 2027-01-07T03:00:00Z --end 2027-01-07T03:37:11Z"
    result = run_command("run sites elements {span}")
    expect result.exit_code == 0 and result.stderr == ""
    expect result.stdout == """
      Span: 2027-01-07T03:00:00Z to 2027-01-07T03:37:11Z  2,231 s

      Site Svalbard: 2 gaps, 1,500 s in all
        gap      2027-01-07T03:05:46Z to 2027-01-07T03:18:16Z  750 s
        gap      2027-01-07T03:24:41Z to 2027-01-07T03:37:11Z  750 s
        longest  2027-01-07T03:05:46Z to 2027-01-07T03:18:16Z  750 s

      Site Fairbanks: 2 gaps, 1,832 s in all
        gap      2027-01-07T03:00:00Z to 2027-01-07T03:18:05Z  1,085 s
        gap      2027-01-07T03:23:43Z to 2027-01-07T03:36:10Z  747 s
        longest  2027-01-07T03:00:00Z to 2027-01-07T03:18:05Z  1,085 s

      Constellation: 2 gaps, 1,428 s in all
        gap      2027-01-07T03:05:46Z to 2027-01-07T03:18:05Z  739 s
        gap      2027-01-07T03:24:41Z to 2027-01-07T03:36:10Z  689 s
        longest  2027-01-07T03:05:46Z to 2027-01-07T03:18:05Z  739 s

      """
  })
}

test "one site that's always covered leaves the constellation no gaps" {
  with_files(arctic, four_satellites, () => {
    result = run_command("run sites elements {five_minutes}")
    expect result.exit_code == 0 and result.stderr == ""
    expect result.stdout == """
      Span: 2027-01-07T03:00:00Z to 2027-01-07T03:05:00Z  300 s

      Site Svalbard: no gaps

      Site Fairbanks: 1 gap, 300 s in all
        gap      2027-01-07T03:00:00Z to 2027-01-07T03:05:00Z  300 s
        longest  2027-01-07T03:00:00Z to 2027-01-07T03:05:00Z  300 s

      Constellation: no gaps

      """
  })
}

test "while a site is unknown, the time that the others miss is unknown" {
  with_files(arctic, four_satellites, () => {
    result = run_command("run sites elements {thirty_minutes} --max-windows 1")
    expect result.exit_code == 1 and result.stderr.contains("Svalbard")
    expect result.stdout == """
      Span: 2027-01-07T03:00:00Z to 2027-01-07T03:30:00Z  1,800 s

      Site Svalbard: unknown for the whole span
        unknown  2027-01-07T03:00:00Z to 2027-01-07T03:30:00Z  1,800 s

      Site Fairbanks: 2 gaps, 1,462 s in all
        gap      2027-01-07T03:00:00Z to 2027-01-07T03:18:05Z  1,085 s
        gap      2027-01-07T03:23:43Z to 2027-01-07T03:30:00Z  377 s
        longest  2027-01-07T03:00:00Z to 2027-01-07T03:18:05Z  1,085 s

      Constellation: unknown for 1,462 s, and covered for the rest
        unknown  2027-01-07T03:00:00Z to 2027-01-07T03:18:05Z  1,085 s
        unknown  2027-01-07T03:23:43Z to 2027-01-07T03:30:00Z  377 s

      """
  })
}

test "if every calculator crashes, the constellation is unknown for the whole span" {
  with_files(arctic, "not CSV\n", () => {
    for site in ["Svalbard", "Fairbanks"] { script(site, [], code: 1) }
    result = run_command("run sites elements {forty_minutes} --calculator calc")
    expect result.exit_code == 1 and result.stderr.contains("crashed")
    expect result.stdout == """
      Span: 2027-01-07T03:00:00Z to 2027-01-07T03:40:00Z  2,400 s

      Site Svalbard: unknown for the whole span
        unknown  2027-01-07T03:00:00Z to 2027-01-07T03:40:00Z  2,400 s

      Site Fairbanks: unknown for the whole span
        unknown  2027-01-07T03:00:00Z to 2027-01-07T03:40:00Z  2,400 s

      Constellation: unknown for the whole span
        unknown  2027-01-07T03:00:00Z to 2027-01-07T03:40:00Z  2,400 s

      """
  })
}
