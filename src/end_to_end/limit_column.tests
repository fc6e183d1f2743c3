// The sites file's column max_gap_s, which `check` reads and `run` ignores.
import server/scenarios { run_command, write_file }
import /src/main { refusal, with_files }
import /src/samples { arctic, arctic_with, arctic_with_limits, forty_minutes, four_satellites }

with scenarios

test "check refuses a site's bad limit, and run ignores it" {
  with_files(arctic_with_limits("600", "-1"), four_satellites, () => {
    expect refusal("check sites elements {forty_minutes} --max-gap 10m").contains("max_gap_s")
    expect run_command("run sites elements {forty_minutes}").exit_code == 0
  })
}

test "check refuses a misspelled max_gap_s, and run ignores it" {
  (heading, limit, form) = each(("Max_Gap_S", "600", ""), ("max gap (min)", "10", " --csv"))
  with_files(arctic_with(heading, limit, ""), four_satellites, () => {
    message = refusal("check sites elements {forty_minutes} --max-gap 20m{form}")
    expect message.contains(heading) and message.contains("max_gap_s")

    result = run_command("run sites elements {forty_minutes}")
    expect result.exit_code == 0 and result.stderr == ""
    write_file("sites", arctic)
    expect result == run_command("run sites elements {forty_minutes}")
  })
}

test "beside max_gap_s, a heading that's like it is ignored" {
  with_files(arctic_with("max_gap_reason,max_gap_s", "contract,600", ","), four_satellites, () => {
    result = run_command("check sites elements {forty_minutes} --max-gap 20m")
    expect result.exit_code == 4 and result.stderr == ""
    expect result.stdout == """
      Span: 2027-01-07T03:00:00Z to 2027-01-07T03:40:00Z  2,400 s

      Site Svalbard: fails, limit 600 s, 30.45% covered, longest gap 919 s
        over     2027-01-07T03:05:46Z to 2027-01-07T03:18:16Z  750 s
        over     2027-01-07T03:24:41Z to 2027-01-07T03:40:00Z  919 s
      Site Fairbanks: meets, limit 1,200 s, 23.66% covered, longest gap 1,085 s
      Constellation: meets, limit 1,200 s, 40.50% covered, longest gap 739 s

      Sites: meets 1, fails 1, undecided 0

      """
  })
}
