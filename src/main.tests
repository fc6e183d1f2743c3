// These tests run the real main on a simulated machine.
import exec { Script, ScriptStep }
import server/scenarios { CommandResult, run_command, write_file }
import ./samples {
  arctic, arctic_with, arctic_with_limits, elements_header, first_minute, five_minutes,
  forty_minutes, four_satellites, one_satellite, sites_header, thirty_minutes, three_sites,
}

with scenarios

// Runs a scene on a machine whose files `sites` and `elements` have these texts.
pub fn with_files(sites_text: Str, elements: Str, scene: fn()) {
  files: [(Str, [u8])] = [("sites", sites_text.bytes), ("elements", elements.bytes)]
  scenarios.run(main, autostart: false, files: files, other_programs: _ => main(), scene)
}

pub const at_the_pole = "visibility --site=pole --latitude=90 --longitude=0 --min-elevation=10"

// A sweep whose calculators do what `script` says.
pub const scripted = "run sites elements {first_minute} --calculator calc"

// Says what a site's calculator does once it has read the elements.
pub fn script(site: Str, steps: List<ScriptStep>, code: Int = 0) {
  all_steps = [ScriptStep.read_to_end] + steps
  Exec.register("calc", Script { steps: all_steps, code }, ["--site={site}"])
}

// Returns the first line of each section of a report.
pub fn summaries(result: CommandResult) -> List<Text> {
  result.stdout.lines().filter_map(line => {
    if line.starts_with("Site") or line.starts_with("Constellation") { copy line } else { none }
  })
}

// Expects a command to be refused before any calculator starts, and returns its message.
pub fn refusal(arguments: Str) -> Text {
  result = run_command(arguments)
  expect result.exit_code == 2 and result.stdout == "" and Exec.calls.is_empty()
  result.stderr
}

test "bad options and files are refused before any calculator starts" {
  with_files(three_sites, one_satellite, () => {
    until = "run sites elements --start 1970-01-01T00:00:00Z --end"
    since = "run sites elements --end 1970-01-01T00:01:00Z --start"
    expect refusal("{until} 1970-01-01T00:00:00Z").contains("after --start")
    expect refusal("{until} 1970-01-01T00:00:09.5Z").contains("whole second")
    expect refusal("{since} 0000-01-01T00:00:00+01:00").contains("years 0 to 9999")
    expect refusal("{until} 9999-12-31T23:59:60Z").contains("years 0 to 9999")
    expect refusal("run sites elements {first_minute} --jobs 0").contains("at least 1")
    expect refusal("run sites elements {first_minute} --max-windows 0").contains("at least 1")
    expect refusal("run sites elements {first_minute} --timeout 0s").contains("more than 0s")
    expect refusal("run sites lost {first_minute}").contains("no such file")
    write_file("elements", elements_header)
    expect refusal("run sites elements {first_minute}")
      == "sweep: the elements: it has no satellites\n"
    write_file("sites", sites_header)
    expect refusal("run sites elements {first_minute}") == "sweep: the sites: it has no sites\n"
  })
}

test "a check refuses bad times and files before any calculator starts" {
  with_files(three_sites, one_satellite, () => {
    expect refusal("check sites elements {first_minute}").contains("--max-gap")
    for bad in ["-1s", "1.5s", "1ms", "60", "soon", ""] {
      expect refusal("check sites elements {first_minute} --max-gap={bad}").contains("--max-gap")
      expect refusal("check sites elements {first_minute} --max-gap 1m --min-contact={bad}")
        .contains("--min-contact")
    }

    expect refusal("run sites elements {first_minute} --max-gap 1m").contains("unknown option")
    no_time = "--start 1970-01-01T00:00:00Z --end 1970-01-01T00:00:00Z"
    expect refusal("check sites elements {no_time} --max-gap 1m").contains("after --start")
    valid = "check sites elements {first_minute} --max-gap 1m"
    write_file("elements", elements_header)
    expect refusal(valid) == "sweep: the elements: it has no satellites\n"
    write_file("sites", sites_header)
    expect refusal(valid) == "sweep: the sites: it has no sites\n"
  })
}

test "check refuses a site's bad limit, and run ignores it" {
  with_files(arctic_with_limits("600", "-1"), four_satellites, () => {
    expect refusal("check sites elements {forty_minutes} --max-gap 10m").contains("max_gap_s")
    expect run_command("run sites elements {forty_minutes}").exit_code == 0
  })
}

test "a site that's covered for less than the share fails, though no gap is too long" {
  with_files(arctic, four_satellites, () => {
    result = run_command("check sites elements {forty_minutes} --max-gap 1200s --min-covered 30")
    expect result.exit_code == 4 and result.stderr == ""
    expect result.stdout == """
      Span: 2027-01-07T03:00:00Z to 2027-01-07T03:40:00Z  2,400 s

      Site Svalbard: meets, limit 1,200 s, 30.45% covered, longest gap 919 s
      Site Fairbanks: fails, limit 1,200 s, 23.66% covered, longest gap 1,085 s
        short    of 30.00% by 152 s
      Constellation: meets, limit 1,200 s, 40.50% covered, longest gap 739 s

      Sites: meets 1, fails 1, undecided 0

      """
  })
}

test "the share that's shown for a site is enough" {
  with_files(arctic, four_satellites, () => {
    result = run_command("check sites elements {forty_minutes} --max-gap 1200s --min-covered 23.66")
    expect result.exit_code == 0 and result.stderr == ""
    expect result.stdout == """
      Span: 2027-01-07T03:00:00Z to 2027-01-07T03:40:00Z  2,400 s

      Site Svalbard: meets, limit 1,200 s, 30.45% covered, longest gap 919 s
      Site Fairbanks: meets, limit 1,200 s, 23.66% covered, longest gap 1,085 s
      Constellation: meets, limit 1,200 s, 40.50% covered, longest gap 739 s

      Sites: meets 2, fails 0, undecided 0

      """
  })
}

test "a site fails a share that's a hundredth more than the one that's shown for it" {
  with_files(arctic, four_satellites, () => {
    result = run_command("check sites elements {forty_minutes} --max-gap 1200s --min-covered 23.67")
    expect result.exit_code == 4 and result.stderr == ""
    expect result.stdout == """
      Span: 2027-01-07T03:00:00Z to 2027-01-07T03:40:00Z  2,400 s

      Site Svalbard: meets, limit 1,200 s, 30.45% covered, longest gap 919 s
      Site Fairbanks: fails, limit 1,200 s, 23.66% covered, longest gap 1,085 s
        short    of 23.67% by 1 s
      Constellation: meets, limit 1,200 s, 40.50% covered, longest gap 739 s

      Sites: meets 1, fails 1, undecided 0

      """
  })
}

test "only contacts count toward the share, and its row follows the gaps" {
  with_files(arctic_with_limits("919", ""), four_satellites, () => {
    result = run_command(
      "check sites elements {forty_minutes} --max-gap 720s --min-contact 385s --min-covered 60"
    )
    expect result.exit_code == 4 and result.stderr == ""
    expect result.stdout == """
      Span: 2027-01-07T03:00:00Z to 2027-01-07T03:40:00Z  2,400 s

      Site Svalbard: fails, limit 919 s, 30.45% covered, longest gap 919 s
        short    of 60.00% by 709 s
      Site Fairbanks: fails, limit 720 s, 9.58% covered, longest gap 2,170 s
        over     2027-01-07T03:00:00Z to 2027-01-07T03:36:10Z  2,170 s
        short    of 60.00% by 1,210 s
      Constellation: fails, limit 720 s, 40.04% covered, longest gap 750 s
        over     2027-01-07T03:05:46Z to 2027-01-07T03:18:16Z  750 s
        short    of 60.00% by 479 s

      Sites: meets 0, fails 2, undecided 0

      """
  })
}

test "a share may be all of the span" {
  with_files(arctic, four_satellites, () => {
    result = run_command("check sites elements {five_minutes} --max-gap 300s --min-covered 100")
    expect result.exit_code == 4 and result.stderr == ""
    expect result.stdout == """
      Span: 2027-01-07T03:00:00Z to 2027-01-07T03:05:00Z  300 s

      Site Svalbard: meets, limit 300 s, 100.00% covered, no gaps
      Site Fairbanks: fails, limit 300 s, 0.00% covered, longest gap 300 s
        short    of 100.00% by 300 s
      Constellation: meets, limit 300 s, 100.00% covered, no gaps

      Sites: meets 1, fails 1, undecided 0

      """
  })
}

test "a share that an unknown site could make up is undecided, and exits with 1" {
  with_files(arctic, four_satellites, () => {
    result = run_command(
      "check sites elements {thirty_minutes} --max-gap 30m --max-windows 1 --min-covered 18"
    )
    expect result.exit_code == 1 and result.stderr.contains("Svalbard")
    expect result.stdout == """
      Span: 2027-01-07T03:00:00Z to 2027-01-07T03:30:00Z  1,800 s

      Site Svalbard: undecided, limit 1,800 s, unknown for the whole span
      Site Fairbanks: meets, limit 1,800 s, 18.77% covered, longest gap 1,085 s
      Constellation: meets, limit 1,800 s, at least 18.77% covered, longest unknown 1,085 s

      Sites: meets 1, fails 0, undecided 1

      """
  })
}

test "a share goes by its value, and 0 is the same as none" {
  with_files(arctic, four_satellites, () => {
    check = "check sites elements {forty_minutes} --max-gap 1000s"
    expect run_command("{check} --min-covered 0") == run_command(check)
    for spelling in ["99.5", "99.50", "99.500", "+99.5", "9.95e1"] {
      expect run_command("{check} --min-covered {spelling}").stdout.contains(" of 99.50% by ")
    }
  })
}

test "check refuses a bad share before any calculator starts, and run takes none" {
  with_files(arctic, four_satellites, () => {
    check = "check sites elements {forty_minutes} --max-gap 1200s"
    for bad in ["100.01", "99.999", "-0.01", "0.001", "95%", "99,5", "most", "nan", "1e99", "."] {
      expect refusal("{check} --min-covered {bad}").contains("--min-covered")
    }

    expect refusal("{check} --min-covered=").contains("--min-covered")
    expect refusal("run sites elements {first_minute} --min-covered 0").contains("unknown option")
  })
}

test "check refuses a misspelled max_gap_s, and run ignores it" {
  (heading, limit, form) = each(("Max_Gap_S", "600", ""), ("max gap (min)", "10", " --csv"))
  with_files(arctic_with(heading, limit, ""), four_satellites, () => {
    message = refusal("check sites elements {forty_minutes} --max-gap 20m{form}")
    expect message.contains(heading) and message.contains("max_gap_s")

    result = run_command("run sites elements {forty_minutes}")
    expect result.exit_code == 0 and result.stderr == ""
    write_file("sites", arctic)
    expect result == run_command("run sites elements {forty_minutes}")
  })
}

test "beside max_gap_s, a heading that's like it is ignored" {
  with_files(arctic_with("max_gap_reason,max_gap_s", "contract,600", ","), four_satellites, () => {
    result = run_command("check sites elements {forty_minutes} --max-gap 20m")
    expect result.exit_code == 4 and result.stderr == ""
    expect result.stdout == """
      Span: 2027-01-07T03:00:00Z to 2027-01-07T03:40:00Z  2,400 s

      Site Svalbard: fails, limit 600 s, 30.45% covered, longest gap 919 s
        over     2027-01-07T03:05:46Z to 2027-01-07T03:18:16Z  750 s
        over     2027-01-07T03:24:41Z to 2027-01-07T03:40:00Z  919 s
      Site Fairbanks: meets, limit 1,200 s, 23.66% covered, longest gap 1,085 s
      Constellation: meets, limit 1,200 s, 40.50% covered, longest gap 739 s

      Sites: meets 1, fails 1, undecided 0

      """
  })
}

test "of two limits or shares, neither is dropped" {
  with_files(arctic, four_satellites, () => {
    check = "check sites elements {forty_minutes} --max-gap 10m"
    expect refusal("{check} --max-gap 20m").contains("--max-gap")
    expect refusal("{check} --min-covered 99 --min-covered 1").contains("--min-covered")
    expect refusal("run sites elements {forty_minutes} --jobs 2 --jobs 2").contains("--jobs")
  })
}

test "every command refuses each of its options twice, even with the same value" {
  with_files(three_sites, one_satellite, () => {
    limits = "--timeout=5s --jobs=2 --calculator=calc --max-windows=9"
    shared = "--start=1970-01-01T00:00:00Z --end=1970-01-01T00:01:00Z {limits}"
    command = each(
      "run sites elements {shared}",
      "check sites elements {shared} --max-gap=1m --min-contact=1s --min-covered=5 --csv",
      "{at_the_pole} --start=0 --end=9",
    )

    for option in command.words().filter(word => word.starts_with("--")) {
      for again in [copy option, option.replace("=", " ")] {
        expect refusal("{command} {again}").contains("{option.cut('=').0} was given twice")
      }
    }
  })
}

test "a file that's named like an option isn't a repeat of it" {
  with_files(arctic, four_satellites, () => {
    write_file("--csv", arctic)
    options = "check {forty_minutes} --max-gap 20m --csv"
    result = run_command("{options} -- --csv elements")
    expect result.exit_code == 0 and result == run_command("{options} sites elements")
  })
}
