// Runs the real main on a simulated machine, and tests which command lines it refuses. The tests of
// what it does with the others are in end_to_end/, and share these helpers.
import exec { Script, ScriptStep }
import server/scenarios { CommandResult, run_command, write_file }
import ./samples {
  arctic, elements_header, first_minute, forty_minutes, four_satellites, one_satellite,
  sites_header, three_sites,
}

with scenarios

// Runs a scene on a machine whose files `sites` and `elements` have these texts.
pub fn with_files(sites_text: Str, elements: Str, scene: fn()) {
  files: [(Str, [u8])] = [("sites", sites_text.bytes), ("elements", elements.bytes)]
  scenarios.run(main, autostart: false, files: files, other_programs: _ => main(), scene)
}

pub const at_the_pole = "visibility --site=pole --latitude=90 --longitude=0 --min-elevation=10"

// A sweep whose calculators do what `script` says.
pub const scripted = "run sites elements {first_minute} --calculator calc"

// Says what a site's calculator does once it has read the elements.
pub fn script(site: Str, steps: List<ScriptStep>, code: Int = 0) {
  all_steps = [ScriptStep.read_to_end] + steps
  Exec.register("calc", Script { steps: all_steps, code }, ["--site={site}"])
}

// Returns the first line of each section of a report.
pub fn summaries(result: CommandResult) -> List<Text> {
  result.stdout.lines().filter_map(line => {
    if line.starts_with("Site") or line.starts_with("Constellation") { copy line } else { none }
  })
}

// Expects a command to be refused before any calculator starts, and returns its message.
pub fn refusal(arguments: Str) -> Text {
  result = run_command(arguments)
  expect result.exit_code == 2 and result.stdout == "" and Exec.calls.is_empty()
  result.stderr
}

test "bad options and files are refused before any calculator starts" {
  with_files(three_sites, one_satellite, () => {
    until = "run sites elements --start 1970-01-01T00:00:00Z --end"
    since = "run sites elements --end 1970-01-01T00:01:00Z --start"
    expect refusal("{until} 1970-01-01T00:00:00Z").contains("after --start")
    expect refusal("{until} 1970-01-01T00:00:09.5Z").contains("whole second")
    expect refusal("{since} 0000-01-01T00:00:00+01:00").contains("years 0 to 9999")
    expect refusal("{until} 9999-12-31T23:59:60Z").contains("years 0 to 9999")
    expect refusal("run sites elements {first_minute} --jobs 0").contains("at least 1")
    expect refusal("run sites elements {first_minute} --max-windows 0").contains("at least 1")
    expect refusal("run sites elements {first_minute} --timeout 0s").contains("more than 0s")
    expect refusal("run sites lost {first_minute}").contains("no such file")
    write_file("elements", elements_header)
    expect refusal("run sites elements {first_minute}")
      == "sweep: the elements: it has no satellites\n"
    write_file("sites", sites_header)
    expect refusal("run sites elements {first_minute}") == "sweep: the sites: it has no sites\n"
  })
}

test "a check refuses bad times and files before any calculator starts" {
  with_files(three_sites, one_satellite, () => {
    expect refusal("check sites elements {first_minute}").contains("--max-gap")
    for bad in ["-1s", "1.5s", "1ms", "60", "soon", ""] {
      expect refusal("check sites elements {first_minute} --max-gap={bad}").contains("--max-gap")
      expect refusal("check sites elements {first_minute} --max-gap 1m --min-contact={bad}")
        .contains("--min-contact")
    }

    expect refusal("run sites elements {first_minute} --max-gap 1m").contains("unknown option")
    no_time = "--start 1970-01-01T00:00:00Z --end 1970-01-01T00:00:00Z"
    expect refusal("check sites elements {no_time} --max-gap 1m").contains("after --start")
    valid = "check sites elements {first_minute} --max-gap 1m"
    write_file("elements", elements_header)
    expect refusal(valid) == "sweep: the elements: it has no satellites\n"
    write_file("sites", sites_header)
    expect refusal(valid) == "sweep: the sites: it has no sites\n"
  })
}

test "check refuses a bad share before any calculator starts, and run takes none" {
  with_files(arctic, four_satellites, () => {
    check = "check sites elements {forty_minutes} --max-gap 1200s"
    for bad in ["100.01", "99.999", "-0.01", "0.001", "95%", "99,5", "most", "nan", "1e99", "."] {
      expect refusal("{check} --min-covered {bad}").contains("--min-covered")
    }

    expect refusal("{check} --min-covered=").contains("--min-covered")
    expect refusal("run sites elements {first_minute} --min-covered 0").contains("unknown option")
  })
}

test "two sites with one name are refused" {
  with_files("{arctic}Svalbard,78.92,11.93,5\n", four_satellites, () => {
    expect refusal("check sites elements {forty_minutes} --max-gap 20m").contains("Svalbard")
  })
}

test "one orbit that's underground is refused, though the others are sound" {
  elements = four_satellites.replace("7178,0.001,98.6,90,0,90", "800,0.001,98.6,90,0,90")
  with_files(arctic, elements, () => {
    expect refusal("run sites elements {forty_minutes}").contains("perigee")
  })
}

test "of two limits or shares, neither is dropped" {
  with_files(arctic, four_satellites, () => {
    check = "check sites elements {forty_minutes} --max-gap 10m"
    expect refusal("{check} --max-gap 20m").contains("--max-gap")
    expect refusal("{check} --min-covered 99 --min-covered 1").contains("--min-covered")
    expect refusal("run sites elements {forty_minutes} --jobs 2 --jobs 2").contains("--jobs")
  })
}

test "every command refuses each of its options twice, even with the same value" {
  with_files(three_sites, one_satellite, () => {
    limits = "--timeout=5s --jobs=2 --calculator=calc --max-windows=9"
    shared = "--start=1970-01-01T00:00:00Z --end=1970-01-01T00:01:00Z {limits}"
    command = each(
      "run sites elements {shared}",
      "check sites elements {shared} --max-gap=1m --min-contact=1s --min-covered=5 --csv",
      "{at_the_pole} --start=0 --end=9",
    )

    for option in command.words().filter(word => word.starts_with("--")) {
      for again in [copy option, option.replace("=", " ")] {
        expect refusal("{command} {again}").contains("{option.cut('=').0} was given twice")
      }
    }
  })
}

test "a file that's named like an option isn't a repeat of it" {
  with_files(arctic, four_satellites, () => {
    write_file("--csv", arctic)
    options = "check {forty_minutes} --max-gap 20m --csv"
    result = run_command("{options} -- --csv elements")
    expect result.exit_code == 0 and result == run_command("{options} sites elements")
  })
}
