// The built-in calculator, by itself and in a sweep.
import server/scenarios { CommandResult, run_command }
import /src/main { at_the_pole, summaries, with_files }
import /src/samples { elements_header, four_satellites, one_satellite, three_sites }

with scenarios

test "the calculator prints each pass, clipped to the span" {
  with_files("", "", () => {
    expect run_command("{at_the_pole} --start=946728000 --end=946734000", input: one_satellite)
      == CommandResult { stdout: "946728000 946728269\n946733568 946734000\n" }
  })
}

test "the calculator prints the passes of several satellites" {
  with_files("", "", () => {
    site = "--site=Svalbard --latitude=78.23 --longitude=15.39 --min-elevation=5"
    span = "--start=1799290800 --end=1799293200"
    expect run_command("visibility {site} {span}", input: four_satellites)
      == CommandResult { stdout: "1799290800 1799291146\n1799291896 1799292281\n" }
  })
}

test "the calculator fails if it has no satellites or no span" {
  with_files("", "", () => {
    expect run_command("{at_the_pole} --start=0 --end=9", input: elements_header)
      == CommandResult { exit_code: 2, stderr: "sweep: standard input: it has no satellites\n" }
    empty = run_command("{at_the_pole} --start=9 --end=9")
    expect empty.exit_code == 2 and empty.stderr.contains("--end has to be after --start")
  })
}

test "a sweep runs the built-in calculator for each site" {
  with_files(three_sites, one_satellite, () => {
    result =
      run_command("run sites elements --start 2000-01-01T12:00:00Z --end 2000-01-01T12:10:00Z")
    expect result.exit_code == 0 and result.stderr == ""
    expect summaries(result) == [
      "Site a: 1 gap, 331 s in all",
      "Site b: 1 gap, 600 s in all",
      "Site c: 1 gap, 600 s in all",
      "Constellation: 1 gap, 331 s in all",
    ]
  })
}
