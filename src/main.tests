// These tests run the real main on a simulated machine.
import server/scenarios { CommandResult, run_command }
import ./samples { elements_file, elements_header }

const at_the_pole = "visibility --site=pole --latitude=90 --longitude=0 --min-elevation=10"

test "the calculator prints each pass, clipped to the span" with scenarios {
  scenarios.run(main, autostart: false, () => {
    polar = elements_file("7000,0,90,0,0,90")  // It's overhead at the start.
    expect run_command("{at_the_pole} --start=946728000 --end=946734000", input: polar)
      == CommandResult { stdout: "946728000 946728269\n946733568 946734000\n" }
  })
}

test "the calculator fails if it has no satellites or no span" with scenarios {
  scenarios.run(main, autostart: false, () => {
    expect run_command("{at_the_pole} --start=0 --end=9", input: elements_header)
      == CommandResult { exit_code: 2, stderr: "sweep: standard input: it has no satellites\n" }
    empty = run_command("{at_the_pole} --start=9 --end=9")
    expect empty.exit_code == 2 and empty.stderr.contains("--end has to be after --start")
  })
}
