// The command line. `sweep run` makes the report, and starts `sweep visibility` for each site.
import cli
import io
import unix
import ./answers { MaxWindows }
import ./orbits
import ./report
import ./runner { Plan }
import ./sites { Site }
import ./visibility
import ./windows { Second, Span }

// Finds the times when ground sites have no satellite in view.
type Action =
  | run(sites: cli.File, elements: cli.File, RunOptions)  // report the gaps
  | visibility(VisibilityOptions)  // print one site's windows, given elements on standard input

Action is cli.Cli

data RunOptions {
  start: WholeSecond,        // when the span starts, such as 2027-01-07T00:00:00Z
  end: WholeSecond,          // when it ends
  timeout: TimeLimit = 1m,   // the time limit for each site's calculator
  jobs: runner.Jobs?,        // how many calculators to run at once (default: one for each CPU)
  calculator: cli.Setting?,  // a program to run in place of `sweep visibility`
  // how many separate windows a site may have before it's marked unknown
  max_windows: MaxWindows = 1_000_000,
} where start < end, "--end has to be after --start"

RunOptions is cli.Cli { calculator as "--calculator PROGRAM" }

type WholeSecond = Moment
  where it.micros() % 1_000_000 == 0, "must be a whole second",
    Second.of(it.seconds()) is not none, "must be in the years 0 to 9999, in UTC"

type TimeLimit = Duration where it > 0s, "must be more than 0s"

data VisibilityOptions {
  site: sites.Name,                // the site's name
  latitude: sites.Latitude,        // in degrees north
  longitude: sites.Longitude,      // in degrees east
  min_elevation: sites.Elevation,  // in degrees above the horizon
  start: Second,                   // the span's first second, counted from 1970
  end: Second,                     // the first second after the span
} where start < end, "--end has to be after --start"

const some_sites_unknown: u8 = 1
const bad_input: u8 = 2
const output_lost: u8 = 3

fn run_sweep(sites_file: cli.File, elements_file: cli.File, options: RunOptions) -> u8 {
  ground_sites = sites.parse(io.read_text(sites_file.path())) catch e {
    return io.report(bad_input, "sweep: the sites: {e}")
  }

  elements = read_elements(elements_file, options) catch e {
    return io.report(bad_input, "sweep: the elements: {e}")
  }

  plan = Plan {
    sites: ground_sites,
    elements,
    span: Span { start: options.start.seconds(), end: options.end.seconds() },
    calculator: options.calculator,
    jobs: options.jobs else Process.cpu_count(),
    time_limit: options.timeout,
    max_windows: options.max_windows,
  }

  outcomes = runner.run(plan)
  io.write_stdout(report.render(plan.sites, outcomes, plan.span)) catch e {
    return io.report(output_lost, "sweep: the output is incomplete: {e}")
  }

  if outcomes.has(:unknown) { some_sites_unknown } else { 0 }
}

// A mistake that would crash every built-in calculator is reported once, before any starts. An
// operator's own calculator may read any format.
fn read_elements(file: cli.File, options: RunOptions) -> List<u8> {
  elements = io.read(file.path())
  if options.calculator is none { _ = orbits.parse(elements.utf8_lossy()) }
  elements
}

fn print_windows(options: VisibilityOptions) -> u8 {
  VisibilityOptions { site: name, latitude, longitude, min_elevation, start, end } = options
  site = Site { name, latitude, longitude, min_elevation }
  satellites = orbits.parse(io.read_stdin().utf8_lossy()) catch e {
    return io.report(bad_input, "sweep: standard input: {e}")
  }

  io.with_stdout(add => {
    for orbit in satellites {
      for pass in visibility.passes(orbit, site, Span { start, end }) {
        add("{pass.start} {pass.end}\n")
      }
    }
  }) catch e {
    return io.report(output_lost, "sweep: the output is incomplete: {e}")
  }

  0
}

fn main() -> u8 {
  action = cli.read<Action>("sweep") catch e { return cli.report(e) }
  match action {
    :run(sites_file, elements_file, options) => run_sweep(sites_file, elements_file, options)
    :visibility(options) => print_windows(options)
  }
}
