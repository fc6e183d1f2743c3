// The command line. `sweep run` lists the gaps, and `sweep check` judges them. Both start
// `sweep visibility` for each site.
import cli
import io
import unix
import ./answers { MaxWindows }
import ./check_report
import ./check_table
import ./check_wording { report_text, table_text }
import ./coverage { Outcome }
import ./epochs { FarEpochs }
import ./orbits
import ./report
import ./runner { Plan }
import ./sites { Site }
import ./verdicts { Findings, Requirement, Share, any_fails }
import ./visibility
import ./warnings
import ./windows { Second, Span }
import ./wording { is_report }

// Finds the times when ground sites have no satellite in view.
type Action =
  | run(sites: cli.File, elements: cli.File, RunOptions)  // report the gaps
  // judge the gaps against a limit, and the time covered against a share
  | check(sites: cli.File, elements: cli.File, RunOptions, CheckOptions)
  | visibility(VisibilityOptions)  // print one site's windows, given elements on standard input

Action is cli.Cli

data RunOptions {
  start: WholeSecond,        // when the span starts, such as 2027-01-07T00:00:00Z
  end: WholeSecond,          // when it ends
  timeout: TimeLimit = 1m,   // the time limit for each site's calculator
  jobs: runner.Jobs?,        // how many calculators to run at once (default: one for each CPU)
  calculator: cli.Setting?,  // a program to run in place of `sweep visibility`
  // how many separate windows a site may have before it's marked unknown
  max_windows: MaxWindows = 1_000_000,
} where start < end, "--end has to be after --start"

RunOptions is cli.Cli { calculator as "--calculator PROGRAM" }

fn RunOptions.span(self) -> Span { Span { start: @start.seconds(), end: @end.seconds() } }

type WholeSecond = Moment
  where it.micros() % 1_000_000 == 0, "must be a whole second",
    Second.of(it.seconds()) is not none, "must be in the years 0 to 9999, in UTC"

type TimeLimit = Duration where it > 0s, "must be more than 0s"

data CheckOptions {
  max_gap: Length,           // the longest gap allowed, unless a site has its own max_gap_s
  min_contact: Length = 0s,  // the shortest usable window
  min_covered: Share = 0,    // the least share of the span that has to be covered, from 0 to 100
  csv: Bool,                 // print a table in place of the report
}

CheckOptions is cli.Cli { min_covered as "--min-covered PERCENT" }

type Length = Duration
  where it >= 0s and it.micros() % 1_000_000 == 0, "must be whole seconds, 0 or more"

data VisibilityOptions {
  site: sites.Name,                // the site's name
  latitude: sites.Latitude,        // in degrees north
  longitude: sites.Longitude,      // in degrees east
  min_elevation: sites.Elevation,  // in degrees above the horizon
  start: Second,                   // the span's first second, counted from 1970
  end: Second,                     // the first second after the span
} where start < end, "--end has to be after --start"

const some_sites_unknown: u8 = 1
const bad_input: u8 = 2
const output_lost: u8 = 3
const some_verdict_fails: u8 = 4

spec fn follows(plan: Plan, options: RunOptions) -> Bool {
  plan.span.start == options.start.seconds()
    and plan.span.end == options.end.seconds()
    and plan.time_limit == options.timeout
    and plan.max_windows == options.max_windows
}

spec fn is_as_asked(wanted: Requirement, all_sites: [Site], check: CheckOptions) -> Bool {
  wanted.own_limits == all_sites.map(site => site.own_limit)
    and wanted.max_gap == check.max_gap.seconds()
    and wanted.min_contact == check.min_contact.seconds()
    and wanted.min_covered == check.min_covered
}

spec fn check_text(plan: Plan, findings: Findings, check: CheckOptions) -> [u8] {
  if check.csv {
    table_text(plan.sites, findings)
  } else {
    report_text(plan.sites, findings, plan.span)
  }
}

// Carries out `run`, or `check` if there are options for that, and returns the exit code.
fn sweep(
  sites_file: cli.File,
  elements_file: cli.File,
  options: RunOptions,
  check: CheckOptions?,
) -> u8 {
  // The sweep is of the sites, the elements, the span and the limits that the operator gave.
  claim before runner.run(plan) {
    last io.read_text(sites_path, _) returned text
      and sites_path == sites_file.path()
      and last sites.parse(text, limits) returned listed
      and (limits is :read) == (check is not none)
      and identical(plan.sites, listed)
      and last io.read(elements_path, _) returned elements
      and elements_path == elements_file.path()
      and plan.elements == elements
      and follows(plan, options)
  }

  // That sweep is judged by the operator's requirement.
  claim before verdicts.judge(judged, span, wanted) {
    last runner.run(plan) returned outcomes
      and judged == outcomes
      and span == plan.span
      and check is some(asked)
      and is_as_asked(wanted, plan.sites, asked)
  }

  // All that's printed is the report of that sweep, or the report or table of its findings, once.
  claim before io.write_stdout(text) {
    last runner.run(plan) returned outcomes
      and if check is some(asked) {
        last verdicts.judge returned findings and text == check_text(plan, findings, asked)
      } else {
        is_report(text, plan.sites, outcomes, plan.span)
      }
  }

  claim io.write_stdout.calls.size <= 1
  claim never uses Stdout except [io.write_stdout]

  // A script that goes by the exit code never takes a failure, an unknown site or lost output for
  // success.
  claim (result is 0 | 1 | 4) == (io.write_stdout returned _)
  claim if result is 0 | 1 | 4 {
    has_failure =
      check is not none and last verdicts.judge returned findings and any_fails(findings)
    last runner.run returned outcomes
      and result == if has_failure { 4 } else if outcomes.has(:unknown) { 1 } else { 0 }
  }

  limits: sites.LimitColumn = if check is none { :ignored } else { :read }
  ground_sites = sites.parse(io.read_text(sites_file.path()), limits) catch e {
    return io.report(bad_input, "sweep: the sites: {e}")
  }

  (elements, far_epochs) = read_elements(elements_file, options) catch e {
    return io.report(bad_input, "sweep: the elements: {e}")
  }

  if far_epochs is some(far) { warnings.log_far_epochs(far) }

  plan = plan_for(ground_sites, elements, options)
  outcomes = runner.run(plan)
  output = if check is some(asked) {
    check_output(plan, outcomes, asked)
  } else {
    Output { text: report.render(plan.sites, outcomes, plan.span) }
  }

  io.write_stdout(output.text) catch e { return report_lost_output(e) }

  if output.has_failure { return some_verdict_fails }
  if outcomes.has(:unknown) { some_sites_unknown } else { 0 }
}

// Returns the file, and any of its epochs that are far from the span. A mistake that would crash
// every built-in calculator fails here, before any starts. An operator's own calculator may read
// any format, so its file isn't looked into.
fn read_elements(file: cli.File, options: RunOptions) -> (List<u8>, FarEpochs?) {
  elements = io.read(file.path())
  if options.calculator is not none { return (elements, none) }
  satellites = orbits.parse(elements.utf8_lossy())
  (elements, epochs.far_from(satellites.map(orbit => orbit.epoch), options.span()))
}

fn plan_for(take ground_sites: List<Site>, take elements: List<u8>, options: RunOptions) -> Plan {
  Plan {
    sites: ground_sites,
    elements,
    span: options.span(),
    calculator: options.calculator,
    jobs: options.jobs else Process.cpu_count(),
    time_limit: options.timeout,
    max_windows: options.max_windows,
  }
}

// What a command prints, and whether any verdict in it is `fails`.
data Output { text: Text, has_failure: Bool = false }

fn check_output(plan: Plan, outcomes: [Outcome], check: CheckOptions) -> Output {
  requirement = Requirement {
    max_gap: check.max_gap.seconds(),
    own_limits: plan.sites.map(site => site.own_limit),
    min_contact: check.min_contact.seconds(),
    min_covered: check.min_covered,
  }

  findings = verdicts.judge(outcomes, plan.span, requirement)
  text = if check.csv {
    check_table.render(plan.sites, findings)
  } else {
    check_report.render(plan.sites, findings, plan.span)
  }

  Output { text, has_failure: findings.has_failure() }
}

fn report_lost_output(problem: io.Error) -> u8 {
  io.report(output_lost, "sweep: the output is incomplete: {problem}")
}

fn print_windows(options: VisibilityOptions) -> u8 {
  VisibilityOptions { site: name, latitude, longitude, min_elevation, start, end } = options
  site = Site { name, latitude, longitude, min_elevation }
  satellites = orbits.parse(io.read_stdin().utf8_lossy()) catch e {
    return io.report(bad_input, "sweep: standard input: {e}")
  }

  visibility.print_passes(satellites, site, Span { start, end }) catch e {
    return report_lost_output(e)
  }

  0
}

fn read_action() -> Action {
  action = cli.read<Action>("sweep", reject_repeats: true)

  // That lets a repeated flag through. After `--`, the same word is a file's name.
  words = Env.args()
  options = words[..words.find_where(word => word == "--") else words.size]
  if options.count(word => word == "--csv") > 1 {
    fail cli.invalid("sweep", "--csv was given twice")
  }

  action
}

fn main() -> u8 {
  action = read_action() catch e { return cli.report(e) }
  match action {
    :run(sites_file, elements_file, options) => sweep(sites_file, elements_file, options, none)
    :check(sites_file, elements_file, options, check) =>
      sweep(sites_file, elements_file, options, check)
    :visibility(options) => print_windows(options)
  }
}
