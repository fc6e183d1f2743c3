// Runs one calculator for each site, several at a time, and logs those that fail.
import children { Children, Event }
import cli
import exec { any_argument }
import ./answers { Answer, MaxWindows, has_cause_to_stop, is_all_outside, is_faithful }
import ./coverage { Outcome }
import ./sites { Site }
import ./timers { Round, Timer }
import ./warnings
import ./windows { Span }

// How long a calculator's own processes get to end once it has exited. Some can't end any sooner,
// such as a tee that copies its errors, or the helper of a Python pool.
const helper_grace = 2s

pub type Jobs = Int where it >= 1, "must be at least 1"

pub data Plan {
  sites: List<Site>,
  // The file is read once and piped to each calculator, so that all of them see the same orbits.
  elements: List<u8>,
  span: Span,
  calculator: cli.Setting?,  // none for the built-in one
  jobs: Jobs,
  time_limit: Duration,
  max_windows: MaxWindows,
}

// All that the children have reported so far, in order.
spec fn events() -> List<Event<Int>?> {
  Children<Int>.next.calls.map(call => call.result else none)
}

// All that one calculator wrote to its standard output.
spec fn output_of(index: Int, events: [Event<Int>?]) -> [u8] {
  events.flat_map(event => if event is some(:output(key, chunk)) and key == index {
    chunk[..]
  } else {
    []
  })
}

spec fn ended_count(events: [Event<Int>?]) -> Int {
  events.count(event => event is some(:exited(_, _)))
}

// Whether a site's calculator has ended, and this outcome is true to what it printed.
spec fn is_own_outcome(outcome: Outcome, index: Int, events: [Event<Int>?], plan: Plan) -> Bool {
  any event in events {
    event is some(:exited(key, ending))
      and key == index
      and is_faithful(outcome, output_of(index, events), ending, plan.span, plan.max_windows)
  }
}

// Returns each site's outcome, in the order of the sites. A child's key is its site's index.
pub fn run(plan: Plan) -> List<Outcome> {
  claim result.size == plan.sites.size
  claim every index, outcome in result { is_own_outcome(outcome, index, events(), plan) }

  // The sites that are picked for the warning are just those whose windows all missed the span.
  claim last warnings.log_missed_spans(all_sites, picked) returned _
    and identical(all_sites, plan.sites)
    and picked.size == result.size
    and every index, outcome in result {
      picked[index] == is_all_outside(outcome, output_of(index, events()), plan.span)
    }

  // The child that has a site's key was started for that site, and has the time limit.
  claim before Children<Int>.add(_, key, child, timeout) {
    timeout == plan.time_limit
      and 0 <= key < plan.sites.size
      and last command_for(site, _) returned wanted
      and identical(site, plan.sites[key])
      and last exec.start(command, _) returned started
      and identical(command, wanted)
      and identical(started, child)
  }

  // No site is lost to a shortage that the other calculators may be causing.
  claim before Children<Int>.add(_, _, child) {
    if child is :failed(:too_many | :busy | :full) {
      ended_count(events()) == Children<Int>.add.calls.size
    }
  }

  // The sweep doesn't make a site unknown itself, by stopping a calculator without cause.
  claim before Children<Int>.stop(_, key) {
    has_cause_to_stop(output_of(key, events()), plan.max_windows)
  }

  claim before exec.start(_, options) { options.group is :tree(grace) and grace <= 2s }
  claim before Children<Int>.send(_, _, input) { input == plan.elements }
  claim if succeeds { Children<Int>.add.calls.size == plan.sites.size }

  var outcomes = List.filled(plan.sites.size, Outcome.unknown)
  var missed_span = List.filled(plan.sites.size, false)
  var calculators = Children<Int>.new(max_queued_bytes: plan.elements.size)
  var running = Map<Int, Answer>(), next_site = 0
  var timers = Map<Int, Timer>(), round = Round.idle()
  var is_out_of_room = false  // whether the system has refused a start since the latest exit

  while next_site < plan.sites.size or not running.is_empty() {
    // Starting a calculator keeps this true, and below, so does each event.
    invariant 0 <= next_site <= plan.sites.size
      and outcomes.size == missed_span.size == plan.sites.size
    invariant is_tracked(running, outcomes, missed_span, next_site, events(), plan)
    invariant Children<Int>.add.calls.size == next_site == ended_count(events()) + running.size

    // A time limit counts from the start, so a site loses nothing by waiting for its turn.
    is_starting = next_site < plan.sites.size and running.size < plan.jobs and not is_out_of_room
    if is_starting {
      started = start(plan.sites[next_site], plan)

      // The running calculators may hold the files or processes that this one needs.
      is_out_of_room = started is :failed(cause) and cause.is_transient() and not running.is_empty()
      if is_out_of_room { continue }

      timers[next_site] = hand_over(edit calculators, next_site, started, plan)
      running[next_site] = Answer.new(plan.span, plan.max_windows)
      next_site += 1
    }

    // Input is only written in a round, so one follows each start. It doesn't wait, since there may
    // be more calculators to start.
    round = round.next(may_wait: not is_starting, () => calculators.wait())
    while calculators.next() is some(event) {
      invariant 0 <= next_site <= plan.sites.size
        and outcomes.size == missed_span.size == plan.sites.size
      invariant is_tracked(running, outcomes, missed_span, next_site, events(), plan)
      invariant Children<Int>.add.calls.size == next_site == ended_count(events()) + running.size

      round.take_turn(event, () => match event {
        :output(index, chunk) => {
          edit answer = running[index]
          answer.add_output(chunk)
          if answer.is_spoiled() { calculators.stop(index) }
        }
        :error(index, chunk) => running[index].add_error(chunk)
        :writable(index) => timers[index].has_input_left = false
        :exited(index, ending) => {
          var answer = running.swap_remove(index) else panic("a child exits only once")
          answer.finish(ending)
          warnings.log_failure(plan.sites[index], answer, ending)
          outcomes[index] = answer.outcome(ending)
          missed_span[index] = answer.missed_span(ending)
          _ = timers.swap_remove(index)
          is_out_of_room = false
        }
      })
    }

    for index, edit timer in timers {
      if timer.end_round(round) is some(left) { calculators.set_time_limit(index, left) }
    }
  }

  // A log that nobody is reading would hold up the calculators, so these wait until all have ended.
  warnings.log_missed_spans(plan.sites, missed_span)
  outcomes
}

// Each site is running, has its outcome, or is still waiting for its turn.
spec fn is_tracked(
  running: Map<Int, Answer>,
  outcomes: [Outcome],
  missed_span: [Bool],
  next_site: Int,
  events: [Event<Int>?],
  plan: Plan,
) -> Bool {
  every index: Int {
    if running.get(index) is some(answer) {
      0 <= index < next_site
        and answer.is_for(plan.span, plan.max_windows)
        and answer.output == output_of(index, events)
    } else if 0 <= index < next_site {
      index < outcomes.size == missed_span.size
        and is_own_outcome(outcomes[index], index, events, plan)
        and missed_span[index]
          == is_all_outside(outcomes[index], output_of(index, events), plan.span)
    } else {
      output_of(index, events).is_empty()
    }
  }
}

fn start(site: Site, plan: Plan) -> exec.StartResult {
  options = exec.Start {
    input: :pipe,
    output: :pipe,
    error: :pipe,
    group: :tree(helper_grace),  // Whatever a calculator starts is killed along with it.
    input_permit: exec.any_input(),
  }

  exec.start(command_for(site, plan), options)
}

// Has a calculator timed, fed and read from.
fn hand_over(
  edit calculators: Children<Int>,
  index: Int,
  take started: exec.StartResult,
  plan: Plan,
) -> Timer {
  if not calculators.add(index, started, plan.time_limit) { panic("a site is started only once") }

  // A calculator that didn't start takes no input, and is reported when it exits.
  if calculators.send(index, plan.elements) is :full { panic("the queue has room for the file") }

  // It hasn't room for a second copy. Being refused one brings a `writable` event once the first is
  // all written, which is the only way to learn of that and still close the input now.
  again = calculators.send(index, plan.elements)
  if again is :queued and not plan.elements.is_empty() { panic("the queue holds only one copy") }
  calculators.close(index)
  Timer.start(index, plan.time_limit, has_input_left: again is :full)
}

fn command_for(site: Site, plan: Plan) -> Command {
  name = any_argument(site.name)
  latitude = any_argument(site.latitude.without_exponent())
  longitude = any_argument(site.longitude.without_exponent())
  elevation = any_argument(site.min_elevation.without_exponent())
  (start, end) = (plan.span.start, plan.span.end)

  if plan.calculator is some(program) {
    "{program.setting()} --site={name} --latitude={latitude} --longitude={longitude} --min-elevation={elevation} --start={start} --end={end}"
  } else {
    "/proc/self/exe visibility --site={name} --latitude={latitude} --longitude={longitude} --min-elevation={elevation} --start={start} --end={end}"
  }
}
