// Runs one calculator for each site, several at a time, and logs those that fail.
import children { Children, Event }
import cli
import exec { any_argument }
import ./answers { Answer, Finished, MaxWindows, has_cause_to_stop, is_all_outside, is_faithful }
import ./coverage { Outcome }
import ./sites { Site }
import ./timers { Round, Timer }
import ./warnings
import ./windows { Span }

// How long a calculator's own processes get to end once it has exited. Some can't end any sooner,
// such as a tee that copies its errors, or the helper of a Python pool.
const helper_grace = 2s

pub type Jobs = Int where it >= 1, "must be at least 1"

pub data Plan {
  sites: List<Site>,
  // The file is read once and piped to each calculator, so that all of them see the same orbits.
  elements: List<u8>,
  span: Span,
  calculator: cli.Setting?,  // none for the built-in one
  jobs: Jobs,
  time_limit: Duration,
  max_windows: MaxWindows,
}

// A site whose calculator has been started, and hasn't ended yet.
data Running { answer: Answer, timer: Timer }

// How far a sweep has come. Each site goes by its index in the plan, which is its child's key too.
type Sweep {
  calculators: Children<Int>,
  next_site: Int = 0,  // This one and those after it are waiting for their turn.
  running: Map<Int, Running> = Map(),
  finished: List<Finished>,      // one for each site, which is unknown until its calculator ends
  is_out_of_room: Bool = false,  // whether the system has refused a start since the latest exit
}

// All that the children have reported so far, in order.
spec fn events() -> List<Event<Int>?> {
  Children<Int>.next.calls.map(call => call.result else none)
}

// All that one calculator wrote to its standard output.
spec fn output_of(index: Int, events: [Event<Int>?]) -> [u8] {
  events.flat_map(event => if event is some(:output(key, chunk)) and key == index {
    chunk[..]
  } else {
    []
  })
}

spec fn ended_count(events: [Event<Int>?]) -> Int {
  events.count(event => event is some(:exited(_, _)))
}

// Whether a site's calculator has ended, and this outcome is true to what it printed.
spec fn is_own_outcome(outcome: Outcome, index: Int, events: [Event<Int>?], plan: Plan) -> Bool {
  any event in events {
    event is some(:exited(key, ending))
      and key == index
      and is_faithful(outcome, output_of(index, events), ending, plan.span, plan.max_windows)
  }
}

// Returns each site's outcome, in the order of the sites.
pub fn run(plan: Plan) -> List<Outcome> {
  claim result.size == plan.sites.size
  claim every index, outcome in result { is_own_outcome(outcome, index, events(), plan) }

  // The sites that are picked for the warning are just those whose windows all missed the span.
  claim last warnings.log_missed_spans(all_sites, finished) returned _
    and identical(all_sites, plan.sites)
    and finished.size == result.size
    and every index, outcome in result {
      finished[index].missed_span == is_all_outside(outcome, output_of(index, events()), plan.span)
    }

  // The child that has a site's key was started for that site, and has the time limit.
  claim before Children<Int>.add(_, key, child, timeout) {
    timeout == plan.time_limit
      and 0 <= key < plan.sites.size
      and last command_for(site, _) returned wanted
      and identical(site, plan.sites[key])
      and last exec.start(command, _) returned started
      and identical(command, wanted)
      and identical(started, child)
  }

  // No site is lost to a shortage that the other calculators may be causing.
  claim before Children<Int>.add(_, _, child) {
    if child is :failed(:too_many | :busy | :full) {
      ended_count(events()) == Children<Int>.add.calls.size
    }
  }

  // The sweep doesn't make a site unknown itself, by stopping a calculator without cause.
  claim before Children<Int>.stop(_, key) {
    has_cause_to_stop(output_of(key, events()), plan.max_windows)
  }

  claim before exec.start(_, options) { options.group is :tree(grace) and grace <= 2s }
  claim before Children<Int>.send(_, _, input) { input == plan.elements }
  claim if succeeds { Children<Int>.add.calls.size == plan.sites.size }

  var sweep = Sweep.new(plan), round = Round.idle()
  while not sweep.is_done(plan) {
    // Starting a calculator keeps this true, and below, so does each event.
    invariant is_tracked(sweep, events(), plan) and Children<Int>.add.calls.size == sweep.next_site

    // Input is only written in a round, so one follows each start. It doesn't wait, since there may
    // be more calculators to start.
    has_started = sweep.start_next(plan)
    round = round.next(may_wait: not has_started, () => sweep.calculators.wait())
    while sweep.calculators.next() is some(event) {
      invariant is_tracked(sweep, events(), plan)
        and Children<Int>.add.calls.size == sweep.next_site

      round.take_turn(event, () => sweep.handle(event, plan))

      // An exit is the hard case, since it moves a site from `running` to `finished`.
      prove if event is :exited(_, _) { is_tracked(sweep, events(), plan) }
    }

    sweep.move_time_limits(round)
  }

  // A log that nobody is reading would hold up the calculators, so these wait until all have ended.
  warnings.log_missed_spans(plan.sites, sweep.finished)
  outcomes_of(take sweep.finished)
}

// Each site is running, has finished, or is still waiting for its turn.
spec fn is_tracked(sweep: Sweep, events: [Event<Int>?], plan: Plan) -> Bool {
  0 <= sweep.next_site <= plan.sites.size == sweep.finished.size
    and sweep.next_site == ended_count(events) + sweep.running.size
    and every index: Int {
      if sweep.running.get(index) is some(site) {
        0 <= index < sweep.next_site
          and site.answer.is_for(plan.span, plan.max_windows)
          and site.answer.output == output_of(index, events)
      } else if 0 <= index < sweep.next_site {
        is_own_outcome(sweep.finished[index].outcome, index, events, plan)
          and sweep.finished[index].missed_span
            == is_all_outside(sweep.finished[index].outcome, output_of(index, events), plan.span)
      } else {
        output_of(index, events).is_empty()
      }
    }
}

fn Sweep.new(plan: Plan) -> Sweep {
  Sweep {
    calculators: Children<Int>.new(max_queued_bytes: plan.elements.size),
    finished: List.filled(plan.sites.size, Finished { outcome: :unknown, missed_span: false }),
  }
}

fn Sweep.is_done(self, plan: Plan) -> Bool { @next_site == plan.sites.size and @running.is_empty() }

// Starts the next site's calculator if there's room for it, and returns whether it did. A time
// limit counts from the start, so a site loses nothing by waiting for its turn.
fn Sweep.start_next(edit self, plan: Plan) -> Bool {
  if @next_site == plan.sites.size or @running.size >= plan.jobs or @is_out_of_room { return false }
  started = start(plan.sites[@next_site], plan)

  // The running calculators may hold the files or processes that this one needs.
  @is_out_of_room = started is :failed(cause) and cause.is_transient() and not @running.is_empty()
  if @is_out_of_room { return false }

  timer = hand_over(edit @calculators, @next_site, started, plan)
  @running[@next_site] = Running { answer: Answer.new(plan.span, plan.max_windows), timer }
  @next_site += 1
  true
}

fn Sweep.handle(edit self, event: Event<Int>, plan: Plan) {
  match event {
    :output(index, chunk) => {
      edit answer = @running[index].answer
      answer.add_output(chunk)
      if answer.is_spoiled() { @calculators.stop(index) }
    }
    :error(index, chunk) => @running[index].answer.add_error(chunk)
    :writable(index) => @running[index].timer.has_input_left = false
    :exited(index, ending) => @finish(index, ending, plan)
  }
}

fn Sweep.finish(edit self, index: Int, ending: exec.RunResult, plan: Plan) {
  var site = @running.swap_remove(index) else panic("a child exits only once")
  site.answer.finish(ending)
  warnings.log_failure(plan.sites[index], site.answer, ending)
  @finished[index] = Finished {
    outcome: site.answer.outcome(ending),
    missed_span: site.answer.missed_span(ending),
  }

  @is_out_of_room = false
}

fn Sweep.move_time_limits(edit self, round: Round) {
  // The same calculators are running, and no answer changes.
  claim @running.size == (old @running).size
  claim every index: Int {
    @running.has(index) == (old @running).has(index)
      and if @running.has(index) {
        identical(@running[index].answer, (old @running)[index].answer)
      }
  }

  for index, edit site in @running {
    if site.timer.end_round(round) is some(left) { @calculators.set_time_limit(index, left) }
  }
}

// This moves each site's windows, where `map` would copy them.
fn outcomes_of(take finished: List<Finished>) -> List<Outcome> {
  var outcomes = List<Outcome>()
  for site in take finished { outcomes.push(take site.outcome) }
  outcomes
}

fn start(site: Site, plan: Plan) -> exec.StartResult {
  options = exec.Start {
    input: :pipe,
    output: :pipe,
    error: :pipe,
    group: :tree(helper_grace),  // Whatever a calculator starts is killed along with it.
    input_permit: exec.any_input(),
  }

  exec.start(command_for(site, plan), options)
}

// Has a calculator timed, fed and read from.
fn hand_over(
  edit calculators: Children<Int>,
  index: Int,
  take started: exec.StartResult,
  plan: Plan,
) -> Timer {
  if not calculators.add(index, started, plan.time_limit) { panic("a site is started only once") }

  // A calculator that didn't start takes no input, and is reported when it exits.
  if calculators.send(index, plan.elements) is :full { panic("the queue has room for the file") }
  has_input_left = ask_when_written(edit calculators, index, plan.elements)
  calculators.close(index)
  Timer.start(index, plan.time_limit, has_input_left)
}

// Asks for a `writable` event once the queued elements have all been written, and returns whether
// one is due. `children` only sends that event after it has refused some input, so this offers a
// second copy, for which the queue has no room.
fn ask_when_written(edit calculators: Children<Int>, index: Int, elements: [u8]) -> Bool {
  if elements.is_empty() { return false }
  match calculators.send(index, elements) {
    :full => true
    :closed => false  // The calculator didn't start.
    :queued => panic("the queue holds only one copy")
  }
}

fn command_for(site: Site, plan: Plan) -> Command {
  name = any_argument(site.name)
  latitude = any_argument(site.latitude.without_exponent())
  longitude = any_argument(site.longitude.without_exponent())
  elevation = any_argument(site.min_elevation.without_exponent())
  (start, end) = (plan.span.start, plan.span.end)

  if plan.calculator is some(program) {
    "{program.setting()} --site={name} --latitude={latitude} --longitude={longitude} --min-elevation={elevation} --start={start} --end={end}"
  } else {
    "/proc/self/exe visibility --site={name} --latitude={latitude} --longitude={longitude} --min-elevation={elevation} --start={start} --end={end}"
  }
}
