// Keeps one calculator's time limit from being used up by the others.
//
// The sweep serves the calculators in rounds. It reads from and writes to all of them, and then
// handles what it read, a turn at a time. One whose pipe is full can only wait for the next round.
import children { Event }
import tasks

// With less than this in a pipe, its writer isn't held up. Most pipes hold far more.
const least_full_pipe = 4096

type Elapsed = Duration where it >= 0s

// The handling of one event. `was_held_up` is whether its calculator may have been waiting for it.
data Turn { index: Int, was_held_up: Bool, took: Elapsed = 0s }

fn Turn.of(event: Event<Int>) -> Turn {
  match event {
    :output(index, chunk) | :error(index, chunk) => Turn {
      index,
      was_held_up: chunk.size >= least_full_pipe,
    }
    :writable(index) => Turn { index, was_held_up: true }  // The last of its input has just gone.
    :exited(index, _) => Turn { index, was_held_up: false }
  }
}

pub type Round {
  reading: Elapsed,  // how long the reads and writes took, which the turns share equally
  turns: List<Turn> = [],
  ended: MonotonicTime,  // when the reading or the latest turn ended
}

// Returns a round in which no time has gone to any calculator.
pub fn Round.idle() -> Round { Round { reading: 0s, ended: Clock.monotonic() } }

// Begins the round after this one. `exchange` reads and writes, and waits until there's an event.
pub fn Round.next(self, may_wait: Bool, exchange: fn()) -> Round {
  // Waiting can't be told from reading. So it's left until a round has found nothing to do, and
  // then none of the time counts.
  if may_wait and @turns.is_empty() {
    exchange()
    return Round.idle()
  }

  began = Clock.monotonic()
  tasks.limit_waits(0s, exchange)
  ended = Clock.monotonic()
  Round { reading: ended - began, ended }
}

// Calls `handle`, and counts the time that it takes as a turn of the event's calculator.
pub fn Round.take_turn(edit self, event: Event<Int>, handle: fn()) {
  began = Clock.monotonic()
  handle()
  @ended = Clock.monotonic()
  @turns.push(Turn { ..Turn.of(event), took: @ended - began })
}

fn Round.time_on_others(self, index: Int) -> Elapsed {
  claim if @turns.all(turn => turn.index == index) { result == 0s }

  var total: Elapsed = 0s
  for turn in @turns {
    if turn.index != index { total += turn.took + @reading / @turns.size }
  }

  total
}

pub type Timer {
  index: Int,
  pub readonly deadline: MonotonicTime,
  pub has_input_left: Bool,
  // What the latest round spent on others. The next shows whether this one had to wait for that.
  pub readonly in_doubt: Elapsed = 0s,
}

pub fn Timer.start(index: Int, time_limit: Duration, has_input_left: Bool) -> Timer {
  Timer { index, deadline: Clock.monotonic() + time_limit, has_input_left }
}

// Gives back the time that the calculator may have lost to others. Returns how long it has from the
// end of the round, if its time limit has to be moved.
pub fn Timer.end_round(edit self, round: Round) -> Duration? {
  // A time limit is never cut short, and only the time spent on others is added to it.
  claim old @deadline <= @deadline <= old @deadline + old @in_doubt
  claim if result is some(left) { round.ended + left >= @deadline }
  claim if round.turns.all(turn => turn.index == @index) {
    @in_doubt == 0s and if old @in_doubt == 0s { result is none }
  }

  was_held_up =
    @has_input_left or round.turns.any(turn => turn.index == @index and turn.was_held_up)
  lost = if was_held_up { @in_doubt } else { 0s }
  @deadline += lost
  @in_doubt = round.time_on_others(@index)

  // Near its deadline, it has to be spared until the doubt is settled.
  is_at_risk = @in_doubt > 0s and @deadline - round.ended <= @in_doubt
  if lost > 0s or is_at_risk { max(@deadline + @in_doubt - round.ended, 0s) } else { none }
}
