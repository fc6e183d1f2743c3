const start = MonotonicTime.distant_past()

fn printed(bytes: Size) -> Event<Int> { :output(0, List.filled(bytes, u8('\n'))) }

// A round in which calculator 0 has a turn of 1 ms if it has an event, and another takes `flood`.
fn round_of(event: Event<Int>?, flood: Elapsed, ended: MonotonicTime) -> Round {
  other = Turn { index: 1, was_held_up: true, took: flood }
  var round = Round { reading: 0s, turns: [other], ended }
  if event is some(own) { round.turns.push(Turn { ..Turn.of(own), took: 1ms }) }
  round
}

test "however long the others take, a calculator that's held up is charged just its own turns" (
  floods: List<u32>,
) {
  var timer = Timer { index: 0, deadline: start + 1h, has_input_left: false }, now = start
  for done, micros in floods {
    now += Int(micros) * 1us + 1ms
    left = timer.end_round(round_of(printed(4096), Int(micros) * 1us, now))
    expect timer.deadline + timer.in_doubt - now == 1h - (done + 1) * 1ms
    if left is some(time) { expect time == 1h - (done + 1) * 1ms }
  }
}

// Returns what's left of a limit of 1 s after two rounds of 5 s, the second of which has `event`.
fn left_after(event: Event<Int>?, has_input_left: Bool = false) -> Duration? {
  var timer = Timer { index: 0, deadline: start + 1s, has_input_left }
  expect timer.end_round(round_of(none, 5s, start + 5s)) == 1s
  timer.end_round(round_of(event, 5s, start + 10s))
}

test "a calculator whose limit passes in a long round is spared just if it was held up" {
  expect left_after(printed(4096)) == 1s and left_after(printed(4095)) == 0s
  expect left_after(:error(0, List.filled(4096, u8(0)))) == 1s
  expect left_after(none, has_input_left: true) == 1s and left_after(:writable(0)) == 1s
  expect left_after(none) == 0s
}

test "the time spent reading is shared among the turns" {
  round = Round { ..round_of(printed(1), 3ms, start), reading: 10ms }
  expect [0, 1, 2].map(index => round.time_on_others(index)) == [8ms, 6ms, 14ms]
}

fn wait_an_hour() { _ = tasks.sleep(1h) }

test "a round waits only if it may and the one before had no turns, and that isn't reading" {
  (may_wait, had_turns) = (each(true, false), each(true, false))
  began = Clock.monotonic()
  before = if had_turns { round_of(none, 1ms, began) } else { Round.idle() }
  round = before.next(may_wait, wait_an_hour)
  expect round.ended - began == if may_wait and not had_turns { 1h } else { 0s }
  expect round.reading == 0s and round.turns.is_empty()
}

test "a turn takes as long as its event's handling" {
  var round = Round.idle()
  round.take_turn(printed(4096), wait_an_hour)
  expect round.turns == [Turn { index: 0, was_held_up: true, took: 1h }]
  expect round.ended == Clock.monotonic()
}
