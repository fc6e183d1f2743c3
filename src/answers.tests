const span = Span { start: 0, end: 100 }

fn ended(status: exec.ExitStatus) -> exec.RunResult { exec.RunResult { status, complete: true } }

fn answer_of(chunks: [Str], ending: exec.RunResult) -> Answer {
  var answer = Answer.new(span, max_windows: 50)
  for chunk in chunks { answer.add_output(copy chunk.bytes) }
  answer.finish(ending)
  answer
}

test "output may be split anywhere, and its last line needs no ending" {
  output = "30 40\r\n\n -5\t10 \n50 50\n10 20"
  at = each(0..=output.size)
  answer = answer_of([output[..at], output[at..]], ended(:exited(0)))
  expect answer.outcome(ended(:exited(0))) is :known(printed)
    and merge(printed, span) == [Window { start: 0, end: 20 }, Window { start: 30, end: 40 }]
}

test "a clean end with no output means that nothing was in view" {
  expect answer_of([], ended(:exited(0))).outcome(ended(:exited(0))) == :known([])
}

test "a calculator that fails is unknown, and its half-written line isn't blamed" {
  (ending, problem): (exec.RunResult, Problem) = each(
    (ended(:exited(3)), Problem.crashed(3)),
    (ended(:killed(11)), Problem.killed(11)),
    (ended(:timed_out), Problem.timed_out),
    (ended(:failed(:missing)), Problem.failed(:missing)),
  )
  answer = answer_of(["0 100\n12"], ending)
  expect answer.outcome(ending) == :unknown and answer.problem(ending) == problem
}

test "output that wasn't read to its end isn't believed" {
  ending = exec.RunResult { status: :exited(0), complete: false }
  expect answer_of(["0 100\n"], ending).problem(ending) == :unfinished
}

test "one line that isn't a window spoils the answer" {
  long = "1{" ".repeat(2000)}2"
  line = each("7", "1 2 3", "9 8", "1.5 2", "one two", "0 99999999999999999999", long[..])
  answer = answer_of(["0 1\n{line}\n2 3\n"], ended(:exited(0)))
  expect answer.problem(ended(:exited(0))) == :bad_line(2)
  expect answer.outcome(ended(:exited(0))) == :unknown
}

test "a line may have 1,024 bytes and no more, however it arrives" {
  size = each(1024, 1025)
  output = "1{" ".repeat(size - 2)}2{each("", "\n")}"
  at = each(0, 1, 1023, 1024)
  answer = answer_of([output[..at], output[at..]], ended(:exited(0)))
  expect answer.outcome(ended(:exited(0)))
    == if size == 1024 { :known([Window { start: 1, end: 2 }]) } else { :unknown }
}

test "endless output and errors take bounded memory" {
  var answer = Answer.new(span, max_windows: 50)
  for _ in 0..1000 {
    answer.add_output(copy "1 2\n5 6\n".bytes)
    answer.add_error("again\n")
  }

  expect answer.seen.windows.size <= 4 and answer.error_tail.size == kept_error_bytes
}

fn separate_windows(count: Int) -> Text {
  List.filled_by(count, n => "{2 * n} {2 * n + 1}\n").join("")
}

test "as many separate windows as the limit are believed, however often, and one more isn't" {
  limit: MaxWindows = each(1..20)
  extra = each(0, 1)
  var answer = Answer.new(span, limit)
  for _ in 0..each(1, 5) {
    answer.add_output(separate_windows(limit + extra).into_bytes())
  }

  answer.finish(ended(:exited(0)))
  expect answer.problem(ended(:exited(0)))
    == if extra == 0 { none } else { :too_many_windows(limit) }
}

test "ever new windows spoil the answer before the calculator ends" {
  var answer = Answer.new(Span { start: 0, end: 10_000 }, max_windows: 10)
  answer.add_output(separate_windows(5000).into_bytes())
  expect answer.is_spoiled() and answer.seen.windows.size <= 21
}

test "any bytes at all can be read" (chunks: List<List<u8>>) {
  var answer = Answer.new(span, max_windows: 50)
  for chunk in chunks { answer.add_output(chunk) }
  answer.finish(ended(:exited(0)))
  expect (answer.outcome(ended(:exited(0))) == :unknown) == answer.is_spoiled()
}
