// Collects what one calculator prints, and decides whether it can be believed.
import exec
import system
import ./coverage { Outcome }
import ./printout {
  are_readable, damage_stays, ended_lines, is_beyond_repair, lines_show, max_line_bytes, open_line,
  parse_line, piece_extends_line, shows_something,
}
import ./windows { Span, Window, covers, in_span, merge }

// How much of the end of a calculator's standard error goes in the log.
const kept_error_bytes = 500

// How many separate windows one calculator may print.
pub type MaxWindows = Int where it >= 1, "must be at least 1"

// Why a site is unknown.
pub type Problem =
  | timed_out
  | killed(signal: Int)
  | crashed(code: Int)
  | bad_line(number: Int)
  | too_many_windows(limit: Int)
  | unfinished
  | not_runnable
  | failed(system.FsError)

pub Problem is Shown {
  // This is a Text so that the log quotes it as one field.
  fn text(self) -> Text {
    match self {
      :timed_out => "killed at its time limit"
      :killed(signal) => "killed by signal {signal}"
      :crashed(code) => "crashed with exit code {code}"
      :bad_line(number) => "line {number} of its output isn't a window"
      :too_many_windows(limit) => "printed over {limit} separate windows (see --max-windows)"
      :unfinished => "ended before all of its work was done"
      :not_runnable => "it isn't a program"
      :failed(cause) => "couldn't be run: {cause}"
    }
  }
}

// What's kept of a site once its calculator has ended. `missed_span` is whether it's known, and saw
// something, but nothing in the span.
pub data Finished { outcome: Outcome, missed_span: Bool }

// The windows that a calculator has printed so far.
type Seen {
  span: Span,
  max_windows: MaxWindows,
  windows: List<Window> = [],
  // How many windows were left by the latest merge.
  merged_count: Size = 0,
}
  // However many are printed, only so many are kept.
  claim @windows.size <= 2 * @max_windows + 1
  claim @merged_count <= @windows.size <= 2 * @merged_count

fn Seen.is_full(self) -> Bool { @merged_count > @max_windows }

// Merges whenever the list has doubled, so that windows that repeat or overlap take no memory, and
// don't count toward the limit.
fn Seen.add(edit self, window: Window) {
  proved require not @is_full()
  claim @windows.size <= old @windows.size + 1
  claim every second: Int {
    if in_span(old @span, second) {
      covers(@windows, second)
        == (covers(old @windows, second) or window.start <= second < window.end)
    }
  }

  @windows.push(window)
  if @windows.size > 2 * @merged_count {
    @windows = merge(@windows, @span)
    @merged_count = @windows.size
  }
}

fn Seen.merge_all(edit self) {
  @windows = merge(@windows, @span)
  @merged_count = @windows.size
}

pub type Answer {
  seen: Seen,
  // All of the standard output so far, which only the proofs keep.
  pub readonly output: ProofOnly<List<u8>> = proof_only([]),
  // What has come of the line that hasn't ended yet.
  line: List<u8> = [],
  line_count: Int = 0,
  bad_line: Int? = none,
  // Whether any window wasn't empty, which `seen` forgets if it's outside the span.
  saw_something: Bool = false,
  error_tail: List<u8> = [],
}
  claim @line.size <= max_line_bytes and @error_tail.size <= kept_error_bytes
  // No line is dropped, and no window is made up.
  claim if @bad_line is none and not @seen.is_full() {
    @line == open_line(@output)
      and are_readable(ended_lines(@output))
      and @saw_something == (any line in ended_lines(@output) { shows_something(line) })
      and every second in @seen.span.start..@seen.span.end {
        covers(@seen.windows, second) == lines_show(ended_lines(@output), second)
      }
  }
  // An answer isn't spoiled without cause.
  claim if @bad_line is not none { is_beyond_repair(@output) }
  claim @seen.windows.size <= ended_lines(@output).size

pub spec fn Answer.is_for(self, span: Span, max_windows: MaxWindows) -> Bool {
  @seen.span == span and @seen.max_windows == max_windows
}

pub spec fn is_clean(ending: exec.RunResult) -> Bool {
  ending.status is :exited(0) and ending.complete
}

// Whether the output so far has a line that can't be read, or more lines than the limit on windows.
pub spec fn has_cause_to_stop(output: [u8], max_windows: MaxWindows) -> Bool {
  is_beyond_repair(output) or ended_lines(output).size > max_windows
}

// Whether this is what a site should get, if its calculator printed `output` and then ended so.
pub spec fn is_faithful(
  outcome: Outcome,
  output: [u8],
  ending: exec.RunResult,
  span: Span,
  max_windows: MaxWindows,
) -> Bool {
  lines = output.parts('\n')
  match outcome {
    :known(windows) => is_clean(ending)
      and are_readable(lines)
      and windows.size <= max_windows
      and every second in span.start..span.end {
        covers(windows, second) == lines_show(lines, second)
      }
    :unknown => not is_clean(ending) or not are_readable(lines) or lines.size > max_windows
  }
}

// Whether the site is known, and its calculator saw something, but nothing in the span.
pub spec fn is_all_outside(outcome: Outcome, output: [u8], span: Span) -> Bool {
  lines = output.parts('\n')
  outcome is :known(_)
    and (any line in lines { shows_something(line) })
    and every second in span.start..span.end { not lines_show(lines, second) }
}

pub fn Answer.new(span: Span, max_windows: MaxWindows) -> Answer {
  claim result.output.is_empty() and result.is_for(span, max_windows)

  Answer { seen: Seen { span, max_windows } }
}

// Takes the next chunk of standard output, which may end anywhere.
pub fn Answer.add_output(edit self, chunk: [u8]) {
  claim @output == old @output + chunk
  claim @is_for(old @seen.span, old @seen.max_windows)
  claim if @is_spoiled() { has_cause_to_stop(@output, @seen.max_windows) }

  var rest = chunk
  while not @is_spoiled() {
    // Each byte of the chunk has been read, or is still to come.
    invariant @output + rest == old @output + chunk

    end = rest.find_or_end('\n')
    @extend_line(rest[..end])
    rest = rest[end..]
    if rest.is_empty() or @is_spoiled() { break }
    @end_line()
    rest = rest[1..]
  }

  proof damage_stays(@output, rest)
  @output = proof_only(@output + rest)
}

fn Answer.extend_line(edit self, piece: [u8]) {
  proved require not @is_spoiled() and not piece.has('\n')
  claim @output == old @output + piece and @seen == old @seen

  proof piece_extends_line(@output, piece)
  @output = proof_only(@output + piece)
  if @line.size + piece.size > max_line_bytes {
    @bad_line = @line_count + 1
  } else {
    @line.extend(piece)
  }
}

fn Answer.end_line(edit self) {
  proved require not @is_spoiled()
  claim @output == old @output + ['\n']
  claim @is_for(old @seen.span, old @seen.max_windows)

  @output = proof_only(@output + ['\n'])
  @line_count += 1
  match parse_line(@line) {
    :window(window) => {
      if window.start < window.end { @saw_something = true }
      @seen.add(window)
    }
    :blank => {}
    :bad => @bad_line = @line_count
  }

  @line.clear()
}

pub fn Answer.add_error(edit self, chunk: [u8]) {
  claim @output == old @output and @seen == old @seen

  @error_tail.extend(chunk)
  @error_tail = copy @error_tail.last_items(kept_error_bytes)
}

pub fn Answer.error_text(self) -> Text { @error_tail.trim().utf8_lossy() }

// Whether the output is already beyond belief, so that the calculator may as well be stopped.
pub fn Answer.is_spoiled(self) -> Bool { @bad_line is not none or @seen.is_full() }

// Reads a last line that has no line ending. After a failure it may be cut short, so it's ignored.
pub fn Answer.finish(edit self, ending: exec.RunResult) {
  claim is_faithful(@outcome(ending), old @output, ending, old @seen.span, old @seen.max_windows)
  claim @missed_span(ending) == is_all_outside(@outcome(ending), old @output, old @seen.span)

  if ending.status is not :exited(0) or @is_spoiled() { return }
  @end_line()
  if @is_spoiled() { return }
  @seen.merge_all()

  // Any window that's left has a second in the span.
  prove if @seen.windows.first() is some(first) {
    in_span(@seen.span, first.start) and lines_show(ended_lines(@output), first.start)
  }
}

pub fn Answer.problem(self, ending: exec.RunResult) -> Problem? {
  if @bad_line is some(number) { return :bad_line(number) }
  if @seen.is_full() { return :too_many_windows(@seen.max_windows) }
  match ending.status {
    :exited(0) => if ending.complete { none } else { :unfinished }
    :exited(code) => :crashed(code)
    :killed(signal) => :killed(signal)
    :timed_out => :timed_out
    :needs_terminal | :too_large | :canceled => :unfinished
    :not_runnable => :not_runnable
    :failed(cause) => :failed(cause)
  }
}

pub fn Answer.outcome(self, ending: exec.RunResult) -> Outcome {
  // Only a calculator that ran to a clean end is believed, whatever the others printed.
  claim (result is :known(_))
    == (ending.status is :exited(0) and ending.complete and not @is_spoiled())
  claim if result is :known(printed) { printed == @seen.windows }

  if @problem(ending) is none { :known(@seen.windows) } else { :unknown }
}

// Whether a finished answer is believed, and all that it saw was clipped away.
pub fn Answer.missed_span(self, ending: exec.RunResult) -> Bool {
  @problem(ending) is none and @saw_something and @seen.windows.is_empty()
}
