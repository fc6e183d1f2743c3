// Collects what one calculator prints, and decides whether it can be believed.
import exec
import streams
import system
import ./coverage { Outcome }
import ./windows { Span, Window, covers, in_span, merge }

// A window takes at most 41 bytes, so a line this long is a calculator gone wrong.
const max_line_bytes = 1024

// How much of the end of a calculator's standard error goes in the log.
const kept_error_bytes = 500

// How many separate windows one calculator may print.
pub type MaxWindows = Int where it >= 1, "must be at least 1"

// Why a site is unknown.
pub type Problem =
  | timed_out
  | killed(signal: Int)
  | crashed(code: Int)
  | bad_line(number: Int)
  | too_many_windows(limit: Int)
  | unfinished
  | not_runnable
  | failed(system.FsError)

pub Problem is Shown {
  // This is a Text so that the log quotes it as one field.
  fn text(self) -> Text {
    match self {
      :timed_out => "killed at its time limit"
      :killed(signal) => "killed by signal {signal}"
      :crashed(code) => "crashed with exit code {code}"
      :bad_line(number) => "line {number} of its output isn't a window"
      :too_many_windows(limit) => "printed over {limit} separate windows (see --max-windows)"
      :unfinished => "ended before all of its work was done"
      :not_runnable => "it isn't a program"
      :failed(cause) => "couldn't be run: {cause}"
    }
  }
}

pub type Answer {
  span: Span,
  max_windows: MaxWindows,
  lines: streams.LineReader,
  line_count: Int = 0,
  windows: List<Window> = [],
  // How many windows were left by the latest merge.
  merged_count: Size = 0,
  bad_line: Int? = none,
  error_tail: List<u8> = [],
}
  // However much a calculator prints, only so much of it is kept.
  claim @windows.size <= 2 * @max_windows + 1 and @error_tail.size <= kept_error_bytes
  claim @merged_count <= @windows.size <= 2 * @merged_count

pub fn Answer.new(span: Span, max_windows: MaxWindows) -> Answer {
  Answer { span, max_windows, lines: streams.LineReader.new_fail_fast(max_line_bytes) }
}

// Takes the next chunk of standard output, which may end anywhere.
pub fn Answer.add_output(edit self, take chunk: List<u8>) { @read_lines(chunk, ended: false) }

pub fn Answer.add_error(edit self, chunk: [u8]) {
  @error_tail.extend(chunk)
  @error_tail = copy @error_tail.last_items(kept_error_bytes)
}

pub fn Answer.error_text(self) -> Text { @error_tail.trim().utf8_lossy() }

// Whether the output is already beyond belief, so that the calculator may as well be stopped.
pub fn Answer.is_spoiled(self) -> Bool { @bad_line is not none or @merged_count > @max_windows }

// Reads a last line that has no line ending. After a failure it may be cut short, so it's ignored.
pub fn Answer.finish(edit self, ending: exec.RunResult) {
  if ending.status is not :exited(0) { return }
  @read_lines([], ended: true)
  if not @is_spoiled() {
    @windows = merge(@windows, @span)
    @merged_count = @windows.size
  }
}

pub fn Answer.problem(self, ending: exec.RunResult) -> Problem? {
  if @bad_line is some(number) { return :bad_line(number) }
  if @merged_count > @max_windows { return :too_many_windows(@max_windows) }
  match ending.status {
    :exited(0) => if ending.complete { none } else { :unfinished }
    :exited(code) => :crashed(code)
    :killed(signal) => :killed(signal)
    :timed_out => :timed_out
    :needs_terminal | :too_large | :canceled => :unfinished
    :not_runnable => :not_runnable
    :failed(cause) => :failed(cause)
  }
}

pub fn Answer.outcome(self, ending: exec.RunResult) -> Outcome {
  // Only a calculator that ran to a clean end is believed, whatever the others printed.
  claim (result is :known(_))
    == (ending.status is :exited(0) and ending.complete and not @is_spoiled())
  claim if result is :known(printed) { printed == @windows }

  if @problem(ending) is none { :known(@windows) } else { :unknown }
}

fn Answer.read_lines(edit self, take chunk: List<u8>, ended: Bool) {
  var rest = chunk
  while not @is_spoiled() {
    has_line = @lines.next_from_buffer(edit rest, ended) catch streams.LineTooLong(_) {
      @bad_line = @line_count + 1
      return
    }

    if not has_line { return }
    @line_count += 1
    line = @lines.line()
    if line.trim().is_empty() { continue }
    if parse_window(line) is some(window) { @add_window(window) } else { @bad_line = @line_count }
  }
}

// Merges whenever the list has doubled, so that windows that repeat or overlap take no memory, and
// don't count toward the limit.
fn Answer.add_window(edit self, window: Window) {
  proved require not @is_spoiled()
  claim every second: Int {
    if in_span(old @span, second) {
      covers(@windows, second)
        == (covers(old @windows, second) or window.start <= second < window.end)
    }
  }

  @windows.push(window)
  if @windows.size > 2 * @merged_count {
    @windows = merge(@windows, @span)
    @merged_count = @windows.size
  }
}

// Reads a line such as "1799280000 1799280420".
fn parse_window(line: [u8]) -> Window? {
  [first, second] = line.words().list() else return none
  window = Window { start: try first.to_int(), end: try second.to_int() }
  if window.start <= window.end { window } else { none }
}
