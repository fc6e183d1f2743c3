// Writes spans, rows of windows, lengths and times, which look the same wherever they're printed.
import time
import ./windows { Second, Span, Window }
import ./wording { range_text, rows, span_line, time_text }

pub fn heading(span: Span) -> Text {
  claim result == span_line(span)

  "Span: {describe(Window { start: span.start, end: span.end })}\n"
}

pub fn add_rows(edit text: Text, label: Str, windows: [Window]) {
  claim text == old text + rows(label, windows)

  for window in windows { text.add("{label}{describe(window)}\n") }
}

fn describe(window: Window) -> Text {
  claim result == range_text(window.start, window.end)

  "{timestamp(window.start)} to {timestamp(window.end)}  {seconds(window.length())}"
}

pub fn seconds(count: Int) -> Text { "{count.with_commas()} s" }

fn timestamp(second: Second) -> Text {
  claim result == time_text(second)

  utc(Moment.from_seconds(second))
}

// Returns the time in RFC 3339, with a fraction of a second only if it has one.
pub fn utc(moment: Moment) -> Text { time.format(moment).replace(".000Z", "Z") }
