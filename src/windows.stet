// Half-open windows of whole seconds: merging them, and finding what they leave out of a span.

// Seconds since 1970 in UTC, within the years 0 to 9999, which RFC 3339 can write.
pub type Second = Int where -62_167_219_200 <= it <= 253_402_300_799

// The seconds from `start` up to, but not including, `end`. A calculator's window may be empty, or
// reach any distance outside the span.
pub data Window { start: Int, end: Int }

// The planning span, which is half-open too.
pub data Span { start: Second, end: Second } where start < end

pub fn Window.length(self) -> Int { @end - @start }
pub fn Span.length(self) -> Int { @end - @start }

pub spec fn in_span(span: Span, second: Int) -> Bool { span.start <= second < span.end }

pub spec fn covers(windows: [Window], second: Int) -> Bool {
  any window in windows { window.start <= second < window.end }
}

// Each window is inside the span and isn't empty, and at least a second separates it from the next.
pub spec fn is_merged(windows: [Window], span: Span) -> Bool {
  (every window in windows { span.start <= window.start < window.end <= span.end })
    and every i in 0..windows.size {
      every j in i + 1..windows.size { windows[i].end < windows[j].start }
    }
}

// Clips the windows to the span, sorts them, and joins those that overlap or touch.
pub fn merge(windows: [Window], span: Span) -> List<Window> {
  claim is_merged(result, span) and result.size <= windows.size
  claim every second: Int {
    covers(result, second) == (in_span(span, second) and covers(windows, second))
  }

  var sorted = copy windows
  sorted.sort_by_int(window => window.start)

  var merged = List<Window>()
  for at, window in sorted {
    // The windows so far are merged, and the next can only reach back into the last of them.
    invariant is_merged(merged, span) and merged.size <= at
    invariant every second: Int {
      covers(merged, second) == (in_span(span, second) and covers(sorted[..at], second))
    }

    invariant if at < sorted.size and merged.size > 0 {
      merged[merged.size - 1].start <= max(sorted[at].start, span.start)
    }

    clipped = Window { start: max(window.start, span.start), end: min(window.end, span.end) }
    if clipped.start < clipped.end { append_or_join(edit merged, clipped) }
  }

  merged
}

// Adds a window that starts no earlier than the last of `merged`.
fn append_or_join(edit merged: List<Window>, window: Window) {
  proved require if merged.last() is some(last) { last.start <= window.start }
  claim every second: Int {
    covers(merged, second) == (covers(old merged, second) or window.start <= second < window.end)
  }

  if edit merged.last() is some(last) and window.start <= last.end {
    last.end = max(last.end, window.end)
  } else {
    merged.push(window)
  }
}

// Returns the parts of the span that merged windows leave out.
pub fn uncovered(merged: [Window], span: Span) -> List<Window> {
  proved require is_merged(merged, span)
  claim is_merged(result, span)
  claim every second: Int {
    covers(result, second) == (in_span(span, second) and not covers(merged, second))
  }

  var rest = List<Window>(), start: Int = span.start
  for window in merged {
    if start < window.start { rest.push(Window { start, end: window.start }) }
    start = window.end
  }

  if start < span.end { rest.push(Window { start, end: span.end }) }
  rest
}

// Merged windows don't touch, so a stretch of seconds that they cover lies in just one of them.
pub proof fn stretch_is_in_one(merged: [Window], span: Span, from: Int, to: Int) {
  require is_merged(merged, span), from < to
  require every second in from..to { covers(merged, second) }
  claim any window in merged { window.start <= from and to <= window.end }

  if merged.first_where(window => window.start <= from < window.end) is some(first) {
    prove not covers(merged, first.end)
  }
}

// Merged windows aren't empty, so if they cover no second, there are none.
pub proof fn none_if_uncovered(merged: [Window], span: Span) {
  require is_merged(merged, span),
    every second in span.start..span.end { not covers(merged, second) }
  claim merged.is_empty()

  if merged.first() is some(first) { prove covers(merged, first.start) }
}

// If `outer` has every second of `inner`, then it has a window that's as long as any of those.
pub proof fn long_one_stays(inner: [Window], outer: [Window], span: Span, limit: Int) {
  require is_merged(inner, span), is_merged(outer, span)
  require every second in span.start..span.end {
    if covers(inner, second) { covers(outer, second) }
  }

  claim if any window in inner { window.end - window.start > limit } {
    any window in outer { window.end - window.start > limit }
  }

  if inner.first_where(window => window.end - window.start > limit) is some(long) {
    stretch_is_in_one(outer, span, long.start, long.end)
  }
}

// How many of the seconds from `from` up to `to` are in a window, counting one at a time.
pub spec fn seconds_covered(windows: [Window], from: Int, to: Int) -> Int {
  range_list(from, to).count(second => covers(windows, second))
}

// If `outer` has every second of `inner`, then it has at least as many.
pub proof fn no_fewer_seconds(inner: [Window], outer: [Window], from: Int, to: Int) {
  require every second in from..to {
    if covers(inner, second) { covers(outer, second) }
  }

  claim seconds_covered(inner, from, to) <= seconds_covered(outer, from, to)
}

// Adds up the lengths of merged windows.
pub fn total(merged: [Window]) -> Int {
  claim every span: Span {
    if is_merged(merged, span) { result == seconds_covered(merged, span.start, span.end) }
  } by {
    if is_merged(merged, span) { lengths_add_up(merged, span, merged.size, span.end) }
  }

  merged.sum(window => window.length())
}

// The first `count` windows have all of the covered seconds before `to`.
proof fn lengths_add_up(merged: [Window], span: Span, count: Int, to: Int) {
  require is_merged(merged, span), 0 <= count <= merged.size, span.start <= to
  require count == 0 or merged[count - 1].end <= to
  require count == merged.size or to <= merged[count].start
  decreases count
  claim merged[..count].sum(window => window.end - window.start)
    == seconds_covered(merged, span.start, to)

  if count > 0 {
    last = merged[count - 1]
    lengths_add_up(merged, span, count - 1, last.start)
    prove seconds_covered(merged, last.start, last.end) == last.end - last.start
    prove seconds_covered(merged, last.end, to) == 0
  }
}

// The first window that no other is longer than.
pub spec fn first_longest(windows: [Window]) -> Window? {
  windows.first_where(
    window => windows.all(other => other.end - other.start <= window.end - window.start)
  )
}

// Returns the longest of the windows, and the first of those if several tie.
pub fn longest(windows: [Window]) -> Window? {
  claim (result is none) == windows.is_empty()
  claim result == first_longest(windows)

  windows.max_by(window => window.length())
}
