import ./samples { windows_of }

const span = Span { start: 10, end: 30 }

test "windows are sorted, and those that overlap or touch are joined" {
  expect merge(windows_of([(20, 22), (12, 15), (15, 17), (13, 14), (21, 25)]), span)
    == windows_of([(12, 17), (20, 25)])
}

test "windows that are one second apart stay apart" {
  merged = merge(windows_of([(10, 15), (16, 30)]), span)
  expect merged == windows_of([(10, 15), (16, 30)])
  expect uncovered(merged, span) == windows_of([(15, 16)])
}

test "windows are clipped to the span, and empty ones are dropped" {
  expect merge(windows_of([(0, 10), (5, 12), (20, 20), (28, 99), (30, 40)]), span)
    == windows_of([(10, 12), (28, 30)])
  expect merge(windows_of([(Int.min_value(), Int.max_value())]), span) == windows_of([(10, 30)])
}

test "no windows leave the whole span uncovered, and a full one leaves nothing" {
  expect uncovered([], span) == windows_of([(10, 30)])
  expect uncovered(windows_of([(10, 30)]), span).is_empty()
}

test "the first of the longest windows is chosen" {
  expect longest(windows_of([(0, 1), (2, 5), (6, 9)])) == Window { start: 2, end: 5 }
  expect longest([]) is none
}

type NearSpan = Int where 0 <= it <= 40

// The model: asks about each second of the span in turn, and returns the runs that are wanted.
fn runs_where(is_wanted: fn(Int) -> Bool) -> List<Window> {
  var runs = List<Window>()
  for second in 10..30 {
    if not is_wanted(second) { continue }
    if second == 10 or not is_wanted(second - 1) {
      runs.push(Window { start: second, end: second })
    }

    runs[runs.size - 1].end += 1
  }

  runs
}

test "windows and gaps match a second-by-second model" (pairs: List<(NearSpan, NearSpan)>) {
  windows = pairs.map(((start, end)) => Window { start, end })
  merged = merge(windows, span)
  expect merged == runs_where(second => windows.any(it => it.start <= second < it.end))
  expect uncovered(merged, span)
    == runs_where(second => not windows.any(it => it.start <= second < it.end))
}
