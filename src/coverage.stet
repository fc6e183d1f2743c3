// Decides which seconds of the span are covered, which are gaps and which are unknown.
import ./windows {
  Span, Window, covers, in_span, is_merged, merge, seconds_covered, stretch_is_in_one, uncovered,
}

// What came of one site's calculator. An unknown site keeps none of the windows that it printed.
pub type Outcome = known(List<Window>) | unknown

pub type Timeline {
  pub readonly span: Span,
  pub readonly covered: List<Window>,
  pub readonly gaps: List<Window>,
  pub readonly unknown: List<Window>,
}
  claim is_merged(@covered, @span) and is_merged(@gaps, @span) and is_merged(@unknown, @span)
  // The three lists cover the span exactly, with no overlap.
  claim every second: Int {
    in_span(@span, second)
      == (covers(@covered, second) or covers(@gaps, second) or covers(@unknown, second))
  }
  claim every second: Int {
    not (covers(@covered, second) and covers(@gaps, second))
      and not (covers(@covered, second) and covers(@unknown, second))
      and not (covers(@gaps, second) and covers(@unknown, second))
  }

// Covered, gap and unknown seconds add up to the span.
pub proof fn seconds_add_up(timeline: Timeline, span: Span) {
  require timeline.span == span
  claim seconds_covered(timeline.covered, span.start, span.end)
      + seconds_covered(timeline.gaps, span.start, span.end)
      + seconds_covered(timeline.unknown, span.start, span.end)
    == span.end - span.start
}

pub spec fn sees_a_satellite(site: Outcome, second: Int) -> Bool {
  site is :known(printed) and covers(printed, second)
}

pub spec fn sees_nothing(site: Outcome, second: Int) -> Bool {
  site is :known(printed) and not covers(printed, second)
}

pub spec fn is_of_site(timeline: Timeline, site: Outcome, span: Span) -> Bool {
  timeline.span == span and every second in span.start..span.end {
    covers(timeline.covered, second) == sees_a_satellite(site, second)
      and covers(timeline.gaps, second) == sees_nothing(site, second)
      and covers(timeline.unknown, second) == (site is :unknown)
  }
}

// The constellation has a gap only when every site is known to have no satellite in view.
pub spec fn is_of_constellation(timeline: Timeline, sites: [Outcome], span: Span) -> Bool {
  timeline.span == span and every second in span.start..span.end {
    covers(timeline.covered, second) == (any site in sites { sees_a_satellite(site, second) })
      and covers(timeline.gaps, second) == (every site in sites { sees_nothing(site, second) })
  }
}

// Whether the site has a satellite in view for all of the stretch, which is inside the span, and is
// long enough or reaches an end of it.
pub spec fn is_usable(site: Outcome, stretch: Window, span: Span, min_contact: Int) -> Bool {
  span.start <= stretch.start < stretch.end <= span.end
    and (every second in stretch.start..stretch.end { sees_a_satellite(site, second) })
    and (stretch.end - stretch.start >= min_contact
      or stretch.start == span.start
      or stretch.end == span.end)
}

pub spec fn has_contact(site: Outcome, second: Int, span: Span, min_contact: Int) -> Bool {
  any stretch: Window {
    stretch.start <= second < stretch.end and is_usable(site, stretch, span, min_contact)
  }
}

// Returns the outcome with only its contacts, which are the merged windows that can be used.
pub fn contacts_only(site: Outcome, span: Span, min_contact: Int) -> Outcome {
  claim (result is :unknown) == (site is :unknown)
  claim every second: Int {
    sees_a_satellite(result, second) == has_contact(site, second, span, min_contact)
  }

  claim if min_contact == 0 {
    every second in span.start..span.end {
      sees_a_satellite(result, second) == sees_a_satellite(site, second)
    }
  }

  :known(printed) = site else return :unknown
  merged = merge(printed, span)
  contacts = merged.filter(window => is_contact(window, span, min_contact))

  // A usable stretch lies in one merged window, which is no shorter, and so is kept.
  prove every stretch: Window {
    if is_usable(site, stretch, span, min_contact) {
      any window in contacts { window.start <= stretch.start and stretch.end <= window.end }
    }
  } by {
    stretch_is_in_one(merged, span, stretch.start, stretch.end)
  }

  :known(contacts)
}

// A window at either end of the span may go on outside it, so it isn't known to be too short.
fn is_contact(window: Window, span: Span, min_contact: Int) -> Bool {
  window.length() >= min_contact or window.start == span.start or window.end == span.end
}

pub fn of_site(site: Outcome, span: Span) -> Timeline {
  claim is_of_site(result, site, span)

  // An operator is never sent after a gap that a failed calculator made up.
  claim if site is :unknown { result.gaps.is_empty() }

  match site {
    :known(printed) => divide(span, printed, is_complete: true)
    :unknown => divide(span, [], is_complete: false)
  }
}

pub fn of_constellation(sites: [Outcome], span: Span) -> Timeline {
  claim is_of_constellation(result, sites, span)
  claim if sites.any(site => site is :unknown) { result.gaps.is_empty() }

  var seen = List<Window>()
  for at, site in sites {
    invariant every second: Int {
      covers(seen, second) == any done in sites[..at] { sees_a_satellite(done, second) }
    }

    if site is :known(printed) { seen.extend(printed) }
  }

  divide(span, seen, is_complete: sites.all(site => site is :known(_)))
}

// The time that `seen` leaves out is a gap only if no windows are missing from it.
fn divide(span: Span, seen: [Window], is_complete: Bool) -> Timeline {
  covered = merge(seen, span)
  rest = uncovered(covered, span)
  if is_complete {
    Timeline { span, covered, gaps: rest, unknown: [] }
  } else {
    Timeline { span, covered, gaps: [], unknown: rest }
  }
}
