// Proves that a verdict is only given when it's certain, and always is then. Nothing here is run.
import ./coverage { Outcome, is_usable, seconds_add_up, sees_a_satellite }
import ./verdicts { Finding, due_verdict, is_of_contacts }
import ./windows { Span, Window, covers, long_one_stays, no_fewer_seconds, none_if_uncovered }

// Whether `actual` is what the sites might really have seen, given what was reported.
spec fn is_filled_in(actual: [Outcome], reported: [Outcome]) -> Bool {
  actual.size == reported.size
    and not actual.has(:unknown)
    and every index, site in reported { site is :unknown or site == actual[index] }
}

// A failed calculator never makes a verdict wrong, and never withholds one that's certain. This is
// for one site or all of them. `given` is what `judge` finds, and `truth` is what it would have
// found if no calculator had failed.
pub proof fn unknown_sites_only_tip_the_undecided(
  reported: [Outcome],
  given: Finding,
  actual: [Outcome],
  truth: Finding,
  span: Span,
  min_contact: Int,
) {
  require is_filled_in(actual, reported), given.limit == truth.limit
  require given.min_covered == truth.min_covered
  require is_of_contacts(given.timeline, reported, span, min_contact)
  require is_of_contacts(truth.timeline, actual, span, min_contact)
  claim if due_verdict(given) is not :undecided { due_verdict(truth) == due_verdict(given) }
  claim if due_verdict(given) is :undecided {
    reported.has(:unknown)
      and (if unknown_sites_see(false, reported, actual, span) { due_verdict(truth) is :failed })
      and (if unknown_sites_see(true, reported, actual, span) { due_verdict(truth) is :met })
  }

  (was, now) = (given.timeline, truth.timeline)
  prove now.unknown.is_empty() by { none_if_uncovered(now.unknown, span) }

  // Whatever the unknown sites saw, it can only add to the time that's covered.
  prove every second in span.start..span.end {
    if covers(was.covered, second) { covers(now.covered, second) }
  }

  no_fewer_seconds(was.covered, now.covered, span.start, span.end)
  seconds_add_up(was, span)
  seconds_add_up(now, span)

  if reported.has(:unknown) {
    none_if_uncovered(was.gaps, span)
    long_one_stays(now.gaps, was.unknown, span, given.limit)
    if unknown_sites_see(false, reported, actual, span) {
      long_one_stays(was.unknown, now.gaps, span, given.limit)
      no_fewer_seconds(now.covered, was.covered, span.start, span.end)
    }

    if unknown_sites_see(true, reported, actual, span) {
      if reported.find(:unknown) is some(index) {
        prove is_usable(
          actual[index],
          Window { start: span.start, end: span.end },
          span,
          min_contact,
        )
      }

      none_if_uncovered(now.gaps, span)
    }
  } else {
    none_if_uncovered(was.unknown, span)
    long_one_stays(now.gaps, was.gaps, span, given.limit)
    long_one_stays(was.gaps, now.gaps, span, given.limit)
    no_fewer_seconds(now.covered, was.covered, span.start, span.end)
  }
}

// Whether the unknown sites had a satellite in view all of the time, or else none of it.
spec fn unknown_sites_see(
  always: Bool,
  reported: [Outcome],
  actual: [Outcome],
  span: Span,
) -> Bool {
  every index, site in actual {
    if reported.get(index) is some(:unknown) {
      every second in span.start..span.end { sees_a_satellite(site, second) == always }
    }
  }
}
