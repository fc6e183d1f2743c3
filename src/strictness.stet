// Proves what asking for a share can do to a verdict, and what it can't. Nothing here is run.
import ./check_wording { short_row }
import ./coverage { Outcome, seconds_add_up }
import ./verdicts { Finding, Verdict, due_verdict, is_of_contacts, over_limit }
import ./windows { Span, long_one_stays, no_fewer_seconds, seconds_covered }

// With a share of 0, only the limit decides a verdict, and the report has no row for the share.
pub proof fn no_share_changes_nothing(finding: Finding) {
  require finding.min_covered == 0
  claim short_row(finding).is_empty()
  claim due_verdict(finding)
    == if over_limit(finding.timeline.gaps, finding.limit).size > 0 {
      Verdict.failed
    } else if over_limit(finding.timeline.unknown, finding.limit).size > 0 {
      Verdict.undecided
    } else {
      Verdict.met
    }
}

// `lax` and `strict` are what `judge` finds for one site or all of them, given two shares.
pub proof fn a_higher_share_is_never_better(
  sites: [Outcome],
  lax: Finding,
  strict: Finding,
  span: Span,
  min_contact: Int,
) {
  require lax.min_covered <= strict.min_covered, lax.limit == strict.limit
  require is_of_contacts(lax.timeline, sites, span, min_contact)
  require is_of_contacts(strict.timeline, sites, span, min_contact)
  claim if due_verdict(lax) is :failed { due_verdict(strict) is :failed }
  claim if due_verdict(strict) is :met { due_verdict(lax) is :met }

  (was, now) = (lax.timeline, strict.timeline)
  long_one_stays(was.gaps, now.gaps, span, lax.limit)
  long_one_stays(was.unknown, now.unknown, span, lax.limit)
  no_fewer_seconds(now.covered, was.covered, span.start, span.end)
  no_fewer_seconds(now.unknown, was.unknown, span.start, span.end)
}

// An operator who reads down the shares, which are rounded, never finds one that was passed though
// it's below the requirement, or called short though it isn't. Nor is unknown time held against it.
pub proof fn the_share_shown_bears_out_the_verdict(finding: Finding, span: Span) {
  require finding.timeline.span == span

  spec covered = seconds_covered(finding.timeline.covered, span.start, span.end)
  spec shown = covered * 10_000 / (span.end - span.start)
  claim if due_verdict(finding) is :met { shown >= finding.min_covered.units }
  claim if short_row(finding).size > 0 {
    due_verdict(finding) is :failed
      and shown < finding.min_covered.units
      and finding.timeline.gaps.size > 0
  }

  seconds_add_up(finding.timeline, span)
}
