// Judges each site and the constellation against the longest gap that's allowed, and the least
// share of the span that has to be covered.
import ./coverage { Outcome, Timeline, has_contact, is_of_constellation, is_of_site }
import ./windows { Span, Window, covers, seconds_covered, total }

// The length in seconds of the longest gap that's allowed.
pub type Limit = Int where it >= 0, "must be 0 or more"

// A share of the span, in percent.
pub type Share = Decimal(2) where 0 <= it <= 100, "must be from 0 to 100"

pub data Requirement {
  max_gap: Limit,            // for the constellation, and each site that has no limit of its own
  own_limits: List<Limit?>,  // one for each site, in order
  min_contact: Int,
  min_covered: Share,
}

pub table Verdict | word: Str {
  met             | "meets"
  failed          | "fails"
  undecided       | "undecided"
}

// A site or the constellation, with only contacts counted as covered.
pub data Finding { timeline: Timeline, limit: Limit, min_covered: Share }

pub spec fn over_limit(windows: [Window], limit: Int) -> List<Window> {
  windows.filter(window => window.end - window.start > limit)
}

// Whether the finding would have its share if it were covered for this many seconds more.
pub spec fn has_share_with(finding: Finding, more: Int) -> Bool {
  span = finding.timeline.span
  covered = seconds_covered(finding.timeline.covered, span.start, span.end)
  (covered + more) * 10_000 >= finding.min_covered.units * (span.end - span.start)
}

// Whether it would be short of its share even if all of its unknown time were covered.
pub spec fn fails_for_share(finding: Finding) -> Bool {
  span = finding.timeline.span
  not has_share_with(finding, seconds_covered(finding.timeline.unknown, span.start, span.end))
}

pub spec fn due_verdict(finding: Finding) -> Verdict {
  if any gap in finding.timeline.gaps { gap.end - gap.start > finding.limit } { return :failed }
  if fails_for_share(finding) { return :failed }
  if any stretch in finding.timeline.unknown { stretch.end - stretch.start > finding.limit } {
    return :undecided
  }

  if has_share_with(finding, 0) { :met } else { :undecided }
}

pub fn Finding.long_gaps(self) -> List<Window> { longer_than(@timeline.gaps, @limit) }
pub fn Finding.long_unknowns(self) -> List<Window> { longer_than(@timeline.unknown, @limit) }

fn longer_than(windows: [Window], limit: Limit) -> List<Window> {
  claim result == over_limit(windows, limit)

  windows.filter(window => window.length() > limit)
}

// Returns the fewest whole seconds more that would reach the share, which is 0 if it's reached.
pub fn Finding.shortfall(self) -> Int {
  claim result >= 0 and has_share_with(self, result)
  claim if result > 0 { not has_share_with(self, result - 1) }

  if @min_covered == 0 { return 0 }  // This saves adding up the contacts.
  needed = (@min_covered.units * @timeline.span.length()).ceil_div(10_000)
  max(needed - total(@timeline.covered), 0)
}

// Unknown time may have been covered, so a shortfall is only certain if that couldn't make it up.
pub fn Finding.is_surely_short(self) -> Bool {
  claim result == fails_for_share(self)

  @shortfall() > total(@timeline.unknown)
}

pub fn Finding.verdict(self) -> Verdict {
  claim result == due_verdict(self)

  if not @long_gaps().is_empty() or @is_surely_short() {
    :failed
  } else if not @long_unknowns().is_empty() or @shortfall() > 0 {
    :undecided
  } else {
    :met
  }
}

pub data Findings { sites: List<Finding>, constellation: Finding }

pub spec fn any_fails(findings: Findings) -> Bool {
  due_verdict(findings.constellation) is :failed
    or any site in findings.sites { due_verdict(site) is :failed }
}

pub fn Findings.has_failure(self) -> Bool {
  claim result == any_fails(self)

  @constellation.verdict() is :failed or @sites.any(site => site.verdict() is :failed)
}

// Whether the timeline is that of these sites' contacts, where `sites` has one site or all of them.
pub spec fn is_of_contacts(
  timeline: Timeline,
  sites: [Outcome],
  span: Span,
  min_contact: Int,
) -> Bool {
  timeline.span == span and every second in span.start..span.end {
    is_covered = any site in sites { has_contact(site, second, span, min_contact) }
    covers(timeline.covered, second) == is_covered
      and covers(timeline.unknown, second) == (not is_covered and sites.has(:unknown))
  }
}

pub fn judge(outcomes: [Outcome], span: Span, requirement: Requirement) -> Findings {
  require requirement.own_limits.size == outcomes.size
  claim result.sites.size == outcomes.size
  claim every index, site in result.sites {
    site.limit == (requirement.own_limits[index] else requirement.max_gap)
      and site.min_covered == requirement.min_covered
      and is_of_contacts(site.timeline, [outcomes[index]], span, requirement.min_contact)
  }

  claim result.constellation.limit == requirement.max_gap
    and result.constellation.min_covered == requirement.min_covered
    and is_of_contacts(result.constellation.timeline, outcomes, span, requirement.min_contact)

  // With no shortest contact, these are the timelines that `run` reports.
  claim if requirement.min_contact == 0 {
    is_of_constellation(result.constellation.timeline, outcomes, span)
      and every index, site in result.sites { is_of_site(site.timeline, outcomes[index], span) }
  }

  usable = outcomes.map(site => coverage.contacts_only(site, span, requirement.min_contact))

  // Merging every site's contacts takes the most memory, so it's done before their gaps are kept.
  whole = coverage.of_constellation(usable, span)

  min_covered = requirement.min_covered
  var sites = List<Finding>()
  for index, site in usable {
    invariant sites.size == index
    invariant every done, finding in sites {
      finding.limit == (requirement.own_limits[done] else requirement.max_gap)
        and finding.min_covered == min_covered
        and is_of_site(finding.timeline, usable[done], span)
    }

    limit = requirement.own_limits[index] else requirement.max_gap
    sites.push(Finding { timeline: coverage.of_site(site, span), limit, min_covered })
  }

  constellation = Finding { timeline: whole, limit: requirement.max_gap, min_covered }
  Findings { sites, constellation }
}
