// Judges each site and the constellation against the longest gap that's allowed.
import ./coverage { Outcome, Timeline }
import ./windows { Span, Window }

// The length in seconds of the longest gap that's allowed.
pub type Limit = Int where it >= 0, "must be 0 or more"

pub data Requirement {
  max_gap: Limit,            // for the constellation, and each site that has no limit of its own
  own_limits: List<Limit?>,  // one for each site, in order
  min_contact: Int,
}

pub table Verdict | word: Str {
  met             | "meets"
  failed          | "fails"
  undecided       | "undecided"
}

// A site or the constellation, with only contacts counted as covered.
pub data Finding { timeline: Timeline, limit: Limit }

pub fn Finding.long_gaps(self) -> List<Window> { longer_than(@timeline.gaps, @limit) }
pub fn Finding.long_unknowns(self) -> List<Window> { longer_than(@timeline.unknown, @limit) }

fn longer_than(windows: [Window], limit: Limit) -> List<Window> {
  windows.filter(window => window.length() > limit)
}

pub fn Finding.verdict(self) -> Verdict {
  if not @long_gaps().is_empty() {
    :failed
  } else if not @long_unknowns().is_empty() {
    :undecided
  } else {
    :met
  }
}

pub data Findings { sites: List<Finding>, constellation: Finding }

pub fn Findings.has_failure(self) -> Bool {
  @constellation.verdict() is :failed or @sites.any(site => site.verdict() is :failed)
}

pub fn judge(outcomes: [Outcome], span: Span, requirement: Requirement) -> Findings {
  require requirement.own_limits.size == outcomes.size

  usable = outcomes.map(site => coverage.contacts_only(site, span, requirement.min_contact))

  // Merging every site's contacts takes the most memory, so it's done before their gaps are kept.
  whole = coverage.of_constellation(usable, span)

  var sites = List<Finding>()
  for index, site in usable {
    limit = requirement.own_limits[index] else requirement.max_gap
    sites.push(Finding { timeline: coverage.of_site(site, span), limit })
  }

  Findings { sites, constellation: Finding { timeline: whole, limit: requirement.max_gap } }
}
