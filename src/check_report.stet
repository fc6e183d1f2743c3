// Writes what `check` found: a verdict for each site, and then one for the constellation.
import ./coverage { Timeline }
import ./report { add_rows, heading, seconds }
import ./sites { Site }
import ./verdicts { Finding, Findings, Verdict }
import ./windows { Span, longest, total }

// `findings` has one item for each site, in the same order.
pub fn render(all_sites: [Site], findings: Findings, span: Span) -> Text {
  require all_sites.size == findings.sites.size

  var text = "{heading(span)}\n"
  for index, site in all_sites { text.add(section("Site {site.name}", findings.sites[index])) }

  text.add(section("Constellation", findings.constellation))
  text.add("\n{tally(findings.sites)}")
  text
}

fn section(title: Str, finding: Finding) -> Text {
  verdict = finding.verdict()
  var text =
    "{title}: {verdict.word}, limit {seconds(finding.limit)}, {summary(finding.timeline)}\n"
  add_rows(edit text, "  over     ", finding.long_gaps())
  add_rows(edit text, "  unknown  ", finding.long_unknowns())
  text
}

fn summary(timeline: Timeline) -> Text {
  if longest(timeline.gaps) is some(gap) {
    return "{share(timeline)} covered, longest gap {seconds(gap.length())}"
  }

  stretch = longest(timeline.unknown) else return "{share(timeline)} covered, no gaps"
  if timeline.covered.is_empty() { return "unknown for the whole span" }
  "at least {share(timeline)} covered, longest unknown {seconds(stretch.length())}"
}

// This is rounded down, so that 100.00% means every second.
fn share(timeline: Timeline) -> Text {
  hundredths = total(timeline.covered) * 10_000 / timeline.span.length()
  "{hundredths / 100}.{(hundredths % 100).zero_pad(2)}%"
}

fn tally(findings: [Finding]) -> Text {
  (met, failed) = (count(findings, :met), count(findings, :failed))
  "Sites: meets {met}, fails {failed}, undecided {count(findings, :undecided)}\n"
}

fn count(findings: [Finding], verdict: Verdict) -> Text {
  findings.count(finding => finding.verdict() == verdict).with_commas()
}
