// Writes what `check` found: a verdict for each site, and then one for the constellation.
import ./check_wording {
  count_text, report_text, section_text, share_text, short_row, site_sections, summary_text,
  tally_text,
}
import ./coverage { Timeline }
import ./layout { add_rows, heading, seconds }
import ./sites { Site }
import ./verdicts { Finding, Findings, Verdict }
import ./windows { Span, longest, total }
import ./wording { span_line }

// `findings` has one item for each site, in the same order.
pub fn render(all_sites: [Site], findings: Findings, span: Span) -> Text {
  require all_sites.size == findings.sites.size
  claim result == report_text(all_sites, findings, span)

  var text = "{heading(span)}\n"
  for index, site in all_sites {
    invariant text == span_line(span) + "\n" + site_sections(all_sites, findings.sites[..index])

    text.add(section("Site {site.name}", findings.sites[index]))
  }

  text.add(section("Constellation", findings.constellation))
  text.add("\n{tally(findings.sites)}")
  text
}

fn section(title: Str, finding: Finding) -> Text {
  claim result == section_text(title, finding)

  verdict = finding.verdict()
  var text =
    "{title}: {verdict.word}, limit {seconds(finding.limit)}, {summary(finding.timeline)}\n"
  add_rows(edit text, "  over     ", finding.long_gaps())
  add_rows(edit text, "  unknown  ", finding.long_unknowns())
  text.add(shortfall_row(finding))
  text
}

fn shortfall_row(finding: Finding) -> Text {
  claim result == short_row(finding)

  if not finding.is_surely_short() { return "" }
  "  short    of {percent(finding.min_covered.units)} by {seconds(finding.shortfall())}\n"
}

fn summary(timeline: Timeline) -> Text {
  claim result == summary_text(timeline)

  if longest(timeline.gaps) is some(gap) {
    return "{share(timeline)} covered, longest gap {seconds(gap.length())}"
  }

  stretch = longest(timeline.unknown) else return "{share(timeline)} covered, no gaps"
  if timeline.covered.is_empty() { return "unknown for the whole span" }
  "at least {share(timeline)} covered, longest unknown {seconds(stretch.length())}"
}

// This is rounded down, so that 100.00% means every second.
fn share(timeline: Timeline) -> Text {
  claim result == share_text(timeline)

  percent(total(timeline.covered) * 10_000 / timeline.span.length())
}

fn percent(hundredths: Int) -> Text { "{hundredths / 100}.{(hundredths % 100).zero_pad(2)}%" }

fn tally(findings: [Finding]) -> Text {
  claim result == tally_text(findings)

  (met, failed) = (count(findings, :met), count(findings, :failed))
  "Sites: meets {met}, fails {failed}, undecided {count(findings, :undecided)}\n"
}

fn count(findings: [Finding], verdict: Verdict) -> Text {
  claim result == count_text(findings, verdict)

  findings.count(finding => finding.verdict() == verdict).with_commas()
}
