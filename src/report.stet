// Writes the report: a section for each site, and then one for the constellation.
import ./coverage { Outcome, Timeline, is_of_site }
import ./layout { add_rows, heading, seconds }
import ./sites { Site }
import ./windows { Span, longest, total }
import ./wording { is_report, section_text, site_sections, span_line, summary_text }

// `outcomes` has one item for each site, in the same order.
pub fn render(all_sites: [Site], outcomes: [Outcome], span: Span) -> Text {
  require all_sites.size == outcomes.size
  claim is_report(result, all_sites, outcomes, span)

  spec var timelines = List<Timeline>()
  var report = heading(span)
  for index, site in all_sites {
    // The text so far is that of one timeline for each site that's done.
    invariant timelines.size == index

    // Each of those timelines is true to its site.
    invariant every done in 0..index { is_of_site(timelines[done], outcomes[done], span) }
    invariant report == span_line(span) + site_sections(all_sites, timelines)

    timeline = coverage.of_site(outcomes[index], span)
    spec timelines = timelines + [timeline]
    report.add("\n{section("Site {site.name}", timeline)}")
  }

  report.add("\n{section("Constellation", coverage.of_constellation(outcomes, span))}")
  report
}

fn section(title: Str, timeline: Timeline) -> Text {
  claim result == section_text(title, timeline)

  var text = "{title}: {summary(timeline)}\n"
  add_rows(edit text, "  gap      ", timeline.gaps)
  if longest(timeline.gaps) is some(gap) { add_rows(edit text, "  longest  ", [gap]) }
  add_rows(edit text, "  unknown  ", timeline.unknown)
  text
}

fn summary(timeline: Timeline) -> Text {
  claim result == summary_text(timeline)

  if not timeline.gaps.is_empty() {
    "{timeline.gaps.size.with_noun("gap", "gaps")}, {seconds(total(timeline.gaps))} in all"
  } else if timeline.unknown.is_empty() {
    "no gaps"
  } else if timeline.covered.is_empty() {
    "unknown for the whole span"
  } else {
    "unknown for {seconds(total(timeline.unknown))}, and covered for the rest"
  }
}
