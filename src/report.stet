// Writes the report: a section for each site, and then one for the constellation.
import time
import ./coverage { Outcome, Timeline }
import ./sites { Site }
import ./windows { Span, Window, longest, total }

// `outcomes` has one item for each site, in the same order.
pub fn render(all_sites: [Site], outcomes: [Outcome], span: Span) -> Text {
  require all_sites.size == outcomes.size

  var report = "Span: {describe(Window { start: span.start, end: span.end })}\n"
  for index, site in all_sites {
    report.add("\n{section("Site {site.name}", coverage.of_site(outcomes[index], span))}")
  }

  report.add("\n{section("Constellation", coverage.of_constellation(outcomes, span))}")
  report
}

fn section(title: Str, timeline: Timeline) -> Text {
  var text = "{title}: {summary(timeline)}\n"
  for gap in timeline.gaps { text.add("  gap      {describe(gap)}\n") }
  if longest(timeline.gaps) is some(gap) { text.add("  longest  {describe(gap)}\n") }
  for stretch in timeline.unknown { text.add("  unknown  {describe(stretch)}\n") }
  text
}

fn summary(timeline: Timeline) -> Text {
  if not timeline.gaps.is_empty() {
    "{timeline.gaps.size.with_noun("gap", "gaps")}, {seconds(total(timeline.gaps))} in all"
  } else if timeline.unknown.is_empty() {
    "no gaps"
  } else if timeline.covered.is_empty() {
    "unknown for the whole span"
  } else {
    "unknown for {seconds(total(timeline.unknown))}, and covered for the rest"
  }
}

fn describe(window: Window) -> Text {
  "{timestamp(window.start)} to {timestamp(window.end)}  {seconds(window.length())}"
}

fn seconds(count: Int) -> Text { "{count.with_commas()} s" }

fn timestamp(second: Int) -> Text {
  time.format(Moment.from_seconds(second)).replace(".000Z", "Z")
}
