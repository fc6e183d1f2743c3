// What the report has to say, byte for byte. Only claims use this, and report.stet is proved to
// agree with it.
import time
import ./coverage { Outcome, Timeline, is_of_constellation, is_of_site }
import ./sites { Site }
import ./windows { Span, Window, first_longest, seconds_covered }

// Whether the text has a true section for each site in turn, and then one for the constellation.
pub spec fn is_report(text: [u8], all_sites: [Site], outcomes: [Outcome], span: Span) -> Bool {
  any timelines: List<Timeline> {
    any whole: Timeline {
      all_sites.size == outcomes.size
        and timelines.size == outcomes.size
        and (every index in 0..outcomes.size {
          is_of_site(timelines[index], outcomes[index], span)
        })
        and is_of_constellation(whole, outcomes, span)
        and text
          == span_line(span)
            + site_sections(all_sites, timelines)
            + "\n"
            + section_text("Constellation", whole)
    }
  }
}

pub spec fn span_line(span: Span) -> [u8] { "Span: " + range_text(span.start, span.end) + "\n" }

pub spec fn site_sections(all_sites: [Site], timelines: [Timeline]) -> [u8] {
  last = timelines.size - 1
  if not (0 <= last < all_sites.size) { return [] }
  site_sections(all_sites, timelines[..last])
    + "\n"
    + section_text("Site " + all_sites[last].name, timelines[last])
}

pub spec fn section_text(title: [u8], timeline: Timeline) -> [u8] {
  longest: [Window] = if first_longest(timeline.gaps) is some(gap) { [gap] } else { [] }
  title
    + ": "
    + summary_text(timeline)
    + "\n"
    + rows("  gap      ", timeline.gaps)
    + rows("  longest  ", longest)
    + rows("  unknown  ", timeline.unknown)
}

pub spec fn summary_text(timeline: Timeline) -> [u8] {
  gap_seconds = seconds_covered(timeline.gaps, timeline.span.start, timeline.span.end)
  unknown_seconds = seconds_covered(timeline.unknown, timeline.span.start, timeline.span.end)
  if timeline.gaps.size > 0 {
    noun = if timeline.gaps.size == 1 { " gap, " } else { " gaps, " }
    decimal_with_commas(timeline.gaps.size) + noun + decimal_with_commas(gap_seconds) + " s in all"
  } else if timeline.unknown.is_empty() {
    "no gaps"
  } else if timeline.covered.is_empty() {
    "unknown for the whole span"
  } else {
    "unknown for " + decimal_with_commas(unknown_seconds) + " s, and covered for the rest"
  }
}

pub spec fn rows(label: [u8], windows: [Window]) -> [u8] {
  windows.flat_map(window => label + range_text(window.start, window.end) + "\n")
}

pub spec fn range_text(start: Int, end: Int) -> [u8] {
  time_text(start) + " to " + time_text(end) + "  " + decimal_with_commas(end - start) + " s"
}

// RFC 3339 in UTC, with no fraction of a second.
pub spec fn time_text(second: Int) -> [u8] {
  time.timestamp_text(second, "000", 0).replace(".000Z", "Z")
}
