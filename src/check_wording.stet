// What `check` has to print, byte for byte. Only claims use this, and check_report.stet and
// check_table.stet are proved to agree with it.
import csv
import ./coverage { Timeline }
import ./sites { Site }
import ./verdicts {
  Finding, Findings, Verdict, due_verdict, fails_for_share, has_share_with, over_limit,
}
import ./windows { Span, Window, first_longest, seconds_covered }
import ./wording { rows, span_line }

pub spec fn report_text(all_sites: [Site], findings: Findings, span: Span) -> [u8] {
  span_line(span)
    + "\n"
    + site_sections(all_sites, findings.sites)
    + section_text("Constellation", findings.constellation)
    + "\n"
    + tally_text(findings.sites)
}

pub spec fn site_sections(all_sites: [Site], findings: [Finding]) -> [u8] {
  last = findings.size - 1
  if not (0 <= last < all_sites.size) { return [] }
  site_sections(all_sites, findings[..last])
    + section_text("Site " + all_sites[last].name, findings[last])
}

pub spec fn section_text(title: [u8], finding: Finding) -> [u8] {
  title
    + ": "
    + verdict_text(finding)
    + ", limit "
    + decimal_with_commas(finding.limit)
    + " s, "
    + summary_text(finding.timeline)
    + "\n"
    + rows("  over     ", over_limit(finding.timeline.gaps, finding.limit))
    + rows("  unknown  ", over_limit(finding.timeline.unknown, finding.limit))
    + short_row(finding)
}

pub spec fn short_row(finding: Finding) -> [u8] {
  if not fails_for_share(finding) { return [] }
  "  short    of "
    + percent_text(finding.min_covered.units)
    + " by "
    + decimal_with_commas(seconds_short(finding))
    + " s\n"
}

// The fewest whole seconds more that would reach the share.
spec fn seconds_short(finding: Finding) -> Int {
  claim has_share_with(finding, result) and not has_share_with(finding, result - 1)

  span = finding.timeline.span
  needed = (finding.min_covered.units * (span.end - span.start) + 9_999) / 10_000
  needed - seconds_in(finding.timeline.covered, span)
}

pub spec fn verdict_text(finding: Finding) -> [u8] {
  match due_verdict(finding) {
    :met => "meets"
    :failed => "fails"
    :undecided => "undecided"
  }
}

pub spec fn summary_text(timeline: Timeline) -> [u8] {
  covered = share_text(timeline) + " covered, "
  if timeline.gaps.size > 0 {
    covered + "longest gap " + decimal_with_commas(longest_length(timeline.gaps)) + " s"
  } else if timeline.unknown.is_empty() {
    covered + "no gaps"
  } else if timeline.covered.is_empty() {
    "unknown for the whole span"
  } else {
    stretch = decimal_with_commas(longest_length(timeline.unknown))
    "at least " + covered + "longest unknown " + stretch + " s"
  }
}

pub spec fn share_text(timeline: Timeline) -> [u8] {
  span = timeline.span
  percent_text(seconds_in(timeline.covered, span) * 10_000 / (span.end - span.start))
}

spec fn percent_text(hundredths: Int) -> [u8] {
  signed_decimal(hundredths / 100) + "." + zero_padded(hundredths % 100, 2) + "%"
}

pub spec fn tally_text(findings: [Finding]) -> [u8] {
  "Sites: meets "
    + count_text(findings, :met)
    + ", fails "
    + count_text(findings, :failed)
    + ", undecided "
    + count_text(findings, :undecided)
    + "\n"
}

pub spec fn count_text(findings: [Finding], verdict: Verdict) -> [u8] {
  decimal_with_commas(findings.count(finding => due_verdict(finding) == verdict))
}

pub spec fn table_text(all_sites: [Site], findings: Findings) -> [u8] {
  header_text()
    + site_rows(all_sites, findings.sites)
    + row_text("constellation", "", findings.constellation)
}

pub spec fn header_text() -> [u8] {
  "kind,name,verdict,limit_s,covered_s,gap_s,unknown_s,gaps,over,longest_gap_s\n"
}

pub spec fn site_rows(all_sites: [Site], findings: [Finding]) -> [u8] {
  last = findings.size - 1
  if not (0 <= last < all_sites.size) { return [] }
  site_rows(all_sites, findings[..last]) + row_text("site", all_sites[last].name, findings[last])
}

pub spec fn row_text(kind: [u8], name: [u8], finding: Finding) -> [u8] {
  timeline = finding.timeline
  csv.format_cell(kind, false, ',')
    + ","
    + csv.format_cell(name, false, ',')
    + ","
    + verdict_text(finding)
    + number_cell(finding.limit)
    + number_cell(seconds_in(timeline.covered, timeline.span))
    + number_cell(seconds_in(timeline.gaps, timeline.span))
    + number_cell(seconds_in(timeline.unknown, timeline.span))
    + gap_cells_text(finding)
    + "\n"
}

pub spec fn gap_cells_text(finding: Finding) -> [u8] {
  timeline = finding.timeline
  if timeline.unknown.size > 0 {
    ",,,"
  } else {
    number_cell(timeline.gaps.size)
      + number_cell(over_limit(timeline.gaps, finding.limit).size)
      + number_cell(longest_length(timeline.gaps))
  }
}

spec fn number_cell(number: Int) -> [u8] { "," + signed_decimal(number) }

spec fn seconds_in(windows: [Window], span: Span) -> Int {
  seconds_covered(windows, span.start, span.end)
}

spec fn longest_length(windows: [Window]) -> Int {
  if first_longest(windows) is some(window) { window.end - window.start } else { 0 }
}

pub spec fn is_plain(text: [u8]) -> Bool { not csv.needs_quotes(text, false, ',') }

pub proof fn plain_cells_stay_bare(cells: [Text]) {
  require cells.size == 10, every at in 2..10 { is_plain(cells[at]) }
  claim csv.format_row(cells, 10, ',')
    == csv.format_cell(cells[0], false, ',')
      + ","
      + csv.format_cell(cells[1], false, ',')
      + ","
      + cells[2]
      + ","
      + cells[3]
      + ","
      + cells[4]
      + ","
      + cells[5]
      + ","
      + cells[6]
      + ","
      + cells[7]
      + ","
      + cells[8]
      + ","
      + cells[9]
}
