// Writes what `check` found as CSV: a row for each site, and then one for the constellation.
import csv
import ./check_wording {
  gap_cells_text, header_text, is_plain, plain_cells_stay_bare, row_text, site_rows, table_text,
}
import ./sites { Site }
import ./verdicts { Finding, Findings }
import ./windows { longest, total }

// `findings` has one item for each site, in the same order.
pub fn render(all_sites: [Site], findings: Findings) -> Text {
  require all_sites.size == findings.sites.size
  claim result == table_text(all_sites, findings)

  var text = "kind,name,verdict,limit_s,covered_s,gap_s,unknown_s,gaps,over,longest_gap_s\n"
  for index, site in all_sites {
    invariant text == header_text() + site_rows(all_sites, findings.sites[..index])

    text.add(row("site", site.name, findings.sites[index]))
  }

  text.add(row("constellation", "", findings.constellation))
  text
}

fn row(kind: Str, name: Str, finding: Finding) -> Text {
  claim result == row_text(kind, name, finding)

  timeline = finding.timeline
  (gaps, over, longest_gap) = gap_cells(finding)
  cells: List<Text> = [
    kind,
    name,
    finding.verdict().word,
    cell(finding.limit),
    cell(total(timeline.covered)),
    cell(total(timeline.gaps)),
    cell(total(timeline.unknown)),
    gaps,
    over,
    longest_gap,
  ]

  proof plain_cells_stay_bare(cells)
  var text = ""
  csv.add_exact_row(edit text, cells, ',', line_ending: :lf)
  text
}

// Nobody knows the gaps in unknown time, and a 0 would say that there are none.
fn gap_cells(finding: Finding) -> (Text, Text, Text) {
  claim is_plain(result.0) and is_plain(result.1) and is_plain(result.2)
  claim "," + result.0.bytes + "," + result.1 + "," + result.2 == gap_cells_text(finding)

  if not finding.timeline.unknown.is_empty() { return ("", "", "") }
  longest_gap = longest(finding.timeline.gaps)?.length() else 0
  (cell(finding.timeline.gaps.size), cell(finding.long_gaps().size), cell(longest_gap))
}

fn cell(number: Int) -> Text {
  claim result == signed_decimal(number) and is_plain(result)

  "{number}"
}
