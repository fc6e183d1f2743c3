// Writes what `check` found as CSV: a row for each site, and then one for the constellation.
import csv
import ./sites { Site }
import ./verdicts { Finding, Findings }
import ./windows { longest, total }

// `findings` has one item for each site, in the same order.
pub fn render(all_sites: [Site], findings: Findings) -> Text {
  require all_sites.size == findings.sites.size

  var text = "kind,name,verdict,limit_s,covered_s,gap_s,unknown_s,gaps,over,longest_gap_s\n"
  for index, site in all_sites { text.add(row("site", site.name, findings.sites[index])) }

  text.add(row("constellation", "", findings.constellation))
  text
}

fn row(kind: Str, name: Str, finding: Finding) -> Text {
  timeline = finding.timeline
  var cells: List<Text> = [kind, name, finding.verdict().word, "{finding.limit}"]
  cells += ["{total(timeline.covered)}", "{total(timeline.gaps)}", "{total(timeline.unknown)}"]
  cells += gap_cells(finding)

  var text = ""
  csv.add_exact_row(edit text, cells, ',', line_ending: :lf)
  text
}

// Nobody knows the gaps in unknown time, and a 0 would say that there are none.
fn gap_cells(finding: Finding) -> List<Text> {
  if not finding.timeline.unknown.is_empty() { return ["", "", ""] }
  gap = longest(finding.timeline.gaps) else return ["0", "0", "0"]
  ["{finding.timeline.gaps.size}", "{finding.long_gaps().size}", "{gap.length()}"]
}
