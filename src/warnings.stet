// Writes the lines of the log, on standard error.
import exec
import logging
import ./answers { Answer, Finished }
import ./epochs { FarEpochs }
import ./layout
import ./sites { Site }

pub fn log_far_epochs(far: FarEpochs) {
  logging.warn("epoch more than 30 days from the span", [
    ("satellites", "{far.count}"),
    ("farthest", "{layout.utc(far.farthest)}"),
  ])
}

// Logs why a site is unknown, if it is.
pub fn log_failure(site: Site, answer: Answer, ending: exec.RunResult) {
  problem = answer.problem(ending) else return
  var fields: List<(LogLine, LogLine)> = [("site", "{site.name}"), ("calculator", "{problem}")]
  errors = answer.error_text()
  if not errors.is_empty() { fields.push(("stderr", "{errors}")) }
  logging.warn("site marked unknown", fields)
}

// Logs the sites whose windows were all outside the span.
pub fn log_missed_spans(all_sites: [Site], finished: [Finished]) {
  require all_sites.size == finished.size

  for index, site in all_sites {
    if finished[index].missed_span {
      logging.warn("every window is outside the span", [("site", "{site.name}")])
    }
  }
}
