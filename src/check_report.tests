import ./coverage { Outcome }
import ./verdicts { Limit, Requirement }
import ./windows { Window }

const day = Span { start: 0, end: 86_400 }

fn known(pairs: [(Int, Int)]) -> Outcome {
  :known(pairs.map(((start, end)) => Window { start, end }))
}

// Returns sites that are named by their positions.
fn numbered(count: Size) -> List<Site> {
  List.filled_by(count, at => {
    Site { name: "{at}", latitude: 0.0, longitude: 0.0, min_elevation: 0.0 }
  })
}

fn findings_of(outcomes: [Outcome], max_gap: Limit, span: Span = day) -> Findings {
  own_limits = List<Limit?>.filled(outcomes.size, none)
  verdicts.judge(outcomes, span, Requirement {
    max_gap,
    own_limits,
    min_contact: 0,
    min_covered: 0,
  })
}

fn report_of(outcomes: [Outcome], max_gap: Limit, span: Span = day) -> Text {
  render(numbered(outcomes.size), findings_of(outcomes, max_gap, span), span)
}

test "just the gaps and unknown stretches that are over the limit are listed, in order" {
  expect report_of([known([(61, 120), (180, 86_000)]), :unknown], 60) == """
    Span: 1970-01-01T00:00:00Z to 1970-01-02T00:00:00Z  86,400 s

    Site 0: fails, limit 60 s, 99.39% covered, longest gap 400 s
      over     1970-01-01T00:00:00Z to 1970-01-01T00:01:01Z  61 s
      over     1970-01-01T23:53:20Z to 1970-01-02T00:00:00Z  400 s
    Site 1: undecided, limit 60 s, unknown for the whole span
      unknown  1970-01-01T00:00:00Z to 1970-01-02T00:00:00Z  86,400 s
    Constellation: undecided, limit 60 s, at least 99.39% covered, longest unknown 400 s
      unknown  1970-01-01T00:00:00Z to 1970-01-01T00:01:01Z  61 s
      unknown  1970-01-01T23:53:20Z to 1970-01-02T00:00:00Z  400 s

    Sites: meets 0, fails 1, undecided 1

    """
}

test "a share is rounded down" {
  expect report_of([known([(1, 86_400)])], 1).contains("meets, limit 1 s, 99.99% covered")
  expect report_of([known([(0, 8)])], 0).contains(" 0.00% covered")
  expect report_of([known([(0, 9)])], 0).contains(" 0.01% covered")
  widest = Span { start: -62_167_219_200, end: 253_402_300_799 }
  expect report_of([known([(widest.start + 1, widest.end)])], 1, widest).contains(" 99.99% covered")
}

test "\"at least\" is only for a span that's partly unknown" {
  expect report_of([:unknown, known([(0, 86_400)])], 0)
    .contains("Constellation: meets, limit 0 s, 100.00% covered, no gaps\n")
  expect report_of([:unknown, known([])], 86_400)
    .contains("Constellation: meets, limit 86,400 s, unknown for the whole span\n")
}

test "the tally has commas, like the report's other numbers" {
  expect report_of(List.filled(1000, known([])), 86_400)
    .ends_with("\n\nSites: meets 1,000, fails 0, undecided 0\n")
}
