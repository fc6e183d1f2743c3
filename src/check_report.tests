import ./coverage { Outcome }
import ./samples { known }
import ./verdicts { Limit, Requirement, Share }

const day = Span { start: 0, end: 86_400 }
const widest = Span { start: -62_167_219_200, end: 253_402_300_799 }

// Returns sites that are named by their positions.
fn numbered(count: Size) -> List<Site> {
  List.filled_by(count, at => {
    Site { name: "{at}", latitude: 0.0, longitude: 0.0, min_elevation: 0.0 }
  })
}

fn findings_of(outcomes: [Outcome], max_gap: Limit, span: Span, min_covered: Share) -> Findings {
  own_limits = List<Limit?>.filled(outcomes.size, none)
  verdicts.judge(outcomes, span, Requirement { max_gap, own_limits, min_contact: 0, min_covered })
}

fn report_of(
  outcomes: [Outcome],
  max_gap: Limit,
  span: Span = day,
  min_covered: Share = 0,
) -> Text {
  render(numbered(outcomes.size), findings_of(outcomes, max_gap, span, min_covered), span)
}

test "just the gaps and unknown stretches that are over the limit are listed, in order" {
  expect report_of([known([(61, 120), (180, 86_000)]), :unknown], 60) == """
    Span: 1970-01-01T00:00:00Z to 1970-01-02T00:00:00Z  86,400 s

    Site 0: fails, limit 60 s, 99.39% covered, longest gap 400 s
      over     1970-01-01T00:00:00Z to 1970-01-01T00:01:01Z  61 s
      over     1970-01-01T23:53:20Z to 1970-01-02T00:00:00Z  400 s
    Site 1: undecided, limit 60 s, unknown for the whole span
      unknown  1970-01-01T00:00:00Z to 1970-01-02T00:00:00Z  86,400 s
    Constellation: undecided, limit 60 s, at least 99.39% covered, longest unknown 400 s
      unknown  1970-01-01T00:00:00Z to 1970-01-01T00:01:01Z  61 s
      unknown  1970-01-01T23:53:20Z to 1970-01-02T00:00:00Z  400 s

    Sites: meets 0, fails 1, undecided 1

    """
}

test "only one that fails for its share has a short row, which comes last" {
  outcomes = [known([(0, 43_200)]), known([(0, 45_000)])]
  expect report_of(outcomes + [:unknown], 42_500, min_covered: 52.09) == """
    Span: 1970-01-01T00:00:00Z to 1970-01-02T00:00:00Z  86,400 s

    Site 0: fails, limit 42,500 s, 50.00% covered, longest gap 43,200 s
      over     1970-01-01T12:00:00Z to 1970-01-02T00:00:00Z  43,200 s
      short    of 52.09% by 1,806 s
    Site 1: fails, limit 42,500 s, 52.08% covered, longest gap 41,400 s
      short    of 52.09% by 6 s
    Site 2: undecided, limit 42,500 s, unknown for the whole span
      unknown  1970-01-01T00:00:00Z to 1970-01-02T00:00:00Z  86,400 s
    Constellation: undecided, limit 42,500 s, at least 52.08% covered, longest unknown 41,400 s

    Sites: meets 0, fails 2, undecided 1

    """
  expect not report_of(outcomes, 0, min_covered: 50).contains("short")
}

test "a shortfall is rounded up, and is exact for the narrowest and the widest span" {
  expect report_of([known([])], 1, Span { start: 0, end: 1 }, 0.01).contains(" of 0.01% by 1 s\n")
  expect report_of([known([])], 1, widest, 99.99).contains(" of 99.99% by 315,537,963,048 s\n")
  expect report_of([known([(widest.start + 1, widest.end)])], 1, widest, 100)
    .contains("  short    of 100.00% by 1 s\n")
}

test "a share is rounded down" {
  expect report_of([known([(1, 86_400)])], 1).contains("meets, limit 1 s, 99.99% covered")
  expect report_of([known([(0, 8)])], 0).contains(" 0.00% covered")
  expect report_of([known([(0, 9)])], 0).contains(" 0.01% covered")
  expect report_of([known([(widest.start + 1, widest.end)])], 1, widest).contains(" 99.99% covered")
}

test "\"at least\" is only for a span that's partly unknown" {
  expect report_of([:unknown, known([(0, 86_400)])], 0)
    .contains("Constellation: meets, limit 0 s, 100.00% covered, no gaps\n")
  expect report_of([:unknown, known([])], 86_400)
    .contains("Constellation: meets, limit 86,400 s, unknown for the whole span\n")
}

test "the tally has commas, like the report's other numbers" {
  expect report_of(List.filled(1000, known([])), 86_400)
    .ends_with("\n\nSites: meets 1,000, fails 0, undecided 0\n")
}
