import ./samples { known }

const span = Span { start: 0, end: 3600 }

fn site(name: sites.Name) -> Site {
  Site { name, latitude: 0.0, longitude: 0.0, min_elevation: 0.0 }
}

test "each section has the gaps, their lengths and the longest" {
  outcomes: List<Outcome> = [known([(60, 120), (3000, 3540)]), known([(-9, 1800)])]
  expect render([site("a"), site("b")], outcomes, span) == """
    Span: 1970-01-01T00:00:00Z to 1970-01-01T01:00:00Z  3,600 s

    Site a: 3 gaps, 3,000 s in all
      gap      1970-01-01T00:00:00Z to 1970-01-01T00:01:00Z  60 s
      gap      1970-01-01T00:02:00Z to 1970-01-01T00:50:00Z  2,880 s
      gap      1970-01-01T00:59:00Z to 1970-01-01T01:00:00Z  60 s
      longest  1970-01-01T00:02:00Z to 1970-01-01T00:50:00Z  2,880 s

    Site b: 1 gap, 1,800 s in all
      gap      1970-01-01T00:30:00Z to 1970-01-01T01:00:00Z  1,800 s
      longest  1970-01-01T00:30:00Z to 1970-01-01T01:00:00Z  1,800 s

    Constellation: 2 gaps, 1,260 s in all
      gap      1970-01-01T00:30:00Z to 1970-01-01T00:50:00Z  1,200 s
      gap      1970-01-01T00:59:00Z to 1970-01-01T01:00:00Z  60 s
      longest  1970-01-01T00:30:00Z to 1970-01-01T00:50:00Z  1,200 s

    """
}

test "unknown time is reported as unknown" {
  expect render([site("a"), site("b")], [:unknown, known([(0, 3599)])], span) == """
    Span: 1970-01-01T00:00:00Z to 1970-01-01T01:00:00Z  3,600 s

    Site a: unknown for the whole span
      unknown  1970-01-01T00:00:00Z to 1970-01-01T01:00:00Z  3,600 s

    Site b: 1 gap, 1 s in all
      gap      1970-01-01T00:59:59Z to 1970-01-01T01:00:00Z  1 s
      longest  1970-01-01T00:59:59Z to 1970-01-01T01:00:00Z  1 s

    Constellation: unknown for 1 s, and covered for the rest
      unknown  1970-01-01T00:59:59Z to 1970-01-01T01:00:00Z  1 s

    """
}

test "one site that's always covered leaves the constellation with no doubt" {
  report = render([site("a"), site("b")], [:unknown, known([(0, 3600)])], span)
  expect report.ends_with("Site b: no gaps\n\nConstellation: no gaps\n")
}

test "the widest span is written in full" {
  widest = Span { start: -62_167_219_200, end: 253_402_300_799 }
  expect render([site("a")], [known([])], widest)
    .ends_with("longest  0000-01-01T00:00:00Z to 9999-12-31T23:59:59Z  315,569,519,999 s\n")
}
