import ./samples { known, windows_of }

const span = Span { start: 10, end: 30 }

test "a site that sees nothing has one gap, and an unknown site has none" {
  blind = of_site(known([]), span)
  expect blind.gaps == windows_of([(10, 30)]) and blind.unknown.is_empty()
  unknown = of_site(:unknown, span)
  expect unknown.gaps.is_empty() and unknown.unknown == windows_of([(10, 30)])
}

test "the constellation has a gap where no site sees a satellite" {
  timeline = of_constellation([known([(0, 15), (25, 27)]), known([(15, 20)])], span)
  expect timeline.covered == windows_of([(10, 20), (25, 27)])
  expect timeline.gaps == windows_of([(20, 25), (27, 30)])
  expect timeline.unknown.is_empty()
}

test "an unknown site makes the time that the others miss unknown, and not a gap" {
  timeline = of_constellation([known([(0, 15)]), :unknown], span)
  expect timeline.covered == windows_of([(10, 15)])
  expect timeline.gaps.is_empty()
  expect timeline.unknown == windows_of([(15, 30)])
}

test "the lengths add up to the span's, whatever the calculators print" (
  sites: List<Outcome>,
  any_span: Span,
) {
  timeline = of_constellation(sites, any_span)
  parts = timeline.covered + timeline.gaps + timeline.unknown
  expect parts.sum(part => part.length()) == any_span.length()
}

test "a window is a contact if it's long enough, once it's merged" {
  site = known([(12, 15), (16, 18), (22, 24), (20, 22)])
  expect contacts_only(site, span, 0) == known([(12, 15), (16, 18), (20, 24)])
  expect contacts_only(site, span, 3) == known([(12, 15), (20, 24)])
  expect contacts_only(site, span, 4) == known([(20, 24)])
  expect contacts_only(site, span, 5) == known([])
  expect contacts_only(:unknown, span, 5) == :unknown
}

test "a short window is a contact only if it touches an end of the span" {
  expect contacts_only(known([(10, 11), (29, 99)]), span, 999) == known([(10, 11), (29, 30)])
  expect contacts_only(known([(0, 10), (11, 12), (28, 29), (30, 99)]), span, 2) == known([])
}
