import ./samples { known }

const span = Span { start: 10, end: 30 }

fn judge_alike(
  outcomes: [Outcome],
  max_gap: Limit,
  min_contact: Int = 0,
  min_covered: Share = 0,
) -> Findings {
  own_limits = List<Limit?>.filled(outcomes.size, none)
  judge(outcomes, span, Requirement { max_gap, own_limits, min_contact, min_covered })
}

// The sites' verdicts, and then the constellation's.
fn Findings.verdicts(self) -> List<Verdict> {
  @sites.map(site => site.verdict()) + [@constellation.verdict()]
}

test "a gap may be as long as the limit, and only counts inside the span" {
  outcomes = [known([(-99, -90), (15, 27)])]
  expect judge_alike(outcomes, 5).verdicts() == [:met, :met]
  expect judge_alike(outcomes, 4).verdicts() == [:failed, :failed]
  expect judge_alike(outcomes, 4).sites[0].long_gaps() == [Window { start: 10, end: 15 }]
}

test "unknown time leaves a verdict undecided only if it's longer than the limit" {
  outcomes: List<Outcome> = [:unknown, known([(15, 30)])]
  expect judge_alike(outcomes, 4).verdicts() == [:undecided, :failed, :undecided]
  expect judge_alike(outcomes, 5).verdicts() == [:undecided, :met, :met]
  expect judge_alike(outcomes, 20).verdicts() == [:met, :met, :met]
}

test "dropping a window joins its gaps, and short windows at different sites don't add up" {
  findings = judge_alike([known([(17, 20)]), known([(20, 23)])], 10, min_contact: 4)
  expect findings.verdicts() == [:failed, :failed, :failed]
  expect findings.constellation.long_gaps() == [Window { start: 10, end: 30 }]
}

test "a site's own limit isn't the constellation's, which can fail alone" {
  requirement = Requirement { max_gap: 4, own_limits: [5, 20], min_contact: 0, min_covered: 0 }
  findings = judge([known([(15, 30)]), known([])], span, requirement)
  expect findings.verdicts() == [:met, :met, :failed] and findings.has_failure()
}

test "exactly the share is enough, and less fails though no gap is too long" {
  outcomes = [known([(0, 15)]), known([(26, 40)])]
  expect judge_alike(outcomes, 20, min_covered: 20).verdicts() == [:met, :met, :met]
  expect judge_alike(outcomes, 20, min_covered: 20.01).verdicts() == [:met, :failed, :met]
  expect judge_alike(outcomes, 20, min_covered: 45).verdicts() == [:failed, :failed, :met]
  expect judge_alike(outcomes, 20, min_covered: 45.01).verdicts() == [:failed, :failed, :failed]
}

test "only contacts count toward the share" {
  outcomes = [known([(12, 15), (20, 27)])]
  expect judge_alike(outcomes, 20, min_contact: 3, min_covered: 50).sites[0].shortfall() == 0
  expect judge_alike(outcomes, 20, min_contact: 4, min_covered: 50).sites[0].shortfall() == 3
}

test "a share that unknown time could make up is undecided, and doesn't fail" {
  outcomes: List<Outcome> = [:unknown, known([(15, 30)])]
  expect judge_alike(outcomes, 20, min_covered: 0.01).verdicts() == [:undecided, :met, :met]
  expect judge_alike(outcomes, 20, min_covered: 75).verdicts() == [:undecided, :met, :met]
  expect judge_alike(outcomes, 20, min_covered: each(75.01, 100)).verdicts()
    == [:undecided, :failed, :undecided]
}

type NearSpan = Int where 5 <= it <= 35
type Short = Int where 0 <= it <= 22

// What a site saw, and whether its calculator failed to say so.
data Sighting { pairs: List<(NearSpan, NearSpan)>, is_lost: Bool }

fn Sighting.outcome(self) -> Outcome { :known(@pairs.map(((start, end)) => Window { start, end })) }

fn verdicts_if_lost_is(
  lost: Outcome,
  sightings: [Sighting],
  max_gap: Limit,
  min_contact: Int,
  min_covered: Share,
) -> List<Verdict> {
  outcomes = sightings.map(it => if it.is_lost { lost } else { it.outcome() })
  judge_alike(outcomes, max_gap, min_contact, min_covered).verdicts()
}

test "a verdict stands whatever the unknown sites saw, unless it's undecided" (
  sightings: List<Sighting>,
  max_gap: Short,
  min_contact: Short,
  share: Share,
) {
  min_covered: Share = each(0, share)
  given = verdicts_if_lost_is(:unknown, sightings, max_gap, min_contact, min_covered)
  at_best = verdicts_if_lost_is(known([(10, 30)]), sightings, max_gap, min_contact, min_covered)
  at_worst = verdicts_if_lost_is(known([]), sightings, max_gap, min_contact, min_covered)
  truly =
    judge_alike(sightings.map(it => it.outcome()), max_gap, min_contact, min_covered).verdicts()
  for at, verdict in given {
    if verdict is :undecided {
      expect at_best[at] is :met and at_worst[at] is :failed
    } else {
      expect truly[at] == verdict and at_best[at] == verdict and at_worst[at] == verdict
    }
  }
}
