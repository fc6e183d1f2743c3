// Whole sweeps of generated calculators, compared with a second-by-second model.
import exec { ScriptStep }
import time
import server/scenarios { run_command }
import /src/main { script, scripted, with_files }
import /src/samples { one_satellite, three_sites }

with scenarios

pub type NearSpan = Int where -5 <= it <= 65
pub type Fate = ends | crashes | hangs | babbles

// What one site's calculator does. It pauses partway through its output, so the sites interleave.
pub data Behavior { pairs: List<(NearSpan, NearSpan)>, pause_at: u8, fate: Fate }

pub fn Behavior.register(self, site: Str) {
  output = @pairs.map(((a, b)) => "{min(a, b)} {max(a, b)}").join("\n")
  at = Int(@pause_at) % (output.size + 1)
  var steps: List<ScriptStep> = [:stdout(output[..at]), :sleep(1s), :stdout(output[at..])]
  if @fate is :hangs { steps.push(:sleep(1h)) }
  if @fate is :babbles { steps.push(:stdout("\noops")) }
  script(site, steps, code: if @fate is :crashes { 9 } else { 0 })
}

// The model: a letter for each second of the first minute, for covered, gap or unknown.
fn expected_seconds(calculators: [Behavior]) -> Text {
  believed = calculators.filter(it => it.fate is :ends)
  letters = List.filled_by(60, second => {
    is_seen = believed.any(it => it.pairs.any(((a, b)) => min(a, b) <= second < max(a, b)))
    if is_seen { "c" } else if believed.size == calculators.size { "g" } else { "u" }
  })

  letters.join("")
}

pub fn Behavior.misses_span(self) -> Bool {
  @pairs.any(((a, b)) => a != b) and expected_seconds([self]) == "g".repeat(60)
}

// Reads the same letters back from each section of a report.
fn reported_seconds(report: Str) -> List<Text> {
  report.split_text("\n\n").list()[1..].map(section => {
    var letters = List.filled(60, "c")
    for row in section.lines()[1..] {
      [kind, start, "to", end, ..] = row.words().list() else panic("a row has a range")
      if kind == "longest" { continue }
      for second in second_of(start)..second_of(end) { letters[second] = kind[..1] }
    }

    letters.join("")
  })
}

fn second_of(timestamp: Str) -> Int {
  time.parse(timestamp)?.seconds() else panic("a row has times")
}

type UpToThree = Int where 1 <= it <= 3

test "a whole sweep agrees with a second-by-second model" (
  a: Behavior,
  b: Behavior,
  c: Behavior,
  jobs: UpToThree,
) {
  with_files(three_sites, one_satellite, () => {
    all = [a, b, c]
    for at, site in ["a", "b", "c"] { all[at].register(site) }
    result = run_command("{scripted} --jobs {jobs}")
    expect reported_seconds(result.stdout)
      == all.map(it => expected_seconds([it])) + [expected_seconds(all)]

    failures = all.count(it => it.fate is not :ends)
    expect result.stderr.lines().size == failures + all.count(it => it.misses_span())
    expect result.exit_code == min(failures, 1)
  })
}

test "whatever fails, a site is either right or unknown, and no gap is made up" {
  with_files(three_sites, one_satellite, () => {
    all = [(0, 10), (10, 30), (50, 60)].map(pair => Behavior {
      pairs: [pair],
      pause_at: 3,
      fate: :ends,
    })

    for at, site in ["a", "b", "c"] { all[at].register(site) }
    result = simulate(() => run_command("{scripted} --jobs 2"))
    if result.stdout == "" {
      expect result.exit_code is not 0 | 1
      return
    }

    reported = reported_seconds(result.stdout)
    seen = List.filled_by(3, at => {
      Behavior { ..all[at], fate: if reported[at].has('u') { :crashes } else { :ends } }
    })

    expect reported == seen.map(it => expected_seconds([it])) + [expected_seconds(seen)]

    // The sweep itself may get SIGKILL or SIGTERM between writing its report and exiting.
    if result.exit_code is 137 | 143 { return }
    expect result.exit_code == if seen.all(it => it.fate is :ends) { 0 } else { 1 }
  })
}
