// The warning about a site whose windows are all outside the span.
import server/scenarios { CommandResult, run_command }
import /src/main { script, scripted, with_files }
import /src/samples { first_minute, forty_minutes, one_satellite, three_sites }
import ./model { Behavior, Fate, NearSpan }

with scenarios

fn outside_warning(site: Str) -> Text { "warn: every window is outside the span site=\"{site}\"\n" }

// Times at and around both ends of the first minute.
table Edge    | second: Int {
  long_before | -5
  just_before | -1
  at_start    | 0
  after_start | 1
  before_end  | 59
  at_end      | 60
  long_after  | 65
}

test "a calculator with the wrong units is logged, and the answer stays the same" {
  with_files(three_sites, one_satellite, () => {
    command = each(
      "run sites elements {forty_minutes}",
      "check sites elements {forty_minutes} --max-gap 20m --min-contact 1m",
    )
    script("c", [:stdout("1799291000 1799291001\n")])  // This is too short for a contact.
    for site in ["a", "b"] { script(site, []) }
    quiet = run_command("{command} --calculator calc")
    expect quiet.stderr == ""

    script("a", [:stdout("1799290800000 1799291146000\n")])  // in milliseconds
    script("b", [:stdout("0 346\n1096 1481\n")])             // from the span's start
    expect run_command("{command} --calculator calc")
      == CommandResult { ..quiet, stderr: outside_warning("a") + outside_warning("b") }
  })
}

test "a site is logged just if it's known and saw something, but nothing in the span" (
  edges: List<(Edge, Edge)>,
  fate: Fate,
  pause_at: u8,
) {
  with_files(three_sites, one_satellite, () => {
    // The three sites print the first one, two and three of the windows.
    var expected = List<Text>()
    for at, site in ["a", "b", "c"] {
      pairs: List<(NearSpan, NearSpan)> =
        edges.first_items(at + 1).map(((a, b)) => (a.second, b.second))
      behavior = Behavior { pairs, pause_at, fate: if site == "b" { fate } else { :ends } }
      behavior.register(site)
      if behavior.misses_span() { expected.push(outside_warning(site)) }
    }

    for command in [
      scripted,
      "check sites elements {first_minute} --calculator calc --max-gap 1m --min-contact 1m",
    ] {
      result = run_command(command)
      warnings = result.stderr.lines().filter(line => not line.contains("marked unknown"))
      expect warnings.map(line => "{line}\n") == expected
      expect result.exit_code == if fate is :ends { 0 } else { 1 }
    }
  })
}
