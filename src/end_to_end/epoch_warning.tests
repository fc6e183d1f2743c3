// The warning about epochs that are more than 30 days from the span.
import server/scenarios { run_command, write_file }
import /src/main { script, with_files }
import /src/samples {
  arctic, forty_minutes, four_satellites, fresh, polar_orbits, sites_header, svalbard,
}

with scenarios

fn epoch_warning(count: Int, farthest: Str) -> Text {
  "warn: epoch more than 30 days from the span satellites={count} farthest=\"{farthest}\"\n"
}

// Epochs for the span from 03:00 to 03:40, ranked by how far beyond 30 days from it they are.
table Epoch         | text: Str                     | rank: Int {
  inside            | "2027-01-07T03:20:00Z"        | 0
  just_early_enough | "2026-12-08T03:00:00Z"        | 0
  just_late_enough  | "2027-02-06T03:40:00Z"        | 0
  barely_early      | "2026-12-08T02:59:59.999999Z" | 1
  barely_late       | "2027-02-06T03:40:00.000001Z" | 1
  minute_early      | "2026-12-08T02:59:00Z"        | 2
  minute_late       | "2027-02-06T03:41:00Z"        | 2
  ancient           | "0027-01-07T00:00:00Z"        | 3
  last_of_all       | "9999-12-31T23:59:59Z"        | 4
}

test "epochs with a mistyped year are logged once, and still used" {
  with_files(arctic, four_satellites, () => {
    stale = "2026-01-07T00:00:00Z"
    write_file("elements", polar_orbits([stale, stale, stale, stale]))
    result = run_command("run sites elements {forty_minutes}")
    expect result.exit_code == 0 and result.stderr == epoch_warning(4, stale)
    expect result.stdout == """
      Span: 2027-01-07T03:00:00Z to 2027-01-07T03:40:00Z  2,400 s

      Site Svalbard: 2 gaps, 1,946 s in all
        gap      2027-01-07T03:00:46Z to 2027-01-07T03:13:15Z  749 s
        gap      2027-01-07T03:19:40Z to 2027-01-07T03:39:37Z  1,197 s
        longest  2027-01-07T03:19:40Z to 2027-01-07T03:39:37Z  1,197 s

      Site Fairbanks: 3 gaps, 1,591 s in all
        gap      2027-01-07T03:00:00Z to 2027-01-07T03:13:17Z  797 s
        gap      2027-01-07T03:18:50Z to 2027-01-07T03:31:06Z  736 s
        gap      2027-01-07T03:39:02Z to 2027-01-07T03:40:00Z  58 s
        longest  2027-01-07T03:00:00Z to 2027-01-07T03:13:17Z  797 s

      Constellation: 3 gaps, 1,470 s in all
        gap      2027-01-07T03:00:46Z to 2027-01-07T03:13:15Z  749 s
        gap      2027-01-07T03:19:40Z to 2027-01-07T03:31:06Z  686 s
        gap      2027-01-07T03:39:02Z to 2027-01-07T03:39:37Z  35 s
        longest  2027-01-07T03:00:46Z to 2027-01-07T03:13:15Z  749 s

      """

    // An operator's own calculator may read the file in another way.
    for site in ["Svalbard", "Fairbanks"] { script(site, []) }
    expect run_command("run sites elements {forty_minutes} --calculator calc").stderr == ""
  })
}

test "check logs an epoch that's 30 days and a second after the span" {
  with_files(arctic, four_satellites, () => {
    late = "2027-02-06T03:40:01Z"
    write_file("elements", polar_orbits([fresh, fresh, late, fresh]))
    result = run_command("check sites elements {forty_minutes} --max-gap 20m")
    expect result.exit_code == 0 and result.stderr == epoch_warning(1, late)
    expect result.stdout == """
      Span: 2027-01-07T03:00:00Z to 2027-01-07T03:40:00Z  2,400 s

      Site Svalbard: meets, limit 1,200 s, 31.87% covered, longest gap 1,099 s
      Site Fairbanks: meets, limit 1,200 s, 30.37% covered, longest gap 1,153 s
      Constellation: meets, limit 1,200 s, 56.62% covered, longest gap 869 s

      Sites: meets 2, fails 0, undecided 0

      """
  })
}

test "the far epochs are counted, and the first of the farthest is named" (
  a: Epoch,
  b: Epoch,
  c: Epoch,
  d: Epoch,
  is_check: Bool,
) {
  with_files("{sites_header}{svalbard}\n", four_satellites, () => {
    all = [a, b, c, d]
    write_file("elements", polar_orbits(all.map(epoch => epoch.text)))
    far = all.filter(epoch => epoch.rank > 0).sorted_by(epoch => -epoch.rank)
    expected = if far.first() is some(first) { epoch_warning(far.size, first.text) } else { "" }
    command = if is_check {
      "check sites elements {forty_minutes} --max-gap 1h"
    } else {
      "run sites elements {forty_minutes}"
    }

    result = run_command(command)
    expect result.exit_code == 0 and result.stderr == expected
  })
}
