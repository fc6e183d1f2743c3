// Starting, timing and stopping the calculators, and what becomes of a site when one fails.
import exec { Script }
import server/scenarios { run_command, write_file }
import /src/main { script, scripted, summaries, with_files }
import /src/samples { one_satellite, three_sites }

with scenarios

test "a calculator is given its site, the span and the elements in any format" {
  with_files(three_sites, one_satellite, () => {
    write_file("elements", "not CSV")
    for site in ["a", "b", "c"] { script(site, []) }
    expect run_command(scripted).exit_code == 0
    expect Exec.calls.size == 3 and Exec.stdin_of(1) == "not CSV"
    expect Exec.calls[1].join(" ")
      == "calc --site=b --latitude=-33.9 --longitude=-70.5 --min-elevation=5 --start=0 --end=60"
  })
}

test "calculators that print at the same time keep their own windows" {
  with_files(three_sites, one_satellite, () => {
    script("a", [:stdout("0 1"), :sleep(3s), :stdout("0\n")])
    script("b", [:sleep(1s), :stdout("10 "), :sleep(1s), :stdout("30\n")])
    script("c", [:stdout("55 99\n"), :stderr("a note\n")])
    result = run_command("{scripted} --jobs {each(1, 2, 3)}")
    expect result.exit_code == 0 and result.stderr == ""
    expect summaries(result) == [
      "Site a: 1 gap, 50 s in all",
      "Site b: 2 gaps, 40 s in all",
      "Site c: 1 gap, 55 s in all",
      "Constellation: 1 gap, 25 s in all",
    ]
  })
}

test "--jobs calculators run at once, and waiting doesn't use up a time limit" {
  with_files(three_sites, one_satellite, () => {
    (jobs, rounds) = each((1, 3), (2, 2), (3, 1), (99, 1))
    for site in ["a", "b", "c"] { script(site, [:sleep(10s)]) }
    began = Clock.monotonic()
    expect run_command("{scripted} --timeout 11s --jobs {jobs}").exit_code == 0
    expect (Clock.monotonic() - began) / 10s == rounds
  })
}

test "sites whose calculators hang or crash are logged and marked unknown" {
  with_files(three_sites, one_satellite, () => {
    script("a", [:stdout("0 60\n"), :sleep(1h)])
    script("b", [:stdout("0 60\n"), :stderr("out of memory\n")], code: 3)
    script("c", [:stdout("0 20\n")])
    result = run_command("{scripted} --timeout 5s --jobs 1")
    expect result.exit_code == 1
    expect summaries(result) == [
      "Site a: unknown for the whole span",
      "Site b: unknown for the whole span",
      "Site c: 1 gap, 40 s in all",
      "Constellation: unknown for 40 s, and covered for the rest",
    ]
    expect result.stderr == """
      warn: site marked unknown site="a" calculator="killed at its time limit"
      warn: site marked unknown site="b" calculator="crashed with exit code 3" stderr="out of memory"

      """
  })
}

test "a calculator that prints nonsense is stopped at once" {
  with_files(three_sites, one_satellite, () => {
    script("a", [:stdout("hello\n"), :sleep(1h)])
    for site in ["b", "c"] { script(site, []) }
    began = Clock.monotonic()
    result = run_command(scripted)
    expect Clock.monotonic() - began < 1s
    expect result.exit_code == 1 and result.stderr.contains("line 1 of its output isn't a window")
  })
}

test "a calculator that prints too many windows is stopped at once, and costs only its site" {
  with_files(three_sites, one_satellite, () => {
    script("a", [:stdout("0 1\n2 3\n4 5\n6 7\n8 9\n"), :sleep(1h)])
    for site in ["b", "c"] { script(site, [:stdout("0 1\n2 3\n")]) }
    began = Clock.monotonic()
    result = run_command("{scripted} --max-windows 2")
    expect Clock.monotonic() - began < 1s
    expect result.exit_code == 1 and result.stderr.contains("printed over 2 separate windows")
    expect summaries(result) == [
      "Site a: unknown for the whole span",
      "Site b: 2 gaps, 58 s in all",
      "Site c: 2 gaps, 58 s in all",
      "Constellation: unknown for 58 s, and covered for the rest",
    ]
  })
}

test "a calculator that can't be started leaves no gaps" {
  with_files(three_sites, one_satellite, () => {
    Exec.only_scripts = true
    if each(true, false) { Exec.register("calc", Script { runnable: false }) }
    result = run_command(scripted)
    expect result.exit_code == 1 and result.stderr.lines().size == 3
    expect not result.stdout.contains("gap")
  })
}

test "a start that's refused while nothing else runs costs only its site" {
  with_files(three_sites, one_satellite, () => {
    for site in ["a", "b", "c"] { script(site, [:stdout("0 20\n")]) }
    Exec.spawn.answer_next(:failed(each(:too_many, :busy, :full)))
    result = run_command("{scripted} --jobs 3")
    expect result.exit_code == 1 and result.stderr.contains("couldn't be run")
    expect summaries(result) == [
      "Site a: unknown for the whole span",
      "Site b: 1 gap, 40 s in all",
      "Site c: 1 gap, 40 s in all",
      "Constellation: unknown for 40 s, and covered for the rest",
    ]
  })
}
