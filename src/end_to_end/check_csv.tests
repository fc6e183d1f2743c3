// What `check --csv` prints.
import server/scenarios { run_command }
import /src/main { script, with_files }
import /src/samples {
  arctic, arctic_with_limits, first_minute, forty_minutes, four_satellites, one_satellite,
  thirty_minutes, three_sites,
}

with scenarios

test "the table quotes names, and leaves empty what nobody knows" {
  quoted = arctic_with_limits("", "1085").replace("Fairbanks", `"Fairbanks, ""North"""`)
  with_files("{quoted}Singapore,1.35,103.82,60,\n", four_satellites, () => {
    result =
      run_command("check sites elements {thirty_minutes} --max-gap 10m --max-windows 1 --csv")
    expect result.exit_code == 4 and result.stderr.contains("Svalbard")
    expect result.stdout == """
      kind,name,verdict,limit_s,covered_s,gap_s,unknown_s,gaps,over,longest_gap_s
      site,Svalbard,undecided,600,0,0,1800,,,
      site,"Fairbanks, ""North""\",meets,1085,338,1462,0,2,0,1085
      site,Singapore,fails,600,0,1800,0,1,1,1800
      constellation,,undecided,600,338,0,1462,,,

      """
  })
}

test "the table has 0 for no gaps, even while another site is unknown" {
  with_files(three_sites, one_satellite, () => {
    script("a", [:stdout("0 60\n")])
    script("b", [], code: 9)
    script("c", [:stdout("5 10\n16 50\n")])
    result = run_command("check sites elements {first_minute} --calculator calc --max-gap 5s --csv")
    expect result.exit_code == 4
      and result.stdout.lines()[1..] == [
        "site,a,meets,5,60,0,0,0,0,0",
        "site,b,undecided,5,0,0,60,,,",
        "site,c,fails,5,39,21,0,3,2,10",
        "constellation,,meets,5,60,0,0,0,0,0",
      ]
  })
}

test "the table has the verdict on the share, and counts only gaps as over" {
  with_files(arctic, four_satellites, () => {
    result =
      run_command("check sites elements {forty_minutes} --max-gap 1200s --min-covered 40.5 --csv")
    expect result.exit_code == 4 and result.stderr == ""
    expect result.stdout == """
      kind,name,verdict,limit_s,covered_s,gap_s,unknown_s,gaps,over,longest_gap_s
      site,Svalbard,fails,1200,731,1669,0,2,0,919
      site,Fairbanks,fails,1200,568,1832,0,2,0,1085
      constellation,,meets,1200,972,1428,0,2,0,739

      """
  })
}
