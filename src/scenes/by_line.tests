// What each line adds to a report.
import server/scenarios { CommandResult, run_command }
import ../main { with_tool }
import ./expected { expected_lines }
import ./samples { example, heading, old_report, run_ties, run_valley, start, ties, write_old_run }
import ./steps { Steps, grow_run }
import ./tool { batch_path, contents, last_table, succeed }

test "a report by line" with scenarios {
  with_tool(() => {
    run_valley()
    expect succeed("report r --tail 2.5% --tail 3 --top 3 --by-line").stdout == """
      Valley, version 449d62db0831, seed 7
      1,000 years, with a mean loss of CHF 200,409

      Tail  Years  Threshold    Average         Sum
      2.5%     25    693,733    903,120  22,578,009
         3      3  1,102,465  1,184,464   3,553,391

      Rank  Year       Loss
         1   943  1,323,666
         2   609  1,127,260
         3   870  1,102,465

      Tail       Line         Sum    Average     Mean  Capital
      2.5%       Fire   6,443,156    257,726   94,680  163,046
      2.5%       Hail   8,134,853    325,394   97,729  227,665
      2.5%      Quake   8,000,000    320,000    8,000  312,000
      2.5%  All lines  22,578,009    903,120  200,409  702,711
         3       Fire     249,375     83,125   94,680  -11,555
         3       Hail     304,016    101,339   97,729    3,610
         3      Quake   3,000,000  1,000,000    8,000  992,000
         3  All lines   3,553,391  1,184,464  200,409  984,055

      """
  })
}

test "a report by line, whose tail ends among equal losses" with scenarios {
  with_tool(() => {
    run_ties()
    expect succeed("report r --tail 25% --tail 100% --top 4 --by-line").stdout == """
      Ties, version c75fcbed40c4, seed 646
      12 years, with a mean loss of EUR 1,919

      Tail  Years  Threshold  Average     Sum
       25%      3      3,003    3,670  11,011
      100%     12          0    1,919  23,023

      Rank  Year   Loss
         1     5  4,004
         2    12  4,004
         3     7  3,003
         4     8  3,003

      Tail       Line     Sum  Average   Mean  Capital
       25%       Bond   3,003    1,001    668      333
       25%       Bond   7,007    2,336    834    1,502
       25%      Glass       0        0      0        0
       25%      Theft   1,001      333    417      -84
       25%  All lines  11,011    3,670  1,919    1,751
      100%       Bond   8,008      668    668        0
      100%       Bond  10,010      834    834        0
      100%      Glass       0        0      0        0
      100%      Theft   5,005      417    417        0
      100%  All lines  23,023    1,919  1,919        0

      """
  })
}

type History = new_example | new_ties | old_example

test "each report by line equals drawing every year by line, as the run grows" (
  steps: Steps,
  history: History,
  any_seed: Int,
  other_tail: u8,
) with scenarios {
  source = if history == :new_ties { ties.bytes } else { example }
  (seed, first_years) = if history == :old_example { (1, 82) } else { (any_seed, 0) }
  with_tool(() => {
    if history == :old_example { write_old_run() }
    grow_run(source, seed, first_years, steps, (step, years) => {
      sizes = [1 + Int(step.wanted) % years, 1 + Int(other_tail) % years]
      question = "report r --tail {sizes[0]} --tail {sizes[1]} --tail {sizes[0]}"
      by_line = succeed("{question} --by-line").stdout
      expect last_table(by_line)
        == expected_lines(source, seed, years, [sizes[0], sizes[1], sizes[0]])
      expect by_line.starts_with(succeed(question).stdout + "\n")
    })
  })
}

test "--by-line makes the plain report's replays, and no others in a new run" with scenarios {
  top = each(1, 6, 7, 50)
  with_tool(() => {
    _ = succeed(start)
    _ = succeed(start.replace(" r ", " twin "))
    expect succeed("plan r --top {top} --by-line") == succeed("plan twin --top {top}")
    expect succeed("report r --top {top} --by-line").stderr
      == succeed("report twin --top {top}").stderr
    for year in [1, 41, 81] {
      expect contents(batch_path("r", year)) == contents(batch_path("twin", year))
    }
  })
}

test "--by-line replays the batches without line totals once, and they keep their years"
    with scenarios {
  with_tool(() => {
    write_old_run()
    status = succeed("run r --years 100").stdout
    _ = succeed("run new --model model.json --years 100")

    expect succeed("plan r --top 1").stdout == heading + "0 of 4 batches may need a replay\n"
    expect succeed("plan r --top 1 --by-line").stdout == heading + """
      3 of 4 batches may need a replay

      First year  Years  Kept     Ceiling
               1     40     2  54,302,705
              41     40     2  57,451,619
              81      2     2           -

      """

    stdout = succeed("report new --top 1 --by-line").stdout
    for replayed in [3, 0] {
      expect run_command("report r --top 1 --by-line")
        == CommandResult { stdout, stderr: "replayed {replayed} of 4 batches\n" }
    }

    expect succeed("status r").stdout == status
    expect succeed("plan r --top 1 --by-line").stdout == succeed("plan r --top 1").stdout
  })
}

test "a batch that lacks both years and line totals is replayed just once" with scenarios {
  with_tool(() => {
    write_old_run()
    expect succeed(old_report.replace("report", "plan")).stdout.contains("3 of 3 batches")
    expect succeed(old_report).stderr == "replayed 3 of 3 batches\n"
    expect succeed("status r").stdout.ends_with("with 38 kept\n")  // 34 by that replay, and 2 + 2.
  })
}
