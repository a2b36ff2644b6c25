// Opening one year.
import server/scenarios { remove_file, run_command, write_file }
import ../main { with_tool }
import ../model
import ../plain
import ./samples {
  example, heading, lumpy, old_files, run_ties, run_valley, second_batch, write_old_run,
}
import ./tool { contents, last_table, refusal, succeed }

test "a year's lines and claims" with scenarios {
  with_tool(() => {
    run_valley()
    expect succeed("year r 350").stdout == """
      Valley, version 449d62db0831, seed 7
      Year 350, with a loss of CHF 960,300

       Line  Claims     Loss
       Fire       4   91,403
       Hail       3  868,897
      Quake       0        0

      Rank  Line     Size     Paid
         1  Hail  915,086  400,000
         2  Hail  521,433  400,000
         3  Hail   68,897   68,897
         4  Fire   69,424   59,424
         5  Fire   25,515   15,515
         6  Fire   21,754   11,754
         7  Fire   14,710    4,710

      """
    expect succeed("year r 1000").stdout.contains("\nYear 1,000, with a loss of CHF ")
    expect run_command("year r 1001") == refusal("year 1001 isn't committed")
  })
}

test "a year with equal payments and a huge claim, and one with no claims" with scenarios {
  with_tool(() => {
    run_ties()
    expect succeed("year r 7 --top 3").stdout == """
      Ties, version c75fcbed40c4, seed 646
      Year 7, with a loss of EUR 3,003

       Line  Claims   Loss
       Bond       1  1,001
       Bond       1  1,001
      Glass       1      0
      Theft       1  1,001

      Rank   Line   Size   Paid
         1   Bond   huge  1,001
         2   Bond  1,001  1,001
         3  Theft  1,001  1,001

      """
    expect succeed("year r 9").stdout == """
      Ties, version c75fcbed40c4, seed 646
      Year 9, with a loss of EUR 0

       Line  Claims  Loss
       Bond       0     0
       Bond       0     0
      Glass       0     0
      Theft       0     0

      """
  })
}

test "a year lists ten claims unless it's told otherwise" with scenarios {
  with_tool(() => {
    write_file("m.json", lumpy.replace(`"claims_per_year": 1,`, `"claims_per_year": 50,`))
    _ = succeed("run r --model m.json --years 1")
    expect last_table(succeed("year r 1").stdout).size == 1 + 10
    all = plain.claims_of(model.parse(contents("m.json")), 1, 0)
    expect last_table(succeed("year r 1 --top 1000000000000").stdout).size == 1 + all.size
  })
}

test "just the committed years of an unfinished run can be opened, and nothing is written"
    with scenarios {
  with_tool(() => {
    write_old_run()
    remove_file(second_batch)
    for number in [1, 40, 81, 82] {
      loss = plain.claims_of(model.parse(example), 1, number - 1).sum(one => one.paid)
      expect succeed("year r {number}").stdout
        .starts_with("{heading}Year {number}, with a loss of CHF {loss.with_commas()}\n")
    }

    for number in [41, 80, 83, 1_000_000_000_001, Int.max_value()] {
      expect run_command("year r {number}") == refusal("year {number} isn't committed")
    }

    for mistake in ["0", "-1", "1.5", "", "1 --top 0"] {
      expect run_command("year r {mistake}").exit_code == 2
    }

    for (name, file) in old_files {
      if "r/{name}" != second_batch { expect contents("r/{name}") == file }
    }
  })
}
