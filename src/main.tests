// These tests run the real main on a simulated machine.
import server/scenarios { CommandResult, remove_file, run_command, start_command, write_file }
import ./plain
import ./sampler
import ./years { Span }
import ./scenes/expected { expected_lines, expected_rows }
import ./scenes/samples {
  example, heading, lumpy, old_report, run_layer, run_ties, run_valley, second_batch, start, ties,
  write_old_run,
}
import ./scenes/steps { Steps, grow_run }
import ./scenes/tool {
  batch_path, contents, last_table, refusal, rows, snapshot, succeed, too_few_kept,
}

pub fn with_tool(scene: fn()) {
  edited = example.replace("1.9", "1.8")
  scenarios.run(
    main,
    autostart: false,
    files: [("model.json", example), ("edited.json", edited)],
    scene,
  )
}

test "mistakes on the command line" with scenarios {
  with_tool(() => {
    expect run_command("run r --years 5") == refusal("a new run needs --model and --years")
    expect run_command("status r") == refusal("\"r\": no such file or folder")
    expect run_command("status .") == refusal("there's no run in this folder")
    expect run_command("run r --model model.json --years 0").exit_code == 2

    write_file("bad.json", example.replace("0.25", "-1"))
    expect run_command("run r --model bad.json --years 5")
      == refusal("\"bad.json\": \"lines[2].claims_per_year\": must be 0 to 1000000000")
  })
}

test "a reader that goes away ends the tool with 141" with scenarios {
  with_tool(() => {
    process = start_command(start)
    process.close_output()
    expect process.wait_for_exit(1m) == 141
  })
}

test "each report equals a sort of every year, as the run grows" (
  steps: Steps,
  seed: Int,
  is_lumpy: Bool,
) with scenarios {
  source = if is_lumpy { lumpy.bytes } else { example }
  with_tool(() => {
    grow_run(source, seed, first_years: 0, steps, (step, years) => {
      size = 1 + Int(step.wanted) % years
      expect rows(succeed("report r --tail {size} --top {size}").stdout)
        == expected_rows(source, seed, years, size)
    })
  })
}

test "a report's whole text" with scenarios {
  with_tool(() => {
    _ = succeed(start)
    expect succeed("report r --top 2 --tail 2.5% --tail 1").stdout == heading + """
      100 years, with a mean loss of CHF 22,673,239

      Tail  Years    Threshold      Average          Sum
      2.5%      3   79,794,735  129,860,159  389,580,477
         1      1  217,201,465  217,201,465  217,201,465

      Rank  Year         Loss
         1    76  217,201,465
         2    10   92,584,277

      """
  })
}

test "with no options, a report has the usual tails and the ten worst years" with scenarios {
  with_tool(() => {
    _ = succeed("run r --model model.json --years 1000")
    expect succeed("report r").stdout
      == succeed("report r --tail 1% --tail 0.5% --tail 0.1% --top 10").stdout
  })
}

test "a report names the run's own model, seed and currency" with scenarios {
  with_tool(() => {
    write_file("lumpy.json", lumpy)
    _ = succeed("run r --model lumpy.json --years 50 --seed=-3")
    version = sampler.model_version(model.parse(lumpy)).first_bytes(12)
    total = sampler.draw_span(model.parse(lumpy), -3, Span { start: 0, end: 50 }).losses.sum()
    expect succeed("report r").stdout.lines()[..2] == [
      "Lumpy, version {version}, seed -3",
      "50 years, with a mean loss of EUR {(total / 50).with_commas()}",
    ]
  })
}

test "a replay is committed, and other batches aren't touched" with scenarios {
  with_tool(() => {
    _ = succeed(start)
    expect succeed("report r --top 6").stderr == "replayed 1 of 3 batches\n"
    expect succeed("status r").stdout.ends_with("with 38 kept\n")  // 34 by the replay, and 2 + 2.
    expect succeed("report r --top 6").stderr == "replayed 0 of 3 batches\n"
  })
}

// About 360 years of each batch tie at the tail's threshold, and the tail needs 10,000 years.
test "a tail that ends among equal losses doesn't make the run keep its ordinary years"
    with scenarios {
  with_tool(() => {
    write_file("rare.json", lumpy.replace(`"claims_per_year": 1,`, `"claims_per_year": 0.2,`))
    _ = succeed("run r --model rare.json --years 200000 --batch-years 2000 --keep 2")
    _ = succeed("report r --tail 5%")
    kept = succeed("status r").stdout.replace(",", "").words().list().reversed()[1].to_int()
    expect kept is some(count) and 10_000 <= count < 25_000
  })
}

test "a report needs a finished run that's as long as its tail" with scenarios {
  with_tool(() => {
    _ = succeed(start)
    expect rows(succeed("report r --tail 100 --top 500").stdout)
      == expected_rows(example, 1, 100, 100)
    expect run_command("report r --tail 101")
      == refusal("a tail of 101 years is longer than the run, which has 100")
    expect run_command("report r --tail 101%").exit_code == 2

    remove_file(second_batch)
    expect run_command("report r")
      == refusal("only 60 of 100 years are committed, so finish with `run`")
  })
}

test "a plan names the batches in doubt, and replays nothing" with scenarios {
  with_tool(() => {
    status = succeed(start).stdout
    expect succeed("plan r --top 5").stdout == heading + """
      1 of 3 batches may need a replay

      First year  Years  Kept     Ceiling
              41     40     2  57,451,619

      """
    expect succeed("status r").stdout == status

    _ = succeed("report r --top 5")
    expect succeed("plan r --top 5").stdout == heading + "0 of 3 batches may need a replay\n"
  })
}

test "a report by line" with scenarios {
  with_tool(() => {
    run_valley()
    expect succeed("report r --tail 2.5% --tail 3 --top 3 --by-line").stdout == """
      Valley, version 449d62db0831, seed 7
      1,000 years, with a mean loss of CHF 200,409

      Tail  Years  Threshold    Average         Sum
      2.5%     25    693,733    903,120  22,578,009
         3      3  1,102,465  1,184,464   3,553,391

      Rank  Year       Loss
         1   943  1,323,666
         2   609  1,127,260
         3   870  1,102,465

      Tail       Line         Sum    Average     Mean  Capital
      2.5%       Fire   6,443,156    257,726   94,680  163,046
      2.5%       Hail   8,134,853    325,394   97,729  227,665
      2.5%      Quake   8,000,000    320,000    8,000  312,000
      2.5%  All lines  22,578,009    903,120  200,409  702,711
         3       Fire     249,375     83,125   94,680  -11,555
         3       Hail     304,016    101,339   97,729    3,610
         3      Quake   3,000,000  1,000,000    8,000  992,000
         3  All lines   3,553,391  1,184,464  200,409  984,055

      """
  })
}

test "a report by line, whose tail ends among equal losses" with scenarios {
  with_tool(() => {
    run_ties()
    expect succeed("report r --tail 25% --tail 100% --top 4 --by-line").stdout == """
      Ties, version c75fcbed40c4, seed 646
      12 years, with a mean loss of EUR 1,919

      Tail  Years  Threshold  Average     Sum
       25%      3      3,003    3,670  11,011
      100%     12          0    1,919  23,023

      Rank  Year   Loss
         1     5  4,004
         2    12  4,004
         3     7  3,003
         4     8  3,003

      Tail       Line     Sum  Average   Mean  Capital
       25%       Bond   3,003    1,001    668      333
       25%       Bond   7,007    2,336    834    1,502
       25%      Glass       0        0      0        0
       25%      Theft   1,001      333    417      -84
       25%  All lines  11,011    3,670  1,919    1,751
      100%       Bond   8,008      668    668        0
      100%       Bond  10,010      834    834        0
      100%      Glass       0        0      0        0
      100%      Theft   5,005      417    417        0
      100%  All lines  23,023    1,919  1,919        0

      """
  })
}

test "--by-line replays the batches without line totals once, and they keep their years"
    with scenarios {
  with_tool(() => {
    write_old_run()
    status = succeed("run r --years 100").stdout
    _ = succeed("run new --model model.json --years 100")

    expect succeed("plan r --top 1").stdout == heading + "0 of 4 batches may need a replay\n"
    expect succeed("plan r --top 1 --by-line").stdout == heading + """
      3 of 4 batches may need a replay

      First year  Years  Kept     Ceiling
               1     40     2  54,302,705
              41     40     2  57,451,619
              81      2     2           -

      """

    stdout = succeed("report new --top 1 --by-line").stdout
    for replayed in [3, 0] {
      expect run_command("report r --top 1 --by-line")
        == CommandResult { stdout, stderr: "replayed {replayed} of 4 batches\n" }
    }

    expect succeed("status r").stdout == status
    expect succeed("plan r --top 1 --by-line").stdout == succeed("plan r --top 1").stdout
  })
}

type History = new_example | new_ties | old_example

test "each report by line equals drawing every year by line, as the run grows" (
  steps: Steps,
  history: History,
  any_seed: Int,
  other_tail: u8,
) with scenarios {
  source = if history == :new_ties { ties.bytes } else { example }
  (seed, first_years) = if history == :old_example { (1, 82) } else { (any_seed, 0) }
  with_tool(() => {
    if history == :old_example { write_old_run() }
    grow_run(source, seed, first_years, steps, (step, years) => {
      sizes = [1 + Int(step.wanted) % years, 1 + Int(other_tail) % years]
      question = "report r --tail {sizes[0]} --tail {sizes[1]} --tail {sizes[0]}"
      by_line = succeed("{question} --by-line").stdout
      expect last_table(by_line)
        == expected_lines(source, seed, years, [sizes[0], sizes[1], sizes[0]])
      expect by_line.starts_with(succeed(question).stdout + "\n")
    })
  })
}

test "--by-line makes the plain report's replays, and no others in a new run" with scenarios {
  top = each(1, 6, 7, 50)
  with_tool(() => {
    _ = succeed(start)
    _ = succeed(start.replace(" r ", " twin "))
    expect succeed("plan r --top {top} --by-line") == succeed("plan twin --top {top}")
    expect succeed("report r --top {top} --by-line").stderr
      == succeed("report twin --top {top}").stderr
    for year in [1, 41, 81] {
      expect contents(batch_path("r", year)) == contents(batch_path("twin", year))
    }
  })
}

test "a batch that lacks both years and line totals is replayed just once" with scenarios {
  with_tool(() => {
    write_old_run()
    expect succeed(old_report.replace("report", "plan")).stdout.contains("3 of 3 batches")
    expect succeed(old_report).stderr == "replayed 3 of 3 batches\n"
    expect succeed("status r").stdout.ends_with("with 38 kept\n")  // 34 by that replay, and 2 + 2.
  })
}

// Sooner or later the dam has a claim that's too large to count, which stops the run.
const gorge = `{"name": "Gorge", "currency": "CHF", "lines": [`
  + `{"name": "Fire", "claims_per_year": 3,`
  + ` "severity": {"type": "lognormal", "median": 20000, "sigma": 1}, "deductible": 5000},`
  + `{"name": "Hail", "claims_per_year": 0.7,`
  + ` "severity": {"type": "pareto", "minimum": 50000, "alpha": 1.5}, "limit": 900000},`
  + `{"name": "Dam", "claims_per_year": 0.001,`
  + ` "severity": {"type": "pareto", "minimum": 1e15, "alpha": 0.001}}]}`

fn run_gorge(seed: Int) {
  write_file("m.json", gorge)
  outcome =
    run_command("run r --model m.json --years 5000 --seed {seed} --batch-years 250 --keep 30")
  expect outcome.exit_code == 1 and outcome.stdout.is_empty() and outcome.stderr.contains("limit")
}

test "an early look at a run that has stopped, and again once it's finished" with scenarios {
  with_tool(() => {
    run_gorge(seed: 4)
    expect succeed("report r --so-far --top 3").stdout == """
      Gorge, version 41c1f3f99e26, seed 4
      1,250 of 5,000 years so far, with a mean loss of CHF 170,650

      Tail  Years  Threshold    Average         Sum
        1%     13    947,535  1,007,819  13,101,651
      0.5%      7  1,010,729  1,045,788   7,320,517
      0.1%      2  1,058,111  1,087,312   2,174,623

      Rank   Year       Loss
         1    264  1,116,512
         2    767  1,058,111
         3  1,199  1,045,426

      """
    expect succeed("report r --so-far --tail 2.1% --tail 4 --top 2 --by-line").stdout == """
      Gorge, version 41c1f3f99e26, seed 4
      1,250 of 5,000 years so far, with a mean loss of CHF 170,650

      Tail  Years  Threshold    Average         Sum
      2.1%     27    728,903    917,717  24,778,360
         4      4  1,044,340  1,066,097   4,264,389

      Rank  Year       Loss
         1   264  1,116,512
         2   767  1,058,111

      Tail       Line         Sum    Average     Mean  Capital
      2.1%       Fire   4,338,979    160,703   82,682   78,021
      2.1%       Hail  20,439,381    757,014   87,968  669,046
      2.1%        Dam           0          0        0        0
      2.1%  All lines  24,778,360    917,717  170,650  747,067
         4       Fire     402,627    100,657   82,682   17,975
         4       Hail   3,861,762    965,440   87,968  877,472
         4        Dam           0          0        0        0
         4  All lines   4,264,389  1,066,097  170,650  895,447

      """
    expect run_command("report r --so-far --tail 1251")
      == refusal("a tail of 1251 years is longer than the run so far, which has 1250")

    expect succeed("run r --years 1250").stdout == """
      Gorge, version 41c1f3f99e26, seed 4
      1,250 of 1,250 years committed in 5 batches, with 150 kept

      """
    expect succeed("report r --so-far --tail 20 --top 1").stdout == """
      Gorge, version 41c1f3f99e26, seed 4
      1,250 of 1,250 years so far, with a mean loss of CHF 170,650

      Tail  Years  Threshold  Average         Sum
        20     20    847,870  965,538  19,310,763

      Rank  Year       Loss
         1   264  1,116,512

      """
    expect run_command("plan r --so-far").exit_code == 2
  })
}

test "an early look needs year 1" with scenarios {
  with_tool(() => {
    run_gorge(seed: 2)
    expect run_command("report r --so-far") == refusal("year 1 isn't committed")

    _ = succeed(start.replace(" r ", " later "))
    remove_file(batch_path("later", 1))
    expect run_command("report later --so-far") == refusal("year 1 isn't committed")
  })
}

test "an early look stops at a gap, and a longer --top lists all the years before it"
    with scenarios {
  with_tool(() => {
    _ = succeed(start.replace("--keep 2", "--keep 40"))
    remove_file(second_batch)
    look = succeed("report r --so-far --tail 40 --top 500").stdout
    expect look.starts_with("{heading}40 of 100 years so far, ")
    expect rows(look) == expected_rows(example, 1, 40, 40)
  })
}

test "an early look gives no figures that a discarded year would change" with scenarios {
  with_tool(() => {
    _ = succeed(start)
    expect run_command("report r --so-far --top 1 --tail 6") == too_few_kept(4, 4)
    expect run_command("report r --so-far --top 6 --tail 1") == too_few_kept(4, 4)
    expect run_command("report r --so-far --top 500") == too_few_kept(4, 4)

    // It goes by what a plain report's replays have kept too.
    expect succeed("report r --top 6").stderr == "replayed 1 of 3 batches\n"
    expect rows(succeed("report r --so-far --top 6 --tail 6").stdout)
      == expected_rows(example, 1, 100, 6)
  })
}

test "an early look answers a tail that ends among equal losses" with scenarios {
  with_tool(() => {
    run_layer()
    expect succeed("report r --so-far --top 3").stdout == """
      Layer, version ba89d7c27696, seed 77
      1,000,000 of 1,000,000 years so far, with a mean loss of CHF 813,394

      Tail   Years   Threshold     Average              Sum
        1%  10,000  20,000,000  21,547,940  215,479,400,040
      0.5%   5,000  20,000,000  23,095,880  115,479,400,040
      0.1%   1,000  27,357,039  34,621,314   34,621,313,658

      Rank     Year        Loss
         1  342,197  64,373,927
         2  813,894  60,000,000
         3  854,618  60,000,000

      """
    expect succeed("report r --so-far --tail 12000 --top 1").stdout == """
      Layer, version ba89d7c27696, seed 77
      1,000,000 of 1,000,000 years so far, with a mean loss of CHF 813,394

       Tail   Years   Threshold     Average              Sum
      12000  12,000  20,000,000  21,289,950  255,479,400,040

      Rank     Year        Loss
         1  342,197  64,373,927

      """
  })
}

test "a refused look names the longest tail and list that it would answer" with scenarios {
  with_tool(() => {
    run_layer()
    expect run_command("report r --so-far --tail 12001") == too_few_kept(12000, 2278)
    expect run_command("report r --so-far --top 2279") == too_few_kept(12000, 2278)
    expect run_command("report r --so-far --by-line") == too_few_kept(2278, 2278)
    _ = succeed("report r --so-far --tail 12000 --top 2278")
    _ = succeed("report r --so-far --tail 2278 --top 2278 --by-line")
  })
}

test "a look names --keep if the worst year wasn't kept, even if one that ties with it was"
    with scenarios {
  with_tool(() => {
    write_file("m.json", lumpy.replace(`"claims_per_year": 1,`, `"claims_per_year": 0,`))
    _ = succeed("run r --model m.json --years 5 --keep 0")
    _ = succeed("run r --years 10 --keep {each(0, 5)}")
    expect run_command("report r --so-far --tail 1 --top 1") == too_few_kept(0, 0)
  })
}

test "an early look by line needs the line totals of just the years so far" with scenarios {
  with_tool(() => {
    write_old_run()
    remove_file(second_batch)
    expect rows(succeed("report r --so-far --top 2 --tail 2").stdout)
      == expected_rows(example, 1, 40, 2)
    expect run_command("report r --so-far --top 2 --tail 2 --by-line") == refusal(
      "\"0000000000001.batch\" has no line totals, and --so-far replays no batch, so leave out --by-line"
    )

    // Now only the batch after the gap is an old one.
    remove_file(batch_path("r", 1))
    _ = succeed("run r")
    remove_file(second_batch)
    expect last_table(succeed("report r --so-far --top 2 --tail 2 --by-line").stdout)
      == expected_lines(example, 1, 40, [2])
  })
}

test "an early look equals drawing and sorting the years so far, just when they kept enough" (
  steps: Steps,
  is_tied: Bool,
  seed: Int,
  lost: u8,
) with scenarios {
  source = if is_tied { ties.bytes } else { example }
  with_tool(() => {
    var years = 0, batches = List<(Span, Int)>()
    grow_run(source, seed, first_years: 0, steps, (step, grown) => {
      for first in years..grown by step.batch_years {
        batches.push((Span { start: first, end: min(first + step.batch_years, grown) }, step.keep))
      }

      years = grown
    })

    if steps.is_empty() { return }

    // One batch after the first goes missing, or none does.
    var so_far = years
    if batches.get(1 + Int(lost) % batches.size) is some((span, _)) {
      remove_file(batch_path("r", span.start + 1))
      so_far = span.start
    }

    losses = sampler.draw_span(model.parse(source), seed, Span { start: 0, end: so_far }).losses
    ranked = plain.ranked(losses)
    kept = batches.flat_map(((span, keep)) => {
      copy ranked.filter(year => span.start <= year.index < span.end).first_items(keep)
    })

    // A list, or a tail by line, ends before the worst year that was discarded. Any other tail may
    // go on through the kept years that tie with that one.
    depth = ranked.find_where(year => not kept.has(year)) else panic("no batch keeps every year")
    width = kept.count(year => year.loss >= ranked[depth].loss)
    before = snapshot()
    for beyond in ["--tail {width + 1} --top 1", "--tail 1 --top {depth + 1}"] {
      expect run_command("report r --so-far {beyond}") == too_few_kept(width, depth)
    }

    for beyond in ["--tail {depth + 1} --top 1", "--tail 1 --top {depth + 1}"] {
      expect run_command("report r --so-far {beyond} --by-line") == too_few_kept(depth, depth)
    }

    if depth > 0 {
      question = "report r --so-far --tail {depth} --top {depth}"
      look = succeed(question).stdout
      mean = plain.averages([plain.total(losses)], so_far)[0]
      expect look.lines()[1].starts_with("{so_far} of {years} years so far, with a mean loss of ")
      expect look.lines()[1].replace(",", "").ends_with(" {mean}")
      expect rows(look) == expected_rows(source, seed, so_far, depth)

      by_line = succeed("{question} --by-line").stdout
      expect by_line.starts_with(look + "\n")
      expect last_table(by_line) == expected_lines(source, seed, so_far, [depth])

      expect rows(succeed("report r --so-far --tail {width} --top {depth}").stdout)
        == expected_rows(source, seed, so_far, width)[..4 + depth]
    }

    expect not before.is_empty() and snapshot() == before
  })
}

const ridge = `{"name": "Ridge", "currency": "CHF", "lines": [`
  + `{"name": "Fire", "claims_per_year": 2,`
  + ` "severity": {"type": "lognormal", "median": 30000, "sigma": 1.2}, "deductible": 5000},`
  + `{"name": "Storm", "claims_per_year": 0.3,`
  + ` "severity": {"type": "pareto", "minimum": 100000, "alpha": 1.4}, "limit": 5000000}]}`

test "a run is extended with batches that keep nothing, and then planned and reported"
    with scenarios {
  with_tool(() => {
    title = "Ridge, version 486ff27d8770, seed 4\n"
    write_file("m.json", ridge)
    expect succeed("run r --model m.json --years 600 --seed 4 --batch-years 250 --keep 8").stdout
      == title + "600 of 600 years committed in 3 batches, with 24 kept\n"
    expect succeed("run r --years 1000 --batch-years 400 --keep 0").stdout
      == title + "1,000 of 1,000 years committed in 4 batches, with 24 kept\n"
    expect run_command("report r --so-far --tail 1 --top 1") == too_few_kept(0, 0)

    expect succeed("plan r --tail 1.5% --tail 4 --top 3").stdout == title + """
      2 of 4 batches may need a replay

      First year  Years  Kept    Ceiling
             251    250     8  1,037,389
             601    400     0  5,005,032

      """

    // The first replay rules out the other batch.
    report = succeed("report r --tail 1.5% --tail 4 --top 3")
    expect report.stderr == "replayed 1 of 4 batches\n"
    expect report.stdout == title + """
      1,000 years, with a mean loss of CHF 196,736

      Tail  Years  Threshold    Average         Sum
      1.5%     15  1,205,730  2,008,484  30,127,265
         4      4  2,191,759  3,023,054  12,092,214

      Rank  Year       Loss
         1   983  5,005,032
         2   767  2,453,562
         3   820  2,441,861

      """

    write_file("edited.json", ridge.replace("5000000", "5000001"))
    expect run_command("run r --model edited.json --years 2000")
      == refusal("this run was made with another model version, so use a new folder")
    expect succeed("status r").stdout
      == title + "1,000 of 1,000 years committed in 4 batches, with 63 kept\n"

    mistake = run_command("plan r --so-far")
    expect mistake.exit_code == 2 and mistake.stdout.is_empty()
    expect mistake.stderr.contains("--so-far")
  })
}

test "a report's help has a plan's options, and one more" with scenarios {
  options = """
      --tail WIDTH  a tail to measure, such as 0.5% or 200 years (1%, 0.5% and 0.1% if there's none) (can be repeated)
      --top N       how many of the worst years to list (1 to 1000000000000) (10 by default)
      --by-line     show what each line of business adds to the mean and to each tail
    """
  with_tool(() => {
    expect succeed("plan --help").stdout == """
      usage: worst-years plan [options] FOLDER
      list the batches that a report may replay
      {options}
        -h, --help

      """
    expect succeed("report --help").stdout == """
      usage: worst-years report [options] FOLDER
      print the worst years, after any replays that they need
      {options}
        --so-far      take an early look at an unfinished or busy run, with no replays
        -h, --help

      """
  })
}
