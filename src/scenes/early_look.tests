// A report with --so-far.
import server/scenarios { remove_file, run_command, write_file }
import ../main { with_tool }
import ../model
import ../plain
import ../sampler
import ../years { Span }
import ./expected { expected_lines, expected_rows }
import ./samples { example, heading, lumpy, run_layer, second_batch, start, ties, write_old_run }
import ./steps { Steps, grow_run }
import ./tool { batch_path, last_table, refusal, rows, snapshot, succeed, too_few_kept }

// Sooner or later the dam has a claim that's too large to count, which stops the run.
const gorge = `{"name": "Gorge", "currency": "CHF", "lines": [`
  + `{"name": "Fire", "claims_per_year": 3,`
  + ` "severity": {"type": "lognormal", "median": 20000, "sigma": 1}, "deductible": 5000},`
  + `{"name": "Hail", "claims_per_year": 0.7,`
  + ` "severity": {"type": "pareto", "minimum": 50000, "alpha": 1.5}, "limit": 900000},`
  + `{"name": "Dam", "claims_per_year": 0.001,`
  + ` "severity": {"type": "pareto", "minimum": 1e15, "alpha": 0.001}}]}`

fn run_gorge(seed: Int) {
  write_file("m.json", gorge)
  outcome =
    run_command("run r --model m.json --years 5000 --seed {seed} --batch-years 250 --keep 30")
  expect outcome.exit_code == 1 and outcome.stdout.is_empty() and outcome.stderr.contains("limit")
}

test "an early look at a run that has stopped, and again once it's finished" with scenarios {
  with_tool(() => {
    run_gorge(seed: 4)
    expect succeed("report r --so-far --top 3").stdout == """
      Gorge, version 41c1f3f99e26, seed 4
      1,250 of 5,000 years so far, with a mean loss of CHF 170,650

      Tail  Years  Threshold    Average         Sum
        1%     13    947,535  1,007,819  13,101,651
      0.5%      7  1,010,729  1,045,788   7,320,517
      0.1%      2  1,058,111  1,087,312   2,174,623

      Rank   Year       Loss
         1    264  1,116,512
         2    767  1,058,111
         3  1,199  1,045,426

      """
    expect succeed("report r --so-far --tail 2.1% --tail 4 --top 2 --by-line").stdout == """
      Gorge, version 41c1f3f99e26, seed 4
      1,250 of 5,000 years so far, with a mean loss of CHF 170,650

      Tail  Years  Threshold    Average         Sum
      2.1%     27    728,903    917,717  24,778,360
         4      4  1,044,340  1,066,097   4,264,389

      Rank  Year       Loss
         1   264  1,116,512
         2   767  1,058,111

      Tail       Line         Sum    Average     Mean  Capital
      2.1%       Fire   4,338,979    160,703   82,682   78,021
      2.1%       Hail  20,439,381    757,014   87,968  669,046
      2.1%        Dam           0          0        0        0
      2.1%  All lines  24,778,360    917,717  170,650  747,067
         4       Fire     402,627    100,657   82,682   17,975
         4       Hail   3,861,762    965,440   87,968  877,472
         4        Dam           0          0        0        0
         4  All lines   4,264,389  1,066,097  170,650  895,447

      """
    expect run_command("report r --so-far --tail 1251")
      == refusal("a tail of 1251 years is longer than the run so far, which has 1250")

    expect succeed("run r --years 1250").stdout == """
      Gorge, version 41c1f3f99e26, seed 4
      1,250 of 1,250 years committed in 5 batches, with 150 kept

      """
    expect succeed("report r --so-far --tail 20 --top 1").stdout == """
      Gorge, version 41c1f3f99e26, seed 4
      1,250 of 1,250 years so far, with a mean loss of CHF 170,650

      Tail  Years  Threshold  Average         Sum
        20     20    847,870  965,538  19,310,763

      Rank  Year       Loss
         1   264  1,116,512

      """
    expect run_command("plan r --so-far").exit_code == 2
  })
}

test "an early look needs year 1" with scenarios {
  with_tool(() => {
    run_gorge(seed: 2)
    expect run_command("report r --so-far") == refusal("year 1 isn't committed")

    _ = succeed(start.replace(" r ", " later "))
    remove_file(batch_path("later", 1))
    expect run_command("report later --so-far") == refusal("year 1 isn't committed")
  })
}

test "an early look stops at a gap, and a longer --top lists all the years before it"
    with scenarios {
  with_tool(() => {
    _ = succeed(start.replace("--keep 2", "--keep 40"))
    remove_file(second_batch)
    look = succeed("report r --so-far --tail 40 --top 500").stdout
    expect look.starts_with("{heading}40 of 100 years so far, ")
    expect rows(look) == expected_rows(example, 1, 40, 40)
  })
}

test "an early look gives no figures that a discarded year would change" with scenarios {
  with_tool(() => {
    _ = succeed(start)
    expect run_command("report r --so-far --top 1 --tail 6") == too_few_kept(4, 4)
    expect run_command("report r --so-far --top 6 --tail 1") == too_few_kept(4, 4)
    expect run_command("report r --so-far --top 500") == too_few_kept(4, 4)

    // It goes by what a plain report's replays have kept too.
    expect succeed("report r --top 6").stderr == "replayed 1 of 3 batches\n"
    expect rows(succeed("report r --so-far --top 6 --tail 6").stdout)
      == expected_rows(example, 1, 100, 6)
  })
}

test "an early look answers a tail that ends among equal losses" with scenarios {
  with_tool(() => {
    run_layer()
    expect succeed("report r --so-far --top 3").stdout == """
      Layer, version ba89d7c27696, seed 77
      1,000,000 of 1,000,000 years so far, with a mean loss of CHF 813,394

      Tail   Years   Threshold     Average              Sum
        1%  10,000  20,000,000  21,547,940  215,479,400,040
      0.5%   5,000  20,000,000  23,095,880  115,479,400,040
      0.1%   1,000  27,357,039  34,621,314   34,621,313,658

      Rank     Year        Loss
         1  342,197  64,373,927
         2  813,894  60,000,000
         3  854,618  60,000,000

      """
    expect succeed("report r --so-far --tail 12000 --top 1").stdout == """
      Layer, version ba89d7c27696, seed 77
      1,000,000 of 1,000,000 years so far, with a mean loss of CHF 813,394

       Tail   Years   Threshold     Average              Sum
      12000  12,000  20,000,000  21,289,950  255,479,400,040

      Rank     Year        Loss
         1  342,197  64,373,927

      """
  })
}

test "a refused look names the longest tail and list that it would answer" with scenarios {
  with_tool(() => {
    run_layer()
    expect run_command("report r --so-far --tail 12001") == too_few_kept(12000, 2278)
    expect run_command("report r --so-far --top 2279") == too_few_kept(12000, 2278)
    expect run_command("report r --so-far --by-line") == too_few_kept(2278, 2278)
    _ = succeed("report r --so-far --tail 12000 --top 2278")
    _ = succeed("report r --so-far --tail 2278 --top 2278 --by-line")
  })
}

test "a look names --keep if the worst year wasn't kept, even if one that ties with it was"
    with scenarios {
  with_tool(() => {
    write_file("m.json", lumpy.replace(`"claims_per_year": 1,`, `"claims_per_year": 0,`))
    _ = succeed("run r --model m.json --years 5 --keep 0")
    _ = succeed("run r --years 10 --keep {each(0, 5)}")
    expect run_command("report r --so-far --tail 1 --top 1") == too_few_kept(0, 0)
  })
}

test "an early look by line needs the line totals of just the years so far" with scenarios {
  with_tool(() => {
    write_old_run()
    remove_file(second_batch)
    expect rows(succeed("report r --so-far --top 2 --tail 2").stdout)
      == expected_rows(example, 1, 40, 2)
    expect run_command("report r --so-far --top 2 --tail 2 --by-line") == refusal(
      "\"0000000000001.batch\" has no line totals, and --so-far replays no batch, so leave out --by-line"
    )

    // Now only the batch after the gap is an old one.
    remove_file(batch_path("r", 1))
    _ = succeed("run r")
    remove_file(second_batch)
    expect last_table(succeed("report r --so-far --top 2 --tail 2 --by-line").stdout)
      == expected_lines(example, 1, 40, [2])
  })
}

test "an early look equals drawing and sorting the years so far, just when they kept enough" (
  steps: Steps,
  is_tied: Bool,
  seed: Int,
  lost: u8,
) with scenarios {
  source = if is_tied { ties.bytes } else { example }
  with_tool(() => {
    var years = 0, batches = List<(Span, Int)>()
    grow_run(source, seed, first_years: 0, steps, (step, grown) => {
      for first in years..grown by step.batch_years {
        batches.push((Span { start: first, end: min(first + step.batch_years, grown) }, step.keep))
      }

      years = grown
    })

    if steps.is_empty() { return }

    // One batch after the first goes missing, or none does.
    var so_far = years
    if batches.get(1 + Int(lost) % batches.size) is some((span, _)) {
      remove_file(batch_path("r", span.start + 1))
      so_far = span.start
    }

    losses = sampler.draw_span(model.parse(source), seed, Span { start: 0, end: so_far }).losses
    ranked = plain.ranked(losses)
    kept = batches.flat_map(((span, keep)) => {
      copy ranked.filter(year => span.start <= year.index < span.end).first_items(keep)
    })

    // A list, or a tail by line, ends before the worst year that was discarded. Any other tail may
    // go on through the kept years that tie with that one.
    depth = ranked.find_where(year => not kept.has(year)) else panic("no batch keeps every year")
    width = kept.count(year => year.loss >= ranked[depth].loss)
    before = snapshot()
    for beyond in ["--tail {width + 1} --top 1", "--tail 1 --top {depth + 1}"] {
      expect run_command("report r --so-far {beyond}") == too_few_kept(width, depth)
    }

    for beyond in ["--tail {depth + 1} --top 1", "--tail 1 --top {depth + 1}"] {
      expect run_command("report r --so-far {beyond} --by-line") == too_few_kept(depth, depth)
    }

    if depth > 0 {
      question = "report r --so-far --tail {depth} --top {depth}"
      look = succeed(question).stdout
      mean = plain.averages([plain.total(losses)], so_far)[0]
      expect look.lines()[1].starts_with("{so_far} of {years} years so far, with a mean loss of ")
      expect look.lines()[1].replace(",", "").ends_with(" {mean}")
      expect rows(look) == expected_rows(source, seed, so_far, depth)

      by_line = succeed("{question} --by-line").stdout
      expect by_line.starts_with(look + "\n")
      expect last_table(by_line) == expected_lines(source, seed, so_far, [depth])

      expect rows(succeed("report r --so-far --tail {width} --top {depth}").stdout)
        == expected_rows(source, seed, so_far, width)[..4 + depth]
    }

    expect not before.is_empty() and snapshot() == before
  })
}
