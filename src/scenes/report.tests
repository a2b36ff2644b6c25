// A plain report, its replays, and the plan of those.
import server/scenarios { remove_file, run_command, write_file }
import ../main { with_tool }
import ../model
import ../sampler
import ../years { Span }
import ./expected { expected_rows }
import ./samples { example, heading, lumpy, second_batch, start }
import ./steps { Steps, grow_run }
import ./tool { refusal, rows, succeed, too_few_kept }

test "a report's whole text" with scenarios {
  with_tool(() => {
    _ = succeed(start)
    expect succeed("report r --top 2 --tail 2.5% --tail 1").stdout == heading + """
      100 years, with a mean loss of CHF 22,673,239

      Tail  Years    Threshold      Average          Sum
      2.5%      3   79,794,735  129,860,159  389,580,477
         1      1  217,201,465  217,201,465  217,201,465

      Rank  Year         Loss
         1    76  217,201,465
         2    10   92,584,277

      """
  })
}

test "with no options, a report has the usual tails and the ten worst years" with scenarios {
  with_tool(() => {
    _ = succeed("run r --model model.json --years 1000")
    expect succeed("report r").stdout
      == succeed("report r --tail 1% --tail 0.5% --tail 0.1% --top 10").stdout
  })
}

test "a report names the run's own model, seed and currency" with scenarios {
  with_tool(() => {
    write_file("lumpy.json", lumpy)
    _ = succeed("run r --model lumpy.json --years 50 --seed=-3")
    version = sampler.model_version(model.parse(lumpy)).first_bytes(12)
    total = sampler.draw_span(model.parse(lumpy), -3, Span { start: 0, end: 50 }).losses.sum()
    expect succeed("report r").stdout.lines()[..2] == [
      "Lumpy, version {version}, seed -3",
      "50 years, with a mean loss of EUR {(total / 50).with_commas()}",
    ]
  })
}

test "a report needs a finished run that's as long as its tail" with scenarios {
  with_tool(() => {
    _ = succeed(start)
    expect rows(succeed("report r --tail 100 --top 500").stdout)
      == expected_rows(example, 1, 100, 100)
    expect run_command("report r --tail 101")
      == refusal("a tail of 101 years is longer than the run, which has 100")
    expect run_command("report r --tail 101%").exit_code == 2

    remove_file(second_batch)
    expect run_command("report r")
      == refusal("only 60 of 100 years are committed, so finish with `run`")
  })
}

test "each report equals a sort of every year, as the run grows" (
  steps: Steps,
  seed: Int,
  is_lumpy: Bool,
) with scenarios {
  source = if is_lumpy { lumpy.bytes } else { example }
  with_tool(() => {
    grow_run(source, seed, first_years: 0, steps, (step, years) => {
      size = 1 + Int(step.wanted) % years
      expect rows(succeed("report r --tail {size} --top {size}").stdout)
        == expected_rows(source, seed, years, size)
    })
  })
}

test "a replay is committed, and other batches aren't touched" with scenarios {
  with_tool(() => {
    _ = succeed(start)
    expect succeed("report r --top 6").stderr == "replayed 1 of 3 batches\n"
    expect succeed("status r").stdout.ends_with("with 38 kept\n")  // 34 by the replay, and 2 + 2.
    expect succeed("report r --top 6").stderr == "replayed 0 of 3 batches\n"
  })
}

// About 360 years of each batch tie at the tail's threshold, and the tail needs 10,000 years.
test "a tail that ends among equal losses doesn't make the run keep its ordinary years"
    with scenarios {
  with_tool(() => {
    write_file("rare.json", lumpy.replace(`"claims_per_year": 1,`, `"claims_per_year": 0.2,`))
    _ = succeed("run r --model rare.json --years 200000 --batch-years 2000 --keep 2")
    _ = succeed("report r --tail 5%")
    kept = succeed("status r").stdout.replace(",", "").words().list().reversed()[1].to_int()
    expect kept is some(count) and 10_000 <= count < 25_000
  })
}

test "a plan names the batches in doubt, and replays nothing" with scenarios {
  with_tool(() => {
    status = succeed(start).stdout
    expect succeed("plan r --top 5").stdout == heading + """
      1 of 3 batches may need a replay

      First year  Years  Kept     Ceiling
              41     40     2  57,451,619

      """
    expect succeed("status r").stdout == status

    _ = succeed("report r --top 5")
    expect succeed("plan r --top 5").stdout == heading + "0 of 3 batches may need a replay\n"
  })
}

const ridge = `{"name": "Ridge", "currency": "CHF", "lines": [`
  + `{"name": "Fire", "claims_per_year": 2,`
  + ` "severity": {"type": "lognormal", "median": 30000, "sigma": 1.2}, "deductible": 5000},`
  + `{"name": "Storm", "claims_per_year": 0.3,`
  + ` "severity": {"type": "pareto", "minimum": 100000, "alpha": 1.4}, "limit": 5000000}]}`

test "a run is extended with batches that keep nothing, and then planned and reported"
    with scenarios {
  with_tool(() => {
    title = "Ridge, version 486ff27d8770, seed 4\n"
    write_file("m.json", ridge)
    expect succeed("run r --model m.json --years 600 --seed 4 --batch-years 250 --keep 8").stdout
      == title + "600 of 600 years committed in 3 batches, with 24 kept\n"
    expect succeed("run r --years 1000 --batch-years 400 --keep 0").stdout
      == title + "1,000 of 1,000 years committed in 4 batches, with 24 kept\n"
    expect run_command("report r --so-far --tail 1 --top 1") == too_few_kept(0, 0)

    expect succeed("plan r --tail 1.5% --tail 4 --top 3").stdout == title + """
      2 of 4 batches may need a replay

      First year  Years  Kept    Ceiling
             251    250     8  1,037,389
             601    400     0  5,005,032

      """

    // The first replay rules out the other batch.
    report = succeed("report r --tail 1.5% --tail 4 --top 3")
    expect report.stderr == "replayed 1 of 4 batches\n"
    expect report.stdout == title + """
      1,000 years, with a mean loss of CHF 196,736

      Tail  Years  Threshold    Average         Sum
      1.5%     15  1,205,730  2,008,484  30,127,265
         4      4  2,191,759  3,023,054  12,092,214

      Rank  Year       Loss
         1   983  5,005,032
         2   767  2,453,562
         3   820  2,441,861

      """

    write_file("edited.json", ridge.replace("5000000", "5000001"))
    expect run_command("run r --model edited.json --years 2000")
      == refusal("this run was made with another model version, so use a new folder")
    expect succeed("status r").stdout
      == title + "1,000 of 1,000 years committed in 4 batches, with 63 kept\n"

    mistake = run_command("plan r --so-far")
    expect mistake.exit_code == 2 and mistake.stdout.is_empty()
    expect mistake.stderr.contains("--so-far")
  })
}
