// Starting, extending and shortening a run, and what happens to files that aren't its own.
import server/scenarios { CommandResult, remove_file, run_command, write_file }
import ../main { with_tool }
import ./expected { expected_rows }
import ./samples { example, heading, run_layer, second_batch, start, write_old_run }
import ./tool { batch_name, batch_path, contents, refusal, rows, snapshot, succeed }

test "a run is made once, and an extension simulates only the new years" with scenarios {
  with_tool(() => {
    status = heading + "100 of 100 years committed in 3 batches, with 6 kept\n"
    expect run_command(start)
      == CommandResult { stdout: status, stderr: "simulated 3 of 3 batches\n" }
    expect run_command(start)
      == CommandResult { stdout: status, stderr: "simulated 0 of 3 batches\n" }
    expect run_command("status r") == CommandResult { stdout: status }
    expect run_command("run r --years 150 --keep 5") == CommandResult {
      stdout: heading + "150 of 150 years committed in 5 batches, with 16 kept\n",
      stderr: "simulated 2 of 5 batches\n",
    }
  })
}

test "a batch that's missing shows in the status, and only its years are made again"
    with scenarios {
  with_tool(() => {
    _ = succeed(start)
    remove_file(second_batch)
    expect succeed("status r").stdout
      == heading + "60 of 100 years committed in 2 batches, with 4 kept\n"
    expect succeed("run r --batch-years 25").stderr == "simulated 2 of 4 batches\n"
    expect rows(succeed("report r --tail 100 --top 100").stdout)
      == expected_rows(example, 1, 100, 100)
  })
}

test "a folder without line totals opens, resumes, extends and is replayed" with scenarios {
  with_tool(() => {
    write_old_run()
    expect succeed("status r").stdout
      == heading + "82 of 82 years committed in 3 batches, with 6 kept\n"
    expect succeed("report r --top 1 --tail 1").stderr == "replayed 0 of 3 batches\n"

    remove_file(batch_path("r", 81))
    expect succeed("run r").stderr == "simulated 1 of 3 batches\n"
    expect succeed("run r --years 100").stderr == "simulated 1 of 4 batches\n"
    expect rows(succeed("report r --tail 50 --top 50").stdout) == expected_rows(example, 1, 100, 50)
  })
}

fn too_short(last_year: Int, name: Str) -> CommandResult {
  refusal(
    "year {last_year} is committed already, so --years can't be less than that. This command will work once you remove {name} and the later batches"
  )
}

test "another model or seed, or a shorter run, is refused and changes nothing" with scenarios {
  with_tool(() => {
    status = succeed(start).stdout
    expect run_command("run r --model edited.json --years 200")
      == refusal("this run was made with another model version, so use a new folder")
    expect run_command("run r --seed 2 --years 200")
      == refusal("this run was made with another seed, so use a new folder")
    expect run_command("run r --years 99") == too_short(100, "0000000000081.batch")
    expect succeed("status r").stdout == status
  })
}

test "a shorter run is told the first batch with a year beyond it" with scenarios {
  with_tool(() => {
    run_layer()
    expect run_command("run r --years 250000") == too_short(1_000_000, "0000000200001.batch")
  })
}

test "an extension is taken back by removing the batch that's named and the later ones"
    with scenarios {
  (years, has_gap) = (each(1, 39, 40, 41, 80, 100, 101, 140, 149), each(false, true))
  with_tool(() => {
    _ = succeed(start)
    _ = succeed("run r --years 150")
    var spans: List<(Int, Int)> = [(1, 40), (41, 80), (81, 100), (101, 140), (141, 150)]
    if has_gap {
      remove_file(second_batch)
      spans.remove(1)
    }

    beyond = spans.filter(span => span.1 > years).map(span => batch_name(span.0))
    for name in beyond {
      before = snapshot()
      expect run_command("run r --years {years}") == too_short(150, name)
      expect snapshot() == before
      remove_file("r/{name}")
    }

    _ = succeed("run r --years {years}")
    expect rows(succeed("report r --tail {years} --top {years}").stdout)
      == expected_rows(example, 1, years, years)
  })
}

test "a shorter run isn't told to remove batches while an earlier one would still stop it"
    with scenarios {
  with_tool(() => {
    _ = succeed(start)
    _ = succeed(start.replace(" r ", " other ") + " --seed 2")
    write_file(second_batch, contents(batch_path("other", 41)))
    expect run_command("run r --years {each(50, 80)}") == refusal(
      "\"0000000000041.batch\" can't be part of this run, as it comes from another seed, namely seed 2"
    )
  })
}

test "a batch that's copied in from another run is refused" with scenarios {
  (options, reason) = each(
    ("--model edited.json", "it comes from another model version"),
    ("--model model.json --seed 2", "it comes from another seed, namely seed 2"),
    ("--model model.json --batch-years 20", "another batch has some of its years"),
  )
  with_tool(() => {
    _ = succeed(start)
    _ = succeed("run other --years 100 --batch-years 60 {options}")
    write_file(batch_path("r", 61), contents(batch_path("other", 61)))
    expect run_command(each("run r", "status r"))
      == refusal("\"0000000000061.batch\" can't be part of this run, as {reason}")
  })
}

test "another model's batch beyond the end of the run isn't taken for committed years"
    with scenarios {
  with_tool(() => {
    _ = succeed(start)
    _ = succeed("run other --model edited.json --years 200 --batch-years 100")
    write_file(batch_path("r", 101), contents(batch_path("other", 101)))
    expect run_command("run r") == refusal(
      "\"0000000000101.batch\" can't be part of this run, as it comes from another model version"
    )
  })
}

test "a damaged file stops the run, and is made again once it's removed" with scenarios {
  (name, advice) = each(
    ("0000000000041.batch", ""),
    ("run.settings", ", given the same --model, --years and --seed. The first batch has seed 1"),
  )
  with_tool(() => {
    _ = succeed(start)
    intact = contents("r/{name}")
    write_file("r/{name}", intact[1..])
    expect run_command(start)
      == refusal("\"{name}\" is damaged. Remove it, and `run` will make it again{advice}")
    remove_file("r/{name}")
    _ = succeed(start)
    expect contents("r/{name}") == intact
  })
}

test "damaged settings give the first batch's seed, and so does a run with another" with scenarios {
  with_tool(() => {
    run_layer()
    write_file("r/run.settings", "junk\n")
    expect run_command("status r") == refusal(
      "\"run.settings\" is damaged. Remove it, and `run` will make it again, given the same --model, --years and --seed. The first batch has seed 77"
    )

    remove_file("r/run.settings")
    expect run_command("run r --model m.json --years 1000000") == refusal(
      "\"0000000000001.batch\" can't be part of this run, as it comes from another seed, namely seed 77"
    )
  })
}

// The last word of a message, if that's given as a seed.
fn seed_in(message: Str) -> Int? {
  [.., "seed", number] = message.words().list() else return none
  number.to_int()
}

test "a run with damaged settings is recovered with just the seed that the messages give" (
  seed: Int,
  is_lost: [Bool; 3],
) with scenarios {
  with_tool(() => {
    status = succeed("{start} --seed {seed}").stdout
    for i, year in [1, 41, 81] {
      if is_lost[i] { remove_file(batch_path("r", year)) }
    }

    write_file("r/run.settings", "junk")
    advice = run_command(each("status r", "report r", "run r")).stderr
    expect ["--model", "--years", "--seed"].all(option => advice.contains(option))
    expect (seed_in(advice) is none) == is_lost.all(lost => lost)
    told = seed_in(advice) else return

    remove_file("r/run.settings")
    expect seed_in(run_command("{start} --seed {told ^ 1}").stderr) == told
    expect succeed("{start} --seed {told}").stdout == status
  })
}
