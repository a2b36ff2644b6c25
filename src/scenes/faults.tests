// Kills, power cuts and failing disks.
import server/scenarios { power_loss, read_file_bytes, run_command }
import ../main { with_tool }
import ./expected { expected_lines, expected_rows }
import ./samples { example, old_files, old_report, start, wide_report, write_old_run }
import ./tool { batch_path, contents, last_table, rows, succeed }

test "after a kill, a power cut or a failing disk, running again gives the same report"
    with scenarios {
  with_tool(() => {
    _ = succeed("run calm --model model.json --years 130")
    expected = succeed(wide_report.replace(" r ", " calm ")).stdout

    simulate(() => {
      _ = run_command(start)
      _ = run_command("run r --years 130")
    })

    _ = succeed(start.replace("100", "130"))

    // What a run has said is committed stays committed.
    power_loss()
    expect succeed("status r").stdout.contains("130 of 130 years")
    expect succeed(wide_report).stdout == expected
  })
}

test "a batch that was committed before a kill isn't simulated again" with scenarios {
  with_tool(() => {
    _ = simulate(only: [:crash], () => run_command(start))
    committed = [1, 41, 81].count(year => read_file_bytes(batch_path("r", year)) is not none)
    expect succeed(start).stderr == "simulated {3 - committed} of 3 batches\n"
  })
}

test "whatever happens during a replay, a report is right or isn't printed" with scenarios {
  with_tool(() => {
    _ = succeed(start)
    outcome = simulate(() => run_command("report r --top 7 --tail 7"))
    expected = expected_rows(example, 1, 100, 7)
    if outcome.exit_code == 0 or not outcome.stdout.is_empty() {
      expect rows(outcome.stdout) == expected
    }

    expect rows(succeed("report r --top 7 --tail 7").stdout) == expected
  })
}

test "whatever happens while line totals are added, they're right, and aren't added twice"
    with scenarios {
  with_tool(() => {
    write_old_run()
    outcome = simulate(() => run_command(old_report))
    expected = expected_lines(example, 1, 82, [5])
    if outcome.exit_code == 0 or not outcome.stdout.is_empty() {
      expect last_table(outcome.stdout) == expected
    }

    left =
      old_files.count(((name, file)) => name.ends_with(".batch") and contents("r/{name}") == file)
    again = succeed(old_report)
    expect last_table(again.stdout) == expected
    expect again.stderr == "replayed {left} of 3 batches\n"
  })
}
