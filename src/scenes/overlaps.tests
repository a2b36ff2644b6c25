// What happens while a command is at work: another command, or a move of its folder.
import io
import sim
import server/scenarios {
  check_concurrent, main_host, read_file_bytes, run_command, start_command, write_file,
}
import ../main { with_tool }
import ./expected { expected_lines, expected_rows }
import ./samples { example, heading, old_report, start, wide_report, write_old_run }
import ./tool { contents, last_table, rows, snapshot, succeed }

table Concurrent | arguments: Str {
  extend         | "run r --years 130"
  extend_more    | "run r --years 150 --batch-years 25"
  report         | "report r --top 7"
}

test "two commands at once act as if one ran after the other" with scenarios {
  (first, second) = (each(Concurrent.all), each(Concurrent.all))
  with_tool(() => {
    _ = succeed(start)
    check_concurrent(first.arguments, second.arguments, busy: ["another process"])
  })
}

test "adding line totals and another command at once act as if one ran after the other"
    with scenarios {
  other = each(old_report, "run r --years 130", "report r --top 7")
  with_tool(() => {
    write_old_run()
    check_concurrent(old_report, other, busy: ["another process"])
  })
}

test "two models that race for a new folder aren't mixed" with scenarios {
  with_tool(() => check_concurrent(start, start.replace("model.json", "edited.json"), busy: [
    "another process",
  ]))
}

// No command here makes this many file operations.
const most_operations = 90

// Pauses `first` before a file operation, and runs `second` meanwhile. The test is run once for
// each operation. The second result is none if `first` had ended by then.
fn pause_anywhere<A, B>(first: concurrent fn() -> A, second: concurrent fn() -> B) -> (A, B?) {
  operation = each(1..=most_operations)
  results = sim.pause_at_file_operation(operation, 1m, first, _ => second())
  if operation == most_operations { expect results.1 is none }  // So no operation was left out.
  results
}

test "the status can be read at any moment of an extension" with scenarios {
  with_tool(() => {
    _ = succeed(start)
    (status, _) =
      pause_anywhere(() => succeed("status r").stdout, () => succeed("run r --years 150"))

    expect ["100 of 100", "100 of 150", "150 of 150"].any(
      years => status.starts_with("{heading}{years} years")
    )
  })
}

test "a year can be opened while an extension is paused at any moment" with scenarios {
  with_tool(() => {
    _ = succeed(start)
    expected = succeed("year r 76")
    (_, opened) = pause_anywhere(() => succeed("run r --years 150"), () => succeed("year r 76"))

    expect opened is none or opened == expected
  })
}

const early_look = "report r --so-far --top 2 --tail 2 --by-line"

// Checks a look at the example, and that it's one of these, such as 100 of 150 years.
fn check_look(look: Str, stages: [(Int, Int)]) {
  (so_far, _) = stages.first_where(
    ((done, all)) => look.starts_with("{heading}{done} of {all} years so far, ")
  ) else panic("the look is at no stage of the run")
  expect rows(look).first_items(6) == expected_rows(example, 1, so_far, 2)
  expect last_table(look) == expected_lines(example, 1, so_far, [2])
}

test "an early look doesn't wait for a writer that's paused at any moment, or touch its files"
    with scenarios {
  writer = each("run r --years 150", wide_report)
  with_tool(() => {
    _ = succeed(start)
    _ = pause_anywhere(
      () => succeed(writer),
      () => {
        (before, began) = (snapshot(), Clock.monotonic())
        look = succeed(early_look).stdout
        expect snapshot() == before and Clock.monotonic() - began < 1s
        check_look(look, [(100, 100), (100, 150), (140, 150), (150, 150)])
      },
    )
  })
}

test "a writer doesn't wait for an early look that's paused at any moment" with scenarios {
  writer = each("run r --years 150", wide_report)
  with_tool(() => {
    _ = succeed(start)
    (look, _) = pause_anywhere(
      () => succeed(early_look).stdout,
      () => {
        began = Clock.monotonic()
        _ = succeed(writer)
        expect Clock.monotonic() - began < 1s
      },
    )

    check_look(look, [(100, 100), (100, 150), (150, 150)])
  })
}

fn rename(from: Path, to: Path) {
  main_host().edit_disk(disk => {
    with Fs = edit disk { expect Fs.rename(:path(from), :path(to)) is :done }
  })
}

// What a writer leaves if it's killed while it saves a batch.
const leftover = ".0000000000041.batch.0123456789abcdef.saving~"

test "a command works in just the folder that it opened, at whatever moment that's moved"
    with scenarios {
  command = each("run r --years 150", wide_report)
  (is_replaced, has_leftovers) = (each(false, true), each(false, true))
  with_tool(() => {
    // The other run has nothing to add or replay, so it's the same even if the command goes there.
    _ = succeed(start)
    other_status = succeed("run next --model edited.json --years 150").stdout
    if has_leftovers {
      for folder in ["r", "next"] { write_file("{folder}/{leftover}", "half") }
    }

    (outcome, moved) = pause_anywhere(
      () => run_command(command),
      () => {
        rename("r", "old")
        if is_replaced { rename("next", "r") }
        (snapshot("old"), snapshot("r"))
      },
    )

    // Until the command has opened a folder, it may find the other one there, or none.
    found_its_own = outcome.stdout.starts_with(heading)
    expect (outcome.exit_code == 0) == (found_its_own or is_replaced)
    (own, other) = moved else {
      expect found_its_own
      return
    }

    // The folder that it didn't open is left alone.
    if found_its_own { expect snapshot("r") == other } else { expect snapshot("old") == own }
    expect (read_file_bytes("old/{leftover}") is not none) == (has_leftovers and not found_its_own)
    if is_replaced { expect succeed("status r").stdout == other_status }

    // All that the command did is in the folder that it answered for.
    if outcome.exit_code == 0 {
      again = succeed(if found_its_own { command.replace(" r ", " old ") } else { copy command })
      expect again.stdout == outcome.stdout and again.stderr.contains(" 0 of ")
    }
  })
}

test "a command that waits for a busy folder carries on in it, and clears leftovers only there"
    with scenarios {
  (command, is_replaced) = (each("run r --years 150", wide_report), each(false, true))
  with_tool(() => {
    for folder in ["r", "twin", "next"] {
      _ = succeed(start.replace(" r ", " {folder} "))
      write_file("{folder}/{leftover}", "half")
    }

    waiting = main_host().run_function(() => {
      _held = io.lock("r/")
      process = start_command(command)
      expect process.wait_for_exit(1s) is none
      rename("r", "old")
      if is_replaced { rename("next", "r") }
      process
    })

    expect waiting.wait_for_exit(1m) == 0
    expect waiting.stdout() == succeed(command.replace(" r ", " twin ")).stdout
    expect read_file_bytes("old/{leftover}") is none
    if is_replaced { expect contents("r/{leftover}") == "half".bytes }
  })
}
