// These tests run the real main on a simulated machine.
import server/scenarios {
  CommandResult, check_concurrent, read_file_bytes, remove_file, run_command, start_command,
  write_file,
}

const example: [u8] = embed "../examples/alpine.json"

// Three batches: years 1 to 40, 41 to 80, and 81 to 100.
const start = "run r --model model.json --years 100 --batch-years 40 --keep 2"
const heading = "Alpine property 2027, version ed6bd3c2dcfb, seed 1\n"
const second_batch = "r/0000000000041.batch"

fn with_tool(scene: fn()) {
  edited = example.replace("1.9", "1.8")
  scenarios.run(
    main,
    autostart: false,
    files: [("model.json", example), ("edited.json", edited)],
    scene,
  )
}

fn succeed(arguments: Str) -> CommandResult {
  outcome = run_command(arguments)
  expect outcome == CommandResult { ..outcome, exit_code: 0 }
  outcome
}

fn refusal(message: Str) -> CommandResult {
  CommandResult { exit_code: 1, stderr: "worst-years: {message}\n" }
}

fn contents(path: Str) -> List<u8> { read_file_bytes(path) else panic("the file is missing") }

test "a run is made once, and an extension simulates only the new years" with scenarios {
  with_tool(() => {
    status = heading + "100 of 100 years committed in 3 batches, with 6 kept\n"
    expect run_command(start)
      == CommandResult { stdout: status, stderr: "simulated 3 of 3 batches\n" }
    expect run_command(start)
      == CommandResult { stdout: status, stderr: "simulated 0 of 3 batches\n" }
    expect run_command("status r") == CommandResult { stdout: status }
    expect run_command("run r --years 150 --keep 5") == CommandResult {
      stdout: heading + "150 of 150 years committed in 5 batches, with 16 kept\n",
      stderr: "simulated 2 of 5 batches\n",
    }
  })
}

test "another model or seed, or a shorter run, is refused and changes nothing" with scenarios {
  with_tool(() => {
    status = succeed(start).stdout
    expect run_command("run r --model edited.json --years 200")
      == refusal("this run was made with another model version, so use a new folder")
    expect run_command("run r --seed 2 --years 200")
      == refusal("this run was made with another seed, so use a new folder")
    expect run_command("run r --years 99")
      == refusal("year 100 is committed already, so --years can't be less than that")
    expect succeed("status r").stdout == status
  })
}

test "a batch that's copied in from another run is refused" with scenarios {
  (options, reason) = each(
    ("--model edited.json", "it comes from another model version"),
    ("--model model.json --seed 2", "it comes from another seed"),
    ("--model model.json --batch-years 20", "another batch has some of its years"),
  )
  with_tool(() => {
    _ = succeed(start)
    _ = succeed("run other --years 100 --batch-years 60 {options}")
    write_file("r/0000000000061.batch", contents("other/0000000000061.batch"))
    expect run_command(each("run r", "status r"))
      == refusal("\"0000000000061.batch\" can't be part of this run, as {reason}")
  })
}

test "a damaged file stops the run, and is made again once it's removed" with scenarios {
  name = each("0000000000041.batch", "run.settings")
  with_tool(() => {
    _ = succeed(start)
    intact = contents("r/{name}")
    write_file("r/{name}", intact[1..])
    expect run_command(start)
      == refusal("\"{name}\" is damaged. Remove it, and `run` will make it again")
    remove_file("r/{name}")
    _ = succeed(start)
    expect contents("r/{name}") == intact
  })
}

test "mistakes on the command line" with scenarios {
  with_tool(() => {
    expect run_command("run r --years 5") == refusal("a new run needs --model and --years")
    expect run_command("status r") == refusal("\"r\": no such file or folder")
    expect run_command("status .") == refusal("there's no run in this folder")
    expect run_command("run r --model model.json --years 0").exit_code == 2

    write_file("bad.json", example.replace("0.25", "-1"))
    expect run_command("run r --model bad.json --years 5")
      == refusal("\"bad.json\": \"lines[2].claims_per_year\": must be 0 to 1000000000")
  })
}

test "a reader that goes away ends the tool with 141" with scenarios {
  with_tool(() => {
    process = start_command(start)
    process.close_output()
    expect process.wait_for_exit(1m) == 141
  })
}
