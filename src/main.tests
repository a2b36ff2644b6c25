// These tests run the real main on a simulated machine. They try the command line itself, and those
// in scenes/ try what the commands do.
import server/scenarios { run_command, start_command, write_file }
import ./scenes/samples { example, start }
import ./scenes/tool { refusal, succeed }

pub fn with_tool(scene: fn()) {
  edited = example.replace("1.9", "1.8")
  scenarios.run(
    main,
    autostart: false,
    files: [("model.json", example), ("edited.json", edited)],
    scene,
  )
}

test "mistakes on the command line" with scenarios {
  with_tool(() => {
    expect run_command("run r --years 5") == refusal("a new run needs --model and --years")
    expect run_command("status r") == refusal("\"r\": no such file or folder")
    expect run_command("status .") == refusal("there's no run in this folder")
    expect run_command("run r --model model.json --years 0").exit_code == 2

    write_file("bad.json", example.replace("0.25", "-1"))
    expect run_command("run r --model bad.json --years 5")
      == refusal("\"bad.json\": \"lines[2].claims_per_year\": must be 0 to 1000000000")
  })
}

test "a reader that goes away ends the tool with 141" with scenarios {
  with_tool(() => {
    process = start_command(start)
    process.close_output()
    expect process.wait_for_exit(1m) == 141
  })
}

test "a report's help has a plan's options, and one more" with scenarios {
  options = """
      --tail WIDTH  a tail to measure, such as 0.5% or 200 years (1%, 0.5% and 0.1% if there's none) (can be repeated)
      --top N       how many of the worst years to list (1 to 1000000000000) (10 by default)
      --by-line     show what each line of business adds to the mean and to each tail
    """
  with_tool(() => {
    expect succeed("plan --help").stdout == """
      usage: worst-years plan [options] FOLDER
      list the batches that a report may replay
      {options}
        -h, --help

      """
    expect succeed("report --help").stdout == """
      usage: worst-years report [options] FOLDER
      print the worst years, after any replays that they need
      {options}
        --so-far      take an early look at an unfinished or busy run, with no replays
        -h, --help

      """
  })
}
