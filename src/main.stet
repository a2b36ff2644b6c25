// The command line, and the exit codes.
import cli
import io
import system
import ./display
import ./model { Model }
import ./runs
import ./settings { Request }
import ./store { BatchYears }
import ./years { Count, Index }

// Simulates years of insurance losses, and reports the worst of them exactly.
type Command =
  | run(folder: cli.File, RunOptions)  // start, resume or extend the run in a folder
  | status(folder: cli.File)           // show how far a run has come

data RunOptions {
  model: cli.File?,          // the loss model, as JSON (needed for a new run)
  years: Count?,             // how many years the whole run has (needed for a new run)
  seed: Int?,                // chooses the random years (1 in a new run)
  batch_years: BatchYears?,  // how many years each new batch has (100000 in a new run)
  keep: Index?,              // how many of its worst years each new batch keeps (1200 in a new run)
}

Command is cli.Cli
RunOptions is cli.Cli

const exit_failed = 1

// EX_TEMPFAIL, which tells a script or a scheduler to try again later.
const exit_busy = 75

data BadModel { file: Text, why: Text }

BadModel is Shown {
  fn text(self) -> LogLine { "{@file}: {system.unquoted_line(@why)}" }
}

fn read_model(file: cli.File) -> Model {
  source = io.read(file.path())
  model.parse(source) catch e { fail BadModel { file: file.text(), why: "{e}" } }
}

fn run(folder: Path, options: RunOptions) -> Text {
  request = Request {
    model: if options.model is some(file) { read_model(file) } else { none },
    seed: options.seed,
    years: options.years,
    batch_years: options.batch_years,
    keep: options.keep,
  }

  (finished, simulated) = runs.advance(folder, request)
  Log.line("simulated {simulated} of {finished.ledger.batches.size} batches")
  display.status(finished)
}

fn perform(command: Command) {
  output = match command {
    :run(folder, options) => run(folder.path(), options)
    :status(folder) => display.status(runs.open(folder.path()))
  }

  io.with_stdout(print => print(output))
}

fn main() -> u8 {
  command = cli.read<Command>("worst-years") catch e { return cli.report(e) }
  perform(command) catch e {
    return io.report(
      if e is store.Problem(:busy) { exit_busy } else { exit_failed },
      "worst-years: {e}",
    )
  }

  0
}
