// The command line, and the exit codes.
import cli
import io
import sockets
import system
import ./display
import ./ledger { Ledger }
import ./model { Model }
import ./one_year
import ./questions { Question }
import ./reports
import ./runs
import ./sampler
import ./settings { Request }
import ./store { BatchYears }
import ./widths { Width }
import ./years { Count, Index, YearNumber }

// Only these functions change files, so there's no way around the claims about them.
claim never uses files except [
  files.read,
  io.make_folders,
  store.lock,
  store.save_batch,
  store.save_settings,
]

// That list lets off all that the store's functions call, so this one limits how they do it. They
// go through an open folder, since a path may come to name another run's.
claim never uses files except [
  files.read,
  io.make_folders,
  io.Folder.open_to_edit,
  io.Folder.lock,
  io.Folder.save,
  io.Folder.remove,
  io.Folder.sync,
]

// A command opens just one folder to edit, and makes none after that.
claim before io.Folder.open_to_edit(_) { io.Folder.open_to_edit never called }
claim before io.make_folders(_, _) { io.Folder.open_to_edit never called }

// Whether this is that folder, and the command has taken its lock.
spec fn is_locked(folder: io.Folder) -> Bool {
  io.Folder.open_to_edit(_) returned folder and io.Folder.lock(folder, shared: false) returned _
}

// A file is saved only in the locked folder, and only once that's been read under the lock.
claim before io.Folder.save(folder, _, _, _, _) {
  is_locked(folder)
    and store.lock(_) returned (folder, _)
    and after store.lock(_) returned _ { store.read(folder) returned _ }
}

// Nothing is removed but that folder's temporary files.
claim before io.Folder.remove(folder, name, _) { is_locked(folder) and name.ends_with(".saving~") }

// A batch is saved only after the ledger has let it in.
claim before store.save_batch(_, saved) {
  Ledger.add(_, saved) returned _ or Ledger.widen(_, _, saved) returned _
}

// It's true of the model and the seed that it's marked with.
claim before store.save_batch(_, saved) {
  any sampler.model_version(model) returned version {
    version == saved.origin.model_version and runs.is_drawn_from(saved, model)
  }
}

// Simulates years of insurance losses, and reports the worst of them exactly.
type Command =
  | run(folder: cli.File, RunOptions)  // start, resume or extend the run in a folder
  // print the worst years, after any replays that they need
  | report(folder: cli.File, TailOptions, ReportOptions)
  | plan(folder: cli.File, TailOptions)  // list the batches that a report may replay
  | status(folder: cli.File)  // show how far a run has come
  | year(folder: cli.File, number: YearNumber, YearOptions)  // show one year's lines and claims

data RunOptions {
  model: cli.File?,          // the loss model, as JSON (needed for a new run)
  years: Count?,             // how many years the whole run has (needed for a new run)
  seed: Int?,                // chooses the random years (1 in a new run)
  batch_years: BatchYears?,  // how many years each new batch has (100000 in a new run)
  keep: Index?,              // how many of its worst years each new batch keeps (1200 in a new run)
}

data TailOptions {
  // a tail to measure, such as 0.5% or 200 years (1%, 0.5% and 0.1% if there's none)
  tail: List<Width>,
  top: Count = 10,  // how many of the worst years to list
  by_line: Bool,    // show what each line of business adds to the mean and to each tail
}

// What `report` takes besides those, and `plan` doesn't.
data ReportOptions {
  so_far: Bool,  // take an early look at an unfinished or busy run, with no replays
}

data YearOptions {
  top: Count = 10,  // how many of the largest claims to list
}

Command is cli.Cli
TailOptions is cli.Cli { tail as "--tail WIDTH" }
ReportOptions is cli.Cli
RunOptions is cli.Cli
YearOptions is cli.Cli

const exit_failed = 1

// EX_TEMPFAIL, which tells a script or a scheduler to try again later.
const exit_busy = 75

// After a signal, the batch in hand gets this long to be committed.
const grace_period = 10s

data BadModel { file: Text, why: Text }

BadModel is Shown {
  fn text(self) -> LogLine { "{@file}: {system.unquoted_line(@why)}" }
}

fn read_model(file: cli.File) -> Model {
  source = io.read(file.path())
  model.parse(source) catch e { fail BadModel { file: file.text(), why: "{e}" } }
}

fn run(folder: Path, options: RunOptions) -> Text {
  claim before runs.advance(to, request) {
    to == folder
      and (request.seed, request.years) == (options.seed, options.years)
      and (request.batch_years, request.keep) == (options.batch_years, options.keep)
      and (request.model is none) == (options.model is none)
  }

  request = Request {
    model: if options.model is some(file) { read_model(file) } else { none },
    seed: options.seed,
    years: options.years,
    batch_years: options.batch_years,
    keep: options.keep,
  }

  (finished, simulated) = runs.advance(folder, request)
  Log.line("simulated {simulated} of {finished.ledger.batches.size} batches")
  display.status(finished)
}

fn TailOptions.question(self) -> Question {
  claim result.top == @top and result.by_line == @by_line
  claim result.tails == @tail or (@tail.is_empty() and result.tails == widths.usual)
  claim not result.tails.is_empty()

  Question {
    top: @top,
    tails: if @tail.is_empty() { widths.usual } else { @tail },
    by_line: @by_line,
  }
}

fn report(folder: Path, question: Question) -> Text {
  answer = reports.report(folder, question)
  Log.line("replayed {answer.batches_replayed} of {answer.run.ledger.batches.size} batches")
  display.report(question, answer)
}

fn report_so_far(folder: Path, question: Question) -> Text {
  display.report(question, reports.report_so_far(folder, question))
}

fn plan(folder: Path, question: Question) -> Text {
  saved = runs.open(io.Folder.open_to_read(folder))
  display.plan(saved, questions.plan(saved, question))
}

fn year(folder: Path, number: YearNumber, top: Count) -> Text {
  saved = runs.open(io.Folder.open_to_read(folder))
  display.year(saved, one_year.open(saved, number, top))
}

fn perform(command: Command) {
  // A report is laid out from the answer to what the command line asked.
  claim before display.report(shown, answer) {
    command is :report(folder, tails, options)
      and shown == tails.question()
      and if options.so_far {
        any reports.report_so_far(from, asked) returned given {
          from == folder.path() and asked == shown and identical(given, answer)
        }
      } else {
        any reports.report(from, asked) returned given {
          from == folder.path() and asked == shown and identical(given, answer)
        }
      }
  }

  // So is a plan.
  claim before display.plan(shown, listed) {
    command is :plan(_, options) and any questions.plan(of, asked) returned given {
      identical(of, shown) and asked == options.question() and given == listed
    }
  }

  // And so is a year.
  claim before display.year(shown, opened) {
    command is :year(_, number, options) and any one_year.open(of, asked, top) returned given {
      identical(of, shown) and asked == number and top == options.top and identical(given, opened)
    }
  }

  // Figures that aren't marked "so far" are those of all the years that the folder's run is to
  // have.
  claim before display.report(_, answer) {
    answer.run.so_far_of is not none or any runs.open(_) returned saved {
      answer.run.ledger.is_finished() and answer.run.ledger.years == saved.settings.years
    }
  }

  // An early look calls none of the functions that lock or change a folder.
  claim if command is :report(_, _, options) and options.so_far {
    io.make_folders never called and store.lock never called and io.Folder.save never called
  }

  output = match command {
    :run(folder, options) => run(folder.path(), options)
    :report(folder, tails, options) if options.so_far =>
      report_so_far(folder.path(), tails.question())
    :report(folder, tails, _) => report(folder.path(), tails.question())
    :plan(folder, options) => plan(folder.path(), options.question())
    :status(folder) => display.status(runs.open(io.Folder.open_to_read(folder.path())))
    :year(folder, number, options) => year(folder.path(), number, options.top)
  }

  io.with_stdout(print => print(output))
}

fn perform_and_explain(command: Command) -> u8 {
  perform(command) catch e {
    return io.report(
      if e is store.Problem(:busy) { exit_busy } else { exit_failed },
      "worst-years: {e}",
    )
  }

  0
}

fn main() -> u8 {
  command = cli.read<Command>("worst-years") catch e { return cli.report(e) }
  (exit_code, received) =
    sockets.until_signal([:int, :term, :hup], grace_period, () => perform_and_explain(command))

  // Shells expect a program to end by the signal that it received.
  if received is some(signal) { Signals.exit_with_signal(signal) }
  exit_code
}
