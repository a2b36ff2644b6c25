// A run on disk, and the work that's done on it.
import io
import ./batches { Batch, Origin, summarize }
import ./ledger { Ledger, Refusal }
import ./sampler
import ./settings { Request }
import ./store { Contents, Settings }
import ./years { Index, Span }

pub type Run { pub readonly settings: Settings, pub readonly ledger: Ledger }

pub type Problem = no_run | too_short(last_year: Index) | refused(name: Text, why: Refusal)

pub Problem is Shown {
  fn text(self) -> LogLine {
    match self {
      :no_run => "there's no run in this folder"
      :too_short(last_year) =>
        "year {last_year} is committed already, so --years can't be less than that"
      :refused(name, why) => "{name} can't be part of this run, as {why.reason}"
    }
  }
}

// Reads a run as it stands, even while another process works on it.
pub fn open(folder: Path) -> Run {
  Contents { settings: saved, batches } = take store.read(folder)
  Run.new(saved else fail Problem.no_run, batches)
}

fn Run.new(take settings: Settings, take batches: List<Batch>) -> Run {
  var ledger = Ledger.new(settings.origin, settings.years)
  for batch in take batches {
    name = store.batch_name(batch)
    ledger.add(batch) catch why { fail Problem.refused(name, why) }
  }

  Run { settings, ledger }
}

// Starts, resumes or extends the run in a folder. Returns it, and how many batches it simulated.
pub fn advance(folder: Path, request: Request) -> (Run, Int) {
  // A mistyped name shouldn't leave an empty folder behind.
  if not io.exists(folder) { _ = settings.decide(none, request) }
  io.make_folders(folder)

  _lock = store.lock(folder)
  Contents { settings: saved, batches } = take store.read(folder)
  decided = settings.decide(saved, request)
  if batches.last() is some(last) and last.span.end > decided.years {
    fail Problem.too_short(last.span.end)
  }

  var run = Run.new(decided, batches), simulated = 0
  if saved != run.settings { store.save_settings(folder, run.settings) }

  batch_years = run.settings.batch_years
  for gap in run.ledger.gaps() {
    for start in gap.start..gap.end by batch_years {
      batch =
        run.simulate(Span { start, end: min(start + batch_years, gap.end) }, run.settings.keep)
      run.ledger.add(batch) catch why { fail Problem.refused(store.batch_name(batch), why) }
      store.save_batch(folder, batch)
      simulated += 1
    }
  }

  (run, simulated)
}

// The batch is marked with the version that this build gives the model, and not with the saved one,
// so that the ledger refuses it if they differ.
fn Run.simulate(self, span: Span, keep: Index) -> Batch {
  model = @settings.model
  seed = @settings.origin.seed
  origin = Origin { model_version: sampler.model_version(model), seed }
  summarize(origin, span, sampler.losses(model, seed, span), keep)
}
