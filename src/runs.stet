// A run on disk. This file opens one, and its two parts are all the code that adds to it.
part runs/advancing, runs/replaying

import io
import tasks
import ./batches { Batch, Origin, describes, summarize, true_replay_widens }
import ./breakdown { all_have_true_lines, has_true_lines }
import ./ledger { Ledger, Refusal }
import ./model { Model }
import ./quotas { Quota }
import ./replays { Search, widening_is_followed }
import ./sampler { Drawn, draws }
import ./settings { Conflict, Request }
import ./store { Contents, Settings }
import ./tail { is_sorted_run, is_tail_kept, needs_replay }
import ./years { Count, Index, Loss, Span, Year, YearNumber }

// For an early look, a run is cut short to the years so far, and `so_far_of` is its full length.
pub type Run {
  pub readonly settings: Settings,
  pub readonly ledger: Ledger,
  pub readonly so_far_of: Count? = none,
}
  claim @ledger.origin == @settings.origin and @ledger.years == @settings.years

pub type Problem =
  | no_run
  | interrupted
  | not_committed(number: YearNumber)
  | refused(name: Text, why: Refusal)

pub Problem is Shown {
  fn text(self) -> LogLine {
    match self {
      :no_run => "there's no run in this folder"
      :interrupted => "stopped between batches, and the same command will carry on"
      :not_committed(number) => "year {number} isn't committed"
      :refused(name, why) => "{name} can't be part of this run, as {why}"
    }
  }
}

// Whether a batch tells the truth about the years that a model gives with the batch's seed.
pub spec fn is_drawn_from(batch: Batch, model: Model) -> Bool {
  has_true_lines(batch, model) and every losses: List<Loss> {
    if draws(model, batch.origin.seed, losses) and batch.span.end <= losses.size {
      describes(batch, losses)
    }
  }
}

// Whether `losses` has the loss that the run's model and seed give each of its years.
pub spec fn Run.draws(self, losses: [Loss]) -> Bool {
  losses.size == @settings.years and draws(@settings.model, @settings.origin.seed, losses)
}

// Whether the run is finished and true to its model, and `sorted` is all of its years in order.
pub spec fn Run.is_true(self, losses: [Loss], sorted: [Year]) -> Bool {
  @draws(losses) and @ledger.records(losses) and is_sorted_run(sorted, losses)
}

pub spec fn Run.has_true_lines(self) -> Bool { all_have_true_lines(@ledger, @settings.model) }

// Whether this is `whole`, cut short at its first year that isn't committed, and marked with its
// length.
pub spec fn Run.is_start_of(self, whole: Run) -> Bool {
  identical(@settings, Settings { ..whole.settings, years: @settings.years })
    and (every index in 0..@settings.years { whole.ledger.counts(index) })
    and not whole.ledger.counts(@settings.years)
    and @so_far_of == whole.settings.years
}

// Whether every batch that was read from the disk is true of this model. It's all that the claims
// about a run's figures take on trust, and main.stet proves that every batch is true when it's
// saved.
pub spec fn files_are_drawn_from(model: Model) -> Bool {
  every store.read(_) returned contents {
    every batch in contents.batches { is_drawn_from(batch, model) }
  }
}

// Whether every batch that has been simulated so far has been saved.
spec fn is_all_committed(folder: io.Folder) -> Bool {
  after Run.simulate(_, _, _) returned batch { store.save_batch(folder, batch) returned _ }
}

pub spec fn Run.can_be_redrawn(self) -> Bool {
  @settings.origin.model_version == sampler.model_version(@settings.model)
}

// Reads a run as it stands, even while another process works on it.
pub fn open(folder: io.Folder) -> Run {
  claim if succeeds { result.so_far_of is none }
  claim if succeeds {
    any store.read(from) returned contents {
      from == folder and contents.settings is some(saved) and identical(saved, result.settings)
    }
  }

  claim if succeeds and files_are_drawn_from(result.settings.model) {
    every batch in result.ledger.batches { is_drawn_from(batch, result.settings.model) }
  }

  claim every losses: List<Loss> {
    if succeeds and result.draws(losses) and files_are_drawn_from(result.settings.model) {
      result.ledger.agrees_with(losses)
    }
  }

  claim if succeeds and files_are_drawn_from(result.settings.model) { result.has_true_lines() }

  Contents { settings: saved, batches } = take store.read(folder)
  Run.new(saved else fail Problem.no_run, batches)
}

fn Run.new(take settings: Settings, take batches: List<Batch>) -> Run {
  claim if succeeds {
    identical(result.settings, old settings) and is_permutation(result.ledger.batches, old batches)
  }

  var ledger = Ledger.new(settings.origin, settings.years)
  for batch in take batches {
    name = store.batch_name(batch)
    ledger.add(batch) catch why { fail Problem.refused(name, why) }
  }

  Run { settings, ledger }
}

// Cuts the run short, in memory, at its first year that isn't committed.
pub fn Run.so_far(take self) -> Run {
  claim succeeds == (old @ledger).counts(0)
  claim if succeeds {
    result.is_start_of(old self)
      and result.ledger.is_finished()
      and every batch in result.ledger.batches { (old @ledger.batches).has(batch) }
  }

  Run { settings: whole, ledger: all, .. } = take self
  ledger = all.so_far() else fail Problem.not_committed(1)
  Run { settings: Settings { ..whole, years: ledger.years }, ledger, so_far_of: whole.years }
}

// Fails if this build would draw other years than the run's.
pub fn Run.check_sampler(self) {
  claim succeeds == @can_be_redrawn()

  if @settings.origin.model_version != sampler.model_version(@settings.model) {
    fail Conflict.other_sampler
  }
}

// The batch is marked with the version that this build gives the model, and not with the saved one,
// so that the ledger refuses it if they differ.
fn Run.simulate(self, span: Span, quota: Quota) -> Batch {
  claim if succeeds {
    result.span == span
      and min(quota.least, span.size()) <= result.kept.size <= quota.most
      and result.line_totals is not none
      and result.origin.seed == @settings.origin.seed
      and result.origin.model_version == sampler.model_version(@settings.model)
  }

  claim if succeeds { is_drawn_from(result, @settings.model) }

  // A signal stops the work here. The batch before was saved as cleanup, so it isn't lost.
  if not tasks.yield_now() { fail Problem.interrupted }

  model = @settings.model
  seed = @settings.origin.seed
  origin = Origin { model_version: sampler.model_version(model), seed }
  Drawn { losses, line_totals } = take sampler.draw_span(model, seed, span)
  summarize(origin, span, losses, quota.size(span, losses), line_totals)
}
