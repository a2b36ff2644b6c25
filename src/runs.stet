// A run on disk, and the work that's done on it.
import io
import tasks
import ./batches { Batch, Origin, describes, summarize, true_replay_widens }
import ./breakdown { all_have_true_lines, has_true_lines }
import ./ledger { Ledger, Refusal }
import ./model { Model }
import ./quotas { Quota }
import ./replays { Search, widening_is_followed }
import ./sampler { Drawn, draws }
import ./settings { Conflict, Request }
import ./store { Contents, Settings }
import ./tail { is_sorted_run, is_tail_kept, needs_replay }
import ./years { Count, Index, Loss, Span, Year, YearNumber }

// For an early look, a run is cut short to the years so far, and `so_far_of` is its full length.
pub type Run {
  pub readonly settings: Settings,
  pub readonly ledger: Ledger,
  pub readonly so_far_of: Count? = none,
}
  claim @ledger.origin == @settings.origin and @ledger.years == @settings.years

pub type Problem =
  | no_run
  | interrupted
  | not_committed(number: YearNumber)
  | refused(name: Text, why: Refusal)

pub Problem is Shown {
  fn text(self) -> LogLine {
    match self {
      :no_run => "there's no run in this folder"
      :interrupted => "stopped between batches, and the same command will carry on"
      :not_committed(number) => "year {number} isn't committed"
      :refused(name, why) => "{name} can't be part of this run, as {why}"
    }
  }
}

// Whether a batch tells the truth about the years that a model gives with the batch's seed.
pub spec fn is_drawn_from(batch: Batch, model: Model) -> Bool {
  has_true_lines(batch, model) and every losses: List<Loss> {
    if draws(model, batch.origin.seed, losses) and batch.span.end <= losses.size {
      describes(batch, losses)
    }
  }
}

// Whether `losses` has the loss that the run's model and seed give each of its years.
pub spec fn Run.draws(self, losses: [Loss]) -> Bool {
  losses.size == @settings.years and draws(@settings.model, @settings.origin.seed, losses)
}

// Whether the run is finished and true to its model, and `sorted` is all of its years in order.
pub spec fn Run.is_true(self, losses: [Loss], sorted: [Year]) -> Bool {
  @draws(losses) and @ledger.records(losses) and is_sorted_run(sorted, losses)
}

pub spec fn Run.has_true_lines(self) -> Bool { all_have_true_lines(@ledger, @settings.model) }

// Whether this is `whole`, cut short at its first year that isn't committed, and marked with its
// length.
pub spec fn Run.is_start_of(self, whole: Run) -> Bool {
  identical(@settings, Settings { ..whole.settings, years: @settings.years })
    and (every index in 0..@settings.years { whole.ledger.counts(index) })
    and not whole.ledger.counts(@settings.years)
    and @so_far_of == whole.settings.years
}

// Whether every batch that was read from the disk is true of this model. It's all that the claims
// below take on trust, and main.stet proves that every batch is true when it's saved.
pub spec fn files_are_drawn_from(model: Model) -> Bool {
  every store.read(_) returned contents {
    every batch in contents.batches { is_drawn_from(batch, model) }
  }
}

// Whether every batch that has been simulated so far has been saved.
spec fn is_all_committed(folder: io.Folder) -> Bool {
  after Run.simulate(_, _, _) returned batch { store.save_batch(folder, batch) returned _ }
}

pub spec fn Run.can_be_redrawn(self) -> Bool {
  @settings.origin.model_version == sampler.model_version(@settings.model)
}

pub spec fn is_locked_at(folder: io.Folder, path: Path) -> Bool {
  any store.lock(named) returned locked { named == path and locked.0 == folder }
}

// Reads a run as it stands, even while another process works on it.
pub fn open(folder: io.Folder) -> Run {
  claim if succeeds { result.so_far_of is none }
  claim if succeeds {
    any store.read(from) returned contents {
      from == folder and contents.settings is some(saved) and identical(saved, result.settings)
    }
  }

  claim if succeeds and files_are_drawn_from(result.settings.model) {
    every batch in result.ledger.batches { is_drawn_from(batch, result.settings.model) }
  }

  claim every losses: List<Loss> {
    if succeeds and result.draws(losses) and files_are_drawn_from(result.settings.model) {
      result.ledger.agrees_with(losses)
    }
  }

  claim if succeeds and files_are_drawn_from(result.settings.model) { result.has_true_lines() }

  Contents { settings: saved, batches } = take store.read(folder)
  Run.new(saved else fail Problem.no_run, batches)
}

// Whether `name` is the first batch with a year beyond the run's end. It and all that come before
// it are the run's own.
spec fn is_first_beyond(name: Text, batches: [Batch], settings: Settings) -> Bool {
  any at, batch in batches {
    name == store.batch_name(batch)
      and batch.origin == settings.origin
      and batch.span.end > settings.years
      and every earlier in batches[..at] {
        earlier.origin == settings.origin and earlier.span.end <= settings.years
      }
  }
}

fn Run.new(take settings: Settings, take batches: List<Batch>) -> Run {
  claim if succeeds {
    identical(result.settings, old settings) and is_permutation(result.ledger.batches, old batches)
  }

  var ledger = Ledger.new(settings.origin, settings.years)
  for batch in take batches {
    name = store.batch_name(batch)
    ledger.add(batch) catch why { fail Problem.refused(name, why) }
  }

  Run { settings, ledger }
}

// The run can't be made as short as was asked, since `last_year` is committed. `first_beyond` names
// the first batch that would have to go.
pub data TooShort { last_year: Index, first_beyond: Text }

pub TooShort is Shown {
  fn text(self) -> LogLine {
    "year {@last_year} is committed already, so --years can't be less than that. This command will work once you remove {@first_beyond} and the later batches"
  }
}

// Starts, resumes or extends the run in a folder. Returns it, and how many batches it simulated.
pub fn advance(path: Path, request: Request) -> (Run, Int) {
  // Each year of the run is in the ledger, with the loss that the model gives it.
  claim if succeeds { result.0.ledger.is_finished() }
  claim every losses: List<Loss> {
    if succeeds and result.0.draws(losses) and files_are_drawn_from(result.0.settings.model) {
      result.0.ledger.records(losses)
    }
  }

  // The settings come from the request and this folder, and are on the disk before any new batch
  // is.
  claim if succeeds {
    any store.read(folder) returned contents {
      is_locked_at(folder, path)
        and identical(result.0.settings, settings.decide(contents.settings, request))
    }
  }

  claim before Run.fill(run, folder, _) {
    store.save_settings(folder, run.settings) returned _
      or any store.read(_) returned contents { contents.settings == run.settings }
  }

  // No year of a batch that was found in the folder is simulated again.
  claim before Run.fill(_, _, gap) {
    every store.read(_) returned contents {
      every batch in contents.batches { batch.span.end <= gap.start or gap.end <= batch.span.start }
    }
  }

  // The years that are said to be committed are this run's own, and so is the batch that's named.
  claim every year: Index, name: Text {
    if fails TooShort { last_year: year, first_beyond: name } {
      any store.read(_) returned contents {
        settings.decide(contents.settings, request) returns decided
          and is_first_beyond(name, contents.batches, decided)
          and any batch in contents.batches {
            batch.origin == decided.origin and batch.span.end == year
          }
      }
    }
  }

  // That refusal saves nothing.
  claim if fails TooShort { .. } { io.Folder.save never called }

  // A mistyped name shouldn't leave an empty folder behind.
  if not io.exists(path) { _ = settings.decide(none, request) }
  io.make_folders(path)

  (folder, _lock) = store.lock(path)
  Contents { settings: saved, batches } = take store.read(folder)
  decided = settings.decide(saved, request)
  var run = Run.resume(decided, batches)
  if saved != run.settings { store.save_settings(folder, run.settings) }

  var simulated = 0
  gaps = run.ledger.gaps()
  spec before = run
  for at, gap in gaps {
    invariant identical(run.settings, before.settings)
    invariant every later in gaps[at..] { run.ledger.has_room_for(later) }
    invariant every index in 0..run.ledger.years {
      run.ledger.counts(index) or any later in gaps[at..] { later.start <= index < later.end }
    }

    invariant every losses: List<Loss> {
      if before.draws(losses) and before.ledger.agrees_with(losses) {
        run.ledger.agrees_with(losses)
      }
    }

    simulated += run.fill(folder, gap)
  }

  (run, simulated)
}

// Takes up the saved batches under new settings, or refuses if those make the run too short for
// them.
fn Run.resume(take settings: Settings, take batches: List<Batch>) -> Run {
  claim if succeeds {
    identical(result.settings, old settings) and is_permutation(result.ledger.batches, old batches)
  }

  claim every year: Index, name: Text {
    if fails TooShort { last_year: year, first_beyond: name } {
      is_first_beyond(name, old batches, old settings) and any batch in old batches {
        batch.origin == (old settings).origin and batch.span.end == year
      }
    }
  }

  origin = settings.origin
  at = batches.find_where(batch => batch.origin == origin and batch.span.end > settings.years)
    else return Run.new(settings, batches)

  // A bad batch before that one is refused first, since removing the later ones wouldn't be enough.
  beyond = batches.split_off(at)
  _ = Run.new(settings, batches)

  last = beyond[1..].last_where(batch => batch.origin == origin) else beyond[0]
  fail TooShort { last_year: last.span.end, first_beyond: store.batch_name(beyond[0]) }
}

// Simulates and commits the years of a gap. Returns how many batches that took.
fn Run.fill(edit self, folder: io.Folder, gap: Span) -> Int {
  // No committed year is simulated again, and no batch that's simulated is refused.
  proved require @ledger.has_room_for(gap)
  proved require @ledger.origin.model_version == sampler.model_version(@settings.model)
  claim before Run.simulate(run, span, _) { run.ledger.has_room_for(span) }
  claim before Run.simulate(_, span, _) { gap.start <= span.start and span.end <= gap.end }
  claim Ledger.add never failed

  // A new batch keeps as many years as the settings say, or all that it has.
  claim before store.save_batch(_, batch) {
    batch.kept.size == min((old @settings).keep, batch.span.size())
  }

  // Each batch is committed before the next is begun.
  claim before Run.simulate(_, _, _) { is_all_committed(folder) }
  claim if succeeds { is_all_committed(folder) }

  claim identical(@settings, old @settings)
  claim every index: Int {
    if succeeds {
      @ledger.counts(index) == ((old @ledger).counts(index) or gap.start <= index < gap.end)
    }
  }

  claim every losses: List<Loss> {
    if succeeds and @draws(losses) and (old @ledger).agrees_with(losses) {
      @ledger.agrees_with(losses)
    }
  }

  var start = gap.start, simulated = 0
  while start < gap.end {
    invariant identical(@settings, old @settings) and gap.start <= start <= gap.end
    invariant Ledger.add never failed and is_all_committed(folder)
    invariant every index: Int {
      @ledger.counts(index) == ((old @ledger).counts(index) or gap.start <= index < start)
    }

    invariant every losses: List<Loss> {
      if @draws(losses) and (old @ledger).agrees_with(losses) { @ledger.agrees_with(losses) }
    }

    span = Span { start, end: min(start + @settings.batch_years, gap.end) }
    batch = @simulate(span, Quota.exactly(@settings.keep))
    @ledger.add(batch) catch why { fail Problem.refused(store.batch_name(batch), why) }
    as_cleanup(() => store.save_batch(folder, batch))
    start = span.end
    simulated += 1
  }

  simulated
}

// Cuts the run short, in memory, at its first year that isn't committed.
pub fn Run.so_far(take self) -> Run {
  claim succeeds == (old @ledger).counts(0)
  claim if succeeds {
    result.is_start_of(old self)
      and result.ledger.is_finished()
      and every batch in result.ledger.batches { (old @ledger.batches).has(batch) }
  }

  Run { settings: whole, ledger: all, .. } = take self
  ledger = all.so_far() else fail Problem.not_committed(1)
  Run { settings: Settings { ..whole, years: ledger.years }, ledger, so_far_of: whole.years }
}

// Fails if this build would draw other years than the run's.
pub fn Run.check_sampler(self) {
  claim succeeds == @can_be_redrawn()

  if @settings.origin.model_version != sampler.model_version(@settings.model) {
    fail Conflict.other_sampler
  }
}

// A replay didn't agree with the batch that was saved.
pub data ReplayRefused { name: Text, why: Refusal }

pub ReplayRefused is Shown {
  fn text(self) -> LogLine { "the replay of {@name} can't be used, as {@why}" }
}

// Replays and commits batches until the `size` worst years are kept. Returns how many it replayed.
pub fn Run.replay(edit self, folder: io.Folder, size: Count) -> Int {
  require size <= @ledger.years
  claim identical(@settings, old @settings) and @so_far_of == old @so_far_of
  claim if succeeds and (old @ledger).is_finished() { @ledger.is_finished() }

  // The replays are enough, and leave the ledger true.
  claim every losses: List<Loss>, sorted: List<Year> {
    if succeeds and (old self).is_true(losses, sorted) {
      @ledger.records(losses) and is_tail_kept(@ledger, sorted, size)
    }
  }

  claim if succeeds and (old self).has_true_lines() { @has_true_lines() }

  // No batch is replayed unless it discarded one of those years.
  claim before Run.simulate(_, span, _) {
    every losses: List<Loss>, sorted: List<Year> {
      if (old self).is_true(losses, sorted) {
        any batch in old @ledger.batches {
          batch.span == span and needs_replay(batch, sorted, size)
        }
      }
    }
  }

  // Each replay is committed before the next is begun.
  claim before Run.simulate(_, _, _) { is_all_committed(folder) }
  claim if succeeds { is_all_committed(folder) }

  // The build that made a run never refuses a replay of it.
  claim every losses: List<Loss>, sorted: List<Year> {
    if (old self).is_true(losses, sorted) and (old self).has_true_lines() and @can_be_redrawn() {
      never fails ReplayRefused { .. }
    }
  }

  var search = Search.new(@ledger, size), replayed = Set<Size>()
  while search.next(@ledger) is some(replay) {
    invariant identical(@settings, old @settings) and search.size == size
    invariant is_all_committed(folder)
    invariant if (old self).has_true_lines() { @has_true_lines() }
    invariant @ledger.batches.size == old @ledger.batches.size
    invariant every at, batch in old @ledger.batches {
      @ledger.batches[at].span == batch.span and batch.kept.is_prefix_of(@ledger.batches[at].kept)
    }

    invariant every losses: List<Loss>, sorted: List<Year> {
      if (old self).is_true(losses, sorted) {
        @ledger.records(losses) and search.follows(@ledger, sorted)
      }
    }

    spec before = @ledger
    @replay_batch(folder, replay.at, replay.quota)
    prove every losses: List<Loss>, sorted: List<Year> {
      if (old self).is_true(losses, sorted) { search.follows(@ledger, sorted) }
    } by {
      widening_is_followed(search, before, @ledger, replay.at, sorted)
    }

    replayed.add(replay.at)
  }

  replayed.size
}

// Replays and commits the batches that were saved without line totals. Returns how many there were.
pub fn Run.add_line_totals(edit self, folder: io.Folder) -> Int {
  claim identical(@settings, old @settings) and @so_far_of == old @so_far_of

  // Every batch then has its line totals, and nothing else about it has changed.
  claim if succeeds {
    @ledger.batches.size == old @ledger.batches.size and every at, batch in @ledger.batches {
      batch.line_totals is not none and batch.is_same_but_for_lines((old @ledger).batches[at])
    }
  }

  claim if succeeds and (old self).has_true_lines() { @has_true_lines() }

  // No batch that has them is replayed, and each replay is committed before the next is begun.
  claim before Run.simulate(_, span, _) {
    is_all_committed(folder)
      and any batch in old @ledger.batches { batch.span == span and batch.line_totals is none }
  }

  claim if succeeds { is_all_committed(folder) }

  // The build that made a run never refuses these replays either.
  claim every losses: List<Loss> {
    if @draws(losses) and (old @ledger).agrees_with(losses) and @can_be_redrawn() {
      never fails ReplayRefused { .. }
    }
  }

  var replayed = 0
  for at in 0..@ledger.batches.size {
    saved = @ledger.batches[at]
    if saved.line_totals is not none { continue }

    @replay_batch(folder, at, Quota.exactly(saved.kept.size))
    replayed += 1
  }

  replayed
}

// Simulates a batch again, and commits that in its place if it agrees with what was saved.
fn Run.replay_batch(edit self, folder: io.Folder, at: Size, quota: Quota) {
  saved = @ledger.batches[at]
  batch = @simulate(saved.span, quota)

  // In a true run it does agree, so long as it adds line totals or years.
  prove every losses: List<Loss> {
    if @draws(losses)
        and @ledger.agrees_with(losses)
        and @can_be_redrawn()
        and if saved.line_totals is none {
          quota.least >= saved.kept.size
        } else {
          @has_true_lines() and batch.kept.size > saved.kept.size
        } {
      batch.widens(saved)
    }
  } by {
    true_replay_widens(batch, saved, losses)
  }

  @ledger.widen(at, batch) catch why { fail ReplayRefused { name: store.batch_name(batch), why } }
  as_cleanup(() => store.save_batch(folder, batch))
}

// The batch is marked with the version that this build gives the model, and not with the saved one,
// so that the ledger refuses it if they differ.
fn Run.simulate(self, span: Span, quota: Quota) -> Batch {
  claim if succeeds {
    result.span == span
      and min(quota.least, span.size()) <= result.kept.size <= quota.most
      and result.line_totals is not none
      and result.origin.seed == @settings.origin.seed
      and result.origin.model_version == sampler.model_version(@settings.model)
  }

  claim if succeeds { is_drawn_from(result, @settings.model) }

  // A signal stops the work here. The batch before was saved as cleanup, so it isn't lost.
  if not tasks.yield_now() { fail Problem.interrupted }

  model = @settings.model
  seed = @settings.origin.seed
  origin = Origin { model_version: sampler.model_version(model), seed }
  Drawn { losses, line_totals } = take sampler.draw_span(model, seed, span)
  summarize(origin, span, losses, quota.size(span, losses), line_totals)
}
