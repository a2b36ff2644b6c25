// The batches that count toward a run. Nothing is saved or reported that hasn't been let in here.
import ./batches { Batch, Origin, describes }
import ./years { Count, Index, Loss, Span }

// `years` is the length that the run has when it's finished.
pub type Ledger {
  pub readonly origin: Origin,
  pub readonly years: Count,
  pub readonly batches: List<Batch>,
}
  // Batches from different model versions or seeds are never combined.
  claim every batch in @batches { batch.origin == @origin and batch.span.end <= @years }
  // No year is counted twice.
  claim every i in 0..@batches.size, j in i + 1..@batches.size {
    @batches[i].span.end <= @batches[j].span.start
  }

// Why a batch wasn't let in. `other_seed` holds that batch's own seed.
pub type Refusal =
  | other_version
  | other_seed(seed: Int)
  | past_the_end
  | counted_already
  | not_repeated

pub Refusal is Shown {
  fn text(self) -> LogLine {
    match self {
      :other_version => "it comes from another model version"
      :other_seed(seed) => "it comes from another seed, namely seed {seed}"
      :past_the_end => "it has years beyond the end of the run"
      :counted_already => "another batch has some of its years"
      :not_repeated => "it gave different losses"
    }
  }
}

pub fn Ledger.new(take origin: Origin, years: Count) -> Ledger {
  Ledger { origin, years, batches: [] }
}

pub spec fn Ledger.counts(self, index: Int) -> Bool {
  any batch in @batches { batch.span.start <= index < batch.span.end }
}

pub spec fn Ledger.is_finished(self) -> Bool {
  every index in 0..@years { @counts(index) }
}

pub spec fn Ledger.has_room_for(self, span: Span) -> Bool {
  span.end <= @years and every index in span.start..span.end { not @counts(index) }
}

// Whether the batches so far tell the truth about a run in which year i loses `losses[i]`.
pub spec fn Ledger.agrees_with(self, losses: [Loss]) -> Bool {
  losses.size == @years and every batch in @batches { describes(batch, losses) }
}

// Whether this is a finished and truthful record of such a run.
pub spec fn Ledger.records(self, losses: [Loss]) -> Bool { @is_finished() and @agrees_with(losses) }

pub fn Ledger.add(edit self, take batch: Batch) {
  claim succeeds
    == (old batch.origin == @origin
      and old batch.span.end <= @years
      and every other in old @batches {
        other.span.end <= old batch.span.start or old batch.span.end <= other.span.start
      })

  claim @origin == old @origin and @years == old @years
  claim if succeeds { is_permutation(@batches, old @batches + [old batch]) }
  claim if fails { @batches == old @batches }
  claim every index: Int {
    @counts(index)
      == ((old self).counts(index)
        or (succeeds and old batch.span.start <= index < old batch.span.end))
  }

  claim if old batch.origin == @origin and (old self).has_room_for(old batch.span) { succeeds } by {
    prove every other in old @batches {
      if other.span.start < batch.span.end and batch.span.start < other.span.end {
        (old self).counts(max(other.span.start, batch.span.start))
      }
    }
  }

  // A true batch keeps the ledger true.
  claim every losses: List<Loss> {
    if (old self).agrees_with(losses) and describes(old batch, losses) { @agrees_with(losses) }
  }

  if batch.origin.model_version != @origin.model_version { fail Refusal.other_version }
  if batch.origin.seed != @origin.seed { fail Refusal.other_seed(batch.origin.seed) }
  if batch.span.end > @years { fail Refusal.past_the_end }

  at = @batches.partition_point(other => other.span.end <= batch.span.start)
  if at < @batches.size and @batches[at].span.start < batch.span.end {
    fail Refusal.counted_already
  }

  @batches.insert(at, batch)
}

// Puts a replay in the place of the batch that it repeats.
pub fn Ledger.widen(edit self, at: Size, take replay: Batch) {
  require at < @batches.size
  claim succeeds == (old replay).widens(old @batches[at])
  claim @origin == old @origin and @years == old @years
  claim @batches
    == if succeeds { (old @batches).with_item_at(at, old replay) } else { old @batches }

  // No year that was kept is lost, and nor are the line totals.
  claim (old @batches)[at].kept.is_prefix_of(@batches[at].kept)
  claim (old @batches)[at].line_totals is none
    or @batches[at].line_totals == (old @batches)[at].line_totals

  // A true replay keeps the ledger true.
  claim every losses: List<Loss> {
    if (old self).records(losses) and describes(old replay, losses) { @records(losses) }
  }

  if replay.origin.model_version != @origin.model_version { fail Refusal.other_version }
  if not replay.widens(@batches[at]) { fail Refusal.not_repeated }
  @batches[at] = replay
}

// Returns the years that are still to be simulated, in order.
pub fn Ledger.gaps(self) -> List<Span> {
  claim every index in 0..@years {
    @counts(index) or any gap in result { gap.start <= index < gap.end }
  }

  claim every gap in result {
    gap.end <= @years
      and every batch in @batches { batch.span.end <= gap.start or gap.end <= batch.span.start }
  }

  claim every i in 0..result.size, j in i + 1..result.size { result[i].end <= result[j].start }
  claim result.is_empty() == @is_finished()

  var gaps = List<Span>(), start: Index = 0
  for batch in @batches {
    if start < batch.span.start { gaps.push(Span { start, end: batch.span.start }) }
    start = batch.span.end
  }

  if start < @years { gaps.push(Span { start, end: @years }) }
  gaps
}

// Cuts the run short at its first year that isn't committed, which leaves a finished run. Returns
// none if that's year 1.
pub fn Ledger.so_far(take self) -> Ledger? {
  claim (result is none) == not (old self).counts(0)
  claim if result is some(cut) {
    cut.origin == old @origin
      and cut.is_finished()
      and not (old self).counts(cut.years)
      and every batch in cut.batches { (old @batches).has(batch) }
  }

  years = try Count.of(@gaps().first()?.start else @years)
  @batches.retain(batch => batch.span.end <= years)
  @years = years
  self
}

pub fn Ledger.years_done(self) -> Int { @batches.sum(batch => batch.span.size()) }

// Returns the sum of all the losses so far.
pub fn Ledger.total(self) -> i128 {
  claim every losses: List<Loss> {
    if @records(losses) { result == losses.sum() }
  }

  prove every losses: List<Loss> {
    if @records(losses) { @batches.sum(batch => batch.total) == losses.sum() }
  } by {
    totals_add_up(self, losses, @batches.size - 1)
  }

  @batches.sum(batch => batch.total)
}

// In a finished ledger each batch starts where the one before it ends, so their totals join up.
proof fn totals_add_up(ledger: Ledger, losses: [Loss], last: Int) {
  require ledger.records(losses), 0 <= last < ledger.batches.size
  claim ledger.batches[..=last].sum(batch => batch.total)
    == losses[..ledger.batches[last].span.end].sum()
  decreases last

  start = if last == 0 { 0 } else { ledger.batches[last - 1].span.end }
  prove ledger.counts(start)
  if last > 0 { totals_add_up(ledger, losses, last - 1) }
}
