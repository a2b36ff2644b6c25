// Finds a run's worst years from what its batches kept, or says which batches stand in the way.
part proofs/tail

import ./batches { Batch, is_under }
import ./ledger { Ledger }
import ./years { Count, Loss, Year, is_distinct, is_ranked, sort_worst_first }

// `in_doubt` holds the positions of the batches that may have discarded a year of the tail.
pub type Assessment = exact(List<Year>) | in_doubt(List<Size>)

// Whether `sorted` is what comes of sorting every year of a run, worst first.
pub spec fn is_sorted_run(sorted: [Year], losses: [Loss]) -> Bool {
  sorted.size == losses.size
    and is_ranked(sorted)
    and (every year in sorted { year.index < losses.size and year.loss == losses[year.index] })
    and every index in 0..losses.size { sorted.has(Year { index, loss: losses[index] }) }
}

// Whether a batch discarded one of the `size` worst years of the run, and so has to be replayed.
pub spec fn needs_replay(batch: Batch, sorted: [Year], size: Int) -> Bool {
  any rank in 0..min(size, sorted.size) { batch.discarded(sorted[rank]) }
}

pub spec fn is_tail_kept(ledger: Ledger, sorted: [Year], size: Int) -> Bool {
  size <= sorted.size and every batch in ledger.batches { not needs_replay(batch, sorted, size) }
}

// Whether a tail can be measured with no replay. To split it by line takes its very years.
// Otherwise it takes only their losses, so a kept year can stand in for a discarded one that ties.
pub spec fn is_tail_known(ledger: Ledger, sorted: [Year], size: Int, by_line: Bool) -> Bool {
  if by_line { is_tail_kept(ledger, sorted, size) } else { size <= known_losses(ledger) }
}

// How many kept years have a loss as large as the highest ceiling. With no ceiling, that's all.
spec fn known_losses(ledger: Ledger) -> Int {
  ledger.batches.flat_map(batch => batch.kept).count(year => reaches_every_ceiling(year, ledger))
}

// Whether a year's loss is as large as every ceiling's.
spec fn reaches_every_ceiling(year: Year, ledger: Ledger) -> Bool {
  every batch in ledger.batches {
    if batch.ceiling is some(ceiling) { year.loss >= ceiling.loss }
  }
}

// Looks for the `size` worst years of a finished run.
pub fn assess(ledger: Ledger, size: Count) -> Assessment {
  claim if result is :exact(worst) { worst.size == size }

  // The answer is the one that sorting every simulated year would give.
  claim every losses: List<Loss>, sorted: List<Year> {
    if ledger.records(losses) and is_sorted_run(sorted, losses) and result is :exact(worst) {
      worst.is_prefix_of(sorted)
    }
  }

  claim if result is :in_doubt(positions) {
    every at in positions { at < ledger.batches.size }
  }

  // A batch is passed over only if its ceiling ranks below the whole tail.
  claim if result is :exact(worst) {
    every batch in ledger.batches, year in worst {
      if batch.ceiling is some(ceiling) { year.outranks(ceiling) }
    }
  }

  // There's an answer whenever the tail was kept. Otherwise each batch that lacks a year is named.
  claim every losses: List<Loss>, sorted: List<Year> {
    if ledger.records(losses) and is_sorted_run(sorted, losses) {
      match result {
        :exact(_) => is_tail_kept(ledger, sorted, size)
        :in_doubt(positions) => not is_tail_kept(ledger, sorted, size)
          and every at, batch in ledger.batches {
            if needs_replay(batch, sorted, size) { positions.has(at) }
          }
      }
    }
  }

  var worst = kept_years(ledger)
  sort_worst_first(edit worst)
  spec known = worst
  worst.truncate(size)

  in_doubt = batches_in_doubt(ledger.batches, cutoff: worst.get(size - 1))
  spec cutoff = known.get(size - 1)
  prove every losses: List<Loss>, sorted: List<Year> {
    if ledger.records(losses) and is_sorted_run(sorted, losses) {
      is_fair_cutoff(cutoff, ledger, sorted, size)
    }
  } by {
    kept_years_give_a_fair_cutoff(known, ledger, losses, sorted, size)
  }

  if worst.size < size or not in_doubt.is_empty() { return :in_doubt(in_doubt) }

  // Every batch's ceiling ranks below the tail. So every discarded year does too.
  prove every batch in ledger.batches { is_irrelevant(batch, known[size - 1]) }
  prove every losses: List<Loss>, sorted: List<Year> {
    if ledger.records(losses) and is_sorted_run(sorted, losses) { worst.is_prefix_of(sorted) }
  } by {
    prove every year in sorted { known.has(year) or known[size - 1].outranks(year) } by {
      prove ledger.counts(year.index)
      prove any batch in ledger.batches { batch.kept.has(year) or is_under(year, batch.ceiling) }
    }

    same_start(known, sorted, size, size)
  }

  :exact(worst)
}

// The top of a run's ranking, as far as the kept years give its losses. The first `ranked` of
// `worst` are the very years. The rest tie with the highest ceiling, so they may be standing in for
// earlier years that were discarded.
pub data Known { worst: List<Year>, ranked: Size }

// Finds all that's known of a finished run's ranking, with no replay.
pub fn Known.new(ledger: Ledger) -> Known {
  claim result.ranked <= result.worst.size

  // It has the years, and then the losses, that sorting every simulated year would give.
  claim every losses: List<Loss>, sorted: List<Year> {
    if ledger.records(losses) and is_sorted_run(sorted, losses) {
      result.worst[..result.ranked].is_prefix_of(sorted) and has_losses_of(result.worst, sorted)
    }
  }

  // It goes as far as the kept years allow, and no further.
  claim every losses: List<Loss>, sorted: List<Year>, size: Count {
    if ledger.records(losses) and is_sorted_run(sorted, losses) {
      is_tail_kept(ledger, sorted, size) == (size <= result.ranked)
    }
  }

  claim result.worst.size == known_losses(ledger)

  ceiling = highest_ceiling(ledger.batches)
  var worst = kept_years(ledger)
  least = ceiling?.loss else 0
  proof count_same(worst, year => year.loss >= least, year => reaches_every_ceiling(year, ledger))
  worst.retain(year => year.loss >= least)
  sort_worst_first(edit worst)
  ranked = worst.partition_point(year => not is_under(year, ceiling))

  prove every losses: List<Loss>, sorted: List<Year> {
    if ledger.records(losses) and is_sorted_run(sorted, losses) {
      worst[..ranked].is_prefix_of(sorted)
        and has_losses_of(worst, sorted)
        and sorted.get(ranked) == ceiling
        and is_tail_kept(ledger, sorted, ranked)
        and not is_tail_kept(ledger, sorted, ranked + 1)
    }
  } by {
    prove is_ranked(worst) and every year in worst { sorted.has(year) }
    prove every year in sorted { worst.has(year) or is_under(year, ceiling) } by {
      prove ledger.counts(year.index)
      prove any batch in ledger.batches { batch.kept.has(year) or is_under(year, batch.ceiling) }
    }

    ceiling_comes_next(worst, ranked, ceiling, sorted)
    prove every rank, year in worst { rank < sorted.size and year.loss == sorted[rank].loss } by {
      ranks_no_higher(worst, sorted, rank)
    }

    kept_down_to_the_ceiling(ledger, losses, sorted, ranked)
  }

  Known { worst, ranked }
}

// Whether these years have the losses that `sorted` starts with.
pub spec fn has_losses_of(worst: [Year], sorted: [Year]) -> Bool {
  worst.size <= sorted.size and every rank, year in worst { year.loss == sorted[rank].loss }
}

spec fn is_highest_ceiling(highest: Year?, batches: [Batch]) -> Bool {
  (highest is none or any batch in batches { batch.ceiling == highest })
    and every batch in batches {
      if batch.ceiling is some(ceiling) { is_under(ceiling, highest) }
    }
}

// Returns the worst year that was discarded, if any was.
fn highest_ceiling(batches: [Batch]) -> Year? {
  claim is_highest_ceiling(result, batches)

  var highest: Year? = none
  for batch in batches {
    if batch.ceiling is some(ceiling) and not is_under(ceiling, highest) { highest = ceiling }
  }

  highest
}

// Whether a batch's kept years are its own, with none twice.
spec fn keeps_its_own(batch: Batch) -> Bool {
  is_distinct(batch.kept)
    and every year in batch.kept { batch.span.start <= year.index < batch.span.end }
}

fn kept_years(ledger: Ledger) -> List<Year> {
  claim result == ledger.batches.flat_map(batch => batch.kept)
  claim every batch in ledger.batches {
    every year in batch.kept { result.has(year) }
  }

  claim every year in result {
    any batch in ledger.batches { batch.kept.has(year) }
  }

  claim if every batch in ledger.batches { keeps_its_own(batch) } { is_distinct(result) }

  var years = List<Year>()
  for batch in ledger.batches { years.extend(batch.kept) }

  years
}

// `cutoff` is the last year of the tail going by the kept years, or none if too few were kept.
fn batches_in_doubt(batches: [Batch], cutoff: Year?) -> List<Size> {
  claim every at in 0..batches.size { result.has(at) == not is_irrelevant(batches[at], cutoff) }
  claim every at in result { at < batches.size }
  claim result.is_empty() == every batch in batches { is_irrelevant(batch, cutoff) }

  var in_doubt = List<Size>()
  for at, batch in batches {
    if not is_irrelevant(batch, cutoff) { in_doubt.push(at) }
  }

  in_doubt
}

// Whether a batch's ceiling proves that it discarded no year of the tail.
fn is_irrelevant(batch: Batch, cutoff: Year?) -> Bool {
  ceiling = batch.ceiling else return true
  cutoff is some(last) and last.outranks(ceiling)
}
