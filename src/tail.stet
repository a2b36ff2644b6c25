// Finds a run's worst years from what its batches kept, or says which batches stand in the way. It
// goes by the ceilings alone, and so is a check on the search in replays.stet.
part proofs/tail

import ./batches { Batch, is_under }
import ./ledger { Ledger }
import ./years { Count, Loss, Year, is_distinct, is_ranked, sort_worst_first }

// The top of a run's ranking, as far as the kept years give its losses. The first `exact_size` of
// `worst` are the very years. The rest tie with the highest ceiling, so they may be standing in for
// earlier years that were discarded.
pub data Ranking { worst: List<Year>, exact_size: Size }

// Whether `sorted` is what comes of sorting every year of a run, worst first.
pub spec fn is_sorted_run(sorted: [Year], losses: [Loss]) -> Bool {
  sorted.size == losses.size
    and is_ranked(sorted)
    and (every year in sorted { year.index < losses.size and year.loss == losses[year.index] })
    and every index in 0..losses.size { sorted.has(Year { index, loss: losses[index] }) }
}

// Whether a batch discarded one of the `size` worst years of the run, and so has to be replayed.
pub spec fn needs_replay(batch: Batch, sorted: [Year], size: Int) -> Bool {
  any rank in 0..min(size, sorted.size) { batch.discarded(sorted[rank]) }
}

pub spec fn is_tail_kept(ledger: Ledger, sorted: [Year], size: Int) -> Bool {
  size <= sorted.size and every batch in ledger.batches { not needs_replay(batch, sorted, size) }
}

// Whether a tail can be measured with no replay. To split it by line takes its very years.
// Otherwise it takes only their losses, so a kept year can stand in for a discarded one that ties.
pub spec fn is_tail_known(ledger: Ledger, sorted: [Year], size: Int, by_line: Bool) -> Bool {
  if by_line { is_tail_kept(ledger, sorted, size) } else { size <= known_losses(ledger) }
}

// How many kept years have a loss as large as the highest ceiling. With no ceiling, that's all.
spec fn known_losses(ledger: Ledger) -> Int {
  ledger.batches.flat_map(batch => batch.kept).count(year => reaches_every_ceiling(year, ledger))
}

// Whether a year's loss is as large as every ceiling's.
spec fn reaches_every_ceiling(year: Year, ledger: Ledger) -> Bool {
  every batch in ledger.batches {
    if batch.ceiling is some(ceiling) { year.loss >= ceiling.loss }
  }
}

// Whether these years have the losses that `sorted` starts with.
pub spec fn has_losses_of(worst: [Year], sorted: [Year]) -> Bool {
  worst.size <= sorted.size and every rank, year in worst { year.loss == sorted[rank].loss }
}

// Whether this has the years, and then the losses, that `sorted` starts with, and goes just as far
// as the kept years allow.
pub spec fn Ranking.is_top_of(self, ledger: Ledger, sorted: [Year]) -> Bool {
  @exact_size <= @worst.size
    and @worst[..@exact_size].is_prefix_of(sorted)
    and has_losses_of(@worst, sorted)
    and @worst.size == known_losses(ledger)
    and every size: Count { is_tail_kept(ledger, sorted, size) == (size <= @exact_size) }
}

// Finds all that's known of a finished run's ranking, with no replay.
pub fn Ranking.new(ledger: Ledger) -> Ranking {
  claim every losses: List<Loss>, sorted: List<Year> {
    if ledger.records(losses) and is_sorted_run(sorted, losses) { result.is_top_of(ledger, sorted) }
  }

  // Even if a batch is untrue, a year counts as exact only if every ceiling ranks below it.
  claim result.exact_size <= result.worst.size and result.worst.size == known_losses(ledger)
  claim every batch in ledger.batches, year in result.worst[..result.exact_size] {
    if batch.ceiling is some(ceiling) { year.outranks(ceiling) }
  }

  ceiling = highest_ceiling(ledger.batches)
  least = ceiling?.loss else 0
  worst = worst_kept(ledger, least)
  exact_size = worst.partition_point(year => not is_under(year, ceiling))

  prove every losses: List<Loss>, sorted: List<Year> {
    if ledger.records(losses) and is_sorted_run(sorted, losses) {
      worst[..exact_size].is_prefix_of(sorted)
        and has_losses_of(worst, sorted)
        and sorted.get(exact_size) == ceiling
        and is_tail_kept(ledger, sorted, exact_size)
        and not is_tail_kept(ledger, sorted, exact_size + 1)
    }
  } by {
    prove every year in sorted { worst.has(year) or is_under(year, ceiling) } by {
      prove ledger.counts(year.index)
    }

    ceiling_comes_next(worst, exact_size, ceiling, sorted)
    prove every rank, year in worst { rank < sorted.size and year.loss == sorted[rank].loss } by {
      ranks_no_higher(worst, sorted, rank)
    }

    kept_down_to_the_ceiling(ledger, losses, sorted, exact_size)
  }

  Ranking { worst, exact_size }
}

// Whether every ceiling ranks below the `size` worst years, so that none of those was discarded.
pub fn Ranking.has_years(self, size: Count) -> Bool { size <= @exact_size }

// Returns the positions of the batches whose ceilings don't prove that they kept all they have of
// the `size` worst years.
pub fn batches_in_doubt(ledger: Ledger, size: Count) -> List<Size> {
  claim every at in result { at < ledger.batches.size }

  // Each batch that lacks one of those years is named, and none is if they were all kept.
  claim every losses: List<Loss>, sorted: List<Year> {
    if ledger.records(losses) and is_sorted_run(sorted, losses) and size <= ledger.years {
      result.is_empty() == is_tail_kept(ledger, sorted, size)
        and every at, batch in ledger.batches {
          if needs_replay(batch, sorted, size) { result.has(at) }
        }
    }
  }

  known = worst_kept(ledger, least: 0)
  cutoff: Year? = known.get(size - 1)
  prove every losses: List<Loss>, sorted: List<Year> {
    if ledger.records(losses) and is_sorted_run(sorted, losses) {
      is_fair_cutoff(cutoff, ledger, sorted, size)
    }
  } by {
    kept_years_give_a_fair_cutoff(known, ledger, losses, sorted, size)
  }

  not_ruled_out(ledger.batches, cutoff)
}

// `cutoff` is the last year of the tail going by the kept years, or none if too few were kept.
fn not_ruled_out(batches: [Batch], cutoff: Year?) -> List<Size> {
  claim every at in 0..batches.size { result.has(at) == not is_irrelevant(batches[at], cutoff) }
  claim every at in result { at < batches.size }
  claim result.is_empty() == every batch in batches { is_irrelevant(batch, cutoff) }

  var in_doubt = List<Size>()
  for at, batch in batches {
    if not is_irrelevant(batch, cutoff) { in_doubt.push(at) }
  }

  in_doubt
}

// Whether a batch's ceiling proves that it discarded no year of the tail.
fn is_irrelevant(batch: Batch, cutoff: Year?) -> Bool {
  ceiling = batch.ceiling else return true
  cutoff is some(last) and last.outranks(ceiling)
}

spec fn is_highest_ceiling(highest: Year?, batches: [Batch]) -> Bool {
  (highest is none or any batch in batches { batch.ceiling == highest })
    and every batch in batches {
      if batch.ceiling is some(ceiling) { is_under(ceiling, highest) }
    }
}

// Returns the worst year that was discarded, if any was.
fn highest_ceiling(batches: [Batch]) -> Year? {
  claim is_highest_ceiling(result, batches)

  var highest: Year? = none
  for batch in batches {
    if batch.ceiling is some(ceiling) and not is_under(ceiling, highest) { highest = ceiling }
  }

  highest
}

// Returns the kept years that lost at least `least`, worst first.
fn worst_kept(ledger: Ledger, least: Loss) -> List<Year> {
  claim result.size
    == ledger.batches.flat_map(batch => batch.kept).count(year => year.loss >= least)
  claim every batch in ledger.batches, year in batch.kept {
    if year.loss >= least { result.has(year) }
  }

  claim every year in result {
    year.loss >= least and any batch in ledger.batches { batch.kept.has(year) }
  }

  claim every i in 0..result.size, j in i + 1..result.size { not result[j].outranks(result[i]) }
  claim if every batch in ledger.batches { keeps_its_own(batch) } { is_ranked(result) }

  var years = kept_years(ledger)
  if least > 0 { years.retain(year => year.loss >= least) }
  sort_worst_first(edit years)
  years
}

// Whether a batch's kept years are its own, with none twice.
spec fn keeps_its_own(batch: Batch) -> Bool {
  is_distinct(batch.kept)
    and every year in batch.kept { batch.span.start <= year.index < batch.span.end }
}

fn kept_years(ledger: Ledger) -> List<Year> {
  claim result == ledger.batches.flat_map(batch => batch.kept)
  claim every batch in ledger.batches {
    every year in batch.kept { result.has(year) }
  }

  claim every year in result {
    any batch in ledger.batches { batch.kept.has(year) }
  }

  claim if every batch in ledger.batches { keeps_its_own(batch) } { is_distinct(result) }

  var years = List<Year>()
  for batch in ledger.batches { years.extend(batch.kept) }

  years
}
