// Why the kept years that outrank every ceiling are the start of a sort of every year.
part of tail

// Whether a cutoff rules out no batch that needs a replay, and rules out all if none does.
spec fn is_fair_cutoff(cutoff: Year?, ledger: Ledger, sorted: [Year], size: Int) -> Bool {
  (every batch in ledger.batches {
    if needs_replay(batch, sorted, size) { not is_irrelevant(batch, cutoff) }
  })
    and if is_tail_kept(ledger, sorted, size) {
      cutoff is not none and every batch in ledger.batches { is_irrelevant(batch, cutoff) }
    }
}

proof fn kept_years_give_a_fair_cutoff(
  known: [Year],
  ledger: Ledger,
  losses: [Loss],
  sorted: [Year],
  size: Count,
) {
  require ledger.records(losses), is_sorted_run(sorted, losses), is_ranked(known)
  require every year in known { sorted.has(year) }
  require every batch in ledger.batches, year in batch.kept { known.has(year) }
  claim is_fair_cutoff(known.get(size - 1), ledger, sorted, size)

  if size <= known.size { ranks_no_higher(known, sorted, size - 1) }

  if is_tail_kept(ledger, sorted, size) {
    prove every rank in 0..size { known.has(sorted[rank]) } by {
      prove ledger.counts(sorted[rank].index)
    }

    has_the_start(known, sorted, size)
    prove every batch in ledger.batches { is_irrelevant(batch, known[size - 1]) } by {
      if batch.ceiling is some(ceiling) { prove sorted.has(ceiling) and batch.discarded(ceiling) }
    }
  }
}

// If all that `known` lacks ranks below its first `size` years, those are the first of `sorted`
// too.
proof fn same_start(known: [Year], sorted: [Year], size: Int, count: Int) {
  require 0 <= count <= size, 1 <= size <= known.size
  require is_ranked(known), is_ranked(sorted)
  require every year in known { sorted.has(year) }
  require every year in sorted { known.has(year) or known[size - 1].outranks(year) }
  claim count <= sorted.size and every i in 0..count { known[i] == sorted[i] }
  decreases count

  if count > 0 { same_start(known, sorted, size, count - 1) }
}

// Leaving years out of a ranking can only put lesser ones in their places.
proof fn ranks_no_higher(known: [Year], sorted: [Year], rank: Int) {
  require 0 <= rank < known.size
  require is_ranked(known), is_ranked(sorted)
  require every year in known { sorted.has(year) }
  claim rank < sorted.size and not known[rank].outranks(sorted[rank])
  decreases rank

  if rank > 0 { ranks_no_higher(known, sorted, rank - 1) }
}

// If `known` has the first `count` years of `sorted` anywhere, it starts with them.
proof fn has_the_start(known: [Year], sorted: [Year], count: Int) {
  require 0 <= count <= sorted.size
  require is_ranked(known), is_ranked(sorted)
  require every year in known { sorted.has(year) }
  require every rank in 0..count { known.has(sorted[rank]) }
  claim count <= known.size and every rank in 0..count { known[rank] == sorted[rank] }
  decreases count

  if count > 0 { has_the_start(known, sorted, count - 1) }
}

// If `known` has every year above a ceiling, `sorted` starts with those, and then has the ceiling.
proof fn ceiling_comes_next(known: [Year], above: Int, ceiling: Year?, sorted: [Year]) {
  require is_ranked(known), is_ranked(sorted), 0 <= above <= known.size
  require every year in known { sorted.has(year) }
  require every year in sorted { known.has(year) or is_under(year, ceiling) }
  require every rank, year in known { (rank < above) == not is_under(year, ceiling) }
  require if ceiling is some(year) { sorted.has(year) }
  claim known[..above].is_prefix_of(sorted) and sorted.get(above) == ceiling

  if above > 0 { same_start(known, sorted, above, above) }
}

// The highest ceiling is the first year of the ranking that wasn't kept.
proof fn kept_down_to_the_ceiling(ledger: Ledger, losses: [Loss], sorted: [Year], rank: Int) {
  require ledger.records(losses), is_sorted_run(sorted, losses), 0 <= rank <= sorted.size
  require is_highest_ceiling(sorted.get(rank), ledger.batches)
  claim is_tail_kept(ledger, sorted, rank) and not is_tail_kept(ledger, sorted, rank + 1)
}
