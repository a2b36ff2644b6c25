// Why the merge meets a run's years in the order that a sort would give them.
part of replays

// The year that stands for a batch once `rank` of its years are passed.
spec fn year_at(batch: Batch, rank: Int) -> Year? {
  if 0 <= rank < batch.kept.size { batch.kept[rank] } else { batch.ceiling }
}

spec fn is_in_place(head: Head, batches: [Batch]) -> Bool {
  head.at < batches.size
    and head.rank <= batches[head.at].kept.size
    and year_at(batches[head.at], head.rank) == head.year
}

// Whether a head is from the same batch as a year, and is that year or a worse one.
spec fn leads(head: Head, year: Year, batches: [Batch]) -> Bool {
  head.at < batches.size
    and batches[head.at].span.start <= year.index < batches[head.at].span.end
    and not year.outranks(head.year)
}

// Whether these are the heads once the `found` worst years are passed: none of those is a head, and
// every other year has a head that leads it.
spec fn are_heads(heads: [Head], batches: [Batch], sorted: [Year], found: Int) -> Bool {
  0 <= found <= sorted.size
    and (every head in heads {
      is_in_place(head, batches) and (found == 0 or sorted[found - 1].outranks(head.year))
    })
    and every rank in found..sorted.size {
      any head in heads { leads(head, sorted[rank], batches) }
    }
}

// Whether `after` is `before`, with the next year of `batch` in the place of `passed`.
spec fn is_advanced(after: [Head], before: [Head], passed: Head, batch: Batch) -> Bool {
  every head: Head {
    after.has(head)
      == if head.at == passed.at {
        head.rank == passed.rank + 1 and year_at(batch, head.rank) == head.year
      } else {
        before.has(head)
      }
  }
}

// A batch's year at a rank is its own, and leads all but the years that it kept before that rank.
proof fn year_at_leads_the_rest(batch: Batch, losses: [Loss], rank: Int, year: Year) {
  require describes(batch, losses), 0 <= rank <= batch.kept.size
  require batch.span.start <= year.index < batch.span.end, year.loss == losses[year.index]
  require rank == 0 or batch.kept[rank - 1].outranks(year)
  claim year_at(batch, rank) is some(next) and not year.outranks(next)
}

proof fn first_years_are_heads(heads: [Head], ledger: Ledger, losses: [Loss], sorted: [Year]) {
  require ledger.records(losses), is_sorted_run(sorted, losses)
  require every head in heads { is_in_place(head, ledger.batches) }
  require every at in 0..ledger.batches.size {
    if year_at(ledger.batches[at], 0) is some(year) { heads.has(Head { year, at, rank: 0 }) }
  }

  claim are_heads(heads, ledger.batches, sorted, 0)

  prove every year in sorted {
    any head in heads { leads(head, year, ledger.batches) }
  } by {
    prove ledger.counts(year.index)
  }
}

// The top of the heap is the next worst year of the run. It's a ceiling if that year was discarded.
proof fn top_is_next(heads: [Head], ledger: Ledger, losses: [Loss], sorted: [Year], found: Int) {
  require ledger.records(losses), is_sorted_run(sorted, losses), found < sorted.size
  require are_heads(heads, ledger.batches, sorted, found), is_heap(heads, comes_first)
  claim heads.size > 0 and heads[0].year == sorted[found] and is_in_place(heads[0], ledger.batches)
  claim (heads[0].rank == ledger.batches[heads[0].at].kept.size)
    == ledger.batches[heads[0].at].discarded(sorted[found])

  // Some head leads that year, and no head ranks above the top one.
  heap_root_is_minimum(heads, comes_first)

  // So the top head ranks no lower than that year.
  prove not sorted[found].outranks(heads[0].year)

  // The top head is a real year that hasn't been passed, so it can't rank any higher either.
  prove is_in_place(heads[0], ledger.batches)
  prove describes(ledger.batches[heads[0].at], losses)
}

proof fn passing_keeps_heads(
  after: [Head],
  before: [Head],
  passed: Head,
  ledger: Ledger,
  losses: [Loss],
  sorted: [Year],
  found: Int,
) {
  require ledger.records(losses), is_sorted_run(sorted, losses), found < sorted.size
  require are_heads(before, ledger.batches, sorted, found), is_tail_kept(ledger, sorted, found)
  require before.has(passed), passed.year == sorted[found], passed.at < ledger.batches.size
  require passed.rank < ledger.batches[passed.at].kept.size
  require is_advanced(after, before, passed, ledger.batches[passed.at])
  claim are_heads(after, ledger.batches, sorted, found + 1)
  claim is_tail_kept(ledger, sorted, found + 1)

  batch = ledger.batches[passed.at]
  prove describes(batch, losses) and batch.kept[passed.rank] == sorted[found]
  prove every head in after {
    is_in_place(head, ledger.batches) and sorted[found].outranks(head.year)
  } by {
    prove after.has(head)
    if head.at != passed.at { prove describes(ledger.batches[head.at], losses) }
  }

  prove every rank in found + 1..sorted.size {
    any head in after { leads(head, sorted[rank], ledger.batches) }
  } by {
    if before.first_where(head => leads(head, sorted[rank], ledger.batches)) is some(leader) {
      if leader.at == passed.at {
        year_at_leads_the_rest(batch, losses, passed.rank + 1, sorted[rank])
        if year_at(batch, passed.rank + 1) is some(year) {
          next = Head { year, at: passed.at, rank: passed.rank + 1 }
          prove after.has(next) and leads(next, sorted[rank], ledger.batches)
        }
      }
    }
  }
}
