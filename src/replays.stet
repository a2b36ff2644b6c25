// Chooses the batches to replay. It goes down the run's ranking by merging the batches' kept years.
// When a ceiling comes up as the next worst year, that batch discarded a year of the tail, and so
// it has to be replayed. No other batch is. tail.stet doesn't trust this, and checks the ceilings
// itself.
part proofs/replays

import ./batches { Batch, describes }
import ./ledger { Ledger }
import ./quotas { Quota, spare_years }
import ./tail { is_sorted_run, is_tail_kept, needs_replay }
import ./years { Count, Index, Loss, Year }

// `at` is a position in the ledger.
pub data Replay { at: Size, quota: Quota }

// The worst year of a batch that the merge hasn't passed yet, and its rank in that batch, from 0.
type Head { year: Year, at: Size, rank: Size }

pub type Search { pub readonly size: Count, found: Index, heads: Heap<Head> }
  claim @found <= @size
  claim is_heap(@heads.items(), comes_first) and @heads.items().all_distinct(head => head.at)

// Whether the merge has passed just the `found` worst years of `sorted`, and each of them was kept.
pub spec fn Search.follows(self, ledger: Ledger, sorted: [Year]) -> Bool {
  @size <= sorted.size
    and is_tail_kept(ledger, sorted, @found)
    and are_heads(@heads.items(), ledger.batches, sorted, @found)
}

fn comes_first(a: Head, b: Head) -> Bool { a.year.outranks(b.year) }

// Starts looking for the `size` worst years of a finished run.
pub fn Search.new(ledger: Ledger, size: Count) -> Search {
  require size <= ledger.years
  claim result.size == size
  claim every losses: List<Loss>, sorted: List<Year> {
    if ledger.records(losses) and is_sorted_run(sorted, losses) { result.follows(ledger, sorted) }
  }

  var search = Search { size, found: 0, heads: Heap() }
  for at, batch in ledger.batches {
    invariant every head in search.heads.items() {
      head.at < at and head.rank == 0 and is_in_place(head, ledger.batches)
    }

    search.add_head(batch, at, rank: 0)
  }

  prove every losses: List<Loss>, sorted: List<Year> {
    if ledger.records(losses) and is_sorted_run(sorted, losses) {
      are_heads(search.heads.items(), ledger.batches, sorted, 0)
    }
  } by {
    first_years_are_heads(search.heads.items(), ledger, losses, sorted)
  }

  search
}

// Returns the next replay, or none once the tail is known. The caller widens that batch in the
// ledger before it asks again. That turns the ceiling into a kept year, so the heads stay right.
pub fn Search.next(edit self, ledger: Ledger) -> Replay? {
  claim @size == old @size

  // A batch is replayed only if it discarded a year of the tail, and then it keeps more than
  // before. The search ends only when no batch has.
  claim every losses: List<Loss>, sorted: List<Year> {
    if ledger.records(losses)
        and is_sorted_run(sorted, losses)
        and (old self).follows(ledger, sorted) {
      @follows(ledger, sorted)
        and if result is some(replay) {
          replay.at < ledger.batches.size
            and needs_replay(ledger.batches[replay.at], sorted, @size)
            and replay.quota.least > ledger.batches[replay.at].kept.size
        } else {
          is_tail_kept(ledger, sorted, @size)
        }
    }
  }

  while @found < @size {
    invariant every losses: List<Loss>, sorted: List<Year> {
      if ledger.records(losses)
          and is_sorted_run(sorted, losses)
          and (old self).follows(ledger, sorted) {
        @follows(ledger, sorted)
      }
    }

    spec before = self
    spec heads = @heads.items()

    // The top head is the run's next worst year, so there is one.
    prove every losses: List<Loss>, sorted: List<Year> {
      if ledger.records(losses) and is_sorted_run(sorted, losses) and @follows(ledger, sorted) {
        heads.size > 0
          and heads[0].year == sorted[@found]
          and is_in_place(heads[0], ledger.batches)
          and (heads[0].rank == ledger.batches[heads[0].at].kept.size)
            == ledger.batches[heads[0].at].discarded(sorted[@found])
      }
    } by {
      top_is_next(heads, ledger, losses, sorted, @found)
    }

    head = copy (@heads.peek() else panic("a finished run has at least `size` years"))
    batch = ledger.batches[head.at]
    if head.rank == batch.kept.size {
      rival = @runner_up()
      return Replay { at: head.at, quota: @quota(batch, ledger.years, rival) }
    }

    @heads.pop(comes_first)
    @add_head(batch, head.at, head.rank + 1)
    @found += 1

    prove every losses: List<Loss>, sorted: List<Year> {
      if ledger.records(losses)
          and is_sorted_run(sorted, losses)
          and before.follows(ledger, sorted) {
        @follows(ledger, sorted)
      }
    } by {
      passing_keeps_heads(@heads.items(), heads, head, ledger, losses, sorted, before.found)
    }
  }

  none
}

// Widening a batch leaves the search where it was.
pub proof fn widening_is_followed(
  search: Search,
  before: Ledger,
  after: Ledger,
  at: Int,
  sorted: [Year],
) {
  require search.follows(before, sorted),
    0 <= at < before.batches.size,
    before.batches.size == after.batches.size
  require after.batches == before.batches.with_item_at(at, after.batches[at])
  require after.batches[at].widens(before.batches[at])
  claim search.follows(after, sorted)
}

fn Search.add_head(edit self, batch: Batch, at: Size, rank: Size) {
  proved require every head in @heads.items() { head.at != at }
  claim @size == old @size and @found == old @found
  claim every head: Head {
    @heads.items().has(head)
      == ((old @heads.items()).has(head)
        or (head.at == at and head.rank == rank and year_at(batch, rank) == head.year))
  }

  year = batch.kept.get(rank) else batch.ceiling else return
  @heads.push(Head { year, at, rank }, comes_first)
}

// Returns the year of the head that comes after the top one.
fn Search.runner_up(edit self) -> Year? {
  claim @size == old @size and @found == old @found
  claim is_permutation(@heads.items(), old @heads.items())

  top = try @heads.pop(comes_first)
  year = @heads.peek()?.year
  @heads.push(top, comes_first)
  year
}

// A replay keeps the batch's fair share of the tail, with a margin that chance hardly ever uses up.
// Ties can, since the earliest batches then have more than their share. So it also keeps the years
// that outrank `rival`, the first of the other heads, since they come next in the run's ranking.
fn Search.quota(self, batch: Batch, run_years: Count, rival: Year?) -> Quota {
  claim if @found < @size and batch.kept.size < batch.span.size() { result.least > batch.kept.size }

  share = Int(i128(@size) * batch.span.size() / run_years)
  least = max(share + share / 4 + spare_years, batch.kept.size + 1)
  most = max(least, batch.kept.size + @size - @found)
  Quota { least: min(least, batch.span.size()), most: min(most, batch.span.size()), rival }
}
