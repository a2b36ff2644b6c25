// Chooses the batches to replay. It goes down the run's ranking by merging the batches' kept years.
// When a ceiling comes up as the next worst year, that batch discarded a year of the tail, and so
// it has to be replayed. No other batch is. tail.stet doesn't trust this, and checks the ceilings
// itself.
import ./batches { Batch }
import ./ledger { Ledger }
import ./years { Count, Index, Year }

// `at` is a position in the ledger, and `keep` is how many years the replay should keep.
pub data Replay { at: Size, keep: Index }

// The worst year of a batch that the merge hasn't passed yet, and its rank in that batch, from 0.
type Head { year: Year, at: Size, rank: Size }

pub type Search { size: Count, found: Index, heads: Heap<Head> }

fn comes_first(a: Head, b: Head) -> Bool { a.year.outranks(b.year) }

// Starts looking for the `size` worst years of a finished run.
pub fn Search.new(ledger: Ledger, size: Count) -> Search {
  require size <= ledger.years

  var search = Search { size, found: 0, heads: Heap() }
  for at, batch in ledger.batches { search.add_head(batch, at, rank: 0) }
  search
}

// Returns the next replay, or none once the tail is known. The caller widens that batch in the
// ledger before it asks again. That turns the ceiling into a kept year, so the heads stay right.
pub fn Search.next(edit self, ledger: Ledger) -> Replay? {
  while @found < @size {
    head = copy (@heads.peek() else panic("a finished run has at least `size` years"))
    batch = ledger.batches[head.at]
    if head.rank == batch.kept.size {
      return Replay { at: head.at, keep: @years_to_keep(batch, ledger.years) }
    }

    @heads.pop(comes_first)
    @add_head(batch, head.at, head.rank + 1)
    @found += 1
  }

  none
}

fn Search.add_head(edit self, batch: Batch, at: Size, rank: Size) {
  year = batch.kept.get(rank) else batch.ceiling else return
  @heads.push(Head { year, at, rank }, comes_first)
}

// A replay keeps the batch's fair share of the tail, with a margin that chance hardly ever uses up.
// Ties can, as when the tail reaches years with no loss and the earliest batch has them all. Then
// it keeps all that the tail could still need, so no batch is replayed more than twice.
fn Search.years_to_keep(self, batch: Batch, run_years: Count) -> Index {
  share = Int(i128(@size) * batch.span.size() / run_years)
  usual = share + share / 4 + 32
  wanted = if batch.kept.size < usual { usual } else { batch.kept.size + @size - @found }
  min(wanted, batch.span.size())
}
