// Helpers for tests, and the slow, obvious way to rank years.
import ./batches { Origin, summarize }
import ./ledger { Ledger }
import ./years { Loss, Span, Year }

pub const origin = Origin { model_version: "test", seed: 1 }

// There are only a few of these, so generated runs are full of ties.
pub table Draw | loss: Loss {
  nothing      | 0
  small        | 1
  medium       | 40
  large        | 41
  largest      | 0x7fff_ffff_ffff_ffff
}

// Sorts every year. The sort is stable, so of two equal losses the earlier stays first.
pub fn ranked(losses: [Loss], start: Int = 0) -> List<Year> {
  all = List.filled_by(losses.size, i => Year { index: start + i, loss: losses[i] })
  all.sorted_by(year => -year.loss)
}

pub fn total(losses: [Loss]) -> i128 {
  var sum: i128 = 0
  for loss in losses { sum += loss }
  sum
}

// A finished run of these losses, in batches of `batch_years` that each keep `keep` years.
pub fn ledger_of(losses: [Loss], batch_years: Int, keep: Int) -> Ledger {
  var ledger = Ledger.new(origin, losses.size)
  for start in 0..losses.size by batch_years {
    end = min(start + batch_years, losses.size)
    ledger.add(summarize(origin, Span { start, end }, losses[start..end], keep))
  }

  ledger
}

pub type BatchYears = Int where 1 <= it <= 9
pub type Keep = Int where 0 <= it <= 4
