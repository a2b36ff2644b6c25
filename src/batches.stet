// What is kept of a batch of years once the rest has been thrown away.
import bytes { Bytes }
import ./years { Index, Loss, Span, Year, is_distinct, is_ranked, sort_worst_first }

// What decides the loss of every year in a run.
pub data Origin { model_version: Text, seed: Int }

// `kept` is the batch's worst years, worst first. `ceiling` is the worst year that was discarded,
// if any was. It has the year's index as well as its loss, so that it settles ties too.
pub data Batch { origin: Origin, span: Span, total: i128, kept: List<Year>, ceiling: Year? }

pub Batch is Bytes { is_saved = true }

// Whether a batch tells the truth about a run in which year i loses `losses[i]`.
pub spec fn describes(batch: Batch, losses: [Loss]) -> Bool {
  batch.span.end <= losses.size
    and batch.total == losses[batch.span.start..batch.span.end].sum()
    and (every year in batch.kept {
      batch.span.start <= year.index < batch.span.end and year.loss == losses[year.index]
    })
    and is_ranked(batch.kept)
    and every index in batch.span.start..batch.span.end {
      batch.kept.has(Year { index, loss: losses[index] })
        or is_under(Year { index, loss: losses[index] }, batch.ceiling)
    }
}

pub fn is_under(year: Year, ceiling: Year?) -> Bool {
  ceiling is some(highest) and not year.outranks(highest)
}

// Sums up the losses of the years in `span`, and keeps the `keep` worst.
pub fn summarize(take origin: Origin, span: Span, losses: [Loss], keep: Index) -> Batch {
  require losses.size == span.size()
  claim result.origin == old origin and result.span == span
  claim every run: List<Loss> {
    if span.end <= run.size and run[span.start..span.end] == losses { describes(result, run) }
  }

  var total: i128 = 0, kept = List<Year>(), ceiling: Year? = none
  for offset, loss in losses {
    invariant total == losses[..offset].sum()
    invariant is_distinct(kept) and is_above(kept, ceiling)
    invariant every year in kept {
      span.start <= year.index < span.start + offset
        and year.loss == losses[year.index - span.start]
    }

    invariant every index in span.start..span.start + offset {
      kept.has(Year { index, loss: losses[index - span.start] })
        or is_under(Year { index, loss: losses[index - span.start] }, ceiling)
    }

    total += loss
    year = Year { index: span.start + offset, loss }
    if is_under(year, ceiling) { continue }

    // Letting the list double between sorts means that only a few short lists are ever sorted.
    kept.push(year)
    if kept.size > 2 * keep { discard_beyond(keep, edit kept, edit ceiling) }
  }

  discard_beyond(keep, edit kept, edit ceiling)
  Batch { origin, span, total, kept, ceiling }
}

spec fn is_above(years: [Year], ceiling: Year?) -> Bool {
  every year in years { not is_under(year, ceiling) }
}

fn discard_beyond(keep: Index, edit kept: List<Year>, edit ceiling: Year?) {
  proved require is_distinct(kept) and is_above(kept, ceiling)
  claim is_ranked(kept) and is_distinct(kept) and is_above(kept, ceiling)
  claim every year in kept { (old kept).has(year) }
  claim every year in old kept { kept.has(year) or is_under(year, ceiling) }
  claim if old ceiling is some(highest) { is_under(highest, ceiling) }

  sort_worst_first(edit kept)
  if kept.size > keep {
    ceiling = kept[keep]
    kept.truncate(keep)
  }
}

// Whether a replay found all that `saved` says, and kept more of it.
pub fn Batch.widens(self, saved: Batch) -> Bool {
  @origin == saved.origin
    and @span == saved.span
    and @total == saved.total
    and @kept.size > saved.kept.size
    and @kept[..saved.kept.size] == saved.kept
    and saved.ceiling == @kept[saved.kept.size]
}
