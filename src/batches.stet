// What is kept of a batch of years once the rest has been thrown away.
import bytes { Bytes }
import ./years { Index, Loss, Span, Year, is_distinct, is_ranked, sort_worst_first }

// What decides the loss of every year in a run.
pub data Origin { model_version: Text, seed: Int }

// `kept` is the batch's worst years, worst first. `ceiling` is the worst year that was discarded,
// if any was. It has the year's index as well as its loss, so that it settles ties too.
pub data Batch {
  origin: Origin,
  span: Span,
  total: i128,
  kept: List<Year>,
  ceiling: Year?,
  line_totals: List<i128>? = none,  // In the model's order. Earlier releases didn't save these.
}

pub Batch is Bytes { is_saved = true }

// Whether a batch tells the truth about a run in which year i loses `losses[i]`.
pub spec fn describes(batch: Batch, losses: [Loss]) -> Bool {
  batch.span.end <= losses.size
    and batch.total == losses[batch.span.start..batch.span.end].sum()
    and (every year in batch.kept { is_year_of(year, batch.span, losses) })
    and is_ranked(batch.kept)
    and has_exact_ceiling(batch, losses)
    and every index in batch.span.start..batch.span.end {
      batch.kept.has(Year { index, loss: losses[index] })
        or is_under(Year { index, loss: losses[index] }, batch.ceiling)
    }
}

pub spec fn is_year_of(year: Year, span: Span, losses: [Loss]) -> Bool {
  span.start <= year.index < span.end and losses.get(year.index) == year.loss
}

// A ceiling is a year that really was discarded. One that's merely high enough would give the right
// figures too, but after needless replays.
spec fn has_exact_ceiling(batch: Batch, losses: [Loss]) -> Bool {
  ceiling = batch.ceiling else return batch.kept.size == batch.span.size()
  batch.kept.size < batch.span.size()
    and is_year_of(ceiling, batch.span, losses)
    and every year in batch.kept { year.outranks(ceiling) }
}

pub spec fn Batch.discarded(self, year: Year) -> Bool {
  @span.start <= year.index < @span.end and not @kept.has(year)
}

pub spec fn Batch.is_same_but_for_lines(self, other: Batch) -> Bool {
  self == Batch { ..other, line_totals: @line_totals }
}

// Whether one of the batch's years can have this loss, going by what was saved.
pub fn Batch.allows(self, year: Year) -> Bool {
  claim every losses: List<Loss> {
    if describes(self, losses) and is_year_of(year, @span, losses) { result }
  }

  claim if result and is_distinct(@kept) {
    every saved in @kept {
      if saved.index == year.index { saved.loss == year.loss }
    }
  }

  if @kept.first_where(saved => saved.index == year.index) is some(saved) { return saved == year }
  if @ceiling?.index == year.index { @ceiling == year } else { is_under(year, @ceiling) }
}

pub fn is_under(year: Year, ceiling: Year?) -> Bool {
  claim result == (ceiling is some(highest) and (year == highest or highest.outranks(year)))

  ceiling is some(highest) and not year.outranks(highest)
}

// Sums up the losses of the years in `span`, and keeps the `keep` worst.
pub fn summarize(
  take origin: Origin,
  span: Span,
  losses: [Loss],
  keep: Index,
  take line_totals: List<i128>? = none,
) -> Batch {
  require losses.size == span.size()
  claim result.origin == old origin
    and result.span == span
    and result.line_totals == old line_totals
  claim result.kept.size == min(keep, span.size())
  claim every run: List<Loss> {
    if span.end <= run.size and run[span.start..span.end] == losses { describes(result, run) }
  }

  var total: i128 = 0, kept = List<Year>(), ceiling: Year? = none
  for offset, loss in losses {
    invariant total == losses[..offset].sum()
    invariant is_distinct(kept) and is_above(kept, ceiling)
    invariant if ceiling is some(highest) {
      keep <= kept.size < offset
        and span.start <= highest.index < span.start + offset
        and highest.loss == losses[highest.index - span.start]
    } else {
      kept.size == offset
    }

    invariant every year in kept {
      span.start <= year.index < span.start + offset
        and year.loss == losses[year.index - span.start]
    }

    invariant every index in span.start..span.start + offset {
      kept.has(Year { index, loss: losses[index - span.start] })
        or is_under(Year { index, loss: losses[index - span.start] }, ceiling)
    }

    total += loss
    year = Year { index: span.start + offset, loss }
    if is_under(year, ceiling) { continue }

    // Letting the list double between sorts means that only a few short lists are ever sorted.
    kept.push(year)
    if kept.size > 2 * keep { discard_beyond(keep, edit kept, edit ceiling) }
  }

  discard_beyond(keep, edit kept, edit ceiling)
  Batch { origin, span, total, kept, ceiling, line_totals }
}

spec fn is_above(years: [Year], ceiling: Year?) -> Bool {
  every year in years { not is_under(year, ceiling) }
}

fn discard_beyond(keep: Index, edit kept: List<Year>, edit ceiling: Year?) {
  proved require is_distinct(kept) and is_above(kept, ceiling)
  claim is_ranked(kept) and is_distinct(kept) and is_above(kept, ceiling)
  claim every year in kept { (old kept).has(year) }
  claim every year in old kept { kept.has(year) or is_under(year, ceiling) }
  claim if old ceiling is some(highest) { is_under(highest, ceiling) }
  claim kept.size == min(keep, old kept.size)
  claim if old kept.size <= keep {
    ceiling == old ceiling
  } else {
    ceiling is some(highest) and (old kept).has(highest)
  }

  sort_worst_first(edit kept)
  if kept.size > keep {
    ceiling = kept[keep]
    kept.truncate(keep)
  }
}

// Two true summaries of the same years agree, so a replay that's true is never refused.
pub proof fn true_replay_widens(replay: Batch, saved: Batch, losses: [Loss]) {
  require describes(replay, losses), describes(saved, losses)
  require replay.origin == saved.origin, replay.span == saved.span
  require saved.line_totals is none or saved.line_totals == replay.line_totals
  require replay.kept.size >= saved.kept.size, replay.has_more_than(saved)
  claim replay.widens(saved)

  same_years_kept(replay, saved, losses, saved.kept.size)
}

proof fn same_years_kept(a: Batch, b: Batch, losses: [Loss], count: Int) {
  require describes(a, losses), describes(b, losses), a.span == b.span
  require 0 <= count <= min(a.kept.size, b.kept.size)
  claim every rank in 0..count { a.kept[rank] == b.kept[rank] }
  decreases count

  if count > 0 { same_years_kept(a, b, losses, count - 1) }
}

// Whether a replay found all that `saved` says, and has more to say.
pub fn Batch.widens(self, saved: Batch) -> Bool {
  @origin == saved.origin
    and @span == saved.span
    and @total == saved.total
    and (saved.line_totals is none or @line_totals == saved.line_totals)
    and @kept.size >= saved.kept.size
    and @kept[..saved.kept.size] == saved.kept
    and saved.ceiling == (@kept.get(saved.kept.size) else @ceiling)
    and @has_more_than(saved)
}

fn Batch.has_more_than(self, saved: Batch) -> Bool {
  @kept.size > saved.kept.size or (saved.line_totals is none and @line_totals is not none)
}
