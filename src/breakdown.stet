// What each line of business adds to a run's mean and to its tails. The batches have the lines'
// totals for the whole run, while a tail's years are drawn again.
import ./batches { Batch }
import ./figures { Figures, Query }
import ./ledger { Ledger }
import ./model { Model }
import ./sampler { add_by_line, are_line_totals, indexes }
import ./splits { Split }
import ./tail { is_sorted_run }
import ./years { Count, Loss, Year }

// `tails` is in the order of the query.
pub data Breakdown { run: Split, tails: List<Split> }

// Whether a batch's line totals, if it has them, are what the lines pay in its years.
pub spec fn has_true_lines(batch: Batch, model: Model) -> Bool {
  totals = batch.line_totals else return true
  are_line_totals(totals, model, batch.origin.seed, range_list(batch.span.start, batch.span.end))
}

pub spec fn all_have_true_lines(ledger: Ledger, model: Model) -> Bool {
  every batch in ledger.batches { has_true_lines(batch, model) }
}

spec fn is_split_of(split: Split, model: Model, seed: Int, years: [Year]) -> Bool {
  are_line_totals(split.sums, model, seed, indexes(years)) and split.is_rounded(years.size)
}

// Whether this is what comes of drawing every year by line, and sorting the years by their whole
// loss.
pub spec fn Breakdown.is_exact(
  self,
  query: Query,
  model: Model,
  seed: Int,
  sorted: [Year],
) -> Bool {
  are_line_totals(@run.sums, model, seed, range_list(0, sorted.size))
    and @run.is_rounded(sorted.size)
    and @tails.size == query.tail_sizes.size
    and every i, size in query.tail_sizes {
      size <= sorted.size and is_split_of(@tails[i], model, seed, sorted[..size])
    }
}

// Whether the lines add up to the report's own figures.
pub spec fn Breakdown.adds_up_to(self, figures: Figures) -> Bool {
  @run.sums.sum() == figures.total
    and @run.averages.sum() == figures.mean
    and @tails.size == figures.tails.size
    and every i, whole in figures.tails {
      @tails[i].sums.sum() == whole.sum and @tails[i].averages.sum() == whole.average
    }
}

// Breaks down a finished run that has kept the query's years.
pub fn Breakdown.new(ledger: Ledger, model: Model, query: Query) -> Breakdown {
  proved require every batch in ledger.batches { batch.line_totals is not none }
  claim every losses: List<Loss>, sorted: List<Year> {
    if succeeds
        and ledger.records(losses)
        and is_sorted_run(sorted, losses)
        and all_have_true_lines(ledger, model) {
      result.is_exact(query, model, ledger.origin.seed, sorted)
    }
  }

  :exact(worst) = tail.assess(ledger, query.depth()) else panic("the query's years are kept")
  Breakdown {
    run: Split.new(line_totals(ledger, model), ledger.years),
    tails: split_tails(model, ledger.origin.seed, worst, query.tail_sizes),
  }
}

fn line_totals(ledger: Ledger, model: Model) -> List<i128> {
  var totals: List<i128> = List.filled(model.lines.size, 0)
  for batch in ledger.batches {
    add_by_line(edit totals, batch.line_totals else panic("every batch has its line totals"))
  }

  totals
}

// Each tail is the start of any wider one. So going from the narrowest to the widest draws each of
// their years just once, and none of the rest of `worst`.
fn split_tails(model: Model, seed: Int, worst: [Year], sizes: [Count]) -> List<Split> {
  var splits = Map<Count, Split>(), sums: List<i128> = List.filled(model.lines.size, 0), drawn = 0
  for size in sizes.sorted() {
    if size > drawn {
      add_by_line(edit sums, sampler.redraw(model, seed, worst[drawn..size]))
    }

    drawn = size
    splits[size] = Split.new(sums, size)
  }

  sizes.map(size => splits.get(size) else panic("every size was split"))
}
