// What each line of business adds to a run's mean and to its tails. The batches have the lines'
// totals for the whole run, while a tail's years are drawn again.
import ./batches { Batch }
import ./figures { Figures, Query, are_exact }
import ./ledger { Ledger }
import ./model { Model }
import ./sampler { add_by_line, are_line_totals, draws, indexes, lines_add_up, year_loss }
import ./splits { Split }
import ./tail { Ranking, is_sorted_run }
import ./years { Count, Loss, Year }

// `tails` is in the order of the query.
pub data Breakdown { run: Split, tails: List<Split> }

// Whether a batch's line totals, if it has them, are what the lines pay in its years.
pub spec fn has_true_lines(batch: Batch, model: Model) -> Bool {
  totals = batch.line_totals else return true
  are_line_totals(totals, model, batch.origin.seed, range_list(batch.span.start, batch.span.end))
}

pub spec fn all_have_true_lines(ledger: Ledger, model: Model) -> Bool {
  every batch in ledger.batches { has_true_lines(batch, model) }
}

spec fn is_split_of(split: Split, model: Model, seed: Int, years: [Year]) -> Bool {
  are_line_totals(split.sums, model, seed, indexes(years)) and split.is_rounded(years.size)
}

// Whether this is what comes of drawing every year by line, and sorting the years by their whole
// loss.
pub spec fn Breakdown.is_exact(
  self,
  query: Query,
  model: Model,
  seed: Int,
  sorted: [Year],
) -> Bool {
  are_line_totals(@run.sums, model, seed, range_list(0, sorted.size))
    and @run.is_rounded(sorted.size)
    and @tails.size == query.tail_sizes.size
    and every i, size in query.tail_sizes {
      size <= sorted.size and is_split_of(@tails[i], model, seed, sorted[..size])
    }
}

// Whether the lines add up to the report's own figures.
pub spec fn Breakdown.adds_up_to(self, figures: Figures) -> Bool {
  @run.sums.sum() == figures.total
    and @run.averages.sum() == figures.mean
    and @tails.size == figures.tails.size
    and every i, whole in figures.tails {
      @tails[i].sums.sum() == whole.sum and @tails[i].averages.sum() == whole.average
    }
}

pub proof fn exact_lines_add_up(
  lines: Breakdown,
  figures: Figures,
  query: Query,
  model: Model,
  seed: Int,
  losses: [Loss],
  sorted: [Year],
) {
  require draws(model, seed, losses), is_sorted_run(sorted, losses)
  require lines.is_exact(query, model, seed, sorted), are_exact(figures, query, losses, sorted)
  claim lines.adds_up_to(figures)

  // The sums agree since a table's rows add up to what its columns do, and so the averages agree
  // too.
  lines_add_up(lines.run.sums, model, seed, range_list(0, sorted.size))
  prove lines.run.sums.sum() == figures.total
  prove every i, whole in figures.tails { lines.tails[i].sums.sum() == whole.sum } by {
    lines_add_up(lines.tails[i].sums, model, seed, indexes(sorted[..query.tail_sizes[i]]))
  }
}

// Breaks down a finished run that has kept the years of the query's tails.
pub fn Breakdown.new(ledger: Ledger, model: Model, ranking: Ranking, query: Query) -> Breakdown {
  proved require every size in query.tail_sizes { size <= ranking.exact_size }
  proved require every batch in ledger.batches { batch.line_totals is not none }
  claim every losses: List<Loss>, sorted: List<Year> {
    if succeeds
        and ledger.records(losses)
        and is_sorted_run(sorted, losses)
        and ranking.is_top_of(ledger, sorted)
        and all_have_true_lines(ledger, model) {
      result.is_exact(query, model, ledger.origin.seed, sorted)
    }
  }

  // No year of a true run is refused when it's drawn again.
  claim every losses: List<Loss>, sorted: List<Year> {
    if ledger.records(losses)
        and is_sorted_run(sorted, losses)
        and ranking.is_top_of(ledger, sorted)
        and draws(model, ledger.origin.seed, losses) {
      succeeds
    }
  }

  Breakdown {
    run: Split.new(line_totals(ledger, model), ledger.years),
    tails: split_tails(model, ledger.origin.seed, ranking.worst, query.tail_sizes),
  }
}

fn line_totals(ledger: Ledger, model: Model) -> List<i128> {
  claim if ledger.is_finished() and all_have_true_lines(ledger, model) {
    are_line_totals(result, model, ledger.origin.seed, range_list(0, ledger.years))
  }

  var totals: List<i128> = List.filled(model.lines.size, 0)
  for at, batch in ledger.batches {
    invariant if ledger.is_finished() and all_have_true_lines(ledger, model) {
      are_line_totals(
        totals,
        model,
        ledger.origin.seed,
        range_list(0, if at == 0 { 0 } else { ledger.batches[at - 1].span.end }),
      )
    }

    spec start = if at == 0 { 0 } else { ledger.batches[at - 1].span.end }
    prove if ledger.is_finished() { batch.span.start == start } by { prove ledger.counts(start) }
    add_by_line(edit totals, batch.line_totals else panic("every batch has its line totals"))
  }

  totals
}

// Each tail is the start of any wider one. So going from the narrowest to the widest draws each of
// their years just once, and none of the rest of `worst`.
fn split_tails(model: Model, seed: Int, worst: [Year], sizes: [Count]) -> List<Split> {
  require every size in sizes { size <= worst.size }
  claim if succeeds {
    result.size == sizes.size
      and every i, size in sizes { is_split_of(result[i], model, seed, worst[..size]) }
  }

  // It succeeds just if each year of each tail gives its loss again, and draws no other year.
  claim succeeds == every size in sizes, year in worst[..size] {
    year.loss == year_loss(model, seed, year.index)
  }

  claim before sampler.redraw(_, _, years) {
    any size in sizes {
      every year in years { worst[..size].has(year) }
    }
  }

  var splits = Map<Count, Split>(), sums: List<i128> = List.filled(model.lines.size, 0), drawn = 0
  rising = sizes.sorted()
  for k, size in rising {
    invariant drawn == if k == 0 { 0 } else { rising[k - 1] }
    invariant are_line_totals(sums, model, seed, indexes(worst[..drawn]))
    invariant every year in worst[..drawn] { year.loss == year_loss(model, seed, year.index) }
    invariant every done in rising[..k] {
      splits.get(done) is some(split) and is_split_of(split, model, seed, worst[..done])
    }

    if size > drawn {
      add_by_line(edit sums, sampler.redraw(model, seed, worst[drawn..size]))
    }

    drawn = size
    splits[size] = Split.new(sums, size)
  }

  sizes.map(size => splits.get(size) else panic("every size was split"))
}
