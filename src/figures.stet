// The numbers in a report.
import ./ledger { Ledger }
import ./tail { Ranking, is_tail_kept, is_tail_known }
import ./years { Count, Loss, Year }

// The `size` worst years. `threshold` is the smallest loss among them.
pub data Tail { size: Count, threshold: Loss, sum: i128, average: Loss }

// `total` and `mean` are over the whole run.
pub data Figures { total: i128, mean: Loss, tails: List<Tail>, ranked: List<Year> }

// A report lists the `top` worst years, and has a tail of each size.
pub data Query { top: Count, tail_sizes: List<Count> }

// Returns how far down the ranking the query goes.
pub fn Query.depth(self) -> Count {
  claim result >= @top and every size in @tail_sizes { result >= size }
  claim result == @top or @tail_sizes.has(result)

  max(@top, @tail_sizes.max() else @top)
}

// Whether the kept years are enough for the query's list and for each of its tails.
pub spec fn Query.is_settled(self, ledger: Ledger, sorted: [Year], by_line: Bool) -> Bool {
  is_tail_kept(ledger, sorted, @top)
    and every size in @tail_sizes { is_tail_known(ledger, sorted, size, by_line) }
}

// The longest tail and the longest list that the kept years can answer.
pub data Reach { tail: Size, top: Size }

// Whether the queries that are settled are just those that go no further than this.
pub spec fn Reach.is_limit_of(self, ledger: Ledger, sorted: [Year], by_line: Bool) -> Bool {
  @top <= @tail <= sorted.size and every query: Query {
    query.is_settled(ledger, sorted, by_line)
      == (query.top <= @top and every size in query.tail_sizes { size <= @tail })
  }
}

pub fn Reach.new(ranking: Ranking, by_line: Bool) -> Reach {
  claim every ledger: Ledger, sorted: List<Year> {
    if ranking.is_top_of(ledger, sorted) { result.is_limit_of(ledger, sorted, by_line) }
  }

  Reach {
    tail: if by_line { ranking.exact_size } else { ranking.worst.size },
    top: ranking.exact_size,
  }
}

pub fn Reach.covers(self, query: Query) -> Bool {
  claim if @top <= @tail {
    result == (query.top <= @top and every size in query.tail_sizes { size <= @tail })
  }

  query.top <= @top and query.depth() <= @tail
}

// Whether `average` is `sum / count` to the nearest whole unit, with halves going up.
pub spec fn is_average(average: Int, sum: Int, count: Int) -> Bool {
  (2 * average - 1) * count <= 2 * sum < (2 * average + 1) * count
}

spec fn is_tail_of(tail: Tail, size: Int, sorted: [Year]) -> Bool {
  tail.size == size
    and tail.size <= sorted.size
    and tail.threshold == sorted[size - 1].loss
    and tail.sum == sorted[..size].sum(year => year.loss)
    and is_average(tail.average, tail.sum, size)
}

// Whether the figures are those that adding up and sorting every simulated year would give.
pub spec fn are_exact(figures: Figures, query: Query, losses: [Loss], sorted: [Year]) -> Bool {
  figures.total == losses.sum()
    and is_average(figures.mean, figures.total, losses.size)
    and figures.ranked.size == query.top
    and figures.ranked.is_prefix_of(sorted)
    and figures.tails.size == query.tail_sizes.size
    and every i, size in query.tail_sizes { is_tail_of(figures.tails[i], size, sorted) }
}

// Works out a finished run's figures, from a ranking that goes far enough for them.
pub fn Figures.new(ledger: Ledger, ranking: Ranking, query: Query) -> Figures {
  require query.top <= ranking.exact_size and query.depth() <= ranking.worst.size
  claim every losses: List<Loss>, sorted: List<Year> {
    if ledger.records(losses) and ranking.is_top_of(ledger, sorted) {
      are_exact(result, query, losses, sorted)
    }
  }

  total = ledger.total()
  Figures {
    total,
    mean: average(total, ledger.years),
    tails: query.tail_sizes.map(size => measure(ranking.worst, size)),
    ranked: ranking.worst[..query.top],
  }
}

fn measure(worst: [Year], size: Count) -> Tail {
  require size <= worst.size
  claim is_tail_of(result, size, worst)

  var sum: i128 = 0
  for year in worst[..size] { sum += year.loss }
  Tail { size, threshold: worst[size - 1].loss, sum, average: average(sum, size) }
}

pub fn average(sum: i128, count: Count) -> Loss {
  require sum >= 0
  claim is_average(result, sum, count)

  Int((2 * sum + count) / (2 * count))
}
