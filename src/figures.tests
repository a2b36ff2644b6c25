import ./plain { BatchYears, Draw, Keep, ledger_of }

fn figures_of(ledger: Ledger, query: Query) -> Figures {
  Figures.new(ledger, Ranking.new(ledger), query)
}

test "a small run, worked out by hand" {
  ledger = ledger_of([10, 0, 31, 7, 0, 31, 2, 12], batch_years: 3, keep: 2)
  expect figures_of(ledger, Query { top: 2, tail_sizes: [3, 4, 1] }) == Figures {
    total: 93,
    mean: 12,
    tails: [
      Tail { size: 3, threshold: 12, sum: 74, average: 25 },
      Tail { size: 4, threshold: 10, sum: 84, average: 21 },
      Tail { size: 1, threshold: 31, sum: 31, average: 31 },
    ],
    ranked: [Year { index: 2, loss: 31 }, Year { index: 5, loss: 31 }],
  }
}

test "a query's years aren't known while any tail is in doubt" {
  ranking = Ranking.new(ledger_of([9, 8, 7, 1, 0, 0], batch_years: 3, keep: 2))
  expect ranking.has_years(Query { top: 1, tail_sizes: [2] }.depth())
  expect not ranking.has_years(Query { top: 1, tail_sizes: [2, 3] }.depth())
  expect not ranking.has_years(Query { top: 3, tail_sizes: [2] }.depth())
}

test "a look takes a tied year for a tail's loss, but not for a list or a line" {
  // The 5 in year 2 was discarded, and ranks above the one that was kept.
  ledger = ledger_of([9, 5, 5, 0], batch_years: 2, keep: 1)
  tied = Query { top: 1, tail_sizes: [2] }
  expect figures_of(ledger, tied).tails == [Tail { size: 2, threshold: 5, sum: 14, average: 7 }]

  reach = Reach.new(Ranking.new(ledger), by_line: false)
  expect reach == Reach { tail: 2, top: 1 } and reach.covers(tied)
  expect not reach.covers(Query { top: 2, tail_sizes: [1] })
  expect not reach.covers(Query { top: 1, tail_sizes: [3] })

  by_line = Reach.new(Ranking.new(ledger), by_line: true)
  expect by_line == Reach { tail: 1, top: 1 } and not by_line.covers(tied)
}

test "a look that's answered equals the report of a run that kept every year" (
  first: Draw,
  rest: List<Draw>,
  batch_years: BatchYears,
  keep: Keep,
) {
  losses = [first.loss] + rest.map(draw => draw.loss)
  (ledger, whole) = (ledger_of(losses, batch_years, keep), ledger_of(losses, 1, 1))
  reach = Reach.new(Ranking.new(ledger), by_line: false)
  for size in 1..=losses.size {
    for query in [Query { top: 1, tail_sizes: [size] }, Query { top: size, tail_sizes: [1] }] {
      expect Ranking.new(whole).has_years(size)
      expect Reach.new(Ranking.new(whole), by_line: false).covers(query)
      if reach.covers(query) { expect figures_of(ledger, query) == figures_of(whole, query) }
    }
  }
}

test "the largest losses are averaged exactly" {
  largest = Int.max_value()
  ledger = ledger_of([largest, largest - 1, largest - 3], batch_years: 2, keep: 2)
  figures = figures_of(ledger, Query { top: 1, tail_sizes: [2, 3] })
  expect figures.tails.map(tail => tail.average) == [largest, largest - 1]
  expect figures.total == 3 * i128(largest) - 4
}

expect average(5, 2) == 3 and average(4, 3) == 1 and average(0, 9) == 0
