import ./plain { ledger_of }

test "a small run, worked out by hand" {
  ledger = ledger_of([10, 0, 31, 7, 0, 31, 2, 12], batch_years: 3, keep: 2)
  expect answer(ledger, Query { top: 2, tail_sizes: [3, 4, 1] }) == Figures {
    total: 93,
    mean: 12,
    tails: [
      Tail { size: 3, threshold: 12, sum: 74, average: 25 },
      Tail { size: 4, threshold: 10, sum: 84, average: 21 },
      Tail { size: 1, threshold: 31, sum: 31, average: 31 },
    ],
    ranked: [Year { index: 2, loss: 31 }, Year { index: 5, loss: 31 }],
  }
}

test "there are no figures while any tail is in doubt" {
  ledger = ledger_of([9, 8, 7, 1, 0, 0], batch_years: 3, keep: 2)
  expect answer(ledger, Query { top: 1, tail_sizes: [2] }) is not none
  expect answer(ledger, Query { top: 1, tail_sizes: [2, 3] }) is none
  expect answer(ledger, Query { top: 3, tail_sizes: [2] }) is none
}

test "the largest losses are averaged exactly" {
  largest = Int.max_value()
  ledger = ledger_of([largest, largest - 1, largest - 3], batch_years: 2, keep: 2)
  figures = answer(ledger, Query { top: 1, tail_sizes: [2, 3] }) else panic("all is kept")
  expect figures.tails.map(tail => tail.average) == [largest, largest - 1]
  expect figures.total == 3 * i128(largest) - 4
}

expect average(5, 2) == 3 and average(4, 3) == 1 and average(0, 9) == 0
