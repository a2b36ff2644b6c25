import ./plain { BatchYears, Draw, Keep, ledger_of }

test "a tail is exact if none of its years was discarded, and otherwise in doubt" (
  first: Draw,
  rest: List<Draw>,
  batch_years: BatchYears,
  keep: Keep,
) {
  losses = [first.loss] + rest.map(draw => draw.loss)
  ledger = ledger_of(losses, batch_years, keep)
  ranked = plain.ranked(losses)
  for size in 1..=losses.size {
    discarded =
      ranked[..size].filter(year => { not ledger.batches[year.index / batch_years].kept.has(year) })

    match assess(ledger, size) {
      :exact(worst) => expect discarded.is_empty() and worst == ranked[..size]
      :in_doubt(batches) => {
        expect not discarded.is_empty()
        expect discarded.all(year => batches.has(year.index / batch_years))
      }
    }
  }
}

test "a ceiling that ties with the cutoff matters only if its year is earlier" {
  expect assess(ledger_of([9, 5, 5, 0], 2, 1), 2) == :in_doubt([0])
  expect assess(ledger_of([5, 0, 9, 5], 2, 1), 2)
    == :exact([Year { index: 2, loss: 9 }, Year { index: 0, loss: 5 }])
}
