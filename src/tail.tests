import ./plain { BatchYears, Draw, Keep, ledger_of }

test "a tail is exact if none of its years was discarded, and otherwise in doubt" (
  first: Draw,
  rest: List<Draw>,
  batch_years: BatchYears,
  keep: Keep,
) {
  losses = [first.loss] + rest.map(draw => draw.loss)
  ledger = ledger_of(losses, batch_years, keep)
  (ranking, ranked) = (Ranking.new(ledger), plain.ranked(losses))
  for size in 1..=losses.size {
    discarded =
      ranked[..size].filter(year => { not ledger.batches[year.index / batch_years].kept.has(year) })

    in_doubt = batches_in_doubt(ledger, size)
    expect ranking.has_years(size) == discarded.is_empty()
    expect in_doubt.is_empty() == discarded.is_empty()
    expect discarded.all(year => in_doubt.has(year.index / batch_years))
    if ranking.has_years(size) { expect ranking.worst[..size] == ranked[..size] }
  }
}

test "a ceiling that ties with the cutoff matters only if its year is earlier" {
  (earlier, later) = (ledger_of([9, 5, 5, 0], 2, 1), ledger_of([5, 0, 9, 5], 2, 1))
  expect batches_in_doubt(earlier, 2) == [0] and not Ranking.new(earlier).has_years(2)
  expect batches_in_doubt(later, 2).is_empty()
  expect Ranking.new(later)
    == Ranking { worst: [Year { index: 2, loss: 9 }, Year { index: 0, loss: 5 }], exact_size: 2 }
}
