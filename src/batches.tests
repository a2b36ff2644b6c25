import ./plain { Draw, origin }

fn summary(losses: [Loss], keep: Index) -> Batch {
  summarize(origin, Span { start: 10, end: 10 + losses.size }, losses, keep)
}

test "a summary is the top of the sorted batch" (first: Draw, rest: List<Draw>) {
  losses = [first.loss] + rest.map(draw => draw.loss)
  ranked = plain.ranked(losses, start: 10)
  for keep in 0..=losses.size + 1 {
    batch = summary(losses, keep)
    expect batch.kept == ranked.first_items(keep) and batch.ceiling == ranked.get(keep)
    expect batch.total == plain.total(losses)
  }
}

test "a replay has to agree with all that was saved" {
  saved = summary([5, 9, 1, 7, 2], 1)
  expect summary([5, 9, 1, 7, 2], each(2, 5, 6)).widens(saved)
  expect not summary([5, 9, 1, 7, 2], each(0, 1)).widens(saved)

  // These differ in the total, the kept year and the ceiling.
  expect not summary(each([5, 9, 0, 7, 2], [4, 10, 1, 7, 2], [6, 9, 1, 6, 2]), 3).widens(saved)
  wider = summary([5, 9, 1, 7, 2], 3)
  expect not Batch { ..wider, origin: Origin { ..origin, seed: 2 } }.widens(saved)
}

test "a replay may add the line totals, but can't change them or keep fewer years" {
  losses: List<Loss> = [5, 9, 1, 7, 2]
  keep = each(0, 2, 5)
  saved = summary(losses, keep)
  replay = Batch { ..saved, line_totals: [20, 4] }
  expect replay.widens(saved) and not replay.widens(replay) and not saved.widens(replay)
  expect not Batch { ..replay, ceiling: Year { index: 10, loss: 6 } }.widens(saved)
  expect not replay.widens(summary(losses + [0], keep))
  if keep == 5 { return }

  wider = Batch { ..summary(losses, keep + 1), line_totals: replay.line_totals }
  expect wider.widens(saved) and wider.widens(replay)
  expect not replay.widens(Batch { ..wider, line_totals: none })
  expect not Batch { ..wider, line_totals: each(none, [19, 5]) }.widens(replay)
}

test "a year that's drawn again has to fit what was saved" {
  saved = summary([5, 9, 1, 7, 2], 1)
  (index, least, most) = each((11, 9, 9), (13, 7, 7), (12, 0, 6), (14, 0, 7))
  for loss in 0..=10 {
    expect saved.allows(Year { index, loss }) == (least <= loss <= most)
  }
}
