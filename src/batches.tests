import ./plain { Draw, origin }

fn summary(losses: [Loss], keep: Index) -> Batch {
  summarize(origin, Span { start: 10, end: 10 + losses.size }, losses, keep)
}

test "a summary is the top of the sorted batch" (first: Draw, rest: List<Draw>) {
  losses = [first.loss] + rest.map(draw => draw.loss)
  ranked = plain.ranked(losses, start: 10)
  for keep in 0..=losses.size + 1 {
    batch = summary(losses, keep)
    expect batch.kept == ranked.first_items(keep) and batch.ceiling == ranked.get(keep)
    expect batch.total == plain.total(losses)
  }
}

test "a replay has to agree with all that was saved" {
  saved = summary([5, 9, 1, 7, 2], 1)
  expect summary([5, 9, 1, 7, 2], each(2, 5, 6)).widens(saved)
  expect not summary([5, 9, 1, 7, 2], each(0, 1)).widens(saved)

  // These differ in the total, the kept year and the ceiling.
  expect not summary(each([5, 9, 0, 7, 2], [4, 10, 1, 7, 2], [6, 9, 1, 6, 2]), 3).widens(saved)
  wider = summary([5, 9, 1, 7, 2], 3)
  expect not Batch { ..wider, origin: Origin { ..origin, seed: 2 } }.widens(saved)
}
