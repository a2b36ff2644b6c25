test "a quota follows the years that outrank the rival, within its bounds" {
  // Years 100 to 199, of which every other one has a loss.
  span = Span { start: 100, end: 200 }
  losses: List<Loss> = List.filled_by(100, i => i % 2 * 7)
  (earlier, later) = (Year { index: 99, loss: 7 }, Year { index: 200, loss: 7 })

  expect Quota { least: 10, most: 90, rival: later }.size(span, losses) == 50 + 32
  expect Quota { least: 10, most: 60, rival: later }.size(span, losses) == 60
  expect Quota { least: 10, most: 90, rival: earlier }.size(span, losses) == 32
  expect Quota { least: 40, most: 90, rival: earlier }.size(span, losses) == 40
  expect Quota { least: 10, most: 90, rival: none }.size(span, losses) == 90
}
