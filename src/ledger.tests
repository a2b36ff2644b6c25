import ./batches { summarize }
import ./plain { origin }

type Start = Int where 0 <= it < 24
type Length = Int where 1 <= it <= 6

fn batch(start: Index, end: Index, keep: Index = 0) -> Batch {
  summarize(origin, Span { start, end }, List.filled(end - start, 5), keep)
}

test "in whatever order batches come, each year is counted at most once" (
  spans: List<(Start, Length)>,
) {
  var ledger = Ledger.new(origin, 24), is_counted = List.filled(24, false)
  for (start, length) in spans {
    end = start + length
    if end > 24 {
      expect ledger.add(batch(start, end)) fails :past_the_end
    } else if is_counted[start..end].has(true) {
      expect ledger.add(batch(start, end)) fails :counted_already
    } else {
      ledger.add(batch(start, end))
      for index in start..end { is_counted[index] = true }
    }
  }

  expect ledger.years_done() == is_counted.count(counted => counted)
  for index, counted in is_counted {
    expect ledger.gaps().count(gap => gap.start <= index < gap.end) == if counted { 0 } else { 1 }
  }
}

test "the years so far end at the first gap, whatever is committed after it" {
  spans: List<(Index, Index)> = [(0, 1), (1, 4), (4, 6), (6, 7)]
  is_committed = spans.map(_ => each(true, false))
  var ledger = Ledger.new(origin, each(7, 8))
  for i, (start, end) in spans {
    if is_committed[i] { ledger.add(batch(start, end)) }
  }

  unbroken = is_committed.find(false) else spans.size
  if ledger.so_far() is some(cut) {
    expect cut.years == spans[unbroken - 1].1
    expect cut.batches == ledger.batches[..unbroken]
  } else {
    expect unbroken == 0
  }
}

test "a batch from another model version or seed is refused" {
  var ledger = Ledger.new(origin, 10)
  expect ledger.add(Batch {
    ..batch(0, 5),
    origin: Origin { ..origin, model_version: "new" },
  }) fails :other_version

  expect ledger.add(Batch {
    ..batch(0, 5),
    origin: Origin { ..origin, seed: 2 },
  }) fails :other_seed(2)

  expect ledger.batches.is_empty()
}

test "a replay replaces its batch, unless it disagrees" {
  var ledger = Ledger.new(origin, 10)
  ledger.add(batch(0, 5, keep: 1))
  expect ledger.widen(0, Batch { ..batch(0, 5, keep: 3), total: 26 }) fails :not_repeated
  ledger.widen(0, batch(0, 5, keep: 3))
  expect ledger.batches == [batch(0, 5, keep: 3)]
}
