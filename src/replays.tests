import random
import ./batches { summarize }
import ./plain { Keep, ledger_of, origin }
import ./tail { Ranking }
import ./years { Loss }

type RunYears = Int where 1 <= it <= 600
type BatchYears = Int where 1 <= it <= 250
type Shape = spread | few_values | mostly_zero | all_equal | rising | falling

fn draw_losses(shape: Shape, years: Int, seed: Int) -> List<Loss> {
  var rng = random.new(seed)
  List.filled_by(years, index => match shape {
    :spread => rng.below(1_000_000)
    :few_values => rng.below(3)
    :mostly_zero => if rng.below(50) == 0 { rng.below(100) } else { 0 }
    :all_equal => 7
    :rising => index
    :falling => years - index
  })
}

// Returns the position of the batch of each replay.
fn run_search(edit ledger: Ledger, losses: [Loss], size: Count) -> List<Size> {
  var search = Search.new(ledger, size), replayed = List<Size>()
  while search.next(ledger) is some(replay) {
    span = ledger.batches[replay.at].span
    drawn = losses[span.start..span.end]
    ledger.widen(replay.at, summarize(origin, span, drawn, replay.quota.size(span, drawn)))
    replayed.push(replay.at)
  }

  replayed
}

test "exactly the batches that discarded a year of the tail are replayed" (
  shape: Shape,
  years: RunYears,
  batch_years: BatchYears,
  keep: Keep,
  seed: Int,
  wanted: u16,
) {
  losses = draw_losses(shape, years, seed)
  size = 1 + Int(wanted) % years
  worst = copy plain.ranked(losses)[..size]
  var ledger = ledger_of(losses, batch_years, keep), needed = Set<Size>()
  for year in worst {
    at = year.index / batch_years
    if not ledger.batches[at].kept.has(year) { needed.add(at) }
  }

  replayed = run_search(edit ledger, losses, size)
  expect Set.of(replayed) == needed
  expect replayed.all(at => replayed.count(other => other == at) <= 2)
  ranking = Ranking.new(ledger)
  expect ranking.has_years(size) and ranking.worst[..size] == worst
  expect tail.batches_in_doubt(ledger, size).is_empty()
  expect run_search(edit ledger, losses, size).is_empty()
}

// Long enough that a batch has far more years than a replay's margin.
type LongBatchYears = Int where 300 <= it <= 600
type Permille = Int where 1 <= it <= 1000

test "a replay keeps little more than the batch's years in the tail, or its share of them" (
  batch_years: LongBatchYears,
  keep: Keep,
  seed: Int,
  permille: Permille,
) {
  losses = draw_losses(each(Shape.all), 4000, seed)
  size = 4 * permille
  worst = copy plain.ranked(losses)[..size]
  var ledger = ledger_of(losses, batch_years, keep)
  replayed = run_search(edit ledger, losses, size)
  expect replayed.all(at => replayed.count(other => other == at) <= 2)
  for at, batch in ledger.batches {
    in_tail = worst.count(year => year.index / batch_years == at)
    share = size * batch.span.size() / losses.size
    expect batch.kept.size <= max(in_tail, share + share / 4) + 32
  }
}

test "a replay of an ordinary batch happens once, and keeps few years" {
  losses = draw_losses(:spread, 20_000, 1)
  var ledger = ledger_of(losses, 2000, 0)
  expect run_search(edit ledger, losses, 1000).size == 10
  expect ledger.batches.all(batch => batch.kept.size == 157)
}

test "when every year ties, only the first batch is replayed" {
  losses = draw_losses(:all_equal, 5000, 1)
  var ledger = ledger_of(losses, 500, 3)
  expect run_search(edit ledger, losses, 400) == [0]
}
