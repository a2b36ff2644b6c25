// Helpers for tests, and the slow, obvious way to draw, rank and average years.
import random
import ./batches { Origin, summarize }
import ./claims { Claim }
import ./ledger { Ledger }
import ./model { Model }
import ./years { Loss, Span, Year }

pub const origin = Origin { model_version: "test", seed: 1 }

// There are only a few of these, so generated runs are full of ties.
pub table Draw | loss: Loss {
  nothing      | 0
  small        | 1
  medium       | 40
  large        | 41
  largest      | 0x7fff_ffff_ffff_ffff
}

// Sorts every year. The sort is stable, so of two equal losses the earlier stays first.
pub fn ranked(losses: [Loss], start: Int = 0) -> List<Year> {
  all = List.filled_by(losses.size, i => Year { index: start + i, loss: losses[i] })
  all.sorted_by(year => -year.loss)
}

pub fn total(losses: [Loss]) -> i128 {
  var sum: i128 = 0
  for loss in losses { sum += loss }
  sum
}

// A finished run of these losses, in batches of `batch_years` that each keep `keep` years.
pub fn ledger_of(losses: [Loss], batch_years: Int, keep: Int) -> Ledger {
  var ledger = Ledger.new(origin, losses.size)
  for start in 0..losses.size by batch_years {
    end = min(start + batch_years, losses.size)
    ledger.add(summarize(origin, Span { start, end }, losses[start..end], keep))
  }

  ledger
}

pub type BatchYears = Int where 1 <= it <= 9
pub type Keep = Int where 0 <= it <= 4

// Lists every claim of a year, without the sampler. The year's loss has to fit in an Int, and no
// line may have more than 500 claims in an average year.
pub fn claims_of(model: Model, seed: Int, index: Int) -> List<Claim> {
  var rng = random.stream(seed, index), all = List<Claim>()
  for at, line in model.lines {
    if line.claims_per_year == 0.0 { continue }
    var count = 0, product = rng.float()
    while product >= (-line.claims_per_year).exp() {
      count += 1
      product *= rng.float()
    }

    for _ in 0..count {
      size = match line.severity {
        :fixed(fixed) => F64(fixed.amount)
        :lognormal(shape) => (shape.median * (shape.sigma * rng.normal()).exp()).round()
        :pareto(shape) => (shape.minimum * (-(1.0 - rng.float()).ln() / shape.alpha).exp()).round()
      }

      excess = max(size.to_int_clamped(0, Int.max_value()) - line.deductible, 0)
      all.push(Claim { line: at, size, paid: min(excess, line.limit else excess) })
    }
  }

  all
}

// What each line pays for these claims.
pub fn by_line(model: Model, paid_for: [Claim]) -> List<i128> {
  List.filled_by(model.lines.size, at => {
    total(paid_for.filter(one => one.line == at).map(one => one.paid))
  })
}

// Rounds each line down, and then gives one unit at a time to the line that's owed the most.
pub fn averages(sums: [i128], years: Int) -> List<i128> {
  var rounded = sums.map(sum => sum / years)
  while (2 * rounded.sum() + 1) * years <= 2 * sums.sum() {
    owed = List.filled_by(sums.size, at => sums[at] - rounded[at] * years)
    rounded[owed.find(owed.max() else 0) else 0] += 1
  }

  rounded
}
