// Draws each year's loss from a model. Every year has a random stream of its own, so its loss
// depends only on the model, the seed and its index, and not on batches, cores or restarts.
import codec
import json
import parallel
import random
import sha256
import ./model { Frequency, Line, Model, Severity }
import ./years { Index, Loss, Span, year_number }

// Raise this with any change here that gives a model different years.
const revision = 1

// e^-500 is still a normal float, so a Poisson draw is made in parts of at most this mean.
const largest_poisson_mean = 500.0

// A year's loss doesn't fit in 64 bits, as can happen with a very heavy tail and no limit.
pub data LossTooLarge { index: Index }

pub LossTooLarge is Shown {
  fn text(self) -> LogLine {
    "the loss of year {year_number(@index)} is too large to count, so the model needs a limit"
  }
}

// Whether `losses` is the start of the one sequence of years that a model and a seed give.
pub spec fn draws(model: Model, seed: Int, losses: [Loss]) -> Bool {
  every index: Index {
    if index < losses.size {
      year_loss(model, seed, index) returns loss and loss == losses[index]
    }
  }
}

// Returns the loss of each year in the span, working on all cores.
pub fn losses(model: Model, seed: Int, span: Span) -> List<Loss> {
  claim if succeeds { result.size == span.size() }

  // No year that fails is passed over, which would leave `draws` false and its claims empty.
  claim if succeeds {
    every offset in 0..span.size() {
      year_loss(model, seed, span.start + offset) returns loss and loss == result[offset]
    }
  }

  // A year's loss is the same in whatever span it's drawn, and no span fails if its years don't.
  claim every run: List<Loss> {
    if draws(model, seed, run) and span.end <= run.size {
      succeeds and result == run[span.start..span.end]
    }
  }

  parallel.filled_by(span.size(), offset => year_loss(model, seed, span.start + offset))
}

fn year_loss(model: Model, seed: Int, index: Index) -> Loss {
  var rng = random.stream(seed, index), total: Loss = 0
  for line in model.lines {
    for _ in 0..draw_count(edit rng, line.claims_per_year) {
      paid = payment(line, draw_size(edit rng, line.severity)) else fail LossTooLarge { index }
      total = total.checked_add(paid) else fail LossTooLarge { index }
    }
  }

  total
}

// Knuth's method. Its time grows with the count, but so does that of drawing the claims.
fn draw_count(edit rng: random.Rng, mean: Frequency) -> Int {
  var count = 0, left: F64 = mean
  while left > 0.0 {
    part = min(left, largest_poisson_mean)
    left -= part
    floor = (-part).exp()
    var product = rng.float()
    while product >= floor {
      count += 1
      product *= rng.float()
    }
  }

  count
}

fn draw_size(edit rng: random.Rng, severity: Severity) -> F64 {
  match severity {
    :fixed(fixed) => F64(fixed.amount)
    :lognormal(lognormal) => lognormal.median * (lognormal.sigma * rng.normal()).exp()
    :pareto(pareto) => pareto.minimum * (-(1.0 - rng.float()).ln() / pareto.alpha).exp()
  }
}

// Returns what the insurer pays for a claim, or none if that's too large to count. This is the only
// place where a loss is rounded.
fn payment(line: Line, size: F64) -> Loss? {
  claim if result is some(paid) and line.limit is some(limit) { paid <= limit }

  // A size that doesn't fit in an Int is far above any deductible plus any limit.
  whole_size = size.round().to_int(low: 0) else return line.limit
  excess = max(whole_size - line.deductible, 0)
  if line.limit is some(limit) { min(excess, limit) } else { excess }
}

// Identifies everything but the seed that decides a run's years: the model's contents, whatever the
// layout of its file, and the way that this build draws from it.
pub fn model_version(model: Model) -> Text {
  codec.hex(sha256.sha256("{revision} {json.encode(model)} {trial_draws()}"))
}

// Another compiler's `exp`, `ln` or `normal` may differ in the last digit, with no change to this
// file. These draws are very likely to differ then, which makes it another model version.
fn trial_draws() -> List<u64> {
  var rng = random.new(0), draws = List<u64>()
  for _ in 0..1000 {
    draws.push(F64(draw_count(edit rng, 3.0)).bits())
    draws.push(draw_size(edit rng, :lognormal(model.Lognormal { median: 1.0, sigma: 2.0 })).bits())
    draws.push(draw_size(edit rng, :pareto(model.Pareto { minimum: 1.0, alpha: 1.5 })).bits())
  }

  draws
}
