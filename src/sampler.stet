// Draws each year's loss from a model. Every year has a random stream of its own, so its loss
// depends only on the model, the seed and its index, and not on batches, cores or restarts.
part proofs/sampler

import codec
import json
import parallel
import random
import sha256
import ./claims { Claim, Largest }
import ./model { Frequency, Line, Model, Severity }
import ./years { Count, Index, Loss, Span, Year, year_number }

// Raise this with any change here that gives a model different years.
const revision = 1

// e^-500 is still a normal float, so a Poisson draw is made in parts of at most this mean.
const largest_poisson_mean = 500.0

// The cores share out this many parts of the work. Each part has its own total for every line.
const most_parts = 256

// A year's loss doesn't fit in 64 bits, as can happen with a very heavy tail and no limit.
pub data LossTooLarge { index: Index }

pub LossTooLarge is Shown {
  fn text(self) -> LogLine {
    "the loss of year {year_number(@index)} is too large to count, so the model needs a limit"
  }
}

// A year was drawn again, and didn't come out as it was saved.
pub data OtherLoss { index: Index }

pub OtherLoss is Shown {
  fn text(self) -> LogLine {
    "year {year_number(@index)} gave another loss when it was drawn again, so this build can't replay the run"
  }
}

// The loss of each of some years, and what each line paid in all of them together.
pub data Drawn { losses: List<Loss>, line_totals: List<i128> }

// The distribution of a line's number of claims. Working out `chance_of_none` just once for many
// years saves about the time that the line totals take.
data Poisson { mean: Frequency, chance_of_none: F64 }

// One year in detail. `lines` is in the model's order, and `largest` has the largest claim first.
pub data Opened { year: Year, lines: List<LineYear>, largest: List<Claim> }

// `claims` counts those that paid nothing too.
pub data LineYear { claims: Int, loss: Loss }

// A line's claims and loss in a year, and the year's random stream after those.
data LineDraw { claims: Int, loss: Loss, rng: random.Rng }

// The years to draw.
type Selection = all(Span) | listed([Year])

fn Selection.size(self) -> Size {
  claim result == @indexes().size

  match self {
    :all(span) => span.size()
    :listed(years) => years.size
  }
}

fn Selection.index_at(self, i: Size) -> Index {
  require i < @size()
  claim result == @indexes()[i]

  match self {
    :all(span) => span.start + i
    :listed(years) => years[i].index
  }
}

pub fn draw_span(model: Model, seed: Int, span: Span) -> Drawn {
  claim if succeeds {
    result.losses.size == span.size()
      and are_line_totals(result.line_totals, model, seed, range_list(span.start, span.end))
  }

  // No year that fails is passed over, which would leave `draws` false and its claims empty.
  claim if succeeds {
    every offset, loss in result.losses { loss == year_loss(model, seed, span.start + offset) }
  }

  // A year's loss is the same in whatever span it's drawn, and no span fails if its years don't.
  claim every run: List<Loss> {
    if draws(model, seed, run) and span.end <= run.size {
      succeeds and result.losses == run[span.start..span.end]
    }
  }

  draw_years(model, seed, :all(span))
}

// Draws kept years again, and returns what each line paid in them.
pub fn redraw(model: Model, seed: Int, years: [Year]) -> List<i128> {
  require not years.is_empty()
  claim succeeds == every year in years { year.loss == year_loss(model, seed, year.index) }
  claim if succeeds { are_line_totals(result, model, seed, indexes(years)) }

  drawn = draw_years(model, seed, :listed(years))
  for i, year in years {
    if drawn.losses[i] != year.loss { fail OtherLoss { index: year.index } }
  }

  drawn.line_totals
}

// Draws the chosen years, working on all cores.
fn draw_years(model: Model, seed: Int, chosen: Selection) -> Drawn {
  claim if can_count(model, seed, chosen.indexes()) { succeeds }
  claim if succeeds { result.is_of(model, seed, chosen.indexes()) }

  counts = model.lines.map(line => Poisson.new(line.claims_per_year))
  size = chosen.size()
  parts = min(size, most_parts)
  bounds = List.filled_by(parts + 1, k => k * size / parts)
  prove every k in 0..parts { 0 <= bounds[k] <= bounds[k + 1] <= size }
  prove bounds[0] == 0 and bounds[parts] == size
  drawn =
    parallel.filled_by(parts, k => draw_part(model, counts, seed, chosen, bounds[k], bounds[k + 1]))

  var whole = Drawn.new(model, size)
  for k, part in drawn {
    invariant whole.is_of(model, seed, chosen.indexes()[..bounds[k]])

    prove draw_part(model, counts, seed, chosen, bounds[k], bounds[k + 1]) returns same
      and same == part
    prove part.is_of(model, seed, chosen.indexes()[bounds[k]..bounds[k + 1]])
    spec before = whole
    whole.losses.extend(part.losses)
    add_by_line(edit whole.line_totals, part.line_totals)
    proof totals_join(
      before.line_totals,
      part.line_totals,
      whole.line_totals,
      model,
      seed,
      chosen.indexes()[..bounds[k]],
      chosen.indexes()[bounds[k]..bounds[k + 1]],
    )
  }

  whole
}

fn draw_part(
  model: Model,
  counts: [Poisson],
  seed: Int,
  chosen: Selection,
  start: Int,
  end: Int,
) -> Drawn {
  require 0 <= start <= end <= chosen.size()
  proved require are_counts_of(counts, model)
  claim succeeds == can_count(model, seed, chosen.indexes()[start..end])
  claim if succeeds { result.is_of(model, seed, chosen.indexes()[start..end]) }

  var part = Drawn.new(model, end - start)
  for i in start..end {
    invariant part.is_of(model, seed, chosen.indexes()[start..i])

    part.losses.push(draw_year(model, counts, seed, chosen.index_at(i), edit part.line_totals))
  }

  part
}

fn Drawn.new(model: Model, room: Size) -> Drawn {
  var losses = List<Loss>()
  losses.reserve(room)
  Drawn { losses, line_totals: List.filled(model.lines.size, 0) }
}

// Returns a year's loss, and adds each line's part of it to `totals`.
fn draw_year(
  model: Model,
  counts: [Poisson],
  seed: Int,
  index: Index,
  edit totals: List<i128>,
) -> Loss {
  proved require are_counts_of(counts, model) and totals.size == model.lines.size
  claim succeeds == (year_loss(model, seed, index) <= Int.max_value())
  claim if succeeds {
    result == year_loss(model, seed, index)
      and totals.size == old totals.size
      and every at, total in totals {
        total == (old totals)[at] + line_loss(model, seed, index, at)
      }
  }

  var rng = random.stream(seed, index), loss: Loss = 0
  for at, line in model.lines {
    invariant stream_before(model, seed, index, at) is some(stream) and identical(stream, rng)
    invariant loss == range_list(0, at).sum(each_at => line_loss(model, seed, index, each_at))
    invariant totals.size == old totals.size and every i, total in totals {
      total == (old totals)[i] + if i < at { line_loss(model, seed, index, i) } else { 0 }
    }

    // A line that can't have claims draws nothing, and passing over it here is quicker.
    if counts[at].mean == 0.0 { continue }
    draw = draw_line(rng, line, counts[at]) else fail LossTooLarge { index }
    rng = draw.rng
    loss = loss.checked_add(draw.loss) else fail LossTooLarge { index }
    if draw.loss > 0 { totals[at] += draw.loss }
  }

  loss
}

pub fn add_by_line(edit totals: List<i128>, more: [i128]) {
  require totals.size == more.size
  claim totals.size == more.size
    and every at, total in totals { total == (old totals)[at] + more[at] }

  for at, amount in more { totals[at] += amount }
}

// Returns none if the line's loss is too large to count.
inline fn draw_line(take rng: random.Rng, line: Line, count: Poisson) -> LineDraw? {
  claim if count.mean == 0.0 {
    result is some(draw) and draw.loss == 0 and identical(draw.rng, old rng)
  }

  claims = draw_count(edit rng, count)
  var loss: Loss = 0
  for _ in 0..claims {
    loss = try loss.checked_add(try payment(line, draw_size(edit rng, line.severity)))
  }

  LineDraw { claims, loss, rng }
}

// Draws one year, and lists its `top` largest claims.
pub fn open_year(model: Model, seed: Int, index: Index, top: Count) -> Opened {
  claim succeeds == (year_loss(model, seed, index) <= Int.max_value())
  claim if succeeds { result.is_year(model, seed, index) }

  // If there's room to list all of the year's claims, they add up to its loss.
  claim if succeeds {
    claims = result.lines.sum(line => line.claims)
    result.largest.size == min(top, claims)
      and (claims > top or result.largest.sum(listed => listed.paid) == result.year.loss)
  }

  var rng = random.stream(seed, index), total: Loss = 0
  var lines = List<LineYear>(), largest = Largest.new(top)
  for at, line in model.lines {
    invariant stream_before(model, seed, index, at) is some(stream) and identical(stream, rng)
    invariant total == range_list(0, at).sum(each_at => line_loss(model, seed, index, each_at))
    invariant total == lines.sum(done => done.loss) and lines.size == at
    invariant every i, done in lines { done.loss == line_loss(model, seed, index, i) }
    invariant largest.top == top and largest.size() == min(top, lines.sum(done => done.claims))
    invariant lines.sum(done => done.claims) > top or largest.paid() == total

    draw = list_line(rng, line, Poisson.new(line.claims_per_year), at, edit largest)
      else fail LossTooLarge { index }
    rng = draw.rng
    total = total.checked_add(draw.loss) else fail LossTooLarge { index }
    lines.push(LineYear { claims: draw.claims, loss: draw.loss })
  }

  Opened { year: Year { index, loss: total }, lines, largest: largest.ranked() }
}

// Like `draw_line`, and offers each claim to `largest`.
fn list_line(
  take rng: random.Rng,
  line: Line,
  count: Poisson,
  at: Size,
  edit largest: Largest,
) -> LineDraw? {
  claim same as draw_line except [largest]
  claim if result is some(draw) {
    draw.claims >= 0 and largest.took(old largest, draw.claims, draw.loss)
  }

  claims = draw_count(edit rng, count)
  var loss: Loss = 0
  for done in 0..claims {
    invariant largest.took(old largest, done, loss)

    size = draw_size(edit rng, line.severity)
    paid = try payment(line, size)
    loss = try loss.checked_add(paid)
    largest.offer(Claim { line: at, size: size.round(), paid })
  }

  LineDraw { claims, loss, rng }
}

fn Poisson.new(mean: Frequency) -> Poisson { Poisson { mean, chance_of_none: (-mean).exp() } }

// Knuth's method. Its time grows with the count, but so does that of drawing the claims.
inline fn draw_count(edit rng: random.Rng, poisson: Poisson) -> Int {
  var count = 0, left: F64 = poisson.mean
  while left > 0.0 {
    part = min(left, largest_poisson_mean)
    left -= part
    floor = if part == poisson.mean { poisson.chance_of_none } else { (-part).exp() }
    var product = rng.float()
    while product >= floor {
      count += 1
      product *= rng.float()
    }
  }

  count
}

fn draw_size(edit rng: random.Rng, severity: Severity) -> F64 {
  match severity {
    :fixed(fixed) => F64(fixed.amount)
    :lognormal(lognormal) => lognormal.median * (lognormal.sigma * rng.normal()).exp()
    :pareto(pareto) => pareto.minimum * (-(1.0 - rng.float()).ln() / pareto.alpha).exp()
  }
}

// Returns what the insurer pays for a claim, or none if that's too large to count. This is the only
// place where a loss is rounded.
fn payment(line: Line, size: F64) -> Loss? {
  claim if result is some(paid) and line.limit is some(limit) { paid <= limit }

  // A size that doesn't fit in an Int is far above any deductible plus any limit.
  whole_size = size.round().to_int(low: 0) else return line.limit
  excess = max(whole_size - line.deductible, 0)
  if line.limit is some(limit) { min(excess, limit) } else { excess }
}

// Identifies everything but the seed that decides a run's years: the model's contents, whatever the
// layout of its file, and the way that this build draws from it.
pub fn model_version(model: Model) -> Text {
  codec.hex(sha256.sha256("{revision} {json.encode(model)} {trial_draws()}"))
}

// Another compiler's `exp`, `ln` or `normal` may differ in the last digit, with no change to this
// file. These draws are very likely to differ then, which makes it another model version.
fn trial_draws() -> List<u64> {
  var rng = random.new(0), draws = List<u64>()
  for _ in 0..1000 {
    draws.push(F64(draw_count(edit rng, Poisson.new(3.0))).bits())
    draws.push(draw_size(edit rng, :lognormal(model.Lognormal { median: 1.0, sigma: 2.0 })).bits())
    draws.push(draw_size(edit rng, :pareto(model.Pareto { minimum: 1.0, alpha: 1.5 })).bits())
  }

  draws
}
