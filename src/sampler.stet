// Draws each year's loss from a model. Every year has a random stream of its own, so its loss
// depends only on the model, the seed and its index, and not on batches, cores or restarts.
import codec
import json
import parallel
import random
import sha256
import ./claims { Claim, Largest }
import ./model { Frequency, Line, Model, Severity }
import ./years { Count, Index, Loss, Span, Year, year_number }

// Raise this with any change here that gives a model different years.
const revision = 1

// e^-500 is still a normal float, so a Poisson draw is made in parts of at most this mean.
const largest_poisson_mean = 500.0

// The cores share out this many parts of the work. Each part has its own total for every line.
const most_parts = 256

// A year's loss doesn't fit in 64 bits, as can happen with a very heavy tail and no limit.
pub data LossTooLarge { index: Index }

pub LossTooLarge is Shown {
  fn text(self) -> LogLine {
    "the loss of year {year_number(@index)} is too large to count, so the model needs a limit"
  }
}

// A year was drawn again, and didn't come out as it was saved.
pub data OtherLoss { index: Index }

pub OtherLoss is Shown {
  fn text(self) -> LogLine {
    "year {year_number(@index)} gave another loss when it was drawn again, so this build can't replay the run"
  }
}

// The loss of each of some years, and what each line paid in all of them together.
pub data Drawn { losses: List<Loss>, line_totals: List<i128> }

// The distribution of a line's number of claims. Working out `chance_of_none` just once for many
// years saves about the time that the line totals take.
data Poisson { mean: Frequency, chance_of_none: F64 }

// One year in detail. `lines` is in the model's order, and `largest` has the largest claim first.
pub data Opened { year: Year, lines: List<LineYear>, largest: List<Claim> }

// `claims` counts those that paid nothing too.
pub data LineYear { claims: Int, loss: Loss }

// A line's claims and loss in a year, and the year's random stream after those.
data LineDraw { claims: Int, loss: Loss, rng: random.Rng }

// What the line at position `at` pays in a year. If that can't be counted, it's more than any Loss.
pub spec fn line_loss(model: Model, seed: Int, index: Int, at: Int) -> Int {
  claim result >= 0

  if line_draw(model, seed, index, at) is some(draw) { draw.loss } else { Int.max_value() + 1 }
}

// Each line takes up the year's random stream where the line before it left off.
spec fn line_draw(model: Model, seed: Int, index: Int, at: Int) -> LineDraw? {
  decreases at

  line = try model.lines.get(at)
  rng = if at > 0 {
    (try line_draw(model, seed, index, at - 1)).rng
  } else {
    random.stream(try Int.of(seed), try Index.of(index))
  }

  draw_line(rng, line, Poisson.new(line.claims_per_year))
}

pub spec fn year_loss(model: Model, seed: Int, index: Int) -> Int {
  range_list(0, model.lines.size).sum(at => line_loss(model, seed, index, at))
}

// Whether `losses` is the start of the one sequence of years that a model and a seed give.
pub spec fn draws(model: Model, seed: Int, losses: [Loss]) -> Bool {
  every index in 0..losses.size { losses[index] == year_loss(model, seed, index) }
}

// Whether `totals` has what each line pays in the years with these indexes.
pub spec fn are_line_totals(totals: [i128], model: Model, seed: Int, indexes: [Int]) -> Bool {
  totals.size == model.lines.size and every at, total in totals {
    total == indexes.sum(index => line_loss(model, seed, index, at))
  }
}

pub spec fn indexes(years: [Year]) -> [Int] { years.map(year => year.index) }

pub fn draw_span(model: Model, seed: Int, span: Span) -> Drawn {
  claim if succeeds {
    result.losses.size == span.size()
      and are_line_totals(result.line_totals, model, seed, range_list(span.start, span.end))
  }

  // No year that fails is passed over, which would leave `draws` false and its claims empty.
  claim if succeeds {
    every offset, loss in result.losses { loss == year_loss(model, seed, span.start + offset) }
  }

  // A year's loss is the same in whatever span it's drawn, and no span fails if its years don't.
  claim every run: List<Loss> {
    if draws(model, seed, run) and span.end <= run.size {
      succeeds and result.losses == run[span.start..span.end]
    }
  }

  draw_years(model, seed, span.size(), offset => span.start + offset)
}

// Draws kept years again, and returns what each line paid in them.
pub fn redraw(model: Model, seed: Int, years: [Year]) -> List<i128> {
  require not years.is_empty()
  claim succeeds == every year in years { year.loss == year_loss(model, seed, year.index) }
  claim if succeeds { are_line_totals(result, model, seed, indexes(years)) }

  drawn = draw_years(model, seed, years.size, i => years[i].index)
  for i, year in years {
    if drawn.losses[i] != year.loss { fail OtherLoss { index: year.index } }
  }

  drawn.line_totals
}

// Draws `count` years, working on all cores.
fn draw_years(model: Model, seed: Int, count: Count, index_at: pure fn(Int) -> Index) -> Drawn {
  counts = model.lines.map(line => Poisson.new(line.claims_per_year))
  part_size = count.ceil_div(most_parts)
  parts = parallel.filled_by(count.ceil_div(part_size), k => {
    var part = Drawn.new(model, min(part_size, count - k * part_size))
    for i in k * part_size..min((k + 1) * part_size, count) {
      part.add_year(model, counts, seed, index_at(i))
    }

    part
  })

  var whole = Drawn.new(model, count)
  for part in parts {
    whole.losses.extend(part.losses)
    add_by_line(edit whole.line_totals, part.line_totals)
  }

  whole
}

fn Drawn.new(model: Model, room: Size) -> Drawn {
  var losses = List<Loss>()
  losses.reserve(room)
  Drawn { losses, line_totals: List.filled(model.lines.size, 0) }
}

fn Drawn.add_year(edit self, model: Model, counts: [Poisson], seed: Int, index: Index) {
  var rng = random.stream(seed, index), total: Loss = 0
  for at, line in model.lines {
    draw = draw_line(rng, line, counts[at]) else fail LossTooLarge { index }
    rng = draw.rng
    total = total.checked_add(draw.loss) else fail LossTooLarge { index }
    if draw.loss > 0 { @line_totals[at] += draw.loss }
  }

  @losses.push(total)
}

pub fn add_by_line(edit totals: List<i128>, more: [i128]) {
  require totals.size == more.size

  for at, amount in more { totals[at] += amount }
}

// Returns none if the line's loss is too large to count.
inline fn draw_line(take rng: random.Rng, line: Line, count: Poisson) -> LineDraw? {
  claims = draw_count(edit rng, count)
  var loss: Loss = 0
  for _ in 0..claims {
    loss = try loss.checked_add(try payment(line, draw_size(edit rng, line.severity)))
  }

  LineDraw { claims, loss, rng }
}

// Draws one year, and lists its `top` largest claims.
pub fn open_year(model: Model, seed: Int, index: Index, top: Count) -> Opened {
  var rng = random.stream(seed, index), total: Loss = 0
  var lines = List<LineYear>(), largest = Largest.new(top)
  for at, line in model.lines {
    draw = list_line(rng, line, Poisson.new(line.claims_per_year), at, edit largest)
      else fail LossTooLarge { index }
    rng = draw.rng
    total = total.checked_add(draw.loss) else fail LossTooLarge { index }
    lines.push(LineYear { claims: draw.claims, loss: draw.loss })
  }

  Opened { year: Year { index, loss: total }, lines, largest: largest.ranked() }
}

// Like `draw_line`, and offers each claim to `largest`.
fn list_line(
  take rng: random.Rng,
  line: Line,
  count: Poisson,
  at: Size,
  edit largest: Largest,
) -> LineDraw? {
  claims = draw_count(edit rng, count)
  var loss: Loss = 0
  for _ in 0..claims {
    size = draw_size(edit rng, line.severity)
    paid = try payment(line, size)
    loss = try loss.checked_add(paid)
    largest.offer(Claim { line: at, size: size.round(), paid })
  }

  LineDraw { claims, loss, rng }
}

fn Poisson.new(mean: Frequency) -> Poisson { Poisson { mean, chance_of_none: (-mean).exp() } }

// Knuth's method. Its time grows with the count, but so does that of drawing the claims.
inline fn draw_count(edit rng: random.Rng, poisson: Poisson) -> Int {
  var count = 0, left: F64 = poisson.mean
  while left > 0.0 {
    part = min(left, largest_poisson_mean)
    left -= part
    floor = if part == poisson.mean { poisson.chance_of_none } else { (-part).exp() }
    var product = rng.float()
    while product >= floor {
      count += 1
      product *= rng.float()
    }
  }

  count
}

fn draw_size(edit rng: random.Rng, severity: Severity) -> F64 {
  match severity {
    :fixed(fixed) => F64(fixed.amount)
    :lognormal(lognormal) => lognormal.median * (lognormal.sigma * rng.normal()).exp()
    :pareto(pareto) => pareto.minimum * (-(1.0 - rng.float()).ln() / pareto.alpha).exp()
  }
}

// Returns what the insurer pays for a claim, or none if that's too large to count. This is the only
// place where a loss is rounded.
fn payment(line: Line, size: F64) -> Loss? {
  claim if result is some(paid) and line.limit is some(limit) { paid <= limit }

  // A size that doesn't fit in an Int is far above any deductible plus any limit.
  whole_size = size.round().to_int(low: 0) else return line.limit
  excess = max(whole_size - line.deductible, 0)
  if line.limit is some(limit) { min(excess, limit) } else { excess }
}

// Identifies everything but the seed that decides a run's years: the model's contents, whatever the
// layout of its file, and the way that this build draws from it.
pub fn model_version(model: Model) -> Text {
  codec.hex(sha256.sha256("{revision} {json.encode(model)} {trial_draws()}"))
}

// Another compiler's `exp`, `ln` or `normal` may differ in the last digit, with no change to this
// file. These draws are very likely to differ then, which makes it another model version.
fn trial_draws() -> List<u64> {
  var rng = random.new(0), draws = List<u64>()
  for _ in 0..1000 {
    draws.push(F64(draw_count(edit rng, Poisson.new(3.0))).bits())
    draws.push(draw_size(edit rng, :lognormal(model.Lognormal { median: 1.0, sigma: 2.0 })).bits())
    draws.push(draw_size(edit rng, :pareto(model.Pareto { minimum: 1.0, alpha: 1.5 })).bits())
  }

  draws
}
