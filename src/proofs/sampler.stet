// What a model and a seed give each year and each line, in terms of the drawing of a single line.
part of sampler

// What the line at position `at` pays in a year. If that can't be counted, it's more than any Loss.
pub spec fn line_loss(model: Model, seed: Int, index: Int, at: Int) -> Int {
  rng = stream_before(model, seed, index, at) else return Int.max_value() + 1
  line = model.lines.get(at) else return 0
  draw_line(rng, line, Poisson.new(line.claims_per_year))?.loss else (Int.max_value() + 1)
}

// Each line takes up the year's random stream where the line before it left off.
spec fn stream_before(model: Model, seed: Int, index: Int, at: Int) -> random.Rng? {
  decreases at

  if at <= 0 { return random.stream(try Int.of(seed), try Index.of(index)) }
  line = try model.lines.get(at - 1)
  rng = try stream_before(model, seed, index, at - 1)
  draw_line(rng, line, Poisson.new(line.claims_per_year))?.rng
}

pub spec fn year_loss(model: Model, seed: Int, index: Int) -> Int {
  range_list(0, model.lines.size).sum(at => line_loss(model, seed, index, at))
}

// Whether `losses` is the start of the one sequence of years that a model and a seed give.
pub spec fn draws(model: Model, seed: Int, losses: [Loss]) -> Bool {
  every index in 0..losses.size { losses[index] == year_loss(model, seed, index) }
}

// Whether `totals` has what each line pays in the years with these indexes.
pub spec fn are_line_totals(totals: [i128], model: Model, seed: Int, indexes: [Int]) -> Bool {
  totals.size == model.lines.size and every at, total in totals {
    total == indexes.sum(index => line_loss(model, seed, index, at))
  }
}

// Whether this has a year's loss and each line's part of it, and the parts add up.
pub spec fn Opened.is_year(self, model: Model, seed: Int, index: Int) -> Bool {
  @year.index == index
    and @year.loss == year_loss(model, seed, index)
    and @lines.size == model.lines.size
    and (every at, line in @lines { line.loss == line_loss(model, seed, index, at) })
    and @lines.sum(line => line.loss) == @year.loss
}

pub spec fn indexes(years: [Year]) -> [Int] { years.map(year => year.index) }

spec fn Selection.indexes(self) -> [Int] {
  match self {
    :all(span) => range_list(span.start, span.end)
    :listed(years) => indexes(years)
  }
}

spec fn can_count(model: Model, seed: Int, indexes: [Int]) -> Bool {
  every index in indexes { year_loss(model, seed, index) <= Int.max_value() }
}

spec fn Drawn.is_of(self, model: Model, seed: Int, indexes: [Int]) -> Bool {
  @losses.size == indexes.size
    and (every i, loss in @losses { loss == year_loss(model, seed, indexes[i]) })
    and are_line_totals(@line_totals, model, seed, indexes)
}

spec fn are_counts_of(counts: [Poisson], model: Model) -> Bool {
  counts.size == model.lines.size
    and every at, line in model.lines { identical(counts[at], Poisson.new(line.claims_per_year)) }
}

pub proof fn totals_join(
  a: [i128],
  b: [i128],
  both: [i128],
  model: Model,
  seed: Int,
  first: [Int],
  second: [Int],
) {
  require are_line_totals(a, model, seed, first), are_line_totals(b, model, seed, second)
  require both.size == a.size, every at, total in both { total == a[at] + b[at] }
  claim are_line_totals(both, model, seed, first + second)
}

// Adding up by line or by year gives the same total.
pub proof fn lines_add_up(totals: [i128], model: Model, seed: Int, years: [Int]) {
  require are_line_totals(totals, model, seed, years)
  claim totals.sum() == years.sum(index => year_loss(model, seed, index))

  sum_by_rows_or_columns(
    years,
    range_list(0, model.lines.size),
    (index, at) => line_loss(model, seed, index, at),
    index => year_loss(model, seed, index),
    at => totals.get(at) else 0,
  )
}
