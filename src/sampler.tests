import ./plain

const example: [u8] = embed "../examples/alpine.json"
const sample_size = 40_000

fn one_line(claims_per_year: Frequency, severity: Severity) -> Model {
  Model { name: "Test", currency: "CHF", lines: [Line { name: "A", claims_per_year, severity }] }
}

fn fixed(amount: model.Amount) -> Severity { :fixed(model.Fixed { amount }) }

// Whether `hits` out of `sample_size` is within five standard deviations of this probability.
fn is_likely(hits: Int, probability: F64) -> Bool {
  expected = F64(sample_size) * probability
  (F64(hits) - expected).abs() <= 5.0 * (expected * (1.0 - probability)).sqrt()
}

fn sizes(severity: Severity) -> List<F64> {
  var rng = random.new(1)
  List.filled_by(sample_size, _ => draw_size(edit rng, severity))
}

test "a year's loss doesn't depend on how the years are split" (seed: Int, cut: u8) {
  alpine = model.parse(example)
  middle = Int(cut) + 1
  expect draw_span(alpine, seed, Span { start: 0, end: 300 }).losses
    == draw_span(alpine, seed, Span { start: 0, end: middle }).losses
      + draw_span(alpine, seed, Span { start: middle, end: 300 }).losses
}

// The longer spans have several years in each part of the work, and a last part that's short.
test "a span's losses and line totals are those of its years' claims" (seed: Int) {
  alpine = model.parse(example)
  size = each(1, most_parts, most_parts + 1, 1001)
  years = List.filled_by(size, offset => plain.claims_of(alpine, seed, 70 + offset))
  expect draw_span(alpine, seed, Span { start: 70, end: 70 + size }) == Drawn {
    losses: years.map(year => year.sum(one => one.paid)),
    line_totals: plain.by_line(alpine, years.flat_map(year => year)),
  }
}

// The first and last lines' claims are often huge, and their limits make many payments tie.
test "an opened year has the claims and the loss that a run gives it" (
  seed: Int,
  index: u32,
  top: u8,
) {
  wild: Severity = :pareto(model.Pareto { minimum: 1.0, alpha: 0.01 })
  alpine = model.parse(example)
  capped = Line { name: "A", claims_per_year: 5.0, severity: wild, deductible: 100, limit: 1000 }
  mixed = Model { ..alpine, lines: [capped] + alpine.lines + [capped] }

  all = plain.claims_of(mixed, seed, index)
  opened = open_year(mixed, seed, index, Int(top) + 1)
  loss = draw_span(mixed, seed, Span { start: index, end: Int(index) + 1 }).losses[0]
  expect opened.year == Year { index, loss } and loss == all.sum(one => one.paid)
  expect opened.lines.map(line => i128(line.loss)) == plain.by_line(mixed, all)
  for at, line in opened.lines { expect line.claims == all.count(one => one.line == at) }
  expect opened.largest
    == all.sorted_by(one => (-one.paid, -one.size, one.line)).first_items(Int(top) + 1)
}

test "a line's total may need more than 64 bits" {
  large = one_line(400.0, fixed(1_000_000_000_000_000))
  drawn = draw_span(large, 1, Span { start: 0, end: 50 })
  expect drawn.line_totals == [plain.total(drawn.losses)] and drawn.line_totals[0] > Int.max_value()
}

// If this fails, every saved run has become another model version, and can't be resumed.
test "the example's years and version stay the same" {
  alpine = model.parse(example)
  expect draw_span(alpine, 1, Span { start: 0, end: 3 }).losses == [21301348, 19693014, 8450601]
  expect model_version(alpine) == "ed6bd3c2dcfb6f704354d93c1db58570102f530e63982db067b3437a09c8336c"
}

// A change to these has to raise `revision`, or old and new years would be combined. They take the
// paths that the example's first years don't: other seeds, far years and a count drawn in parts.
test "other models' years stay the same" {
  line = Line {
    name: "A",
    claims_per_year: 1234.5,
    severity: fixed(0),
    deductible: 900,
    limit: 5000,
  }

  (severity, seed, start, expected) = each(
    (fixed(1000), 0, 0, [120200, 120600]),
    (
      :lognormal(model.Lognormal { median: 1000.0, sigma: 1.5 }),
      -7,
      5_000_000_000,
      [1384471, 1470974],
    ),
    (
      Severity.pareto(model.Pareto { minimum: 500.0, alpha: 0.9 }),
      Int.max_value(),
      999_999_999_998,
      [1431262, 1396121],
    ),
  )
  pinned = Model { name: "Test", currency: "CHF", lines: [Line { ..line, severity }] }
  expect draw_span(pinned, seed, Span { start, end: start + 2 }).losses == expected
}

// Such a run would look longer than it is, or a second seed would seem to confirm the first.
test "no year is repeated by another seed, or later in the run" {
  wide = one_line(30.0, :lognormal(model.Lognormal { median: 1e14, sigma: 1.0 }))
  var seen = Set<Loss>()
  for seed in [1, 2, 3, 0, -1, 1 + (1 << 32), Int.min_value(), Int.max_value()] {
    for start in [0, 1 << 16, 1 << 31, 1 << 32, 1 << 39] {
      seen.extend(draw_span(wide, seed, Span { start, end: start + 20 }).losses)
    }
  }

  expect seen.size == 8 * 5 * 20
}

test "the number of claims has a Poisson distribution" {
  counts = draw_span(one_line(2.0, fixed(1)), 1, Span { start: 0, end: sample_size }).losses
  for (claims, probability) in [(0, 0.135335), (1, 0.270671), (3, 0.180447), (6, 0.012030)] {
    expect is_likely(counts.count(count => count == claims), probability)
  }
}

test "a large number of claims has the right mean and variance" {
  counts = draw_span(one_line(1234.5, fixed(1)), 1, Span { start: 0, end: 2000 }).losses
  mean = F64(counts.sum()) / 2000.0
  variance = counts.sum(count => (F64(count) - mean).powi(2)) / 1999.0
  expect (mean - 1234.5).abs() < 4.0 and (variance - 1234.5).abs() < 200.0
}

test "a line with no claims costs nothing" {
  expect draw_span(one_line(0.0, fixed(9)), 1, Span { start: 0, end: 500 }).losses
    .all(loss => loss == 0)
}

test "nor does it change what the other lines draw" {
  alpine = model.parse(example)
  idle = one_line(0.0, fixed(9)).lines
  span = Span { start: 0, end: 50 }
  drawn = draw_span(alpine, 1, span)
  expect draw_span(Model { ..alpine, lines: idle + alpine.lines }, 1, span)
    == Drawn { ..drawn, line_totals: [0] + drawn.line_totals }
}

test "lognormal and Pareto sizes have the right quantiles" {
  lognormal = sizes(:lognormal(model.Lognormal { median: 100.0, sigma: 0.5 }))
  expect is_likely(lognormal.count(size => size > 100.0), 0.5)
  expect is_likely(lognormal.count(size => size > 271.828), 0.02275)

  pareto = sizes(:pareto(model.Pareto { minimum: 100.0, alpha: 2.0 }))
  expect pareto.all(size => size >= 100.0)
  expect is_likely(pareto.count(size => size > 200.0), 0.25)
  expect is_likely(pareto.count(size => size > 1000.0), 0.01)
}

test "a claim is rounded, and then the deductible and the limit apply" {
  line = Line { name: "A", claims_per_year: 1.0, severity: fixed(0), deductible: 10, limit: 50 }
  (size, paid) = each((3.0, 0), (10.4, 0), (10.5, 1), (60.0, 50), (61.0, 50), (F64.infinity(), 50))
  expect payment(line, size) == paid
}

test "a loss that can't be counted is a failure" {
  wild = one_line(5.0, :pareto(model.Pareto { minimum: 1.0, alpha: 0.001 }))
  many = one_line(20_000.0, fixed(1_000_000_000_000_000))
  expect draw_span(each(wild, many), 1, Span { start: 7, end: 9 }) fails LossTooLarge { index: 7 }
}

test "so is a year whose lines can each be counted, but not their sum" {
  half = one_line(6000.0, fixed(1_000_000_000_000_000))
  span = Span { start: 7, end: 9 }
  expect draw_span(half, 1, span) succeeds
  expect draw_span(Model { ..half, lines: half.lines + half.lines }, 1, span) fails LossTooLarge {
    index: 7,
  }
}

test "a model's version follows its contents, and not its layout" {
  source = example.utf8_lossy()
  version = model_version(model.parse(source))
  expect model_version(model.parse(source.replace("\n", " ").replace("1.9", "1.90"))) == version

  (from, to) = each(("1.9", "1.900000000000001"), ("100000\n", "100001\n"), ("2027", "2028"))
  expect model_version(model.parse(source.replace(from, to))) != version
}
