// What a report has to say, worked out the slow and obvious way.
import ../model
import ../plain
import ../sampler
import ../years { Span }

// The words of each row of a report's two tables, from a sort of every year.
pub fn expected_rows(source: [u8], seed: Int, years: Int, size: Int) -> List<Text> {
  losses = sampler.draw_span(model.parse(source), seed, Span { start: 0, end: years }).losses
  worst = copy plain.ranked(losses)[..size]
  sum = worst.sum(year => year.loss)
  average = sum / size + if sum % size * 2 >= size { 1 } else { 0 }
  [
    "Tail Years Threshold Average Sum",
    "{size} {size} {worst[size - 1].loss} {average} {sum}",
    "",
    "Rank Year Loss",
  ] + List.filled_by(size, i => "{i + 1} {worst[i].index + 1} {worst[i].loss}")
}

// The words of each row of the table by line, from drawing every claim and sorting every year.
pub fn expected_lines(source: [u8], seed: Int, years: Int, sizes: [Int]) -> List<Text> {
  parsed = model.parse(source)
  claims = List.filled_by(years, index => plain.claims_of(parsed, seed, index))
  ranked = plain.ranked(claims.map(year => year.sum(one => one.paid)))
  means = plain.averages(plain.by_line(parsed, claims.flat_map(year => year)), years)

  var expected: List<Text> = ["Tail Line Sum Average Mean Capital"]
  for size in sizes {
    sums = plain.by_line(parsed, ranked[..size].flat_map(year => claims[year.index]))
    averages = plain.averages(sums, size)
    for at, line in parsed.lines {
      capital = averages[at] - means[at]
      expected.push("{size} {line.name} {sums[at]} {averages[at]} {means[at]} {capital}")
    }

    (average, mean) = (averages.sum(), means.sum())
    expected.push("{size} All lines {sums.sum()} {average} {mean} {average - mean}")
  }

  expected
}
