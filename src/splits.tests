import ./plain

fn averages(sums: List<i128>, years: Count) -> List<Loss> { Split.new(sums, years).averages }

test averages {
  [13, 18, 19], 10 => [1, 2, 2]
  [14, 14, 14], 10 => [2, 1, 1]
  [15, 15, 15], 10 => [2, 2, 1]
  [0, 1, 4], 10    => [0, 0, 1]
  [0, 2, 2], 10    => [0, 0, 0]
  [9, 9], 10       => [1, 1]
  [0, 20, 0], 10   => [0, 2, 0]
  [5], 10          => [1]
}

test "the largest sums are split exactly" {
  (largest, years) = (Int.max_value(), 1_000_000_000_000)
  expect averages([1, i128(largest) * years - 1], years) == [0, largest]
}

type Years = Int where 1 <= it <= 12

test "units go one at a time to the line that's owed the most" (paid: List<u8>, years: Years) {
  sums = paid.map(sum => i128(sum))
  expect averages(sums, years).map(average => i128(average)) == plain.averages(sums, years)
}
