type Few = Int where 0 <= it <= 2
type Top = Int where 1 <= it <= 12

const sizes: List<F64> = [7.0, 1e19, 1e300]

test "the largest claims are the first of a sort of them all" (
  drawn: List<(Few, Few, Few)>,
  top: Top,
) {
  all = drawn.map(((line, size, paid)) => Claim { line, size: sizes[size], paid })
  var largest = Largest.new(top)
  for next in all {
    largest.offer(next)
    expect largest.heap.size <= top
  }

  expect largest.ranked() == all.sorted_by(one => (-one.paid, -one.size, one.line)).first_items(top)
}
