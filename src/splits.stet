// Averages by line, rounded so that they add up to the average of all the lines together.
import ./figures { average, is_average }
import ./years { Count, Loss }

// What each line paid in some years, and how much that is a year. Both are in the model's order.
pub data Split { sums: List<i128>, averages: List<Loss> }

// Whether the averages come of rounding each line down, and giving the missing units to the lines
// with the largest remainders, the earlier first in a tie.
pub spec fn Split.is_rounded(self, years: Int) -> Bool {
  years > 0
    and @averages.size == @sums.size
    and is_average(@averages.sum(), @sums.sum(), years)
    and (every at, sum in @sums { 0 <= @averages[at] - sum / years <= 1 })
    and every i, raised in @sums, j, other in @sums {
      if @averages[i] > raised / years and @averages[j] == other / years {
        raised % years > other % years or (raised % years == other % years and i < j)
      }
    }
}

pub fn Split.new(take sums: List<i128>, years: Count) -> Split {
  require every sum in sums { sum >= 0 }
  claim result.sums == old sums and result.is_rounded(years)

  // No line is a whole unit off, so one that paid nothing is charged nothing.
  claim every at, sum in result.sums { (result.averages[at] * years - sum).abs() < years }

  var averages: List<Loss> = sums.map(sum => Int(sum / years))
  missing = average(sums.sum(), years) - averages.sum()

  var order = List.filled_by(sums.size, at => at)
  order.sort_by(at => (-Int(sums[at] % years), at))
  prove every i in 0..order.size, j in i + 1..order.size {
    order[i] != order[j]
      and (sums[order[i]] % years > sums[order[j]] % years
        or (sums[order[i]] % years == sums[order[j]] % years and order[i] < order[j]))
  }

  prove every at in 0..sums.size { order.has(at) }
  spec floors = averages
  for k, at in order[..missing] {
    invariant averages.size == sums.size and averages.sum() == floors.sum() + k
    invariant every place, line in order {
      averages[line] == sums[line] / years + if place < k { 1 } else { 0 }
    }

    averages[at] += 1
  }

  proof raised_lines_have_remainders(sums, years, order, missing)

  Split { sums, averages }
}

// The remainders are worth the missing units, to the nearest, and each is worth less than one. So
// there are at least as many lines with a remainder as there are units.
proof fn raised_lines_have_remainders(sums: [i128], years: Count, order: [Int], missing: Int) {
  require every sum in sums { sum >= 0 }
  require is_permutation(order, range_list(0, sums.size)), 0 <= missing <= order.size
  require every i in 0..order.size, j in i + 1..order.size {
    sums[order[i]] % years >= sums[order[j]] % years
  }

  require is_average(sums.sum(sum => sum / years) + missing, sums.sum(), years)
  claim every at in order[..missing] { sums[at] % years > 0 }

  if missing > 0 and sums[order[missing - 1]] % years == 0 {
    sum_scaled(sums, years, sum => sum / years, sum => sum - sum % years)
    prove sums.sum() == years * sums.sum(sum => sum / years) + sums.sum(sum => sum % years)
    prove sums.sum(sum => sum % years) == order.sum(at => (sums.get(at) else 0) % years)
    sum_bounds(order[..missing - 1], at => (sums.get(at) else 0) % years, 0, years)
    sum_bounds(order[missing - 1..], at => (sums.get(at) else 0) % years, 0, 0)
  }
}
