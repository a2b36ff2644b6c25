// Averages by line, rounded so that they add up to the average of all the lines together.
import ./figures { average, is_average }
import ./years { Count, Loss }

// What each line paid in some years, and how much that is a year. Both are in the model's order.
pub data Split { sums: List<i128>, averages: List<Loss> }

// Whether the averages come of rounding each line down, and giving the missing units to the lines
// with the largest remainders, the earlier first in a tie.
pub spec fn Split.is_rounded(self, years: Count) -> Bool {
  @averages.size == @sums.size
    and is_average(@averages.sum(), @sums.sum(), years)
    and (every at, sum in @sums { 0 <= @averages[at] - sum / years <= 1 })
    and every i, raised in @sums, j, other in @sums {
      if @averages[i] > raised / years and @averages[j] == other / years {
        raised % years > other % years or (raised % years == other % years and i < j)
      }
    }
}

pub fn Split.new(take sums: List<i128>, years: Count) -> Split {
  require every sum in sums { sum >= 0 }
  claim result.sums == old sums and result.is_rounded(years)

  // No line is a whole unit off, so one that paid nothing is charged nothing.
  claim every at, sum in result.sums { (result.averages[at] * years - sum).abs() < years }

  var averages: List<Loss> = sums.map(sum => Int(sum / years))
  missing = average(sums.sum(), years) - averages.sum()

  var order = List.filled_by(sums.size, at => at)
  order.sort_by(at => (-Int(sums[at] % years), at))
  for at in order[..missing] { averages[at] += 1 }

  Split { sums, averages }
}
