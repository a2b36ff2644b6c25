// Simulated years, and the order in which they rank.

// An amount in whole currency units.
pub type Loss = Int where 0 <= it

// A year's position in the run, from 0, or a number of years. The limit keeps sums of losses well
// inside an i128.
pub type Index = Int where 0 <= it <= 1_000_000_000_000
pub type Count = Int where 1 <= it <= 1_000_000_000_000

// The years from `start` up to, but not including, `end`.
pub data Span { start: Index, end: Index } where start < end

pub fn Span.size(self) -> Count {
  claim @start + result == @end

  @end - @start
}

// People count years from 1.
pub type YearNumber = Int where 1 <= it, "must be 1 or more"

pub fn year_number(index: Index) -> YearNumber { index + 1 }

pub data Year { index: Index, loss: Loss }

// The larger loss ranks first, and of two equal ones the earlier. So no two years of a run tie.
pub fn Year.outranks(self, other: Year) -> Bool {
  claim result == (@loss > other.loss or (@loss == other.loss and @index < other.index))

  (@loss, other.index) > (other.loss, @index)
}

pub spec fn is_ranked(years: [Year]) -> Bool {
  every i in 0..years.size, j in i + 1..years.size { years[i].outranks(years[j]) }
}

pub spec fn is_distinct(years: [Year]) -> Bool {
  every i in 0..years.size, j in i + 1..years.size { years[i].index != years[j].index }
}

pub fn sort_worst_first(edit years: List<Year>) {
  claim if is_distinct(old years) { is_ranked(years) and is_distinct(years) }
  claim years.size == old years.size
  claim every year in years { (old years).has(year) }
  claim every year in old years { years.has(year) }

  years.sort_with((a, b) => a.outranks(b))
}
