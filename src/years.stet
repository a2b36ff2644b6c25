// Simulated years, and the order in which they rank.

// An amount in whole currency units.
pub type Loss = Int where 0 <= it

// A year's position in the run, from 0, or a number of years. The limit keeps sums of losses well
// inside an i128.
pub type Index = Int where 0 <= it <= 1_000_000_000_000_000
pub type Count = Int where 1 <= it <= 1_000_000_000_000_000

// The years from `start` up to, but not including, `end`.
pub data Span { start: Index, end: Index } where start < end

pub fn Span.size(self) -> Count { @end - @start }

// People count years from 1.
pub fn year_number(index: Index) -> Int { index + 1 }
