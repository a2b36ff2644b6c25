// How many of its worst years a batch keeps. For a replay, that depends on its losses.
import ./years { Index, Loss, Span, Year }

// A batch keeps this many years more than it's known or expected to need.
pub const spare_years = 32

// Between `least` and `most`, a batch keeps the years that outrank `rival`, and some to spare. If
// there's no rival, they all do.
pub data Quota { least: Index, most: Index, rival: Year? } where least <= most

pub fn Quota.exactly(size: Index) -> Quota {
  claim result.least == size and result.most == size

  Quota { least: size, most: size, rival: none }
}

pub fn Quota.size(self, span: Span, losses: [Loss]) -> Index {
  require losses.size == span.size()
  claim @least <= result <= @most

  rival = @rival else return @most
  var ahead = 0
  for offset, loss in losses {
    if Year { index: span.start + offset, loss }.outranks(rival) { ahead += 1 }
  }

  (ahead + spare_years).clamp(@least, @most)
}
