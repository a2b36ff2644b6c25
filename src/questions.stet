// What a user asks of a run, and which batches may have to be replayed to answer it.
import ./batches { Batch }
import ./figures { Query }
import ./runs { Run }
import ./tail { is_sorted_run, is_tail_kept, needs_replay }
import ./widths { Width }
import ./years { Count, Loss, Year }

// What the user asks of a run: its `top` worst years, a tail of each width, and perhaps what each
// line adds to those.
pub data Question { top: Count, tails: List<Width>, by_line: Bool = false }

// Whether `query` is this question, put to a run of this many years.
pub spec fn Question.is_put_as(self, query: Query, years: Count) -> Bool {
  query.top == min(@top, years)
    and query.tail_sizes.size == @tails.size
    and every i, width in @tails { query.tail_sizes[i] == width.size(years) }
}

// Why a run can't answer a question.
pub type Problem =
  | unfinished(done: Int, years: Count)
  | too_wide(size: Count, years: Count)
  | too_wide_so_far(size: Count, years: Count)

pub Problem is Shown {
  fn text(self) -> LogLine {
    match self {
      :unfinished(done, years) => "only {done} of {years} years are committed, so finish with `run`"
      :too_wide(size, years) => "a tail of {size} years is longer than the run, which has {years}"
      :too_wide_so_far(size, years) =>
        "a tail of {size} years is longer than the run so far, which has {years}"
    }
  }
}

// Puts a question in numbers of years, or fails if the run can't answer it.
pub fn Question.put_to(self, run: Run) -> Query {
  // Nothing is reported from a run that lacks a year, and no tail that fits is refused.
  claim succeeds
    == (run.ledger.is_finished()
      and every width in @tails { width.size(run.ledger.years) <= run.ledger.years })
  claim if succeeds { @is_put_as(result, run.ledger.years) }

  years = run.ledger.years
  if not run.ledger.gaps().is_empty() { fail Problem.unfinished(run.ledger.years_done(), years) }

  query = Query { top: min(@top, years), tail_sizes: @tails.map(width => width.size(years)) }

  size = query.depth()
  if size <= years { return query }
  fail if run.so_far_of is none {
    Problem.too_wide(size, years)
  } else {
    Problem.too_wide_so_far(size, years)
  }
}

spec fn Question.needs_lines_of(self, batch: Batch) -> Bool {
  @by_line and batch.line_totals is none
}

// Returns the batches whose ceilings don't rule them out, or that lack line totals which the
// question needs. A report replays no others, and may replay fewer, since each replay can raise the
// cutoff above more ceilings.
pub fn plan(run: Run, question: Question) -> List<Size> {
  claim every losses: List<Loss>, sorted: List<Year> {
    if succeeds and run.ledger.agrees_with(losses) and is_sorted_run(sorted, losses) {
      depth = question.put_to(run).depth()
      result.is_empty()
          == (is_tail_kept(run.ledger, sorted, depth)
            and every batch in run.ledger.batches { not question.needs_lines_of(batch) })
        and every at, batch in run.ledger.batches {
          if needs_replay(batch, sorted, depth) or question.needs_lines_of(batch) { result.has(at) }
        }
    }
  }

  for_tail = Set.of(tail.batches_in_doubt(run.ledger, question.put_to(run).depth()))
  var listed = List<Size>()
  for at, batch in run.ledger.batches {
    invariant every i in 0..at {
      listed.has(i) == (for_tail.has(i) or question.needs_lines_of(run.ledger.batches[i]))
    }

    invariant every i in listed { i < at }
    invariant listed.is_empty() == every i in 0..at { not listed.has(i) }

    if for_tail.has(at) or (question.by_line and batch.line_totals is none) { listed.push(at) }
  }

  listed
}
