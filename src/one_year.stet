// Shows one year of a run in detail.
import ./runs { Problem, Run }
import ./sampler { Opened }
import ./years { Count, Loss, YearNumber, is_distinct }

// Draws a committed year again, with its `top` largest claims. The run needn't be finished.
pub fn open(run: Run, number: YearNumber, top: Count) -> Opened {
  claim (fails Problem.not_committed(_)) == not run.ledger.counts(number - 1)

  // It's the year that was asked for, from a build that draws the run's own years.
  claim if succeeds {
    run.can_be_redrawn()
      and result.is_year(run.settings.model, run.settings.origin.seed, number - 1)
  }

  claim if succeeds {
    any sampler.open_year(_, _, _, listed) returned drawn {
      listed == top and identical(drawn, result)
    }
  }

  // A kept year that comes out with another loss is refused.
  claim every batch in run.ledger.batches, kept in batch.kept {
    if succeeds
        and is_distinct(batch.kept)
        and batch.span.start <= kept.index < batch.span.end
        and kept.index == number - 1 {
      result.year == kept
    }
  }

  // No committed year of a true run is refused.
  claim every losses: List<Loss> {
    if run.draws(losses)
        and run.ledger.agrees_with(losses)
        and run.can_be_redrawn()
        and run.ledger.counts(number - 1) {
      succeeds
    }
  }

  index = number - 1
  batch = run.ledger.batches.first_where(batch => batch.span.start <= index < batch.span.end)
    else fail Problem.not_committed(number)
  run.check_sampler()

  opened = sampler.open_year(run.settings.model, run.settings.origin.seed, index, top)
  if not batch.allows(opened.year) { fail sampler.OtherLoss { index } }
  opened
}
