// Answers a question: of a finished run after any replays, or in an early look with none.
import io
import ./breakdown { Breakdown }
import ./figures { Figures, Query, Reach, are_exact }
import ./questions { Question }
import ./runs { Run, files_are_drawn_from, open }
import ./sampler
import ./store
import ./tail { Ranking, is_sorted_run, is_tail_kept }
import ./years { Loss, Year }

pub data Report { run: Run, figures: Figures, breakdown: Breakdown?, batches_replayed: Int }

// Why an early look would take a replay.
pub type Problem = no_line_totals(name: Text) | worst_not_kept | too_few_kept(reach: Reach)

pub Problem is Shown {
  fn text(self) -> LogLine {
    match self {
      :no_line_totals(name) =>
        "{name} has no line totals, and --so-far replays no batch, so leave out --by-line"
      :worst_not_kept => "the worst year so far wasn't kept, and --so-far replays no batch, so an early look needs a run with a larger --keep"
      :too_few_kept(reach) => "too few years were kept, and --so-far replays no batch, so ask for at most --tail {reach.tail} --top {reach.top}"
    }
  }
}

// Whether the figures are those that drawing and sorting every year would give, and so are any
// lines' figures, which add up to those.
spec fn Report.is_exact(self, query: Query, losses: [Loss], sorted: [Year]) -> Bool {
  opaque

  are_exact(@figures, query, losses, sorted)
    and if @breakdown is some(lines) {
      lines.is_exact(query, @run.settings.model, @run.settings.origin.seed, sorted)
        and lines.adds_up_to(@figures)
    }
}

// Whether this has just what was asked for, and is exact if the run's files are true. A build that
// draws other years gives no lines.
spec fn Report.answers(self, question: Question) -> Bool {
  (@breakdown is not none) == question.by_line
    and (if question.by_line { @run.can_be_redrawn() })
    and every losses: List<Loss>, sorted: List<Year> {
      if @run.draws(losses)
          and is_sorted_run(sorted, losses)
          and files_are_drawn_from(@run.settings.model) {
        any query: Query {
          question.is_put_as(query, @run.settings.years) and @is_exact(query, losses, sorted)
        }
      }
    }
}

// Answers a question about a finished run. Each replay that this takes is committed as it's made,
// so it isn't needed again, even after a kill.
pub fn report(path: Path, question: Question) -> Report {
  claim if succeeds { result.answers(question) }

  // A plain report does no work for the lines.
  claim if not question.by_line {
    Run.add_line_totals never called and Breakdown.new never called
  }

  // The model, the seed and the length are those of the run in this folder.
  claim if succeeds {
    any open(folder) returned saved {
      store.lock(path) returned (folder, _) and identical(saved.settings, result.run.settings)
    }
  }

  // A report that isn't marked "so far" has every year of that run.
  claim if succeeds {
    result.run.so_far_of is none and result.run.ledger.is_finished()
  }

  // The replays go as deep as the question, and no deeper.
  claim before Run.replay(run, _, size) {
    any query: Query {
      question.is_put_as(query, run.settings.years) and size == query.depth()
    }
  }

  // Only a file that's untrue can lead to the panic below.
  claim before Ranking.has_years(ranking, size) {
    every losses: List<Loss>, sorted: List<Year> {
      every open(_) returned saved {
        if saved.draws(losses)
            and saved.ledger.agrees_with(losses)
            and is_sorted_run(sorted, losses) {
          ranking.has_years(size)
        }
      }
    }
  }

  (folder, _lock) = store.lock(path)
  var run = open(folder)
  query = question.put_to(run)
  if question.by_line { run.check_sampler() }

  // The tail's replays come first, since they add the line totals too.
  var batches_replayed = run.replay(folder, query.depth())
  if question.by_line { batches_replayed += run.add_line_totals(folder) }

  // The replays have left a true run true.
  prove if files_are_drawn_from(run.settings.model) {
    run.has_true_lines() and every losses: List<Loss>, sorted: List<Year> {
      if run.draws(losses) and is_sorted_run(sorted, losses) { run.ledger.records(losses) }
    }
  }

  ranking = Ranking.new(run.ledger)
  if not ranking.has_years(query.depth()) { panic("the search left a batch in doubt") }

  Report.new(run, ranking, query, question.by_line, batches_replayed)
}

// Answers a question about the years so far, even while another process works on the run. It goes
// by what the batches kept, and fails if exact figures would take a replay.
pub fn report_so_far(path: Path, question: Question) -> Report {
  claim if succeeds { result.answers(question) }

  // It takes no lock, writes nothing, never sleeps and replays no batch.
  claim never uses files except [files.read]
  claim never uses Timer
  claim Run.simulate never called and sampler.draw_span never called
  claim if not question.by_line { Breakdown.new never called }

  // It covers the years so far of the run in this folder, and is marked with that run's length.
  claim if succeeds {
    any open(folder) returned saved {
      io.Folder.open_to_read(path) returned folder and result.run.is_start_of(saved)
    }
  }

  // It says that too few years were kept only if they don't settle the question, and then it names
  // the longest tail and list that they do.
  claim every reach: Reach, losses: List<Loss>, sorted: List<Year> {
    if fails Problem.too_few_kept(reach) {
      any Run.so_far(_) returned run {
        if run.is_true(losses, sorted) {
          not question.put_to(run).is_settled(run.ledger, sorted, question.by_line)
            and reach.is_limit_of(run.ledger, sorted, question.by_line)
            and is_tail_kept(run.ledger, sorted, 1)
        }
      }
    }
  }

  // It names --keep only if the worst year was discarded, so that they settle no question at all.
  claim every losses: List<Loss>, sorted: List<Year> {
    if fails Problem.worst_not_kept {
      any Run.so_far(_) returned run {
        if run.is_true(losses, sorted) {
          not is_tail_kept(run.ledger, sorted, 1)
            and every query: Query { not query.is_settled(run.ledger, sorted, question.by_line) }
        }
      }
    }
  }

  // It answers no question that goes further.
  claim every losses: List<Loss>, sorted: List<Year> {
    if succeeds and result.run.is_true(losses, sorted) {
      question.put_to(result.run).is_settled(result.run.ledger, sorted, question.by_line)
    }
  }

  run = open(io.Folder.open_to_read(path)).so_far()
  query = question.put_to(run)
  if question.by_line {
    run.check_sampler()
    if run.ledger.batches.first_where(batch => batch.line_totals is none) is some(batch) {
      fail Problem.no_line_totals(store.batch_name(batch))
    }
  }

  ranking = Ranking.new(run.ledger)
  if ranking.exact_size == 0 { fail Problem.worst_not_kept }
  reach = Reach.new(ranking, question.by_line)
  if not reach.covers(query) { fail Problem.too_few_kept(reach) }

  Report.new(run, ranking, query, question.by_line, batches_replayed: 0)
}

// Works out a report, from a ranking that goes far enough for it.
fn Report.new(
  take run: Run,
  ranking: Ranking,
  query: Query,
  by_line: Bool,
  batches_replayed: Int,
) -> Report {
  proved require if by_line {
    query.depth() <= ranking.exact_size
      and every batch in run.ledger.batches { batch.line_totals is not none }
  }

  claim if succeeds {
    identical(result.run, old run) and (result.breakdown is not none) == by_line
  }

  claim every losses: List<Loss>, sorted: List<Year> {
    if succeeds
        and result.run.is_true(losses, sorted)
        and result.run.has_true_lines()
        and ranking.is_top_of(result.run.ledger, sorted) {
      result.is_exact(query, losses, sorted)
    }
  }

  whole = Figures.new(run.ledger, ranking, query)
  if not by_line {
    return Report { run, figures: whole, breakdown: none, batches_replayed }
  }

  lines = Breakdown.new(run.ledger, run.settings.model, ranking, query)
  prove every losses: List<Loss>, sorted: List<Year> {
    if run.is_true(losses, sorted)
        and run.has_true_lines()
        and ranking.is_top_of(run.ledger, sorted) {
      lines.adds_up_to(whole)
    }
  } by {
    breakdown.exact_lines_add_up(
      lines, whole, query, run.settings.model, run.settings.origin.seed, losses, sorted,
    )
  }

  Report { run, figures: whole, breakdown: lines, batches_replayed }
}
