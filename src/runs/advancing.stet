// Starts, resumes and extends a run.
part of runs

// The run can't be made as short as was asked, since `last_year` is committed. `first_beyond` names
// the first batch that would have to go.
pub data TooShort { last_year: Index, first_beyond: Text }

pub TooShort is Shown {
  fn text(self) -> LogLine {
    "year {@last_year} is committed already, so --years can't be less than that. This command will work once you remove {@first_beyond} and the later batches"
  }
}

// Whether `name` is the first batch with a year beyond the run's end. It and all that come before
// it are the run's own.
spec fn is_first_beyond(name: Text, batches: [Batch], settings: Settings) -> Bool {
  any at, batch in batches {
    name == store.batch_name(batch)
      and batch.origin == settings.origin
      and batch.span.end > settings.years
      and every earlier in batches[..at] {
        earlier.origin == settings.origin and earlier.span.end <= settings.years
      }
  }
}

// Starts, resumes or extends the run in a folder. Returns it, and how many batches it simulated.
pub fn advance(path: Path, request: Request) -> (Run, Int) {
  // Each year of the run is in the ledger, with the loss that the model gives it.
  claim if succeeds { result.0.ledger.is_finished() }
  claim every losses: List<Loss> {
    if succeeds and result.0.draws(losses) and files_are_drawn_from(result.0.settings.model) {
      result.0.ledger.records(losses)
    }
  }

  // The settings come from the request and this folder, and are on the disk before any new batch
  // is.
  claim if succeeds {
    any store.read(folder) returned contents {
      store.lock(path) returned (folder, _)
        and identical(result.0.settings, settings.decide(contents.settings, request))
    }
  }

  claim before Run.fill(run, folder, _) {
    store.save_settings(folder, run.settings) returned _
      or any store.read(_) returned contents { contents.settings == run.settings }
  }

  // No year of a batch that was found in the folder is simulated again.
  claim before Run.fill(_, _, gap) {
    every store.read(_) returned contents {
      every batch in contents.batches { batch.span.end <= gap.start or gap.end <= batch.span.start }
    }
  }

  // The years that are said to be committed are this run's own, and so is the batch that's named.
  claim every year: Index, name: Text {
    if fails TooShort { last_year: year, first_beyond: name } {
      any store.read(_) returned contents {
        settings.decide(contents.settings, request) returns decided
          and is_first_beyond(name, contents.batches, decided)
          and any batch in contents.batches {
            batch.origin == decided.origin and batch.span.end == year
          }
      }
    }
  }

  // That refusal saves nothing.
  claim if fails TooShort { .. } { io.Folder.save never called }

  // A mistyped name shouldn't leave an empty folder behind.
  if not io.exists(path) { _ = settings.decide(none, request) }
  io.make_folders(path)

  (folder, _lock) = store.lock(path)
  Contents { settings: saved, batches } = take store.read(folder)
  decided = settings.decide(saved, request)
  var run = Run.resume(decided, batches)
  if saved != run.settings { store.save_settings(folder, run.settings) }

  var simulated = 0
  gaps = run.ledger.gaps()
  spec before = run
  for at, gap in gaps {
    invariant identical(run.settings, before.settings)
    invariant every later in gaps[at..] { run.ledger.has_room_for(later) }
    invariant every index in 0..run.ledger.years {
      run.ledger.counts(index) or any later in gaps[at..] { later.start <= index < later.end }
    }

    invariant every losses: List<Loss> {
      if before.draws(losses) and before.ledger.agrees_with(losses) {
        run.ledger.agrees_with(losses)
      }
    }

    simulated += run.fill(folder, gap)
  }

  (run, simulated)
}

// Takes up the saved batches under new settings, or refuses if those make the run too short for
// them.
fn Run.resume(take settings: Settings, take batches: List<Batch>) -> Run {
  claim if succeeds {
    identical(result.settings, old settings) and is_permutation(result.ledger.batches, old batches)
  }

  claim every year: Index, name: Text {
    if fails TooShort { last_year: year, first_beyond: name } {
      is_first_beyond(name, old batches, old settings) and any batch in old batches {
        batch.origin == (old settings).origin and batch.span.end == year
      }
    }
  }

  origin = settings.origin
  at = batches.find_where(batch => batch.origin == origin and batch.span.end > settings.years)
    else return Run.new(settings, batches)

  // A bad batch before that one is refused first, since removing the later ones wouldn't be enough.
  beyond = batches.split_off(at)
  _ = Run.new(settings, batches)

  last = beyond[1..].last_where(batch => batch.origin == origin) else beyond[0]
  fail TooShort { last_year: last.span.end, first_beyond: store.batch_name(beyond[0]) }
}

// Simulates and commits the years of a gap. Returns how many batches that took.
fn Run.fill(edit self, folder: io.Folder, gap: Span) -> Int {
  // No committed year is simulated again, and no batch that's simulated is refused.
  proved require @ledger.has_room_for(gap)
  proved require @ledger.origin.model_version == sampler.model_version(@settings.model)
  claim before Run.simulate(run, span, _) { run.ledger.has_room_for(span) }
  claim before Run.simulate(_, span, _) { gap.start <= span.start and span.end <= gap.end }
  claim Ledger.add never failed

  // A new batch keeps as many years as the settings say, or all that it has.
  claim before store.save_batch(_, batch) {
    batch.kept.size == min((old @settings).keep, batch.span.size())
  }

  // Each batch is committed before the next is begun.
  claim before Run.simulate(_, _, _) { is_all_committed(folder) }
  claim if succeeds { is_all_committed(folder) }

  claim identical(@settings, old @settings)
  claim every index: Int {
    if succeeds {
      @ledger.counts(index) == ((old @ledger).counts(index) or gap.start <= index < gap.end)
    }
  }

  claim every losses: List<Loss> {
    if succeeds and @draws(losses) and (old @ledger).agrees_with(losses) {
      @ledger.agrees_with(losses)
    }
  }

  var start = gap.start, simulated = 0
  while start < gap.end {
    invariant identical(@settings, old @settings) and gap.start <= start <= gap.end
    invariant Ledger.add never failed and is_all_committed(folder)
    invariant every index: Int {
      @ledger.counts(index) == ((old @ledger).counts(index) or gap.start <= index < start)
    }

    invariant every losses: List<Loss> {
      if @draws(losses) and (old @ledger).agrees_with(losses) { @ledger.agrees_with(losses) }
    }

    span = Span { start, end: min(start + @settings.batch_years, gap.end) }
    batch = @simulate(span, Quota.exactly(@settings.keep))
    @ledger.add(batch) catch why { fail Problem.refused(store.batch_name(batch), why) }
    as_cleanup(() => store.save_batch(folder, batch))
    start = span.end
    simulated += 1
  }

  simulated
}
