// Replays a run's batches, to get back years that they discarded or to add their line totals.
part of runs

// A replay didn't agree with the batch that was saved.
pub data ReplayRefused { name: Text, why: Refusal }

pub ReplayRefused is Shown {
  fn text(self) -> LogLine { "the replay of {@name} can't be used, as {@why}" }
}

// Replays and commits batches until the `size` worst years are kept. Returns how many it replayed.
pub fn Run.replay(edit self, folder: io.Folder, size: Count) -> Int {
  require size <= @ledger.years
  claim identical(@settings, old @settings) and @so_far_of == old @so_far_of
  claim if succeeds and (old @ledger).is_finished() { @ledger.is_finished() }

  // The replays are enough, and leave the ledger true.
  claim every losses: List<Loss>, sorted: List<Year> {
    if succeeds and (old self).is_true(losses, sorted) {
      @ledger.records(losses) and is_tail_kept(@ledger, sorted, size)
    }
  }

  claim if succeeds and (old self).has_true_lines() { @has_true_lines() }

  // No batch is replayed unless it discarded one of those years.
  claim before Run.simulate(_, span, _) {
    every losses: List<Loss>, sorted: List<Year> {
      if (old self).is_true(losses, sorted) {
        any batch in old @ledger.batches {
          batch.span == span and needs_replay(batch, sorted, size)
        }
      }
    }
  }

  // Each replay is committed before the next is begun.
  claim before Run.simulate(_, _, _) { is_all_committed(folder) }
  claim if succeeds { is_all_committed(folder) }

  // The build that made a run never refuses a replay of it.
  claim every losses: List<Loss>, sorted: List<Year> {
    if (old self).is_true(losses, sorted) and (old self).has_true_lines() and @can_be_redrawn() {
      never fails ReplayRefused { .. }
    }
  }

  var search = Search.new(@ledger, size), replayed = Set<Size>()
  while search.next(@ledger) is some(replay) {
    invariant identical(@settings, old @settings) and search.size == size
    invariant is_all_committed(folder)
    invariant if (old self).has_true_lines() { @has_true_lines() }
    invariant @ledger.batches.size == old @ledger.batches.size
    invariant every at, batch in old @ledger.batches {
      @ledger.batches[at].span == batch.span and batch.kept.is_prefix_of(@ledger.batches[at].kept)
    }

    invariant every losses: List<Loss>, sorted: List<Year> {
      if (old self).is_true(losses, sorted) {
        @ledger.records(losses) and search.follows(@ledger, sorted)
      }
    }

    spec before = @ledger
    @replay_batch(folder, replay.at, replay.quota)
    prove every losses: List<Loss>, sorted: List<Year> {
      if (old self).is_true(losses, sorted) { search.follows(@ledger, sorted) }
    } by {
      widening_is_followed(search, before, @ledger, replay.at, sorted)
    }

    replayed.add(replay.at)
  }

  replayed.size
}

// Replays and commits the batches that were saved without line totals. Returns how many there were.
pub fn Run.add_line_totals(edit self, folder: io.Folder) -> Int {
  claim identical(@settings, old @settings) and @so_far_of == old @so_far_of

  // Every batch then has its line totals, and nothing else about it has changed.
  claim if succeeds {
    @ledger.batches.size == old @ledger.batches.size and every at, batch in @ledger.batches {
      batch.line_totals is not none and batch.is_same_but_for_lines((old @ledger).batches[at])
    }
  }

  claim if succeeds and (old self).has_true_lines() { @has_true_lines() }

  // No batch that has them is replayed, and each replay is committed before the next is begun.
  claim before Run.simulate(_, span, _) {
    is_all_committed(folder)
      and any batch in old @ledger.batches { batch.span == span and batch.line_totals is none }
  }

  claim if succeeds { is_all_committed(folder) }

  // The build that made a run never refuses these replays either.
  claim every losses: List<Loss> {
    if @draws(losses) and (old @ledger).agrees_with(losses) and @can_be_redrawn() {
      never fails ReplayRefused { .. }
    }
  }

  var replayed = 0
  for at in 0..@ledger.batches.size {
    saved = @ledger.batches[at]
    if saved.line_totals is not none { continue }

    @replay_batch(folder, at, Quota.exactly(saved.kept.size))
    replayed += 1
  }

  replayed
}

// Simulates a batch again, and commits that in its place if it agrees with what was saved.
fn Run.replay_batch(edit self, folder: io.Folder, at: Size, quota: Quota) {
  saved = @ledger.batches[at]
  batch = @simulate(saved.span, quota)

  // In a true run it does agree, so long as it adds line totals or years.
  prove every losses: List<Loss> {
    if @draws(losses)
        and @ledger.agrees_with(losses)
        and @can_be_redrawn()
        and if saved.line_totals is none {
          quota.least >= saved.kept.size
        } else {
          @has_true_lines() and batch.kept.size > saved.kept.size
        } {
      batch.widens(saved)
    }
  } by {
    true_replay_widens(batch, saved, losses)
  }

  @ledger.widen(at, batch) catch why { fail ReplayRefused { name: store.batch_name(batch), why } }
  as_cleanup(() => store.save_batch(folder, batch))
}
