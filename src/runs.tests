import file_details
import system { FakeDisk }
import ./model
import ./one_year
import ./plain
import ./questions { Question }
import ./reports { report, report_so_far }

const example: [u8] = embed "../examples/alpine.json"
const whole_run = Question { top: 30, tails: [] }

with Fs, Disk, FileInfo, FileControl = FakeDisk.new()

fn folder() -> io.Folder { io.Folder.open_to_edit("r") }

// A run of one batch, which has kept 2 of its 30 years.
fn small_run() -> Run {
  advance("r", Request { model: model.parse(example), years: 30, keep: 2 }).0
}

fn by_line(top: Count, tail: Count) -> Question {
  Question { top, tails: [:years(tail)], by_line: true }
}

test "a replay that disagrees with its saved batch stops the report, and isn't saved" {
  batch = small_run().ledger.batches[0]
  altered = Batch { ..batch, total: batch.total + 1 }
  store.save_batch(folder(), altered)
  expect report("r", whole_run) fails ReplayRefused { why: :not_repeated, .. }
  expect store.read(folder()).batches == [altered]
}

test "a batch is saved with its line totals, and a replay has to give the same ones" {
  run = small_run()
  alpine = run.settings.model
  totals = plain.by_line(
    alpine,
    List.filled_by(30, i => plain.claims_of(alpine, 1, i)).flat_map(year => year),
  )
  expect store.read(folder()).batches[0].line_totals == totals

  store.save_batch(folder(), Batch { ..run.ledger.batches[0], line_totals: totals.reversed() })
  expect report("r", whole_run) fails ReplayRefused { why: :not_repeated, .. }
}

test "a build that draws differently can report what was kept, but can't replay" {
  run = small_run()
  origin = Origin { ..run.settings.origin, model_version: "from an older build" }
  store.save_settings(folder(), Settings { ..run.settings, origin })
  store.save_batch(folder(), Batch { ..run.ledger.batches[0], origin })
  expect report("r", Question { top: 2, tails: [] }).figures.ranked == run.ledger.batches[0].kept
  expect report("r", whole_run) fails ReplayRefused { why: :other_version, .. }
  expect report("r", by_line(top: 1, tail: 1)) fails Conflict.other_sampler
  expect one_year.open(open(folder()), 1, 10) fails Conflict.other_sampler
  expect report_so_far("r", Question { top: 2, tails: [] }) succeeds
  expect report_so_far("r", by_line(top: 1, tail: 1)) fails Conflict.other_sampler
}

test "a report by line draws its tails' years again and no others, and they have to agree" {
  var batch = copy small_run().ledger.batches[0]
  batch.kept[1].loss += each(-1, 1)
  store.save_batch(folder(), batch)
  expect report("r", by_line(top: 2, tail: 1)) succeeds
  altered = batch.kept[1].index
  expect report("r", by_line(top: 1, tail: 2)) fails sampler.OtherLoss { index: altered }
  expect report_so_far("r", by_line(top: 2, tail: 1)) succeeds
  expect report_so_far("r", by_line(top: 1, tail: 2)) fails sampler.OtherLoss { index: altered }
}

test "a kept year that gives another loss isn't opened" {
  var batch = copy small_run().ledger.batches[0]
  batch.kept[1].loss += each(-1, 1)
  store.save_batch(folder(), batch)
  altered = batch.kept[1].index
  expect one_year.open(open(folder()), batch.kept[0].index + 1, 10).year == batch.kept[0]
  expect one_year.open(open(folder()), altered + 1, 10) fails sampler.OtherLoss { index: altered }
}

test "a replay for the line totals has to agree with its saved batch too" {
  batch = small_run().ledger.batches[0]
  altered = Batch { ..batch, total: batch.total + 1, line_totals: none }
  store.save_batch(folder(), altered)
  expect report("r", by_line(top: 1, tail: 1)) fails ReplayRefused { why: :not_repeated, .. }
  expect store.read(folder()).batches == [altered]
}

test "a run that was made too long can be cut back to what's committed" {
  run = small_run()
  store.save_settings(folder(), Settings { ..run.settings, years: 1_000_000 })
  expect report("r", whole_run) fails questions.Problem.unfinished(30, 1_000_000)
  expect advance("r", Request { years: 30 }).1 == 0
  expect report("r", whole_run).figures.ranked.size == 30
}

test "a folder that can't be written still gives a report that needs no replay" {
  kept = small_run().ledger.batches[0].kept
  file_details.chmod("r", 0o555)
  expect report("r", Question { top: 2, tails: [] }).figures.ranked == kept
  expect report("r", whole_run) fails io.Error { reason: :denied, .. }
}
