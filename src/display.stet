// What the commands print for people.
import unicode
import ./runs { Question, Report, Run }
import ./years { year_number }

// Enough of a model version for a person to tell two apart.
const version_digits = 12

fn heading(run: Run) -> Text {
  origin = run.settings.origin
  version = origin.model_version.first_bytes(version_digits)
  "{run.settings.model.name}, version {version}, seed {origin.seed}\n"
}

pub fn status(run: Run) -> Text {
  ledger = run.ledger
  kept = ledger.batches.sum(batch => batch.kept.size)
  heading(run)
    + "{ledger.years_done().with_commas()} of {ledger.years.with_noun("year", "years")} committed "
    + "in {ledger.batches.size.with_noun("batch", "batches")}, with {kept.with_commas()} kept\n"
}

pub fn report(question: Question, report: Report) -> Text {
  figures = report.figures
  var tails: List<List<Text>> = [["Tail", "Years", "Threshold", "Average", "Sum"]]
  for i, tail in figures.tails {
    tails.push([
      "{question.tails[i]}",
      tail.size.with_commas(),
      tail.threshold.with_commas(),
      tail.average.with_commas(),
      tail.sum.text().with_commas(),
    ])
  }

  var ranked: List<List<Text>> = [["Rank", "Year", "Loss"]]
  for i, year in figures.ranked {
    ranked.push([
      (i + 1).with_commas(),
      year_number(year.index).with_commas(),
      year.loss.with_commas(),
    ])
  }

  years = report.run.ledger.years.with_noun("year", "years")
  heading(report.run)
    + "{years}, with a mean loss of {report.run.settings.model.currency} {figures.mean.with_commas()}\n"
    + "\n{columns(tails)}\n{columns(ranked)}"
}

pub fn plan(run: Run, in_doubt: [Size]) -> Text {
  batches = run.ledger.batches
  summary = heading(run)
    + "{in_doubt.size.with_commas()} of {batches.size.with_noun("batch", "batches")} may need a replay\n"
  if in_doubt.is_empty() { return summary }

  var rows: List<List<Text>> = [["First year", "Years", "Kept", "Ceiling"]]
  for at in in_doubt {
    batch = batches[at]
    ceiling = batch.ceiling else panic("a batch that discarded nothing isn't in doubt")
    rows.push([
      year_number(batch.span.start).with_commas(),
      batch.span.size().with_commas(),
      batch.kept.size.with_commas(),
      ceiling.loss.with_commas(),
    ])
  }

  "{summary}\n{columns(rows)}"
}

fn columns(rows: [List<Text>]) -> Text {
  unicode.format_table(rows, rows[0].map(_ => unicode.Align.right))
}
