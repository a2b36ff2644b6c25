// What the commands print for people.
import unicode
import ./breakdown { Breakdown }
import ./model { Line }
import ./questions { Question }
import ./reports { Report }
import ./runs { Run }
import ./sampler { Opened }
import ./years { Loss, year_number }

// Enough of a model version for a person to tell two apart.
const version_digits = 12

fn heading(run: Run) -> Text {
  origin = run.settings.origin
  version = origin.model_version.first_bytes(version_digits)
  "{run.settings.model.name}, version {version}, seed {origin.seed}\n"
}

pub fn status(run: Run) -> Text {
  ledger = run.ledger
  kept = ledger.batches.sum(batch => batch.kept.size)
  heading(run)
    + "{ledger.years_done().with_commas()} of {ledger.years.with_noun("year", "years")} committed "
    + "in {ledger.batches.size.with_noun("batch", "batches")}, with {kept.with_commas()} kept\n"
}

pub fn report(question: Question, report: Report) -> Text {
  // The figures of an early look are always marked.
  claim if report.run.so_far_of is not none { result.contains(" so far") }

  figures = report.figures
  var tails: List<List<Text>> = [["Tail", "Years", "Threshold", "Average", "Sum"]]
  for i, tail in figures.tails {
    tails.push([
      "{question.tails[i]}",
      tail.size.with_commas(),
      tail.threshold.with_commas(),
      tail.average.with_commas(),
      tail.sum.text().with_commas(),
    ])
  }

  var ranked: List<List<Text>> = [["Rank", "Year", "Loss"]]
  for i, year in figures.ranked {
    ranked.push([
      (i + 1).with_commas(),
      year_number(year.index).with_commas(),
      year.loss.with_commas(),
    ])
  }

  years = years_covered(report.run)
  text = heading(report.run)
    + "{years}, with a mean loss of {report.run.settings.model.currency} {figures.mean.with_commas()}\n"
    + "\n{columns(tails)}\n{columns(ranked)}"

  by_line = report.breakdown else return text
  "{text}\n{lines_table(question, report.run.settings.model.lines, by_line)}"
}

fn years_covered(run: Run) -> Text {
  claim if run.so_far_of is not none { result.ends_with(" so far") }

  years = run.ledger.years
  full_years = run.so_far_of else return years.with_noun("year", "years")
  "{years.with_commas()} of {full_years.with_noun("year", "years")} so far"
}

fn lines_table(question: Question, lines: [Line], by_line: Breakdown) -> Text {
  means = by_line.run.averages
  var rows: List<List<Text>> = [["Tail", "Line", "Sum", "Average", "Mean", "Capital"]]
  for i, tail in by_line.tails {
    width = "{question.tails[i]}"
    for at, line in lines {
      rows.push(line_row(width, line.name, tail.sums[at], tail.averages[at], means[at]))
    }

    rows.push(line_row(width, "All lines", tail.sums.sum(), tail.averages.sum(), means.sum()))
  }

  columns(rows)
}

fn line_row(width: Str, name: Str, sum: i128, average: Loss, mean: Loss) -> List<Text> {
  capital = average - mean
  [
    width,
    name,
    sum.text().with_commas(),
    average.with_commas(),
    mean.with_commas(),
    capital.with_commas(),
  ]
}

pub fn plan(run: Run, in_doubt: [Size]) -> Text {
  batches = run.ledger.batches
  summary = heading(run)
    + "{in_doubt.size.with_commas()} of {batches.size.with_noun("batch", "batches")} may need a replay\n"
  if in_doubt.is_empty() { return summary }

  var rows: List<List<Text>> = [["First year", "Years", "Kept", "Ceiling"]]
  for at in in_doubt {
    batch = batches[at]
    rows.push([
      year_number(batch.span.start).with_commas(),
      batch.span.size().with_commas(),
      batch.kept.size.with_commas(),
      if batch.ceiling is some(ceiling) { ceiling.loss.with_commas() } else { "-" },
    ])
  }

  "{summary}\n{columns(rows)}"
}

pub fn year(run: Run, opened: Opened) -> Text {
  model = run.settings.model
  var lines: List<List<Text>> = [["Line", "Claims", "Loss"]]
  for at, line in opened.lines {
    lines.push([model.lines[at].name, line.claims.with_commas(), line.loss.with_commas()])
  }

  number = year_number(opened.year.index).with_commas()
  summary = heading(run)
    + "Year {number}, with a loss of {model.currency} {opened.year.loss.with_commas()}\n"
    + "\n{columns(lines)}"
  if opened.largest.is_empty() { return summary }

  var ranked: List<List<Text>> = [["Rank", "Line", "Size", "Paid"]]
  for i, listed in opened.largest {
    ranked.push([
      (i + 1).with_commas(),
      model.lines[listed.line].name,
      if listed.size.to_int() is some(size) { size.with_commas() } else { "huge" },
      listed.paid.with_commas(),
    ])
  }

  "{summary}\n{columns(ranked)}"
}

fn columns(rows: [List<Text>]) -> Text {
  unicode.format_table(rows, rows[0].map(_ => unicode.Align.right))
}
