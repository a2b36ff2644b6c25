// Helpers that give the tool commands, and read what it printed and saved.
import server/scenarios { CommandResult, main_host, read_file_bytes, run_command }

pub fn succeed(arguments: Str) -> CommandResult {
  outcome = run_command(arguments)
  expect outcome == CommandResult { ..outcome, exit_code: 0 }
  outcome
}

pub fn refusal(message: Str) -> CommandResult {
  CommandResult { exit_code: 1, stderr: "worst-years: {message}\n" }
}

pub fn too_few_kept(tail: Int, top: Int) -> CommandResult {
  refusal(
    if top == 0 {
      "the worst year so far wasn't kept, and --so-far replays no batch, so an early look needs a run with a larger --keep"
    } else {
      "too few years were kept, and --so-far replays no batch, so ask for at most --tail {tail} --top {top}"
    }
  )
}

pub fn rows(report: Str) -> List<Text> {
  report.replace(",", "").lines()[3..].map(line => line.words().list().join(" "))
}

pub fn last_table(report: Str) -> List<Text> {
  all = rows(report)
  copy all[1 + (all.find_last_where(row => row.is_empty()) else panic("it has two tables"))..]
}

// A batch is named by its first year, counted from 1.
pub fn batch_name(first_year: Int) -> Text { "{first_year.zero_pad(13)}.batch" }

pub fn batch_path(folder: Str, first_year: Int) -> Text { "{folder}/{batch_name(first_year)}" }

pub fn contents(path: Str) -> List<u8> { read_file_bytes(path) else panic("the file is missing") }

// Every file in a run's folder, with its contents.
pub fn snapshot(folder: Str = "r") -> List<(Text, List<u8>)> {
  main_host()
    .edit_disk(disk => {
      disk.files.filter_map((name, file) => if name.starts_with("{folder}/") {
        (copy name, copy file)
      } else {
        none
      })
    })
    .sorted()
}
