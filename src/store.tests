import file_details
import system { FakeDisk }
import ./batches { summarize }
import ./plain { origin }
import ./years { Span }

const example: [u8] = embed "../examples/alpine.json"
const first_file = "r/0000000000001.batch"

with Fs, Disk, FileInfo, FileControl = FakeDisk.new()

fn folder() -> io.Folder { io.Folder.open_to_edit("r") }

fn settings() -> Settings {
  Settings { model: model.parse(example), origin, years: 6, batch_years: 3, keep: 1 }
}

// Its total needs more than 64 bits.
fn batch(start: Index) -> Batch {
  summarize(origin, Span { start, end: start + 3 }, [Int.max_value(), 4, Int.max_value()], 1)
}

fn save_run() {
  io.make_folders("r")
  save_settings(folder(), settings())
  save_batch(folder(), batch(0))
}

test "a run reads back, and a batch that's saved twice is there once" {
  save_run()
  save_batch(folder(), batch(3))
  save_batch(folder(), batch(0))
  io.save("r/notes.txt", "not ours")
  expect read(folder()) == Contents { settings: settings(), batches: [batch(0), batch(3)] }
}

test "batches read back in order, up to the last year that a run can have" {
  io.make_folders("r")
  starts: List<Index> = [0, 8, 98, 999_999_998, 2_000_000_000, 1 << 32, 999_999_999_997]
  for start in reverse starts { save_batch(folder(), batch(start)) }
  expect read(folder()).batches == starts.map(start => batch(start))
}

test "a flipped bit or a cut anywhere in a file is noticed" {
  save_run()
  (name, problem) = each(
    ("0000000000001.batch", Problem.damaged("0000000000001.batch")),
    (settings_name, Problem.damaged_settings(origin.seed)),
  )
  intact = io.read("r/{name}")
  for at in 0..intact.size {
    Fs.files["r/{name}"] = copy intact[..at]
    expect read(folder()) fails Problem(problem)

    var flipped = copy intact
    flipped[at] ^= u8(1) << (at % 8)
    Fs.files["r/{name}"] = flipped
    expect read(folder()) fails Problem(problem)
  }
}

test "a batch that's copied to another name is refused" {
  save_run()
  io.copy_file(first_file, "r/copy.batch")
  expect read(folder()) fails Problem.misnamed("copy.batch")
}

test "a second writer is kept out" {
  save_run()
  _held = lock("r")
  expect lock("r") fails Problem.busy
}

test "a writer clears what a killed save left, and nothing that only looks like it" {
  save_run()
  for name in [".notes.saving~", ".partial-tree-of-notes"] { io.save("r/{name}", "not ours") }
  io.make_folders("r/.folder.0123456789abcdef.saving~")
  file_details.make_symlink("run.settings", "r/.link.0123456789abcdef.saving~")
  before = io.list_names("r")

  Fs.files["r/.run.settings.0123456789abcdef.saving~"] = []
  _held = lock("r")
  expect io.list_names("r") == before
}

test "a save's real temporary file is cleared only once nobody is saving it" {
  save_run()
  var temporary = ""
  folder().save_with("notes.txt", add => {
    add("not ours")
    temporary = io.list_names("r")[0]
    _held = lock("r")
  })

  expect io.read_text("r/notes.txt") == "not ours"
  Fs.files["r/{temporary}"] = []
  _held = lock("r")
  expect io.list_names("r") == ["0000000000001.batch", "notes.txt", settings_name]
}

test "a leftover that can't be removed doesn't stop a writer" {
  save_run()
  Fs.files["r/.run.settings.0123456789abcdef.saving~"] = []
  file_details.chmod("r", 0o555)
  expect lock("r") succeeds
}
