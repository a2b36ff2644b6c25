import system { FakeDisk }
import ./batches { summarize }
import ./plain { origin }
import ./years { Span }

const example: [u8] = embed "../examples/alpine.json"
const first_file = "r/0000000000001.batch"

with Fs, Disk, FileInfo, FileControl = FakeDisk.new()

fn folder() -> io.Folder { io.Folder.open_to_edit("r") }

fn settings() -> Settings {
  Settings { model: model.parse(example), origin, years: 6, batch_years: 3, keep: 1 }
}

// Its total needs more than 64 bits.
fn batch(start: Index) -> Batch {
  summarize(origin, Span { start, end: start + 3 }, [Int.max_value(), 4, Int.max_value()], 1)
}

fn save_run() {
  io.make_folders("r")
  save_settings(folder(), settings())
  save_batch(folder(), batch(0))
}

test "a run reads back, and a batch that's saved twice is there once" {
  save_run()
  save_batch(folder(), batch(3))
  save_batch(folder(), batch(0))
  io.save("r/notes.txt", "not ours")
  expect read(folder()) == Contents { settings: settings(), batches: [batch(0), batch(3)] }
}

test "batches read back in order, up to the last year that a run can have" {
  io.make_folders("r")
  starts: List<Index> = [0, 8, 98, 999_999_998, 2_000_000_000, 1 << 32, 999_999_999_997]
  for start in reverse starts { save_batch(folder(), batch(start)) }
  expect read(folder()).batches == starts.map(start => batch(start))
}

test "a flipped bit or a cut anywhere in a file is noticed" {
  save_run()
  name = each("0000000000001.batch", settings_name)
  intact = io.read("r/{name}")
  for at in 0..intact.size {
    Fs.files["r/{name}"] = copy intact[..at]
    expect read(folder()) fails Problem.damaged(name)

    var flipped = copy intact
    flipped[at] ^= u8(1) << (at % 8)
    Fs.files["r/{name}"] = flipped
    expect read(folder()) fails Problem.damaged(name)
  }
}

test "a batch that's copied to another name is refused" {
  save_run()
  io.copy_file(first_file, "r/copy.batch")
  expect read(folder()) fails Problem.misnamed("copy.batch")
}

test "a second writer is kept out" {
  save_run()
  _held = lock("r")
  expect lock("r") fails Problem.busy
}
