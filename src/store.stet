// A run's folder, which has a file for its settings and one for each batch. A file is only ever
// replaced whole, so a kill or a power cut leaves a batch either committed or not there at all.
// A command opens the folder once, and stays in it even if its path comes to name another.
import bytes { Bytes }
import crc
import file_trees
import io
import ./batches { Batch, Origin }
import ./model { Model }
import ./years { Count, Index, year_number }

// A batch's losses are all in memory at once, and take 16 bytes each while they are drawn.
pub type BatchYears = Int where 1 <= it <= 100_000_000

// `batch_years` and `keep` apply to new batches, and have no effect on any figure.
pub data Settings {
  model: Model,
  origin: Origin,
  years: Count,
  batch_years: BatchYears,
  keep: Index,
}

Settings is Bytes { is_saved = true }

pub data Contents { settings: Settings?, batches: List<Batch> }

pub type Problem =
  | busy
  | damaged(name: Text)
  | damaged_settings(seed: Int?)  // The seed is the first batch's, if there's a batch.
  | misnamed(name: Text)

pub Problem is Shown {
  fn text(self) -> LogLine {
    match self {
      :busy => "another process is working on this run"
      :damaged(name) => "{name} is damaged. Remove it, and `run` will make it again"
      :damaged_settings(seed) => {
        var advice: LogLine = "{settings_name} is damaged. Remove it, and `run` will make it again, given the same --model, --years and --seed"
        if seed is some(known) { advice.add(". The first batch has seed {known}") }
        advice
      }
      :misnamed(name) => "{name} doesn't hold the years that its name says, so remove it"
    }
  }
}

const settings_name = "run.settings"
const batch_suffix = ".batch"

// How std ends the name of a save's temporary file, and the byte of it that the save keeps locked.
const temp_suffix = ".saving~"
const temp_lock_offset = 1 << 62

// Long enough for a quick report to finish, or for a killed process to let go.
const lock_wait = 3s

// A batch is named by its first year, so saving it twice can't make two of it.
pub fn batch_name(batch: Batch) -> Text {
  "{year_number(batch.span.start).zero_pad(13)}{batch_suffix}"
}

// Opens a folder, and makes this process its only writer. The kernel drops the lock however the
// process ends.
pub fn lock(path: Path) -> (io.Folder, io.Lock) {
  claim if succeeds { io.Folder.lock(result.0, shared: false) returned _ }

  folder = io.Folder.open_to_edit(path)
  held = folder.lock(wait: lock_wait) catch io.Error { reason: :busy, .. } { fail Problem.busy }

  // A writer that was killed may have left half a file, or a name that isn't on the disk yet.
  for name in folder.list_names() {
    // One that can't be removed is ignored, so a folder that can't be written still gives reports.
    remove_if_leftover(folder, name) catch _ {}
  }

  folder.sync()
  (folder, held)
}

// Removes a save's temporary file, unless some program is still saving it. std's `remove_temps`
// won't do, since it goes by the folder's path.
fn remove_if_leftover(folder: io.Folder, name: Str) {
  if not (name.ends_with(temp_suffix) and file_trees.is_unfinished(name)) { return }
  file = folder.open(name)
  if Disk.is_locked(file.handle, temp_lock_offset, 1) is :unlocked {
    folder.remove(name, durable: false)
  }
}

// This needs no lock. The settings are read last, so they cover all the batches that were found,
// even if another process extends the run meanwhile.
pub fn read(folder: io.Folder) -> Contents {
  claim if succeeds {
    every batch in result.batches {
      any io.Folder.read(_, _, _) returned file { decode<Batch>(file) == batch }
    }
  }

  var batches = List<Batch>()
  for name in folder.list_names() {
    if not name.ends_with(batch_suffix) { continue }
    batch = decode<Batch>(folder.read(name)) else fail Problem.damaged(name)
    if name != batch_name(batch) { fail Problem.misnamed(name) }
    batches.push(batch)
  }

  saved = folder.read(settings_name) catch io.Error { reason: :missing, .. } {
    return Contents { settings: none, batches }
  }

  settings =
    decode<Settings>(saved) else fail Problem.damaged_settings(batches.first()?.origin.seed)
  Contents { settings, batches }
}

pub fn save_settings(folder: io.Folder, settings: Settings) {
  claim if succeeds { io.Folder.save returned _ }
  claim before io.Folder.save(to, _, file, _, durable) {
    to == folder
      and durable
      and decode<Settings>(file) is some(loaded)
      and identical(loaded, settings)
  }

  folder.save(settings_name, with_checksum(bytes.encode(settings)))
}

pub fn save_batch(folder: io.Folder, batch: Batch) {
  claim if succeeds { io.Folder.save returned _ }
  claim before io.Folder.save(to, _, file, _, durable) {
    to == folder and durable and decode<Batch>(file) == batch
  }

  folder.save(batch_name(batch), with_checksum(bytes.encode(batch)))
}

// A flipped bit in a loss or a ceiling would still decode, and would give a wrong tail.
fn with_checksum(take body: List<u8>) -> List<u8> {
  body.put_le64(crc.crc64(0, body))
  body
}

fn decode<T: Bytes<bytes.Anywhere>>(file: [u8]) -> T? {
  body = try file.slice(0, file.size - 8)
  if file.le64(body.size) != crc.crc64(0, body) { return none }
  bytes.try_decode<T>(body)
}
