// The models and the runs that the scenes share.
import server/scenarios { write_file }
import ./tool { batch_path, succeed }

pub const example: [u8] = embed "../../examples/alpine.json"

// Three batches: years 1 to 40, 41 to 80, and 81 to 100.
pub const start = "run r --model model.json --years 100 --batch-years 40 --keep 2"

pub const heading = "Alpine property 2027, version ed6bd3c2dcfb, seed 1\n"

pub const second_batch = batch_path("r", 41)

// It needs a replay of two of the three batches.
pub const wide_report = "report r --top 7 --tail 6%"

// The last release without line totals wrote these, by `start` with --years 82. So the third batch
// has two years, and discarded nothing.
pub const old_files = embed "../../test/old-run/"

pub fn write_old_run() {
  for (name, file) in old_files { write_file("r/{name}", file) }
}

// In the old run, the first batch lacks only its line totals, and the second a year of this too.
pub const old_report = "report r --top 1 --tail 5 --by-line"

// One claim of 1,000 in an average year, so many years tie and over a third have no loss.
pub const lumpy =
  `{"name": "Lumpy", "currency": "EUR", "lines": [{"name": "A", "claims_per_year": 1,`
    + ` "severity": {"type": "fixed", "amount": 1000}}]}`

const valley = `{"name": "Valley", "currency": "CHF", "lines": [`
  + `{"name": "Fire", "claims_per_year": 4,`
  + ` "severity": {"type": "lognormal", "median": 20000, "sigma": 1}, "deductible": 10000},`
  + `{"name": "Hail", "claims_per_year": 0.8,`
  + ` "severity": {"type": "pareto", "minimum": 50000, "alpha": 1.5}, "limit": 400000},`
  + `{"name": "Quake", "claims_per_year": 0.01,`
  + ` "severity": {"type": "fixed", "amount": 1000000}}]}`

pub fn run_valley() {
  write_file("m.json", valley)
  expect succeed("run r --model m.json --years 1000 --seed 7 --batch-years 300 --keep 2").stdout
    == """
      Valley, version 449d62db0831, seed 7
      1,000 of 1,000 years committed in 4 batches, with 8 kept

      """
}

// Many years tie. Two lines share a name, one's claims are often huge, and one never pays.
pub const ties = `{"name": "Ties", "currency": "EUR", "lines": [`
  + `{"name": "Bond", "claims_per_year": 0.6,`
  + ` "severity": {"type": "fixed", "amount": 1001}},`
  + `{"name": "Bond", "claims_per_year": 0.6,`
  + ` "severity": {"type": "pareto", "minimum": 1e15, "alpha": 0.001}, "limit": 1001},`
  + `{"name": "Glass", "claims_per_year": 0.7,`
  + ` "severity": {"type": "fixed", "amount": 40}, "deductible": 50},`
  + `{"name": "Theft", "claims_per_year": 0.5,`
  + ` "severity": {"type": "fixed", "amount": 1001}}]}`

pub fn run_ties() {
  write_file("m.json", ties)
  expect succeed("run r --model m.json --years 12 --seed 646 --batch-years 5 --keep 0").stdout
    == """
      Ties, version c75fcbed40c4, seed 646
      12 of 12 years committed in 3 batches, with 0 kept

      """
}

// About 2% of years pay just the limit, which is also every batch's ceiling.
const layer = `{"name": "Layer", "currency": "CHF", "lines": [`
  + `{"name": "Flood", "claims_per_year": 0.05,`
  + ` "severity": {"type": "pareto", "minimum": 10000000, "alpha": 1.3}, "limit": 20000000}]}`

pub fn run_layer() {
  write_file("m.json", layer)
  expect succeed("run r --model m.json --years 1000000 --seed 77").stdout == """
    Layer, version ba89d7c27696, seed 77
    1,000,000 of 1,000,000 years committed in 10 batches, with 12,000 kept

    """
}
