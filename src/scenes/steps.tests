// Drawn runs, which grow a step at a time.
import server/scenarios { write_file }
import ../plain
import ./tool { succeed }

// Lengthens the run, with new batches of this shape, and then asks for a tail.
pub data Step { more_years: Few, batch_years: Few, keep: plain.Keep, wanted: u8 }
pub type Few = Int where 10 <= it <= 60
pub type Steps = List<Step> where it.size <= 3

// Lengthens a run that has `first_years` by each step, and then gives `check` that step and the
// run's new length.
pub fn grow_run(source: [u8], seed: Int, first_years: Int, steps: Steps, check: fn(Step, Int)) {
  write_file("m.json", source)
  var years = first_years
  for step in steps {
    years += step.more_years
    _ = succeed(
      "run r --model m.json --seed={seed} --years {years} --batch-years {step.batch_years} --keep {step.keep}"
    )
    check(step, years)
  }
}
