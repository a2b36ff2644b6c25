// What the commands print for people.
import ./runs { Run }

// Enough of a model version for a person to tell two apart.
const version_digits = 12

fn heading(run: Run) -> Text {
  origin = run.settings.origin
  version = origin.model_version.first_bytes(version_digits)
  "{run.settings.model.name}, version {version}, seed {origin.seed}\n"
}

pub fn status(run: Run) -> Text {
  ledger = run.ledger
  kept = ledger.batches.sum(batch => batch.kept.size)
  heading(run)
    + "{ledger.years_done().with_commas()} of {ledger.years.with_noun("year", "years")} committed "
    + "in {ledger.batches.size.with_noun("batch", "batches")}, with {kept.with_commas()} kept\n"
}
