// Decides a run's settings from what was saved and what the command line asks for.
import ./batches { Origin }
import ./model { Model }
import ./sampler { model_version }
import ./store { BatchYears, Settings }
import ./years { Count, Index }

const default_seed = 1
const default_batch_years = 100_000

// With the default batches, a 1% tail then hardly ever needs a replay.
const default_keep = 1_200

// Whatever is left out stays as it was saved.
pub data Request {
  model: Model? = none,
  seed: Int? = none,
  years: Count? = none,
  batch_years: BatchYears? = none,
  keep: Index? = none,
}

pub table Conflict | message: LogLine {
  incomplete       | "a new run needs --model and --years"
  other_model      | "this run was made with another model version, so use a new folder"
  other_sampler    | "this build draws other years from the model than the one that made this run"
  other_seed       | "this run was made with another seed, so use a new folder"
}

pub Conflict is Shown {
  fn text(self) -> LogLine { @message }
}

pub fn decide(saved: Settings?, request: Request) -> Settings {
  claim if succeeds { result.origin.model_version == model_version(result.model) }
  claim if succeeds and saved is some(before) { result.origin == before.origin }

  // A model or a seed that's asked for is never passed over for the saved one.
  claim if succeeds and request.model is some(asked) { identical(result.model, asked) }
  claim if succeeds and request.seed is some(asked) { result.origin.seed == asked }

  // The rest is as asked too, and what isn't asked for stays as it was saved.
  claim if succeeds {
    (request.years is none or request.years == result.years)
      and (request.batch_years is none or request.batch_years == result.batch_years)
      and (request.keep is none or request.keep == result.keep)
  }

  claim if succeeds and saved is some(before) {
    (request.model is not none or identical(result.model, before.model))
      and (request.years is not none or result.years == before.years)
      and (request.batch_years is not none or result.batch_years == before.batch_years)
      and (request.keep is not none or result.keep == before.keep)
  }

  // Nothing else is refused.
  claim succeeds
    == if saved is some(before) {
      model_version(request.model else before.model) == before.origin.model_version
        and (request.seed is none or request.seed == before.origin.seed)
    } else {
      request.model is not none and request.years is not none
    }

  model = request.model else saved?.model else fail Conflict.incomplete
  origin = Origin {
    model_version: model_version(model),
    seed: request.seed else saved?.origin.seed else default_seed,
  }

  if saved is some(before) {
    if origin.seed != before.origin.seed { fail Conflict.other_seed }
    if origin != before.origin {
      fail if model == before.model { Conflict.other_sampler } else { Conflict.other_model }
    }
  }

  Settings {
    model,
    origin,
    years: request.years else saved?.years else fail Conflict.incomplete,
    batch_years: request.batch_years else saved?.batch_years else default_batch_years,
    keep: request.keep else saved?.keep else default_keep,
  }
}
