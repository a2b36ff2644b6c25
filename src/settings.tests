const example: [u8] = embed "../examples/alpine.json"

fn saved() -> Settings {
  decide(none, Request { model: model.parse(example), years: 50, seed: -4, keep: 0 })
}

test "a new run has the defaults that the README gives" {
  new = decide(none, Request { model: model.parse(example), years: 50 })
  expect (new.origin.seed, new.batch_years, new.keep) == (1, 100_000, 1_200)
}

test "what isn't asked for stays as it was saved" {
  expect decide(saved(), Request {}) == saved()
  expect decide(saved(), Request { years: 80, batch_years: 7 })
    == Settings { ..saved(), years: 80, batch_years: 7 }
}

test "a run that another build began isn't resumed" {
  older = Settings { ..saved(), origin: Origin { model_version: "older", seed: -4 } }
  expect decide(older, Request {}) fails :other_sampler
}
