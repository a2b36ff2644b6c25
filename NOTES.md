# Notes

## Open questions about the spec

- **What is a "supplied loss model"?** Here it's a JSON file of lines of business, each with a
  Poisson number of claims and a distribution of claim sizes. It isn't a program of the user's,
  because then nothing could tell when its version had changed.
- **How long is a tail that isn't a whole number of years?** 1% of 250 years is taken as the 3
  worst, each with full weight. Some definitions of expected shortfall give the third a half weight,
  and come out a little higher.
- **How is an average put in whole units?** To the nearest, with halves going up. The exact sum is
  reported beside it.
- **Which of two years with equal losses ranks first?** The earlier one.
- **Must a run withstand someone who edits its files?** The checksum only catches accidents. A batch
  that's changed along with its checksum can give a wrong report, with no warning. A command that
  replayed every batch would find that, and would take as long as the run did.
- **Should an extension first replay an old batch?** It goes by the model version alone. A build that
  draws differently in a way that the version misses would mix its years with the old ones, and only
  a later replay would notice. The check would cost one batch for each `run`.
- **Should a run survive the loss of `run.settings`?** That file has its only copy of the model. It's
  made again only if `run` is given the same model and seed, and nothing says what the seed was. With
  another seed, the run's own batches are refused as foreign.
- **How long must a run be able to get?** Every command holds all the kept years in memory. With the
  defaults a report takes about 0.6 GB for each billion years, so memory runs out long before the
  limit of 10^12 years.

## Rules that must always hold

1. My ranked losses and tail averages are the ones I'd get by sorting every simulated year.
2. A batch is left out of a replay only if its saved ceiling proves that it can't matter.
3. No year is counted twice or left out, however often the program is killed.
4. Batches from different model versions, or different seeds, are never combined.
5. The same model and seed always give me the same years, however the work was split up.
6. I don't wait for the replay of a batch that has nothing to add to my tail.
7. A replay keeps little more than my tail needs, even when many years have the same loss.
8. A command never writes in another run's folder, even if mine is renamed or a link to it is
   pointed elsewhere meanwhile. It carries on in the folder that it opened.

## Other rules that a user would notice

- Any change to a model's contents makes a new version, even to a name. Spacing and the order of an
  object's fields don't.
- A build whose random draws differ gives the same model a new version too. It can report from an
  older run's kept years, but can't resume, extend or replay that run.
- A run keeps a copy of its model. If `--model` is left out, later edits to the file have no effect.
- `--batch-years` and `--keep` can change from one `run` to the next, and apply only to new batches.
- `--years` can be lowered, but not below the last committed year.
- `report` and `plan` refuse an unfinished run, and a tail that's longer than the run. A `--top`
  that's longer lists every year.
- A replay keeps the batch's expected share of the tail, plus a quarter and 32 more years. If more
  of its years are sure to be in the tail, as happens with ties, it keeps those and up to 32 more. A
  batch may be replayed twice for a report, and more often only by a freak of chance.
- If a year's loss would pass 2^63 - 1, the run stops and names that year. Nothing is capped.
- A damaged, renamed or foreign batch file stops every command until it's removed. Files in the
  folder that aren't `run.settings` or `*.batch` are ignored. The folder may be reached through a
  link, but those files can't be links.
- The limits are 10^12 years in a run, 10^8 in a batch, 10^9 claims a year in a line, 10^15 for an
  amount in a model, and ten decimal places in a percentage.
