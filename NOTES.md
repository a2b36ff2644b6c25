# Notes

## Rules that must always hold

1. My ranked losses, my tail averages and each line's figures are those I'd get by drawing every year
   and sorting the years by their whole loss, whatever the ties, batch sizes, extensions and kills.
2. The parts add up exactly: a year's claims to its loss, and the lines to the report's sum, average
   and mean.
3. No year is counted twice or left out, however often the program is killed.
4. Batches from different model versions, or different seeds, are never combined.
5. The same model and seed always give me the same years, however the work was split up.
6. A batch is left out of a replay only if its saved ceiling proves that it can't matter, and I don't
   wait for the replay of one that has nothing to add to my tail. The one exception is a batch that
   was saved without its lines' totals, which `--by-line` replays once.
7. A replay never leaves a batch with fewer kept years. It keeps the batch's expected share of the
   tail, plus a quarter and 32 more years. If more of its years are sure to be in the tail, as happens
   with ties, it keeps those and up to 32 more.
8. I get no figures from years that are drawn again, if this build can't replay the run or a kept year
   comes out with another loss.
9. A command changes nothing in any folder but the one that it opened, even if it had to wait. If mine
   is renamed or a link to it is pointed elsewhere meanwhile, it carries on in that folder.
10. An early look (`report --so-far`) keeps rule 1 for all the years before the first that isn't
    committed, and is always marked "so far". It never changes my folder, waits for my run or makes my
    run wait. If it refuses me and names sizes, those are answered on the same batches, and larger
    ones aren't.

## Other rules that a user would notice

**Figures**
- A tail that isn't a whole number of years is rounded up, and each year has full weight. So 1% of
  250 years is the 3 worst.
- Of two years with equal losses, the earlier ranks first.
- A report's averages and its mean go to the nearest whole unit, with halves going up. Each line's are
  rounded down, and the units that are then missing go, one each, to the lines with the largest
  remainders, the earlier line first in a tie.
- `plan` and a plain `report` refuse an unfinished run, and a tail that's longer than the run. A
  `--top` that's longer asks for every year, and in an early look for every year so far.
- `year` ranks claims by what was paid, then by size, and then the earlier line first. Two `huge`
  sizes still rank as they were drawn, but those beyond a float's range (about 10^308) are equal.
- `year` writes nothing, and refuses a discarded year that doesn't fit its batch's ceiling.

**Batches and replays**
- `--batch-years` and `--keep` can change from one `run` to the next, and apply only to new batches.
- A batch may be replayed twice for a report, and more often only by a freak of chance.
- Any replay saves the batch's line totals. One that's made only for those keeps the same years.
- Beyond its replays, `--by-line` draws only the years of its tails again, and not the rest of `--top`.

**Models and versions**
- A model is never a program of the user's, since nothing could tell when that had changed.
- Any change to a model's contents makes a new version, even to a name. Spacing and the order of an
  object's fields don't.
- A build whose random draws differ gives the same model a new version too. It can report from an
  older run's kept years, but can't resume, extend or replay that run, or draw its years for
  `report --by-line` or `year`.
- An extension goes by the model version alone, and replays no old batch. A build that draws
  differently in a way that the version misses would mix its years with the old ones, and that would
  be noticed only when old years are drawn again.

**The folder**
- `run.settings` has the run's only copy of the model. If `--model` is left out, later edits to the
  model's file have no effect.
- If `run.settings` is lost, `run` makes it again only from the same model and seed. The message for
  damaged settings asks for the same `--model`, `--years` and `--seed`, and gives the first batch's
  seed if there's a batch. With another seed, the run's own batches are refused as foreign, and that
  refusal gives the batch's seed too.
- A damaged, renamed or foreign batch file stops every command until it's removed. If a foreign or
  overlapping batch comes before those that are beyond `--years`, it's refused first, since removing
  them wouldn't be enough.
- Files that aren't `run.settings` or `*.batch` are ignored. The folder may be reached through a link,
  but those files can't be links.
- `run` and a plain `report` clear the `.*.saving~` files that killed saves left in their folder. One
  that's still being saved, or that can't be removed, is left.

**Limits**
- The limits are 10^12 years in a run, 10^8 in a batch, 10^9 claims a year in a line, 10^15 for an
  amount in a model, and ten decimal places in a percentage.
- Every command holds all the kept years in memory, which runs out long before 10^12 years.
- If a year's loss would pass 2^63 - 1, the run stops and names that year. Nothing is capped.
