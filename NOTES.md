# Notes

## Open questions about the spec

None.

## Rules that must always hold

1. My ranked losses and tail averages are the ones I'd get by sorting every simulated year. For
   an early look (`report --so-far`), that's every year before the first that isn't committed,
   whatever the ties.
2. A batch is left out of a replay only if its saved ceiling proves that it can't matter.
3. No year is counted twice or left out, however often the program is killed.
4. Batches from different model versions, or different seeds, are never combined.
5. The same model and seed always give me the same years, however the work was split up.
6. I don't wait for the replay of a batch that has nothing to add to my tail. The one exception is
   a batch that was saved without its lines' totals, which `--by-line` replays once.
7. A replay keeps little more than my tail needs, even when many years have the same loss.
8. A command changes nothing in any folder but the one that it opened, even if it had to wait. If
   mine is renamed or a link to it is pointed elsewhere meanwhile, it carries on in that folder.
9. Each line's figures are those I'd get by drawing every year by line and sorting the years by their
   whole loss, whatever the batch sizes, extensions and kills.
10. The parts add up exactly: a year's claims to its loss, and the lines to the report's sum, average
    and mean.
11. A replay never leaves a batch with fewer kept years.
12. I get no figures from years that are drawn again, if this build can't replay the run or a kept
    year comes out with another loss.
13. An early look never changes my folder, never waits for my run, and never makes my run wait.
14. The figures of an unfinished run are always marked "so far".
15. The sizes that a refused look names are answered on the same batches, and larger ones aren't.

## Other rules that a user would notice

- A model is a JSON file of lines of business, and never a program of the user's, since nothing could
  tell when that had changed.
- A tail that isn't a whole number of years is rounded up, and each year has full weight. So 1% of
  250 years is the 3 worst.
- A report's averages and its mean go to the nearest whole unit, with halves going up.
- Of two years with equal losses, the earlier ranks first.
- Each line's average and mean is rounded down. The units that are then missing from the report's own
  figure go, one each, to the lines with the largest remainders, the earlier line first in a tie.
- Beyond its replays, `--by-line` draws only the years of its tails again, and not the rest of `--top`.
- `year` ranks claims by what was paid, then by size, and then the earlier line first. It also refuses
  a discarded year that doesn't fit its batch's ceiling. It needs no lock, and writes nothing.
- Of two `huge` claims that paid the same, the larger ranks first. Sizes beyond a float's range (about
  10^308) are equal.
- Any change to a model's contents makes a new version, even to a name. Spacing and the order of an
  object's fields don't.
- A build whose random draws differ gives the same model a new version too. It can report from an
  older run's kept years, but can't resume, extend or replay that run, or draw its years for
  `report --by-line` or `year`.
- A run keeps a copy of its model. If `--model` is left out, later edits to the file have no effect.
- `--batch-years` and `--keep` can change from one `run` to the next, and apply only to new batches.
- `--years` can be lowered, but not below the last committed year. That refusal says which batches to
  remove. If a foreign or overlapping batch comes before those, it's refused first, since removing
  them wouldn't be enough.
- Without `--so-far`, `report` and `plan` refuse an unfinished run, and a tail that's longer than the
  run. A `--top` that's longer lists every year.
- `--so-far` never replays, even in memory or on a finished run. So it refuses a question beyond the
  limit in README.md, or `--by-line` when a batch of the years so far has no line totals. A `--top`
  that's longer than the years so far lists them all only if all were kept.
- The tail that a refused look names allows for `--by-line` if that was given. It names `--keep`, and
  no sizes, if even `--tail 1 --top 1` would be refused.
- Batches after the first uncommitted year play no part in an early look's figures.
- Rule 14 is about reports. `year` has no mark, since a committed year's figures are final.
- A replay keeps the batch's expected share of the tail, plus a quarter and 32 more years. If more
  of its years are sure to be in the tail, as happens with ties, it keeps those and up to 32 more. A
  batch may be replayed twice for a report, and more often only by a freak of chance.
- Any replay saves the batch's line totals. One that's made only for those keeps the same years.
- If a year's loss would pass 2^63 - 1, the run stops and names that year. Nothing is capped.
- A damaged, renamed or foreign batch file stops every command until it's removed. Files in the
  folder that aren't `run.settings` or `*.batch` are ignored. The folder may be reached through a
  link, but those files can't be links.
- `run`, and `report` without `--so-far`, clear the `.*.saving~` files that killed saves left in their
  folder. One that's still being saved, or that can't be removed, is left.
- The checksum only catches accidents. A batch that's changed along with its checksum can give a
  wrong report, with no warning, or a panic.
- An extension goes by the model version alone, and replays no old batch. A build that draws
  differently in a way that the version misses would mix its years with the old ones, and that would
  be noticed only when old years are drawn again.
- `run.settings` has the run's only copy of the model. If it's lost, `run` makes it again only from
  the same model and seed. The message for damaged settings asks for the same `--model`, `--years` and
  `--seed`, and gives the first batch's seed if there's a batch. With another seed, the run's own
  batches are refused as foreign, and that refusal gives the batch's seed too.
- Every command holds all the kept years in memory. With the defaults a report takes about 0.6 GB for
  each billion years, so memory runs out long before the limit of 10^12 years.
- The limits are 10^12 years in a run, 10^8 in a batch, 10^9 claims a year in a line, 10^15 for an
  amount in a model, and ten decimal places in a percentage.
