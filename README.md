# worst-years

Simulates millions of years of insurance claims, and reports the worst of them exactly, without
storing the rest. Each batch of years is saved as its total, each line's total, its worst years and
a *ceiling*: the worst year that it discarded. When a longer run or a wider tail needs more than was
kept, the ceilings show which batches to replay.

## Running it

It runs on Linux. Build it with `stet build -o out/worst-years`, and then:

    out/worst-years run data/alpine --model examples/alpine.json --years 10000000
    out/worst-years report data/alpine --top 3

```text
Alpine property 2027, version ed6bd3c2dcfb, seed 1
10,000,000 years, with a mean loss of CHF 24,794,127

Tail    Years    Threshold        Average                 Sum
  1%  100,000  168,969,502    396,629,510  39,662,951,004,545
0.5%   50,000  266,514,257    574,484,281  28,724,214,034,207
0.1%   10,000  725,372,587  1,359,975,588  13,599,755,877,511

Rank       Year            Loss
   1  7,012,249  11,091,109,935
   2  2,441,359   6,241,330,311
   3  6,523,188   5,604,230,983
```

A tail's *threshold* is its smallest loss (the value at risk), and its *average* is the expected
shortfall. To go further:

    out/worst-years run data/alpine --years 20000000    # simulates only the new years
    out/worst-years plan data/alpine --tail 1.15%       # lists the batches that may need a replay
    out/worst-years report data/alpine --tail 1.15% --tail 200    # replays those that do
    out/worst-years status data/alpine

`run` also takes `--seed`, `--batch-years` (100,000) and `--keep` (1,200 years of each batch). The
last two trade disk space against replays, and never change a figure.

**What makes the worst years.** `report data/alpine --tail 1% --by-line` adds this table:

```text
Tail             Line                 Sum      Average        Mean      Capital
  1%      Large fires     993,018,637,052    9,930,186   9,295,069      635,117
  1%             Hail   1,792,324,459,118   17,923,245   5,901,011   12,022,234
  1%            Flood  31,878,857,908,375  318,788,579   9,098,172  309,690,407
  1%  Earthquake bond   4,998,750,000,000   49,987,500     499,875   49,487,625
  1%        All lines  39,662,951,004,545  396,629,510  24,794,127  371,835,383
```

*Sum* and *Average* are over the tail's years, and *Mean* is over all years. *Capital* is Average
minus Mean, and may be negative. `year data/alpine 7012249 --top 3` opens any committed year:

```text
Alpine property 2027, version ed6bd3c2dcfb, seed 1
Year 7,012,249, with a loss of CHF 11,091,109,935

           Line  Claims            Loss
    Large fires       5      14,119,503
           Hail       1  11,076,990,432
          Flood       0               0
Earthquake bond       0               0

Rank         Line            Size            Paid
   1         Hail  11,076,990,432  11,076,990,432
   2  Large fires       6,683,007       6,583,007
   3  Large fires       3,902,105       3,802,105
```

*Size* is before the deductible and the limit, and shows as `huge` above 2^63 - 1.

**An early look.** `report data/alpine --so-far` works on an unfinished or busy run, and takes the
same `--tail`, `--top` and `--by-line`. It needs year 1 and a tail that fits, and covers the years
before the first that isn't committed:

```text
Alpine property 2027, version ed6bd3c2dcfb, seed 1
295,600,000 of 1,000,000,000 years so far, with a mean loss of CHF 24,838,665
```

It takes no lock, writes nothing and replays no batch, but its figures are still exact. So it has a
limit. It answers a tail if at least that many kept years have a loss as large as the highest ceiling
of the years so far, or if nothing was discarded. `--top`, and tails with `--by-line`, need their very
years kept, which among equal losses are the earliest. Beyond that limit, it exits with 1 and prints
no figures. Its message then gives the most that it would answer, as in `--tail 12000 --top 2278`, or
names `--keep` if that's nothing. To see further, give the run a larger `--keep` from the start. The
defaults keep enough for a tail of about 1%.

**Older folders** still open, resume and extend. Their batches have no line totals, so the first
`--by-line` replays each of them once, and `plan --by-line` lists them. Until then,
`--so-far --by-line` is refused. Don't go back to an older release afterwards, since it takes any
batch that this one has saved for a damaged one.

**Stopping.** After a kill or a power cut, give the same command again. At most the batch in hand is
lost, and after Ctrl-C, SIGTERM or SIGHUP that gets 10 seconds to be committed. Only one `run` or
`report` works on a folder at a time, while `status`, `plan`, `year` and `report --so-far` can look at
any time. The exit code is 1 for a failure, 2 for a bad command line, and 75 if the folder stays busy
for 3 seconds.

**Taking back an extension.** `run` refuses a `--years` that's below a committed year, and removes no
batch. Its message names the first batch file that holds a year beyond that length. Remove that file
and the later batches, and the same command will work. A batch's name is its first year, so the later
ones are those whose names sort after it.

**Size.** It uses every core, or as many as `STET_CORES` says. On four, a billion years of the
example take 52 seconds and 118 MB of disk, and the report takes 2 seconds and 570 MB of memory.
`--by-line` adds about a second.

## The model

A model is a JSON file like [examples/alpine.json](examples/alpine.json), with a `name`, a `currency`
and independent `lines` of business. Each line has:

| Field | Meaning |
|-|-|
| `name` | What it's called |
| `claims_per_year` | The mean of a Poisson number of claims |
| `severity` | A claim's size, by `type`: `lognormal` with `median` and `sigma`, `pareto` with `minimum` and `alpha`, or `fixed` with `amount` |
| `deductible` | Optional. Taken off each claim |
| `limit` | Optional. The most that's paid for a claim, after the deductible |

Each claim is rounded to a whole currency unit, and all sums from there on are exact.

## How sure the figures are

A batch is *true* if its total, its kept years and any line totals are those that the model and the
seed give, and its ceiling is the worst year that it discarded. A report without `--so-far` *needs*
every year in its tails and its `--top`. A tail that ends among equal losses needs the earliest of
those years, even if later ones would give the same figures.

**Proved,** for all inputs:
- A year's loss depends only on the model, the seed and its number, and not on the batch it's in.
- Every batch that's saved is true, and its file reads back as that batch. A new one keeps as many
  years as `--keep` says, or all that it has.
- A batch is saved only in the folder that was locked and then read, and only after it was checked
  against the run's other batches. Those never share a year, and all carry the same model version
  and seed.
- A command opens at most one folder to edit, and from then on changes files only through that, after
  it has taken the lock. It removes no file but those whose names end in `.saving~`.
- `run` goes by `--seed`, `--years` and `--keep`, or by the saved value if one is left out. That it
  follows `--batch-years` is only tested. It refuses to resume with another model version or seed.
- When it refuses `--years` as too short, it saves nothing, and the batch that it names is the first
  that it read with a year beyond that length. That the command works once that batch and the later
  ones are removed is only tested.
- `run` never simulates a committed year again, and succeeds only once every year is committed.
- An unfinished run gets no report without `--so-far`, and a report with it always says "so far".
- An early look takes no lock, writes no file, never sleeps and replays no batch. It covers the
  years from 1 up to the last before the first that isn't committed.
- Each new batch or replay is saved before the next is begun. A replay loses none of the batch's
  kept years.
- `year` shows the loss that a run gives that year, and each line's part of it. The lines add up to
  the loss, and so do the claims when `--top` has room for them all. It refuses an uncommitted year,
  and never calls a committed one uncommitted.
- `year` and `report --by-line` give no figures if this build gives the model another version.

**Proved, if the batches that are read from the folder are true:**
- A report has the tails and the `--top` that were asked for. Its ranked losses, thresholds, sums,
  averages and mean equal those from drawing, adding up and sorting every year, or in an early look
  every year so far.
- Each line's sums equal those from drawing every year by line and sorting the years by their whole
  loss. Its averages and mean are rounded as NOTES.md says, and are less than a unit off. The lines
  add up to the report's sum, average and mean.
- An early look says that too few years were kept only if the question is beyond the limit above,
  and answers none that is. The tail and the list that it then works out for its message are the
  longest within that limit, on the same batches.
- A batch is replayed only if it discarded a year that the report needs, or has no line totals for
  `--by-line`. After the replays, every ceiling ranks below those years, and the report has its
  figures.
- The build that made a run never refuses a replay of it, or a year that it draws again.
- `plan` lists every batch that a report would replay, and perhaps many more. It lists none if no
  replay is needed.

**Where the proofs stop:**
- They begin once the command line and the model have been read, and end before the figures are laid
  out. So Capital and "All lines" aren't proved, nor any of the printed text but the words "so far".
- They take a year as committed if the command found its batch in the folder, or saved it. They
  suppose that nobody changes or removes a saved file. Finding every batch is only tested.
- They don't cover how a line's claims are drawn, or what's paid for each.
- They suppose that two models with one version (a SHA-256 hash) give the same years.
- They don't say that a command ends, or that it never panics.

**Checked on every call,** in case a file isn't true:
- Each file that's read must match its checksum. One that was forged along with its checksum can
  give a wrong report, or a panic.
- A replay must give the totals, the kept years and the ceiling that were saved.
- A kept year that's drawn again must give the loss that was saved.
- Before a report is printed, every batch's ceiling must rank below the tail. In an early look
  without `--by-line`, it may tie with a tail's threshold.

**Only tested:**
- That years follow the model's distributions, deductibles and limits, that other seeds give other
  years, and that the number of cores makes no difference.
- That an edited model gets another version. The years of a few models are pinned, so that a change
  to the drawing that leaves the version alone is likely to be seen.
- That every batch in the folder is found, that files survive kills, power cuts and failing disks,
  that the lock is held for as long as a command writes, and that `status` can look meanwhile.
- That a command carries on when its folder is renamed, and clears a killed writer's leftovers.
- The seed that's given for damaged settings or a foreign batch, and when a look names `--keep`.
- That a replay keeps little more than the tail needs, and that two replays of a batch are enough
  for a report.
- That older folders open, that a batch's line totals are added only once, and that `--by-line`
  draws no years again but its tails'.
- Which claims `year` lists, their sizes and their order, its memory, that it writes nothing, and
  that it works on a busy run.
- That an early look and a busy run don't wait for each other, and that it refuses nothing but what
  NOTES.md and this page say.
- Reading the command line and the model, the defaults, and the printing. Whole reports are compared
  with a plain sort of up to a million years, and tables by line with a plain draw of small runs.

[NOTES.md](NOTES.md) has the rules that must always hold, and the smaller ones.
