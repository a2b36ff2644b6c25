# worst-years

This program is for actuaries who simulate millions of years of insurance claims, and mostly care
about the worst few. It reports those exactly, without storing the rest, and it carries on where it
left off if it's stopped.

It simulates the years in batches. Each batch is saved as its total, each line of business's total,
its worst years and a *ceiling*, which is the worst year that it discarded. When a longer run or a
wider tail needs more than was kept, the ceilings show which batches to simulate again, or *replay*.

## Running it

It runs on Linux. Give the commands on this page in order, from the project's folder. These build the
program, simulate ten million years of an example model in the folder `data/alpine`, and report:

    stet build -o out/worst-years
    out/worst-years run data/alpine --model examples/alpine.json --years 10000000
    out/worst-years report data/alpine --top 3

```text
Alpine property 2027, version ed6bd3c2dcfb, seed 1
10,000,000 years, with a mean loss of CHF 24,794,127

Tail    Years    Threshold        Average                 Sum
  1%  100,000  168,969,502    396,629,510  39,662,951,004,545
0.5%   50,000  266,514,257    574,484,281  28,724,214,034,207
0.1%   10,000  725,372,587  1,359,975,588  13,599,755,877,511

Rank       Year            Loss
   1  7,012,249  11,091,109,935
   2  2,441,359   6,241,330,311
   3  6,523,188   5,604,230,983
```

A *tail* is the worst years of the run, and `--tail` chooses one by a percentage or a number of years.
Its *threshold* is its smallest loss (the value at risk), and its *average* is the expected shortfall.
`--top` says how many years to list.

`run` also takes `--seed` (1 by default), `--batch-years` (100,000) and `--keep` (1,200 years of each
batch). The last two trade disk space against replays, and never change a figure.

### What makes the worst years

With `--by-line`, a report ends with a table of what each line adds to each tail:

    out/worst-years report data/alpine --tail 1% --by-line

```text
Tail             Line                 Sum      Average        Mean      Capital
  1%      Large fires     993,018,637,052    9,930,186   9,295,069      635,117
  1%             Hail   1,792,324,459,118   17,923,245   5,901,011   12,022,234
  1%            Flood  31,878,857,908,375  318,788,579   9,098,172  309,690,407
  1%  Earthquake bond   4,998,750,000,000   49,987,500     499,875   49,487,625
  1%        All lines  39,662,951,004,545  396,629,510  24,794,127  371,835,383
```

*Sum* and *Average* are over the tail's years, and *Mean* is over all years. *Capital* is Average
minus Mean, and may be negative.

`year` shows the lines and the largest claims of any year that's been saved, or *committed*:

    out/worst-years year data/alpine 7012249 --top 3

```text
Alpine property 2027, version ed6bd3c2dcfb, seed 1
Year 7,012,249, with a loss of CHF 11,091,109,935

           Line  Claims            Loss
    Large fires       5      14,119,503
           Hail       1  11,076,990,432
          Flood       0               0
Earthquake bond       0               0

Rank         Line            Size            Paid
   1         Hail  11,076,990,432  11,076,990,432
   2  Large fires       6,683,007       6,583,007
   3  Large fires       3,902,105       3,802,105
```

*Size* is before the deductible and the limit, and shows as `huge` above 2^63 - 1.

### A longer run and a wider tail

    out/worst-years run data/alpine --years 20000000
    out/worst-years plan data/alpine --tail 1.15%
    out/worst-years report data/alpine --tail 1.15% --tail 200
    out/worst-years status data/alpine

Here `run` simulates only the new years. `plan` lists the batches that the wider tail may need to have
replayed, and `report` replays those that it does need. `status` shows how far the run has come.

### An early look

With `--so-far`, a report covers the years before the first that isn't committed. So you can ask for
one while `run` is still at work, or after it was stopped. It takes the same `--tail`, `--top` and
`--by-line`, and needs year 1 and a tail that fits. Our run is finished, so this look has all of it:

    out/worst-years report data/alpine --so-far --tail 1% --top 1

```text
Alpine property 2027, version ed6bd3c2dcfb, seed 1
20,000,000 of 20,000,000 years so far, with a mean loss of CHF 24,812,663

Tail    Years    Threshold      Average                 Sum
  1%  200,000  169,267,093  397,896,955  79,579,390,975,828

Rank        Year            Loss
   1  17,316,733  32,221,829,752
```

An early look takes no lock, writes nothing and never replays a batch, but its figures are still
exact. So it has a limit. It answers a tail if at least that many kept years have a loss as large as
the highest ceiling of the years so far, or if nothing was discarded. `--top`, and tails with
`--by-line`, need their very years kept, which among equal losses are the earliest. Beyond that limit,
it exits with 1 and prints no figures. Its message gives the most that it would answer, and allows for
`--by-line` if that was given:

    out/worst-years report data/alpine --so-far --tail 5%

```text
worst-years: too few years were kept, and --so-far replays no batch, so ask for at most --tail 230027 --top 230027
```

If even `--tail 1 --top 1` would be refused, the message names `--keep` instead. To see further, give
the run a larger `--keep` from the start. The defaults keep enough for a tail of about 1%.

## The model

A model is a JSON file like [examples/alpine.json](examples/alpine.json), with a `name`, a `currency`
and independent `lines` of business. Each line has:

| Field | Meaning |
|-|-|
| `name` | What it's called |
| `claims_per_year` | The mean of a Poisson number of claims |
| `severity` | A claim's size, by `type`: `lognormal` with `median` and `sigma`, `pareto` with `minimum` and `alpha`, or `fixed` with `amount` |
| `deductible` | Optional. Taken off each claim |
| `limit` | Optional. The most that's paid for a claim, after the deductible |

Each claim is rounded to a whole currency unit, and all sums from there on are exact.

## Looking after a run

**Stopping.** After a kill or a power cut, give the same command again. At most the batch in hand is
lost, and after Ctrl-C, SIGTERM or SIGHUP that gets 10 seconds to be committed. Only one `run` or
`report` works on a folder at a time, while `status`, `plan`, `year` and `report --so-far` can look at
any time. The exit code is 1 for a failure, 2 for a bad command line, and 75 if the folder stays busy
for 3 seconds.

**Taking back an extension.** `run` refuses a `--years` that's below a committed year, and removes no
batch. Its message names the first batch file that holds a year beyond that length. Remove that file
and the later batches, and the same command will work. A batch's name is its first year, so the later
ones are those whose names sort after it.

**Older folders** still open, resume and extend. Their batches have no line totals, so the first
`--by-line` replays each of them once, and `plan --by-line` lists them. An early look by line is
refused while one of them is among the years so far. Don't go back to an older release afterwards,
since it takes any batch that this one has saved for a damaged one.

**Size.** It uses every core, or as many as `STET_CORES` says. On four, a billion years of the
example take 52 seconds and 118 MB of disk, and the report takes 2 seconds and 550 MB of memory.
`--by-line` adds about a second.

## What is proved, and what is only tested

A batch is *true* if its totals, kept years and ceiling are those that the model and the seed give.
It's proved that every batch is true when it's saved. The promises about figures and replays suppose
that nobody changes or removes its file, so that it's still true when it's read back.

**These are proved,** for all inputs:

1. **The figures are exact.** A report's ranked losses, tails and mean, and each line's part of the
   tails and the mean, equal those from drawing and sorting every year. Averages are rounded as
   NOTES.md says, and the lines add up to the whole.
2. **Just the right batches are replayed.** A report replays every batch that discarded one of the
   years it asks for, and no other, unless `--by-line` needs its line totals. `plan` lists them all,
   and perhaps more.
3. **Batches from different model versions or seeds are never combined.**
4. **No year is counted twice or left out.** `run` saves each batch before it begins the next, never
   simulates a year that it found committed, and succeeds only once every year is. A year's loss
   doesn't depend on the batch that it's in.
5. **An early look is exact for the years so far,** and always says "so far". It takes no lock, writes
   nothing and replays nothing. It says that too few years were kept only beyond the limit above.
6. **`year` shows the loss that the run gave that year,** and each line's part of it.
7. **A command saves and removes files only in the one folder that it opened and locked.**

The proofs begin once the command line and the model have been read, and end before the figures are
laid out. They suppose that two models with one version (a SHA-256 hash) give the same years, and they
don't say that a command ends or never panics. `stet prove --list-claims` lists the smaller promises.

**These are checked on every call,** in case a file isn't true. Each file must match its checksum, a
replay or a kept year that's drawn again must agree with what was saved, and every ceiling must rank
below a report's years. In an early look without `--by-line`, it may tie with a tail's threshold. The
checksum only catches accidents, so a batch that's changed along with it can give a wrong report with
no warning, or a panic.

**These are only tested:**

- Claims follow the model's distributions, deductibles and limits, on any number of cores.
- An edited model gets another version.
- Every batch in the folder is found, and the files survive kills, power cuts and failing disks.
- Commands can overlap, the lock is held for as long as one writes, and it carries on if its folder is
  renamed.
- A replay keeps no more years than NOTES.md says, older folders open, and an extension can be taken
  back.
- The command line and the model are read correctly, and the tables and messages are printed
  correctly. That includes Capital, "All lines" and which claims `year` lists.

## Working on it

[NOTES.md](NOTES.md) has the rules that must always hold, and the smaller ones. `stet prove` checks the
proofs, and `stet test --scripts` runs the tests. Those that run whole commands are in src/scenes/.
