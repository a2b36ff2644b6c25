# worst-years

Simulates millions of years of insurance claims, and reports the worst of them exactly, without
storing the rest. Each batch of years is saved as its total, its worst years and a *ceiling*: the
worst year that it discarded. When a longer run or a wider tail needs more than was kept, the
ceilings show which batches to replay.

## Running it

It runs on Linux. Build it with `stet build -o out/worst-years`, and then:

    out/worst-years run data/alpine --model examples/alpine.json --years 10000000
    out/worst-years report data/alpine --top 3

```text
Alpine property 2027, version ed6bd3c2dcfb, seed 1
10,000,000 years, with a mean loss of CHF 24,794,127

Tail    Years    Threshold        Average                 Sum
  1%  100,000  168,969,502    396,629,510  39,662,951,004,545
0.5%   50,000  266,514,257    574,484,281  28,724,214,034,207
0.1%   10,000  725,372,587  1,359,975,588  13,599,755,877,511

Rank       Year            Loss
   1  7,012,249  11,091,109,935
   2  2,441,359   6,241,330,311
   3  6,523,188   5,604,230,983
```

A tail's *threshold* is its smallest loss (the value at risk), and its *average* is the expected
shortfall. To go further:

    out/worst-years run data/alpine --years 20000000    # simulates only the new years
    out/worst-years plan data/alpine --tail 1.15%       # lists the batches that may need a replay
    out/worst-years report data/alpine --tail 1.15% --tail 200    # replays those that do
    out/worst-years status data/alpine

`run` also takes `--seed`, `--batch-years` (100,000) and `--keep` (1,200 years of each batch). The
last two trade disk space against replays, and never change a figure.

**Stopping.** After a kill or a power cut, give the same command again. At most the batch in hand is
lost, and after Ctrl-C, SIGTERM or SIGHUP that gets 10 seconds to be committed. Only one `run` or
`report` works on a folder at a time, while `status` and `plan` can look at any time. The exit code
is 1 for a failure, 2 for a bad command line, and 75 if the folder stays busy for 3 seconds.

**Size.** It uses every core, or as many as `STET_CORES` says. On four, a billion years of the
example take 52 seconds and 118 MB of disk, and the report takes 2 seconds and 570 MB of memory.

## The model

A model is a JSON file like [examples/alpine.json](examples/alpine.json), with a `name`, a `currency`
and independent `lines` of business. Each line has:

| Field | Meaning |
|-|-|
| `name` | What it's called |
| `claims_per_year` | The mean of a Poisson number of claims |
| `severity` | A claim's size, by `type`: `lognormal` with `median` and `sigma`, `pareto` with `minimum` and `alpha`, or `fixed` with `amount` |
| `deductible` | Optional. Taken off each claim |
| `limit` | Optional. The most that's paid for a claim, after the deductible |

Each claim is rounded to a whole currency unit, and all sums from there on are exact.

## How sure the figures are

**Proved,** for all inputs:
- A batch's summary is true: its total and kept years are right, and no discarded year ranks above
  its ceiling.
- Given true summaries, any ranked losses, thresholds, sums and averages that are worked out equal
  those from sorting every simulated year.
- A batch is saved only after it was checked against the run's other batches. Those never share a
  year, and all carry the same model version and seed. A run that lacks a year gets no report.
- Resuming with a model whose version differs, or with another seed, is refused.

**Checked on every call:**
- Before a report is printed, every batch's ceiling must rank below the tail. The choice of replays
  isn't trusted for that.
- A replay must give the total, the kept years and the ceiling that were saved.
- Each file that's read must match its checksum.

**Only tested:**
- That the replays are enough to get a report, and that only batches which discarded a year of the
  tail are replayed.
- That years repeat on any batches and cores, that they follow the model's distributions, and that
  an edited model gets another version.
- That files read back, and survive kills, power cuts, failing disks and commands that race.
- The run's mean, and the printing of the report. Whole reports are compared with a plain sort of
  up to a million years.

[NOTES.md](NOTES.md) has the open questions and the smaller rules.
