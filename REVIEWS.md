# Reviews

## 2027-01-09, at 0dbf255

One bug was found. No wrong figure, lost data or panic was seen.

### Bug: with the defaults, `report --so-far` gives no figures if the 1% tail ends among equal losses

That's usual for a layer whose limit is often reached, or for a cover that rarely pays.

**Input.** `layer.json`, in which about 2% of years pay just the limit:

    {"name": "Layer", "currency": "CHF", "lines": [{"name": "Flood", "claims_per_year": 0.05,
      "severity": {"type": "pareto", "minimum": 10000000, "alpha": 1.3}, "limit": 20000000}]}

    worst-years run r --model layer.json --years 1000000
    worst-years report r --so-far

**The right answer** is the usual report, marked "1,000,000 of 1,000,000 years so far", with a mean
of 818,720 and these tails, which a plain `report` gives:

    Tail   Years   Threshold     Average              Sum
      1%  10,000  20,000,000  21,562,661  215,626,611,663
    0.5%   5,000  20,000,000  23,125,322  115,626,611,663
    0.1%   1,000  27,653,077  34,544,092   34,544,091,977

The ticket asks for that, and README.md says "The defaults keep enough for about 1%". NOTES.md allows
a refusal because a tail from the kept years "would then be too low", but here it wouldn't be. Each
ceiling that `plan` lists is 20,000,000, the same as the threshold, so no discarded year can change a
printed figure. (With `--by-line`, or a `--top` that reaches the tie, one could.)

**The program** exits with 1 and prints no figures: "one of the 10000 worst years so far wasn't kept,
and --so-far replays no batch, so narrow --tail or --top". It refuses `--tail 0.5% --top 1` too. It
did the same at 200,000 years, and on a busy run and a stopped one of about 45 million.

So it does for the example's "Earthquake bond" line as a model by itself, where the tie is at 0. There
the README's advice of a larger `--keep` means keeping every year: at 20 million years, `--keep 99000`
was still refused, and `--keep 100000` worked.

### For the owner to decide

README.md or NOTES.md names each of these gaps, and each could hurt a user.

- **An early look is refused when a discarded year does matter** (the open question in NOTES.md).
  With the example and `--batch-years 1000000`, the default look fails from the first batch, and `run`
  gave no warning. On 2,000 years with the defaults, `--top 5000` fails, though the ticket says that a
  longer `--top` lists them all.
- **Memory.** A look took 570 MB for a billion years, beside the run's own 205 MB. At that rate, an
  hour of the example (some 70 billion years) needs about 40 GB for a look.
- **A damaged `run.settings`** gets "Remove it, and `run` will make it again". But that file has the
  only copy of the model and the only readable seed, and the message doesn't say that both are needed.
- **The release before `--by-line`** calls a good batch from this one damaged, and says to remove it.
- **A batch that's changed along with its checksum** gave a mean of 24,756,687 for 24,748,878, with
  exit code 0.
- **A batch that's removed while `run` works** isn't noticed. It exited with 0 and said that all
  30,000,000 years were committed, and `status` then said 29,900,000.

### What was tried

- About 1,200 random models, with extensions, missing batches, ties and 1 to 4 cores. Their 3,600
  reports and 8,900 early looks, many by line, equaled a sort in Python of what `year` shows. `plan`
  listed every replay, and no look changed a file.
- About 150 rounds of SIGKILL, SIGTERM and SIGHUP on two writers at once, after which the report equaled
  an undisturbed run's. Also `nohup`, and 800 looks and statuses during runs and replays of up to
  20,000 batches, on disk and tmpfs.
- Files that were cut short, links, a pipe as a batch, a folder that was renamed and replaced while
  busy, one run inside another, a full or closed output, and a folder made by the older release.
- Odd models (repeated, misplaced and extreme fields, Unicode, a pipe), and the edges of each option.
- Claim counts and far tails against their distributions, and independence of lines, years and seeds.
- A billion years, a batch of 10^8, 20,000 lines, and 10^9 claims in a year. Each command took under
  25 seconds.

Not tried: a real power cut, another user's permissions, and a build that draws differently.
