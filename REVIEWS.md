# Reviews

## 2027-01-09, at 0dbf255

One bug was found. No wrong figure, lost data or panic was seen.

### Bug: with the defaults, `report --so-far` gives no figures if the 1% tail ends among equal losses

That's usual for a layer whose limit is often reached, or for a cover that rarely pays.

**Input.** `layer.json`, in which about 2% of years pay just the limit:

    {"name": "Layer", "currency": "CHF", "lines": [{"name": "Flood", "claims_per_year": 0.05,
      "severity": {"type": "pareto", "minimum": 10000000, "alpha": 1.3}, "limit": 20000000}]}

    worst-years run r --model layer.json --years 1000000
    worst-years report r --so-far

**The right answer** is the usual report, marked "1,000,000 of 1,000,000 years so far", with a mean
of 818,720 and these tails, which a plain `report` gives:

    Tail   Years   Threshold     Average              Sum
      1%  10,000  20,000,000  21,562,661  215,626,611,663
    0.5%   5,000  20,000,000  23,125,322  115,626,611,663
    0.1%   1,000  27,653,077  34,544,092   34,544,091,977

The ticket asks for that, and README.md says "The defaults keep enough for about 1%". NOTES.md allows
a refusal because a tail from the kept years "would then be too low", but here it wouldn't be. Each
ceiling that `plan` lists is 20,000,000, the same as the threshold, so no discarded year can change a
printed figure. (With `--by-line`, or a `--top` that reaches the tie, one could.)

**The program** exits with 1 and prints no figures: "one of the 10000 worst years so far wasn't kept,
and --so-far replays no batch, so narrow --tail or --top". It refuses `--tail 0.5% --top 1` too. It
did the same at 200,000 years, and on a busy run and a stopped one of about 45 million.

So it does for the example's "Earthquake bond" line as a model by itself, where the tie is at 0. There
the README's advice of a larger `--keep` means keeping every year: at 20 million years, `--keep 99000`
was still refused, and `--keep 100000` worked.

### For the owner to decide

README.md or NOTES.md names each of these gaps, and each could hurt a user.

- **An early look is refused when a discarded year does matter** (the open question in NOTES.md).
  With the example and `--batch-years 1000000`, the default look fails from the first batch, and `run`
  gave no warning. On 2,000 years with the defaults, `--top 5000` fails, though the ticket says that a
  longer `--top` lists them all.
- **Memory.** A look took 570 MB for a billion years, beside the run's own 205 MB. At that rate, an
  hour of the example (some 70 billion years) needs about 40 GB for a look.
- **A damaged `run.settings`** gets "Remove it, and `run` will make it again". But that file has the
  only copy of the model and the only readable seed, and the message doesn't say that both are needed.
- **The release before `--by-line`** calls a good batch from this one damaged, and says to remove it.
- **A batch that's changed along with its checksum** gave a mean of 24,756,687 for 24,748,878, with
  exit code 0.
- **A batch that's removed while `run` works** isn't noticed. It exited with 0 and said that all
  30,000,000 years were committed, and `status` then said 29,900,000.

### What was tried

- About 1,200 random models, with extensions, missing batches, ties and 1 to 4 cores. Their 3,600
  reports and 8,900 early looks, many by line, equaled a sort in Python of what `year` shows. `plan`
  listed every replay, and no look changed a file.
- About 150 rounds of SIGKILL, SIGTERM and SIGHUP on two writers at once, after which the report equaled
  an undisturbed run's. Also `nohup`, and 800 looks and statuses during runs and replays of up to
  20,000 batches, on disk and tmpfs.
- Files that were cut short, links, a pipe as a batch, a folder that was renamed and replaced while
  busy, one run inside another, a full or closed output, and a folder made by the older release.
- Odd models (repeated, misplaced and extreme fields, Unicode, a pipe), and the edges of each option.
- Claim counts and far tails against their distributions, and independence of lines, years and seeds.
- A billion years, a batch of 10^8, 20,000 lines, and 10^9 claims in a year. Each command took under
  25 seconds.

Not tried: a real power cut, another user's permissions, and a build that draws differently.

## 2027-01-09, at bfb7d8e

A second look at the same code, where the review above didn't go. Its bug and its gaps are still
open. One small bug was found. No wrong figure, lost data or panic was seen.

### Bug: a command that's waiting for the lock doesn't stay in the folder that it opened

It can only happen in the 3 seconds that `run` or `report` waits for a busy folder, and no committed
year is lost.

**Input.** `flock` stands in for a `run` that's about to finish. A real one had the same effect.

    worst-years run r --model examples/alpine.json --years 1000000
    flock r sleep 2 &
    sleep 0.5; (sleep 0.5; mv r r2) &
    worst-years report r

**The right answer** is the report, once the lock is free. Rule 8 in NOTES.md says that if the folder
is renamed meanwhile, a command "carries on in the folder that it opened".

**The program** waits for the lock, and then exits with 1: `"r": no such file or folder`. So does
`run`, which then simulates nothing.

The rule's other half, "never writes in another run's folder", fails in the same wait. With
`report cur`, and the link `cur` pointed at another run meanwhile, the figures were right. But the
command deleted a file in that other run's folder: the `.*.saving~` that a killed writer had left.

### For the owner to decide

NOTES.md names each of these gaps.

- **An extension can't be taken back.** A finished run of 1,000,000 years was given
  `--years 1000000000`, as if by a slip, and Ctrl-C a second later. `report` then refused it as
  unfinished, and `--years 1000000` was refused since year 11,600,000 was committed. An extension that
  stops at a loss that's too large does the same. To get the earlier report from that folder, the new
  batch files have to be removed by hand, and neither the message nor README.md says so.
- **A build that pays claims differently can have the same model version.** A scratch build that
  rounded claims down extended this build's run with no warning. The mixed run's report had a mean of
  24,708,417 for 24,708,419, and that build's `year 7` gave 32,089,425 for 32,089,430, both with exit
  code 0. Its replays and `--by-line` were refused. Builds with another `revision`, or whose Pareto
  draws differed in the last digit, were refused just as NOTES.md says.
- **With ties, replays keep twice the tail,** though rule 7 says "little more". For one line of 0.015
  fixed claims a year and 10 million years, `--tail 10%` left 2,003,891 years kept for a tail of
  1,000,000, where the example left 1,253,200. That fits the rule for each batch in NOTES.md, and
  every later command holds them all in memory.

### What was tried

- About 3,000 faults, injected by `strace` one system call at a time into a new run, an extension, a
  replay, an early look, `status`, `plan` and `year`: a full disk, I/O errors, denied access, no locks,
  no threads, SIGKILL and SIGINT. None gave a wrong figure or a false success, and the same command
  then finished with the undisturbed report. Each file is synced before its rename, and its folder after.
- Three builds that draw differently, and a release build, whose files equaled this build's.
- 58 versions of a model, of up to 20,000 lines, that differed by one unit, one space or a float's last
  digit. Each had a version of its own.
- 600 random models, many with ties. No report replayed a batch more than twice. In 2,400 of their
  years, `year` had the right payments and order, and a short `--top` was the start of the full list.
- Signals during batches of 5 seconds and more, with a second Ctrl-C, SIGSTOP and SIGQUIT.
- 200,000 batches, a batch file of 930 MB, a list of 10 million years, and 1,000 tails in one report.
- Paths with `..`, `/./`, links and bytes that aren't UTF-8, a copy made of hard links, a user's files
  that look like temporary ones, tails such as `0,5%` and `1'000`, and a closed or full stderr.

Not tried: a real power cut, another user's permissions, and a network file system.
