# Notes

## Open questions about the spec

- **What is a "supplied loss model"?** Here it's a JSON file of lines of business, each with a
  Poisson number of claims and a distribution of claim sizes. It isn't a program of the user's,
  because then nothing could tell when its version had changed.
- **How long is a tail that isn't a whole number of years?** 1% of 250 years is taken as the 3
  worst, each with full weight. Some definitions of expected shortfall give the third a half weight,
  and come out a little higher.
- **How is an average put in whole units?** To the nearest, with halves going up. The exact sum is
  reported beside it.
- **Which of two years with equal losses ranks first?** The earlier one.

## Rules that must always hold

1. My ranked losses and tail averages are the ones I'd get by sorting every simulated year.
2. A batch is left out of a replay only if its saved ceiling proves that it can't matter.
3. No year is counted twice or left out, however often the program is killed.
4. Batches from different model versions, or different seeds, are never combined.
5. The same model and seed always give me the same years, however the work was split up.
6. I don't wait for the replay of a batch that has nothing to add to my tail.
