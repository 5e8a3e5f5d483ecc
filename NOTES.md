# Notes

## Open questions
- SPEC.md leaves the processor to us. This one hands out its multipliers and memory slots, and
  updates its cache and branch predictor, in program order. So the graph's shape doesn't depend on
  any latency, and a predicted gain is exact. Would the owner rather have a first-come, first-served
  machine, whose predictions would only be estimates?
- SPEC.md doesn't say when a pair helps "only together". A run's first and last few instructions
  nearly always give each improvement a few cycles, so we don't ask for exactly zero: neither may
  save more than a twentieth of what the pair saves.

## Rules that must always hold
1. The critical chain is exactly as long as the emulated run, and no chain is longer.
2. Delaying any one event by no more than its slack never lengthens the run.
3. Slack is all the delay that's free: one cycle more does lengthen the run.
4. The gain from several improvements is recalculated from the graph with all of them made. It's
   never the sum of the separate gains.
5. A predicted gain is what I'd get by running the program on the faster machine, and it's never a
   loss.
6. A damaged or runaway program gets a message that says what's wrong, and never a crash or a report.
