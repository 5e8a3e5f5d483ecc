# Notes

## Open questions
- SPEC.md leaves the processor to us. This one hands out its multipliers and memory slots, and
  updates its cache and branch predictor, in program order. So the graph's shape doesn't depend on
  any latency, and a predicted gain is exact. But an instruction can wait for a "busy" unit that's
  only reserved. After `load r1, r0, 0` and `mul r2, r1, 7`, an unrelated `mul` waits 114 cycles for
  a multiplier that's idle for 104 of them. Would the owner rather have a first-come, first-served
  machine, whose predictions would only be estimates?
- SPEC.md doesn't say when a pair helps "only together". A run's first and last few instructions
  nearly always give each improvement a few cycles, so we don't ask for exactly zero: neither may
  save more than a twentieth of what the pair saves. The run's length doesn't count, so a pair that
  saves 2 cycles in a million can be marked HELP ONLY TOGETHER. Should a verdict need a least gain?
- A program that halts within a raised `--max-instructions` needs about 75 bytes for each
  instruction, and the system may kill the tool without a message if they aren't there. Should it
  refuse such a run first? That needs a limit on memory, which SPEC.md doesn't give.
- A byte program has no checksum, so a changed byte can make another valid program, which gets a
  report with no warning. Should it have one? That would change the format.
- What a program had printed before a fault isn't shown, though it could help to find the mistake.
  Should it be?

## Rules that must always hold
1. The critical chain is exactly as long as the emulated run, and no chain is longer.
2. Delaying any one event by no more than its slack never lengthens the run.
3. Slack is all the delay that's free: one cycle more does lengthen the run.
4. The gain from several improvements is recalculated from the graph with all of them made. It's
   never the sum of the separate gains.
5. A predicted gain is what I'd get by running the program on the faster machine, and it's never a
   loss.
6. An invalid or runaway program gets a message that says what's wrong, and never a crash or a
   report.

## Other rules
- An instruction's slack is that of its execution: it could start, or finish, that much later.
- A whole wait is blamed on the link that ended it. In a tie, ordinary fetching and decoding come
  before a stall. For a fetch, a full window comes before a mispredicted branch. For an execution,
  an operand comes first, then a stored value, and then a busy unit or a line being filled.
- A fetch's wait is counted from the previous fetch, and an execution's from the end of decoding.
- If several chains are longest, the one shown ends at the last event that ends the run, and follows
  the blamed links back.
- A link's cycles on the chain are charged to the instruction that it comes from.
- A pair is "no help" if it saves nothing. Otherwise it's "independent" if the sum of the separate
  gains is off by at most a twentieth of the pair's gain, "overlapping" if the pair saves less, and
  "better together" if it saves more. Of such a better pair, one "helps only after" the other if it
  saves at most a twentieth as much alone as it does afterward.
- `--faster` refuses a latency above the machine's, and a part that's named twice. Halving rounds
  down.
- A shift uses the lowest six bits of its count, and `shr` fills with zeros. A `jump` is never
  mispredicted.
- Using a word outside memory, or running past the last instruction, is a fault.
- A run stops with a fault after 30 million instructions, which `--max-instructions` changes. A
  program that runs away or faults needs no more memory at a higher limit.
- A program is refused if it has more than 4,294,967,295 instructions, and a run faults if it goes
  on past 2^62 cycles. Those are the limits of an address and of the cycle count.
- A source file is UTF-8, and each of its lines ends with LF, CR LF or CR.
- `assemble` won't write over its own source, and reports only one mistake at a time.
