# Notes

## Open questions
None.

## Rules that must always hold
1. The critical chain is exactly as long as the emulated run, and no chain is longer.
2. Delaying any one event by no more than its slack never lengthens the run.
3. Slack is all the delay that's free: one cycle more does lengthen the run.
4. The gain from several improvements is recalculated from the graph with all of them made. It's
   never the sum of the separate gains.
5. A predicted gain is what I'd get by running the program on the faster machine, and it's never a
   loss.
6. An invalid or runaway program gets a message that says what's wrong, and never a crash or a
   report.
7. A pair is "too little to matter" exactly when it saves more than nothing and less than a
   hundredth of the run. That compares exact cycles, with the run's before any improvement.

## Other rules
- An instruction's slack is that of its execution: it could start, or finish, that much later.
- A whole wait is blamed on the link that ended it. In a tie, ordinary fetching and decoding come
  before a stall. For a fetch, a full window comes before a mispredicted branch. For an execution,
  an operand comes first, then a stored value, and then a busy unit or a line being filled.
- A fetch's wait is counted from the previous fetch, and an execution's from the end of decoding.
- If several chains are longest, the one shown ends at the last event that ends the run, and follows
  the blamed links back.
- A link's cycles on the chain are charged to the instruction that it comes from.
- A pair is "no help" if it saves nothing. One that saves at least a hundredth of the run helps
  "only together" if neither part alone saves more than a twentieth of what the pair does. Otherwise
  it's "independent" if the sum of the separate gains is off by at most a twentieth of the pair's
  gain, "overlapping" if the pair saves less, and "better together" if it saves more. Of such a
  better pair, one "helps only after" the other if it saves at most a twentieth as much alone as it
  does afterward.
- `--faster` refuses a latency above the machine's, and a part that's named twice. Halving rounds
  down.
- A shift uses the lowest six bits of its count, and `shr` fills with zeros. A `jump` is never
  mispredicted.
- Using a word outside memory, or running past the last instruction, is a fault.
- A run that faults shows its message alone, without what it had printed.
- A run stops with a fault after 30 million instructions, which `--max-instructions` changes. A
  program that runs away or faults needs no more memory at a higher limit.
- A program is refused if it has more than 4,294,967,295 instructions, and a run faults if it goes
  on past 2^62 cycles. Those are the limits of an address and of the cycle count.
- A byte program has no checksum, so a changed byte that leaves it valid gets no warning.
- A source file is UTF-8, and each of its lines ends with LF, CR LF or CR.
- `assemble` won't write over its own source, and reports only one mistake at a time.
