# Notes

## Open questions
None.

## Rules that must always hold
1. The critical chain is exactly as long as the emulated run, and no chain is longer.
2. Delaying any one event by no more than its slack never lengthens the run.
3. Slack is all the delay that's free: one cycle more does lengthen the run.
4. The gain from several improvements is recalculated from the graph of the machine with all of
   them made. It's never the sum of the separate gains.
5. Every gain or loss that's shown, for any mix of faster and bigger parts, is exactly what I'd get
   by running the program on that machine. Faster parts alone never lose.
6. An invalid or runaway program gets a message that says what's wrong, and never a crash or a
   report.
7. A pair is "too little to matter" exactly when it saves more than nothing and less than a
   hundredth of the run. That compares exact cycles, with the run's before any improvement.
8. A survey lists every one of its 36 pairs that does better together, and no other, with the
   numbers and the verdict that `run` gives that pair.
9. No pair is said to do better together unless it saves more than each part alone, and more than
   their sum.
10. On 30 million instructions and the default machine, neither a survey nor `run` with all five
    sizes needs over a quarter more memory than a plain `run`.
11. With `--first N`, every cycle count, slack and gain that's shown is exactly that of a run of
    just the first N instructions. Each faster or bigger machine is measured on those same N.
12. The output begins with "Cut off after …" exactly when the program doesn't halt within N
    instructions, counting the `halt`. Otherwise `--first` changes nothing.
13. With `--first 100000`, no command needs over 100 MB for a program of up to a million written
    instructions, even where the whole run has 30 million. That's for a run that starts from the
    default machine, whatever `--faster` and `--bigger` try.
14. No command that runs a program needs more memory than README.md's allowance. On 5 million
    additions with no loop, the allowance is at most twice what `run` takes.
15. A file that doesn't start with `HELD` gets its message at once and in under 20 MB, and never a
    crash, however large it is. So does a pipe that never ends.

## Other rules
- An instruction's slack is that of its execution: it could start, or finish, that much later.
- A whole wait is blamed on the link that ended it. In a tie, ordinary fetching and decoding come
  before a stall. For a fetch, a full window comes before a mispredicted branch. For an execution,
  an operand comes first, then a stored value, and then a busy unit or a line being filled.
- A fetch's wait is counted from the previous fetch, and an execution's from the end of decoding.
- If several chains are longest, the one shown ends at the last event that ends the run, and follows
  the blamed links back.
- A link's cycles on the chain are charged to the instruction that it comes from.
- A pair gets the first of these verdicts that fits:
  1. "slower" if it loses cycles, "no help" if it saves nothing, or "too little to matter".
  2. One part "alone is enough" if that saves at least as much as the pair. It's the part that saves
     more, or the first in a tie. From here on, a part that loses alone counts as saving nothing.
  3. It helps "only together" if neither part alone saves more than a twentieth of what the pair
     does.
  4. It's "independent" if the sum of the separate gains is off by at most a twentieth of the pair's
     gain, and "overlapping" if the pair saves less than that.
  5. One part "helps only after" the other if it saves at most a twentieth as much alone as it does
     afterward. Otherwise the pair is "better together".
- "Independent" only means that the gains add up, so one of the two may save next to nothing.
- A pair does better together, and so is in a survey, if its verdict is from 3 or 5.
- `--faster` refuses a latency above the machine's, and a part that's named twice. Halving rounds
  down.
- `--bigger` refuses a size below the machine's or above its option's limit, and a part that's named
  twice. The machine's own size is allowed, and saves nothing.
- A loss has a minus sign on both what's saved and its share, even `-0.0%`.
- A survey's ties keep the order that `run` would give those rows, if asked for the nine in the
  survey's order. A part that's already at its limit still has its row.
- A shift uses the lowest six bits of its count, and `shr` fills with zeros. A `jump` is never
  mispredicted.
- Using a word outside memory, or running past the last instruction, is a fault.
- A run that faults shows its message alone, without what it had printed.
- A run stops with a fault after 30 million instructions, which `--max-instructions` changes. A
  program that runs away or faults needs no more memory at a higher limit.
- `--max-instructions` limits the whole run, even with `--first`.
- A large `--memory-words` may cost memory that the program never uses, within the allowance.
- `--first` refuses a number that doesn't fit in 64 bits with a sign.
- A program is refused if it has more than 4,294,967,295 instructions, and a run faults if it goes
  on past 2^62 cycles. Those are the limits of an address and of the cycle count.
- A byte program has no checksum, so a changed byte that leaves it valid gets no warning.
- A source file is UTF-8, and each of its lines ends with LF, CR LF or CR.
- `assemble` won't write over its own source, and reports only one mistake at a time.
