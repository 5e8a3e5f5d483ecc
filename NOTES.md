# Notes

## Open questions
None.

## Rules that must always hold
1. The critical chain is exactly as long as the emulated run, and no chain is longer.
2. Slack is exactly the delay that's free. Delaying any one event by up to its slack never lengthens
   the run, and one cycle more does.
3. Every gain or loss, for any mix of faster and bigger parts, is exactly what running the program
   on that machine would give. It's measured on that machine's graph, and is never a sum of other
   gains. Faster parts alone never lose.
4. An invalid or runaway program gets a message that says what's wrong, and never a crash or a
   report. If it doesn't start with `HELD`, that comes at once and in under 20 MB, even for a huge
   file or a pipe that never ends.
5. A pair is "too little to matter" exactly when it saves more than nothing and less than a
   hundredth of the run. That compares exact cycles, with the run's before any improvement.
6. No pair is said to do better together unless it saves more than each part alone, and more than
   their sum. A survey lists every one of its 36 pairs that does better together, and no other, with
   the numbers and the verdict that `run` gives that pair.
7. With `--first N`, every cycle count, slack and gain is exactly that of a run of just the first N
   instructions, on every machine that's tried. The output begins with "Cut off after …" exactly
   when the program doesn't halt within N, counting the `halt`.
8. No command that runs a program needs more memory than README.md's allowance. Three cases have a
   further bound:
   - On 5 million additions with no loop, the allowance is at most twice what `run` takes.
   - With `--first 100000`, no command needs over 100 MB for a program of up to a million written
     instructions, even where the whole run has 30 million. That's for a run that starts from the
     default machine, whatever `--faster` and `--bigger` try.
   - On 30 million instructions and the default machine, neither a survey nor `run` with all five
     sizes needs over a quarter more memory than a plain `run`.

## Other rules
- An instruction's slack is that of its execution: it could start, or finish, that much later.
- A whole wait is blamed on the link that ended it. In a tie, ordinary fetching and decoding come
  before a stall. For a fetch, a full window comes before a mispredicted branch. For an execution,
  an operand comes first, then a stored value, and then a busy unit or a line being filled.
- A fetch's wait is counted from the previous fetch, and an execution's from the end of decoding.
- A link's cycles on the chain are charged to the instruction that it comes from.
- A pair gets the first of these verdicts that fits:
  1. "slower" if it loses cycles, "no help" if it saves nothing, or "too little to matter".
  2. One part "alone is enough" if that saves at least as much as the pair. It's the part that saves
     more, or the first in a tie. From here on, a part that loses alone counts as saving nothing.
  3. It helps "only together" if neither part alone saves more than a twentieth of what the pair
     does.
  4. It's "independent" if the sum of the separate gains is off by at most a twentieth of the pair's
     gain, even if one part saves next to nothing. It's "overlapping" if the pair saves less.
  5. One part "helps only after" the other if it saves at most a twentieth as much alone as it does
     afterward. Otherwise the pair is "better together".
- A pair does better together if its verdict is from steps 3 or 5 of that list.
- Halving a latency rounds down.
- A loss has a minus sign on both what's saved and its share, even `-0.0%`.
- A survey's ties keep the order that `run` would give those rows, if asked for the nine in the
  survey's order. A part that's already at its limit still has its row.
- A shift uses the lowest six bits of its count, and `shr` fills with zeros. A `jump` is never
  mispredicted.
- Using a word outside memory, or running past the last instruction, is a fault.
- A run that faults shows its message alone, without what it had printed.
- A program that runs away or faults needs no more memory at a higher `--max-instructions`.
- `--first` refuses a number that doesn't fit in 64 bits with a sign.
- A program is refused if it has more than 4,294,967,295 instructions, and a run faults if it goes
  on past 2^62 cycles. Those are the limits of an address and of the cycle count.
- A byte program has no checksum, so a changed byte that leaves it valid gets no warning.
- A source file is UTF-8, and each of its lines ends with LF, CR LF or CR.
- `assemble` won't write over its own source, and reports only one mistake at a time.
