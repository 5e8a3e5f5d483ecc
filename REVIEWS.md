# Reviews

## 2027-01-09, at e74fd3f
I found no wrong cycle count, slack, gain or verdict, no panic and no lost data. I found two small
bugs, both in how much memory is needed. Memory here is the peak that GNU time reports.

### What I tried
- A model in Python, written from the rules in README.md and NOTES.md, on 4,000 generated programs.
  Latencies ran from 0 to 65,535 and sizes from 1 to 1,024, and `--first` was at 1, around the
  `halt`, in between or left out. It agreed with `trace`, `chain` and `run` on every one, and with
  3,603 surveys. That covers times, slack, blame, totals, losses, every verdict and the order of ties.
- Odd sources: a byte order mark, tabs, Latin-1, control bytes, an empty file, and labels that look
  like numbers or registers. Byte programs cut short, joined to themselves, and read from a pipe.
- Writing over the source by another path, a symbolic link, a hard link and /dev/stdin. A full disk.
- The edges of `--first`, `--from`, `--count` and `--max-instructions`, and bad values of the others.
- Time and memory on loops of 30 million instructions, with and without printing, and on programs
  with no loop of up to 32 million. Rule 10 held on both loops that I measured.

### Bugs
1. **`--first 100000` takes 286 MB when it tries the largest cache.**
   - Input: assemble examples/together.s, and then
     `holdup run together.bin --first 100000 --bigger cache-lines=16777216`.
   - Right answer: at most 100 MB, by rule 13 and the ticket. README.md says under 30 MB "in any
     command". No option changes the machine here, and rule 10 also counts a `run` with `--bigger`
     as being on "the default machine".
   - What it did: it took 286 MB, and 151 MB with 8388608 lines. Without `--bigger` it takes 14 MB.
2. **A program with no loop needs nearly four times the memory that README.md says to allow.**
   - Input: `(yes 'add r1, r1, 1' | head -n 5000000; echo halt) > flat.s`. Assemble it, and then
     `holdup run flat.bin`.
   - Right answer: about 76 bytes for each instruction that runs, or 380 MB, as README.md says with
     no exception for such programs. Its 40 bytes for each written instruction would make that
     580 MB. A user relies on that figure to keep the system from killing the tool.
   - What it did: it took 1.46 GB, or 293 bytes for each. With 32 million such instructions and
     `--max-instructions 40000000`, it took 9.4 GB, where README.md gives 2.4 GB.

### For the owner to decide
The first two are gaps that NOTES.md names, and the last follows its rules.
1. **Should `--first` need the whole program to halt?** It stops a short look at the longest runs.
   - A correct loop of 40 million instructions (`set r9, 20000000`, `l: sub r9, r9, 1`,
     `bne r9, r0, l`, `halt`) gets no report from `run --first 1000`. It exits with 1, and "hadn't
     halted after 30,000,000 instructions". So does an endless loop.
   - Raising `--max-instructions` helps only if it halts, and then the user waits for all of it. The
     first 1,000 instructions of a loop of 69 billion took 85 seconds.
2. **Does the 100 MB rule cover large byte programs?** The ticket makes no exception. With
   `--first 100000`, `trace` took 96 MB on 2 million written instructions, 116 MB on 2.5 million and
   214 MB on 5 million, where `run` and `survey` took 128 MB.
3. **Should a pair be `independent` if one part saves next to nothing?** A plain `run` of
   examples/sieve.s says that of `memory + multiply`, where memory saves 22,273,538 cycles and
   multiply 820. An earlier ticket objected that the word "reads as if both were worth buying".

The owner has already settled that a changed byte gets no warning, that a busy unit may only be
reserved, and that a long run isn't refused for its size.
