# Reviews

## What the owner has settled
These close every question in the reviews below. Their two bugs have been fixed.
- `--first` still needs the whole program to halt within `--max-instructions`.
- The 100 MB rule is for programs of up to a million written instructions. README.md's allowance
  covers larger ones.
- A pair stays `independent` when one part saves next to nothing.
- A large `--memory-words` may cost memory that the program never uses, within the allowance.
- A file that isn't a program has to be refused before it's all read.

## 2027-01-09, at e74fd3f
I found no wrong cycle count, slack, gain or verdict, no panic and no lost data. I found two small
bugs, both in how much memory is needed. Memory here is the peak that GNU time reports.

### What I tried
- A model in Python, written from the rules in README.md and NOTES.md, on 4,000 generated programs.
  Latencies ran from 0 to 65,535 and sizes from 1 to 1,024, and `--first` was at 1, around the
  `halt`, in between or left out. It agreed with `trace`, `chain` and `run` on every one, and with
  3,603 surveys. That covers times, slack, blame, totals, losses, every verdict and the order of ties.
- Odd sources: a byte order mark, tabs, Latin-1, control bytes, an empty file, and labels that look
  like numbers or registers. Byte programs cut short, joined to themselves, and read from a pipe.
- Writing over the source by another path, a symbolic link, a hard link and /dev/stdin. A full disk.
- The edges of `--first`, `--from`, `--count` and `--max-instructions`, and bad values of the others.
- Time and memory on loops of 30 million instructions, with and without printing, and on programs
  with no loop of up to 32 million. Rule 10 held on both loops that I measured.

### Bugs
1. **`--first 100000` takes 286 MB when it tries the largest cache.**
   - Input: assemble examples/together.s, and then
     `holdup run together.bin --first 100000 --bigger cache-lines=16777216`.
   - Right answer: at most 100 MB, by rule 13 and the ticket. README.md says under 30 MB "in any
     command". No option changes the machine here, and rule 10 also counts a `run` with `--bigger`
     as being on "the default machine".
   - What it did: it took 286 MB, and 151 MB with 8388608 lines. Without `--bigger` it takes 14 MB.
2. **A program with no loop needs nearly four times the memory that README.md says to allow.**
   - Input: `(yes 'add r1, r1, 1' | head -n 5000000; echo halt) > flat.s`. Assemble it, and then
     `holdup run flat.bin`.
   - Right answer: about 76 bytes for each instruction that runs, or 380 MB, as README.md says with
     no exception for such programs. Its 40 bytes for each written instruction would make that
     580 MB. A user relies on that figure to keep the system from killing the tool.
   - What it did: it took 1.46 GB, or 293 bytes for each. With 32 million such instructions and
     `--max-instructions 40000000`, it took 9.4 GB, where README.md gives 2.4 GB.

### For the owner to decide
The first two are gaps that NOTES.md names, and the last follows its rules.
1. **Should `--first` need the whole program to halt?** It stops a short look at the longest runs.
   - A correct loop of 40 million instructions (`set r9, 20000000`, `l: sub r9, r9, 1`,
     `bne r9, r0, l`, `halt`) gets no report from `run --first 1000`. It exits with 1, and "hadn't
     halted after 30,000,000 instructions". So does an endless loop.
   - Raising `--max-instructions` helps only if it halts, and then the user waits for all of it. The
     first 1,000 instructions of a loop of 69 billion took 85 seconds.
2. **Does the 100 MB rule cover large byte programs?** The ticket makes no exception. With
   `--first 100000`, `trace` took 96 MB on 2 million written instructions, 116 MB on 2.5 million and
   214 MB on 5 million, where `run` and `survey` took 128 MB.
3. **Should a pair be `independent` if one part saves next to nothing?** A plain `run` of
   examples/sieve.s says that of `memory + multiply`, where memory saves 22,273,538 cycles and
   multiply 820. An earlier ticket objected that the word "reads as if both were worth buying".

The owner has already settled that a changed byte gets no warning, that a busy unit may only be
reserved, and that a long run isn't refused for its size.

## 2027-01-09, at 5e301aa
I looked where the review above didn't, and found no new bug. The code hasn't changed since then, so
its two bugs and three questions are still open.

### What I tried
- The ticket's rule that nothing changes without `--first`, against a build of 66e1fe1. All four
  commands gave the same text on about 500 generated programs. On loops of up to 30 million
  instructions, median times were at most 8% longer. On 2 million with no loop, `run` was a tenth
  faster, and `trace` and `chain` took about 0.03 seconds more.
- A new model in Python, on 1,000 byte programs that weren't made by the assembler. They ran from
  1,023 to 26,402 instructions, often with sizes from 1,022 to 1,024, and with `--first` at and around
  1,024 and 2,048. It keeps even the dependencies that have left the window. It agreed on every
  time, slack and printed number, each address's runs and least and mean slack, and the cycles,
  gain and share in 11,000 rows that mix faster and bigger parts.
- 30 million instructions with every latency at 65,535. No total overflowed.
- Memory on loops just past the sizes where a list would double, and on loops that nearly always
  print 19 digits. README.md's 76 and 95 bytes held, apart from about 10 MB that any run needs.
  Rule 10 held for all five sizes on a loop that prints.
- `assemble` to a pipe, a named pipe, a dangling link and a link to itself, appended to its source
  by a descriptor, two at once to one file, and killed partway. No file was left half written.
- A byte program replaced during a survey, a survey on one core, closed standard streams, and file
  names that are very long or hold control bytes.
- Options repeated, misspelled or joined by commas, 35 odd source texts, and 3 million labels. All
  24 given cases, and the numbers in README.md's example, match the built tool.

### Bugs
None that's new. Bug 2 above also shows with `--first 100000`: `run` took 42 MB on a loop whose body
has 100,000 instructions, where README.md gives under 30 MB, and 4 MB for the program.

### For the owner to decide
Both come under README.md's warning that the tool can run out of memory.
1. **Should a large `--memory-words` cost memory that the program never uses?**
   `run small.bin --memory-words 268435456 --first 1`, from src/golden/small.s, took 2.1 GB to time
   one load. A program that stores all over that memory took 4.3 GB, or 16 bytes for each word.
   README.md gives no figure for this, so its 76 bytes an instruction is all that a user can go by.
2. **Should a file that isn't a program be refused before it's all read?** After
   `truncate -s 4G big.img`, `run big.img` took 4.3 GB to say that it doesn't start with HELD. A wrong
   file that's larger than memory could get the tool killed, in place of rule 6's message. I didn't
   try one that large.
