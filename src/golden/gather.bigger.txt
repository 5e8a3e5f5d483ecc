32,002 instructions took 52,533 cycles, in a graph of 96,006 events.

The critical chain has 52,533 cycles, in 1,532 links.
  link                 count  cycles  share
  cache miss             500  52,000  99.0%
  decoding               501     501   1.0%
  mispredicted branch      1      12   0.0%
  fetch width             10      10   0.0%
  simple operation        10      10   0.0%
  full window            499       0   0.0%
  operand                  9       0   0.0%
  fetch order              2       0   0.0%

Why instructions waited. Waits overlap, so they can add up to more than the run.
  cause                 waits   cycles
  operand              22,010  278,040
  full window           3,986   46,410
  fetch width           6,007    6,007
  mispredicted branch       2       28

Each instruction's share of the chain, and its slack and waits in cycles.
  address  instruction          runs  chain  least slack  mean slack  mean wait  mostly for
        0  set r9, 2000            1   0.0%            2         2.0        0.0
        1  add r1, r1, 7919    2,000   0.0%            0        23.2        0.0  mispredicted branch
        2  and r2, r1, 524287  2,000   0.0%            0        23.2        1.0  operand
        3  load r3, r2, 0      2,000  99.9%            0         3.0       22.2  full window
        4  add r4, r4, r3      2,000   0.0%            0        23.2      104.0  operand
        5  xor r5, r1, 5       2,000   0.0%           94       120.2        0.0  fetch width
        6  add r5, r5, 1       2,000   0.0%           94       120.2        1.0  operand
        7  shl r6, r5, 2       2,000   0.0%           94       120.2        2.0  operand
        8  xor r6, r6, r1      2,000   0.0%           94       120.2        3.0  operand
        9  add r7, r6, 3       2,000   0.0%           94       120.2        3.0  operand
       10  xor r8, r7, 5       2,000   0.0%           94       120.2        4.0  operand
       11  add r8, r8, 1       2,000   0.0%           94       120.2        5.0  operand
       12  shl r10, r8, 2      2,000   0.0%           94       120.2        6.0  operand
       13  xor r10, r10, r1    2,000   0.0%           94       120.2        6.0  operand
       14  add r11, r10, 3     2,000   0.0%           94       120.2        7.0  operand
       15  sub r9, r9, 1       2,000   0.0%            0       126.2        0.0
       16  bne r9, r0, 1       2,000   0.0%            0       126.2        1.0  fetch width
       17  halt                    1   0.0%           86        86.0       14.0  mispredicted branch

What better parts would save. Each row is measured on that machine's own graph.
  better                          cycles   saved  share
  memory, from 100 to 50 cycles   27,533  25,000  47.6%
  window, from 64 to 128          52,030     503   1.0%
  memory-slots, from 4 to 8       52,533       0   0.0%
  memory + window                 27,030  25,503  48.5%
  memory + memory-slots           27,533  25,000  47.6%
  window + memory-slots           26,307  26,226  49.9%
  memory + window + memory-slots  13,807  38,726  73.7%

How the pairs interact, in cycles saved.
  pair                    first  second    both  verdict
  memory + window        25,000     503  25,503  independent
  memory + memory-slots  25,000       0  25,000  memory alone is enough
  window + memory-slots     503       0  26,226  HELP ONLY TOGETHER
