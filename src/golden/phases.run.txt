Cut off after 1,000 instructions.
Printed 300
1,000 instructions took 4,388 cycles, in a graph of 3,000 events.

The critical chain has 4,388 cycles, in 98 links.
  link                 count  cycles  share
  cache miss              42   4,368  99.5%
  mispredicted branch      1      12   0.3%
  simple operation         5       5   0.1%
  decoding                 2       2   0.0%
  fetch width              1       1   0.0%
  busy memory             41       0   0.0%
  operand                  4       0   0.0%
  fetch order              2       0   0.0%

Why instructions waited. Waits overlap, so they can add up to more than the run.
  cause                waits  cycles
  operand                271  46,176
  busy memory            162  28,838
  full window            156   3,855
  fetch width            209     209
  mispredicted branch      1      15

Each instruction's share of the chain, and its slack and waits in cycles.
  address  instruction         runs  chain  least slack  mean slack  mean wait  mostly for
        0  set r9, 300            1   0.0%            0         0.0        0.0
        1  print r9               1   0.0%          322       322.0        1.0  operand
        2  add r1, r1, 7919     167   0.1%            0       225.9       22.7  full window
        3  and r2, r1, 524287   167   0.0%            0       225.9        1.0  full window
        4  load r3, r2, 0       166  99.5%            0        52.9      173.8  busy memory
        5  add r4, r4, r3       166   0.0%            0       225.0      277.8  operand
        6  sub r9, r9, 1        166   0.0%            0       500.5        0.0  fetch width
        7  bne r9, r0, 2        166   0.3%            0       523.4        1.0  fetch width

What better parts would save. Each row is measured on that machine's own graph.
  better                         cycles  saved  share
  memory, from 100 to 50 cycles   2,288  2,100  47.9%
  memory-slots, from 4 to 8       2,210  2,178  49.6%
  memory + memory-slots           1,160  3,228  73.6%

How the pairs interact, in cycles saved.
  pair                   first  second   both  verdict
  memory + memory-slots  2,100   2,178  3,228  overlapping
