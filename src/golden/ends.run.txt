Cut off after 100 instructions.
100 instructions took 5,201 cycles, in a graph of 300 events.

The critical chain has 5,201 cycles, in 101 links.
  link         count  cycles   share
  cache miss      50   5,200  100.0%
  decoding         1       1    0.0%
  operand         49       0    0.0%
  fetch order      1       0    0.0%

Why instructions waited. Waits overlap, so they can add up to more than the run.
  cause                waits   cycles
  operand                 74  108,933
  full window             18    1,843
  fetch width             15       15
  mispredicted branch      1       15

Each instruction's share of the chain, and its slack and waits in cycles.
  address  instruction           runs  chain  least slack  mean slack  mean wait  mostly for
        0  set r9, 50               1   0.0%          192       192.0        0.0
        1  load r1, r1, 0          25  50.0%            0         0.0     2182.3  operand
        2  load r1, r1, 1048576    25  50.0%            0         0.0     2248.9  operand
        3  sub r9, r9, 1           25   0.0%          192      4371.2        0.0  operand
        4  bne r9, r0, 1           24   0.0%          192      4419.8        1.0  operand

What better parts would save. Each row is measured on that machine's own graph.
  better                                cycles  saved  share
  cache-lines, from 131072 to 16777216     401  4,800  92.3%
