160,002 instructions took 5,242,800,001 cycles, in a graph of 480,006 events.

The critical chain has 5,242,800,001 cycles, in 80,001 links.
  link          count         cycles   share
  cache miss   40,000  5,242,800,000  100.0%
  decoding          1              1    0.0%
  busy memory  39,999              0    0.0%
  fetch order       1              0    0.0%

Why instructions waited. Waits overlap, so they can add up to more than the run.
  cause                 waits          cycles
  busy memory          39,999  78,626,231,308
  full window          39,985   5,240,813,930
  operand              80,006       1,203,854
  fetch width          20,007          20,007
  mispredicted branch       1              14

Each instruction's share of the chain, and its slack and waits in cycles.
  address  instruction          runs  chain  least slack  mean slack  mean wait  mostly for
        0  set r9, 20000           1   0.0%      262,124    262124.0        0.0
        1  load r1, r0, 0     20,000  50.0%            0         0.0  2096646.1  busy memory
        2  load r2, r0, 4104  20,000  50.0%            0         0.0  2096699.6  busy memory
        3  mul r3, r3, 3      20,000   0.0%    2,097,079   4193359.0        0.0  operand
        4  mul r3, r3, 3      20,000   0.0%    2,097,079   4193359.0       10.0  operand
        5  mul r3, r3, 3      20,000   0.0%    2,097,079   4193359.0       20.0  operand
        6  mul r3, r3, 3      20,000   0.0%    2,097,079   4193359.0       30.0  operand
        7  sub r9, r9, 1      20,000   0.0%      262,124   4193291.3        0.0
        8  bne r9, r0, 1      20,000   0.0%      262,124   4193291.3        1.0  operand
        9  halt                    1   0.0%    1,966,048   1966048.0   131069.0  full window

What better parts would save. Each row is measured on that machine's own graph.
  better                              cycles          saved  share
  cache-lines, from 513 to 1024  164,102,152  5,078,697,849  96.9%
