Printed -13999999951
6 instructions took 24 cycles, in a graph of 18 events.

The critical chain has 24 cycles, in 10 links.
  link              count  cycles  share
  multiplication        2      20  83.3%
  simple operation      3       3  12.5%
  decoding              1       1   4.2%
  operand               3       0   0.0%
  busy multiplier       1       0   0.0%

Why instructions waited. Waits overlap, so they can add up to more than the run.
  cause            waits  cycles
  operand              3      43
  busy multiplier      1      11
  fetch width          1       1

Each instruction's share of the chain, and its slack and waits in cycles.
  address  instruction              runs  chain  least slack  mean slack  mean wait  mostly for
        0  set r1, 7                   1   8.3%            0         0.0        0.0
        1  mul r2, r1, -2000000000     1  41.7%            0         0.0        1.0  operand
        2  mul r3, r1, r1              1  41.7%            0         0.0       11.0  busy multiplier
        3  add r4, r2, r3              1   4.2%            0         0.0       21.0  operand
        4  print r4                    1   4.2%            0         0.0       22.0  operand
        5  halt                        1   0.0%           21        21.0        0.0

What better parts would save. Each row is measured on that machine's own graph.
  better                             cycles  saved  share
  cache-lines, from 512 to 16777216      24      0   0.0%
  multipliers, from 1 to 2               14     10  41.7%
  cache-lines + multipliers              14     10  41.7%

How the pairs interact, in cycles saved.
  pair                       first  second  both  verdict
  cache-lines + multipliers      0      10    10  multipliers alone is enough
