Printed -6
21 instructions took 191 cycles, in a graph of 63 events.

The critical chain has 191 cycles, in 14 links.
  link              count  cycles  share
  cache miss            1     104  54.5%
  multiplication        2      80  41.9%
  cache hit             1       4   2.1%
  decoding              2       2   1.0%
  simple operation      1       1   0.5%
  fetch order           3       0   0.0%
  operand               3       0   0.0%
  full window           1       0   0.0%

Why instructions waited. Waits overlap, so they can add up to more than the run.
  cause                waits  cycles
  operand                 12     554
  full window              5     154
  stored value             1      92
  mispredicted branch      2      30
  fetch width              2       2

Each instruction's share of the chain, and its slack and waits in cycles.
  address  instruction       runs  chain  least slack  mean slack  mean wait  mostly for
        0  set r1, -2           1   0.0%           64        64.0        0.0
        1  set r2, -1           1   0.0%           23        23.0        0.0
        2  shr r2, r2, 1        1   0.0%           23        23.0        1.0  operand
        3  load r3, r0, 16      2  55.0%            0        36.0       53.5  stored value
        4  mul r4, r2, 2        2  21.5%            0        11.5       45.0  full window
        5  mul r4, r4, r1       2  20.9%            0        11.5       40.5  operand
        6  add r3, r3, r4       2   0.5%            0        31.5       91.5  operand
        7  store r3, r0, 16     2   2.1%            0        31.5       92.5  operand
        8  add r1, r1, 1        2   0.0%           63        75.5        2.5  full window
        9  blt r1, r0, 3        2   0.0%           63        75.5        1.0  operand
       10  jump 12              1   0.0%           64        64.0       15.0  mispredicted branch
       12  sub r3, r0, r3       1   0.0%            2         2.0       61.0  operand
       13  print r3             1   0.0%            2         2.0       62.0  operand
       14  halt                 1   0.0%            3         3.0       40.0  full window

What better parts would save. Each row is measured on that machine's own graph.
  better                           cycles  saved  share
  memory, from 100 to 10 cycles       168     23  12.0%
  multiply, from 40 to 4 cycles       128     63  33.0%
  multipliers, from 1 to 2            191      0   0.0%
  memory + multiply                    38    153  80.1%
  memory + multipliers                128     63  33.0%
  multiply + multipliers              128     63  33.0%
  memory + multiply + multipliers      38    153  80.1%

How the pairs interact, in cycles saved.
  pair                    first  second  both  verdict
  memory + multiply          23      63   153  better together
  memory + multipliers       23       0    63  multipliers helps only after memory
  multiply + multipliers     63       0    63  multiply alone is enough
