Printed 2
Printed 1
24 instructions took 97 cycles, in a graph of 72 events.

The critical chain has 97 cycles, in 17 links.
  link                 count  cycles  share
  cache miss               3      72  74.2%
  mispredicted branch      1      12  12.4%
  cache hit                2       8   8.2%
  decoding                 3       3   3.1%
  simple operation         2       2   2.1%
  busy memory              2       0   0.0%
  fetch order              1       0   0.0%
  full window              1       0   0.0%
  stored value             1       0   0.0%
  line being filled        1       0   0.0%

Why instructions waited. Waits overlap, so they can add up to more than the run.
  cause                waits  cycles
  full window              7      64
  operand                  2      60
  stored value             2      55
  line being filled        2      49
  busy memory              3      47
  mispredicted branch      2      28
  busy multiplier          2      20
  fetch width              3       3

Each instruction's share of the chain, and its slack and waits in cycles.
  address  instruction      runs  chain  least slack  mean slack  mean wait  mostly for
        0  set r9, 2           1   0.0%           24        24.0        0.0
        1  load r1, r8, 0      2  50.5%            0         0.0        7.5  mispredicted branch
        2  store r9, r8, 1     2   4.1%            0         0.5       24.5  line being filled
        3  load r2, r8, 1      2   4.1%            0         0.5       28.5  stored value
        4  mul r3, r9, 3       2   0.0%           27        31.5        0.5  fetch width
        5  mul r4, r9, 5       2   0.0%           27        38.0       10.0  busy multiplier
        6  load r5, r8, 8      2  24.7%            0         0.0       23.0  busy memory
        7  jump 9              2   0.0%           45        57.0        0.5  fetch width
        9  print r2            2   0.0%           15        26.5       30.5  operand
       10  add r8, r8, 16      2   0.0%           22        22.0       23.0  full window
       11  sub r9, r9, 1       2   0.0%            3         3.5        4.0  full window
       12  bne r9, r0, 1       2  14.4%            0         0.5        4.0  full window
       13  halt                1   2.1%            0         0.0       14.0  mispredicted branch

What faster parts would save. Each row is measured on the graph, with those links shortened.
  faster                              cycles  saved  share
  memory, from 20 to 10 cycles            76     21  21.6%
  multiply, from 10 to 5 cycles           97      0   0.0%
  cache, from 4 to 2 cycles               89      8   8.2%
  branch, from 12 to 6 cycles             97      0   0.0%
  memory + multiply                       76     21  21.6%
  memory + cache                          64     33  34.0%
  memory + branch                         64     33  34.0%
  multiply + cache                        89      8   8.2%
  multiply + branch                       97      0   0.0%
  cache + branch                          89      8   8.2%
  memory + multiply + cache + branch      52     45  46.4%

How the pairs interact, in cycles saved.
  pair               first  second  both  verdict
  memory + multiply     21       0    21  memory alone is enough
  memory + cache        21       8    33  better together
  memory + branch       21       0    33  branch helps only after memory
  multiply + cache       0       8     8  cache alone is enough
  multiply + branch      0       0     0  no help
  cache + branch         8       0     8  cache alone is enough
