133 instructions took 1,296 cycles, in a graph of 399 events.

The critical chain has 1,296 cycles, in 142 links.
  link                 count  cycles  share
  cache miss               1   1,200  92.6%
  simple operation        69      69   5.3%
  mispredicted branch      2      24   1.9%
  decoding                 3       3   0.2%
  operand                 67       0   0.0%

Why instructions waited. Waits overlap, so they can add up to more than the run.
  cause                waits  cycles
  operand                129   6,843
  mispredicted branch      2   1,260
  fetch width             30      30
  full window              4       4

Each instruction's share of the chain, and its slack and waits in cycles.
  address  instruction     runs  chain  least slack  mean slack  mean wait  mostly for
        0  load r1, r0, 0     1  92.7%            0         0.0        0.0
        1  mul r2, r2, 3      1   0.0%        1,190      1190.0        0.0
        2  add r3, r1, r2     1   0.1%            0         0.0     1200.0  operand
        3  add r3, r3, 64     1   0.1%            0         0.0     1201.0  operand
        4  sub r3, r3, 1     64   5.0%            0         0.0       53.7  operand
        5  bne r3, r0, 4     64   2.0%            0        29.1       35.2  operand
        6  halt               1   0.2%            0         0.0       44.0  mispredicted branch

What faster parts would save. Each row is measured on the graph, with those links shortened.
  faster                              cycles  saved  share
  memory, from 1200 to 600 cycles        696    600  46.3%
  multiply, from 10 to 5 cycles        1,296      0   0.0%
  cache, from 0 to 0 cycles            1,296      0   0.0%
  branch, from 12 to 6 cycles          1,284     12   0.9%
  memory + multiply                      696    600  46.3%
  memory + cache                         696    600  46.3%
  memory + branch                        684    612  47.2%
  multiply + cache                     1,296      0   0.0%
  multiply + branch                    1,284     12   0.9%
  cache + branch                       1,284     12   0.9%
  memory + multiply + cache + branch     684    612  47.2%

How the pairs interact, in cycles saved.
  pair               first  second  both  verdict
  memory + multiply    600       0   600  memory alone is enough
  memory + cache       600       0   600  memory alone is enough
  memory + branch      600      12   612  independent
  multiply + cache       0       0     0  no help
  multiply + branch      0      12    12  too little to matter
  cache + branch         0      12    12  too little to matter
