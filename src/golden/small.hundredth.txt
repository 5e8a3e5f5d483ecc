133 instructions took 200 cycles, in a graph of 399 events.

The critical chain has 200 cycles, in 142 links.
  link                 count  cycles  share
  cache miss               1     104  52.0%
  simple operation        69      69  34.5%
  mispredicted branch      2      24  12.0%
  decoding                 3       3   1.5%
  operand                 67       0   0.0%

Why instructions waited. Waits overlap, so they can add up to more than the run.
  cause                waits  cycles
  operand                129   2,459
  mispredicted branch      2     164
  fetch width             30      30
  full window              4       4

Each instruction's share of the chain, and its slack and waits in cycles.
  address  instruction     runs  chain  least slack  mean slack  mean wait  mostly for
        0  load r1, r0, 0     1  52.5%            0         0.0        0.0
        1  mul r2, r2, 3      1   0.0%            0         0.0        0.0
        2  add r3, r1, r2     1   0.5%            0         0.0      104.0  operand
        3  add r3, r3, 64     1   0.5%            0         0.0      105.0  operand
        4  sub r3, r3, 1     64  32.5%            0         0.0       19.5  operand
        5  bne r3, r0, 4     64  13.0%            0        29.1       18.1  operand
        6  halt               1   1.0%            0         0.0       44.0  mispredicted branch

What faster parts would save. Each row is measured on the graph, with those links shortened.
  faster                            cycles  saved  share
  memory, from 100 to 98 cycles        200      0   0.0%
  multiply, from 104 to 102 cycles     200      0   0.0%
  memory + multiply                    198      2   1.0%

How the pairs interact, in cycles saved.
  pair               first  second  both  verdict
  memory + multiply      0       0     2  HELP ONLY TOGETHER
