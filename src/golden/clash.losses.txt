160,002 instructions took 800,001 cycles, in a graph of 480,006 events.

The critical chain has 800,001 cycles, in 160,003 links.
  link             count   cycles   share
  multiplication  80,000  800,000  100.0%
  decoding             1        1    0.0%
  operand         79,999        0    0.0%
  fetch order          3        0    0.0%

Why instructions waited. Waits overlap, so they can add up to more than the run.
  cause                 waits      cycles
  operand              99,998  24,733,915
  full window          79,959     779,659
  fetch width          20,008      20,008
  line being filled        14       1,148
  mispredicted branch       2          29

Each instruction's share of the chain, and its slack and waits in cycles.
  address  instruction          runs  chain  least slack  mean slack  mean wait  mostly for
        0  set r9, 20000           1   0.0%           24        24.0        0.0
        1  load r1, r0, 0     20,000   0.0%          215       633.8        0.0  line being filled
        2  load r2, r0, 4104  20,000   0.0%          215       632.8        1.0  fetch width
        3  mul r3, r3, 3      20,000  25.0%            0         0.0      317.9  operand
        4  mul r3, r3, 3      20,000  25.0%            0         0.0      318.9  operand
        5  mul r3, r3, 3      20,000  25.0%            0         0.0      318.9  operand
        6  mul r3, r3, 3      20,000  25.0%            0         0.0      318.9  operand
        7  sub r9, r9, 1      20,000   0.0%           24       635.8        0.0
        8  bne r9, r0, 1      20,000   0.0%           24       635.8        1.0  operand
        9  halt                    1   0.0%          303       303.0       15.0  mispredicted branch

What better parts would save. Each row is measured on that machine's own graph.
  better                                    cycles     saved   share
  multiply, from 10 to 5 cycles            400,001   400,000   50.0%
  cache-lines, from 512 to 513           1,040,017  -240,016  -30.0%
  memory-slots, from 4 to 8                800,001         0    0.0%
  multiply + cache-lines                 1,040,017  -240,016  -30.0%
  multiply + memory-slots                  400,001   400,000   50.0%
  cache-lines + memory-slots               800,001         0    0.0%
  multiply + cache-lines + memory-slots    520,021   279,980   35.0%

How the pairs interact, in cycles saved.
  pair                           first    second      both  verdict
  multiply + cache-lines       400,000  -240,016  -240,016  slower
  multiply + memory-slots      400,000         0   400,000  multiply alone is enough
  cache-lines + memory-slots  -240,016         0         0  no help
