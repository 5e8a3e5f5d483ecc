Cut off after 1,803 instructions.
1,803 instructions took 7,823 cycles, in a graph of 5,409 events.

What better parts would save. Each row is measured on that machine's own graph.
  better                         cycles  saved  share
  memory-slots, from 4 to 8       3,975  3,848  49.2%
  memory, from 100 to 50 cycles   4,073  3,750  47.9%
  cache, from 4 to 2 cycles       7,673    150   1.9%
  branch, from 12 to 6 cycles     7,817      6   0.1%
  width, from 4 to 8              7,822      1   0.0%
  multiply, from 10 to 5 cycles   7,823      0   0.0%
  window, from 64 to 128          7,823      0   0.0%
  multipliers, from 1 to 2        7,823      0   0.0%
  cache-lines, from 512 to 1024   7,823      0   0.0%

No pair does better together.
