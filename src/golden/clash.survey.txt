160,002 instructions took 800,001 cycles, in a graph of 480,006 events.

What better parts would save. Each row is measured on that machine's own graph.
  better                          cycles    saved  share
  multiply, from 10 to 5 cycles  400,001  400,000  50.0%
  memory, from 100 to 50 cycles  800,001        0   0.0%
  cache, from 4 to 2 cycles      800,001        0   0.0%
  branch, from 12 to 6 cycles    800,001        0   0.0%
  width, from 4 to 8             800,001        0   0.0%
  window, from 1024 to 1024      800,001        0   0.0%
  multipliers, from 1 to 2       800,001        0   0.0%
  memory-slots, from 4 to 8      800,001        0   0.0%
  cache-lines, from 512 to 1024  800,001        0   0.0%

No pair does better together.
