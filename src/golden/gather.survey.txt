32,002 instructions took 52,533 cycles, in a graph of 96,006 events.

What better parts would save. Each row is measured on that machine's own graph.
  better                         cycles   saved  share
  memory, from 100 to 50 cycles  27,533  25,000  47.6%
  cache, from 4 to 2 cycles      51,533   1,000   1.9%
  window, from 64 to 128         52,030     503   1.0%
  branch, from 12 to 6 cycles    52,527       6   0.0%
  width, from 4 to 8             52,527       6   0.0%
  multiply, from 10 to 5 cycles  52,533       0   0.0%
  multipliers, from 1 to 2       52,533       0   0.0%
  memory-slots, from 4 to 8      52,533       0   0.0%
  cache-lines, from 512 to 1024  52,533       0   0.0%

The pairs that do better together, in cycles saved.
  pair                   first  second    both  verdict
  window + memory-slots    503       0  26,226  HELP ONLY TOGETHER
