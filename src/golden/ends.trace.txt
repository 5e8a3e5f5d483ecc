  #  address  instruction           fetch  start   done  slack  held up by
  0        0  set r9, 50                0      1      2    192
  1        1  load r1, r1, 0            0      1    105      0  its own cache miss
  2        2  load r1, r1, 1048576      0    105    209      0  operand (#1) for 104, its own cache miss
  3        3  sub r9, r9, 1             0      2      3    192  operand (#0) for 1
  4        4  bne r9, r0, 1             1      3      4    192  fetch width (#0) for 1, operand (#3) for 1
  5        1  load r1, r1, 0           16    209    213      0  mispredicted branch (#4) for 15, operand (#2) for 192
  6        2  load r1, r1, 1048576     16    213    217      0  operand (#5) for 196
The run goes on to #201. For more, use --from 7.
