 #  address  instruction      fetch  start   done  slack  held up by
 0        0  set r9, 2            0      1      2     24
 1        1  load r1, r8, 0       0      1     25      0  its own cache miss
 2        2  store r9, r8, 1      0     25     29      1  line being filled (#1) for 24
 3        3  load r2, r8, 1       0     29     33      1  stored value (#2) for 28
 4        4  mul r3, r9, 3        1      2     12     36  fetch width (#0) for 1
 5        5  mul r4, r9, 5        1     12     22     49  busy multiplier (#4) for 10
 6        6  load r5, r8, 8       1     25     49      0  busy memory (#1) for 23, its own cache miss
 7        7  jump 9               1      2      3     69
 8        9  print r2             2     33     34     38  fetch width (#4) for 1, operand (#3) for 30
 9       10  add r8, r8, 16      25     26     27     22  full window (#1) for 23
10       11  sub r9, r9, 1       29     30     31      4  full window (#2) for 4
11       12  bne r9, r0, 1       33     34     35      1  full window (#3) for 4
12        1  load r1, r8, 0      47     49     73      0  mispredicted branch (#11) for 14, busy memory (#6) for 1, its own cache miss
13        2  store r9, r8, 1     47     73     77      0  line being filled (#12) for 25
14        3  load r2, r8, 1      49     77     81      0  full window (#6) for 2, stored value (#13) for 27
15        4  mul r3, r9, 3       49     50     60     27
16        5  mul r4, r9, 5       49     60     70     27  busy multiplier (#15) for 10
17        6  load r5, r8, 8      49     73     97      0  busy memory (#12) for 23, its own cache miss
18        7  jump 9              50     51     52     45  fetch width (#14) for 1
19        9  print r2            50     81     82     15  operand (#14) for 30
20       10  add r8, r8, 16      73     74     75     22  full window (#12) for 23
21       11  sub r9, r9, 1       77     78     79      3  full window (#13) for 4
22       12  bne r9, r0, 1       81     82     83      0  full window (#14) for 4
23       13  halt                95     96     97      0  mispredicted branch (#22) for 14
