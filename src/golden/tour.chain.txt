 #  address  instruction       adds  cycle  event       after
 1        1  load r1, r8, 0       0      0  fetch       fetch order (#0)
 1        1  load r1, r8, 0       1      1  execution   decoding
 1        1  load r1, r8, 0      24     25  completion  cache miss
 6        6  load r5, r8, 8       0     25  execution   busy memory (#1)
 6        6  load r5, r8, 8      24     49  completion  cache miss
12        1  load r1, r8, 0       0     49  execution   busy memory (#6)
12        1  load r1, r8, 0      24     73  completion  cache miss
13        2  store r9, r8, 1      0     73  execution   line being filled (#12)
13        2  store r9, r8, 1      4     77  completion  cache hit
14        3  load r2, r8, 1       0     77  execution   stored value (#13)
14        3  load r2, r8, 1       4     81  completion  cache hit
22       12  bne r9, r0, 1        0     81  fetch       full window (#14)
22       12  bne r9, r0, 1        1     82  execution   decoding
22       12  bne r9, r0, 1        1     83  completion  simple operation
23       13  halt                12     95  fetch       mispredicted branch (#22)
23       13  halt                 1     96  execution   decoding
23       13  halt                 1     97  completion  simple operation
