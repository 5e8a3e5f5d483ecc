; A short loop in which every kind of wait comes up, with one memory slot and a window of 8.
       set r9, 2
again: load r1, r8, 0
       store r9, r8, 1
       load r2, r8, 1
       mul r3, r9, 3
       mul r4, r9, 5
       load r5, r8, 8
       jump over
       halt
over:  print r2
       add r8, r8, 16
       sub r9, r9, 1
       bne r9, r0, again
       halt
