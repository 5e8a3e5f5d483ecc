        load r1, r0, 0
        mul r2, r2, 3
        add r3, r1, r2
        add r3, r3, 64
again:  sub r3, r3, 1
        bne r3, r0, again
        halt
