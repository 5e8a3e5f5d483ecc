        load r1, r0, 65536
        mul r2, r1, 3
        store r2, r0, 65536
        load r3, r0, 65536
        load r4, r0, 8
        load r4, r0, 8200
        load r4, r0, 8
        set r5, 128
again:  load r6, r5, 16
        sub r5, r5, 8
        bne r5, r0, again
        halt
