; sum of x[hash(i)] with some work between
        set r9, 2000
again:  add r1, r1, 7919
        and r2, r1, 524287
        load r3, r2, 0
        add r4, r4, r3
        xor r5, r1, 5
        add r5, r5, 1
        shl r6, r5, 2
        xor r6, r6, r1
        add r7, r6, 3
        xor r8, r7, 5
        add r8, r8, 1
        shl r10, r8, 2
        xor r10, r10, r1
        add r11, r10, 3
        sub r9, r9, 1
        bne r9, r0, again
        halt
