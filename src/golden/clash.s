; Words 0 and 4104 share a place in a cache of 513 lines, but not in one of 512 or 1024.
        set r9, 20000
again:  load r1, r0, 0
        load r2, r0, 4104
        mul r3, r3, 3
        mul r3, r3, 3
        mul r3, r3, 3
        mul r3, r3, 3
        sub r9, r9, 1
        bne r9, r0, again
        halt
