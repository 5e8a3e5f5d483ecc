; The first and the last word of memory, in turn. Each load waits for the one before it.
        set r9, 50
again:  load r1, r1, 0
        load r1, r1, 1048576
        sub r9, r9, 1
        bne r9, r0, again
        halt
