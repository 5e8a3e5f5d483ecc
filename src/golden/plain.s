; No loop, and no use of memory.
        set r1, 7
        mul r2, r1, -2000000000
        mul r3, r1, r1
        add r4, r2, r3
        print r4
        halt
