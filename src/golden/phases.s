; Two phases: a sum over scattered words, and then a chain of multiplications.
        set r9, 300
        print r9
sum:    add r1, r1, 7919
        and r2, r1, 524287
        load r3, r2, 0
        add r4, r4, r3
        sub r9, r9, 1
        bne r9, r0, sum
        print r1
        set r9, 2000
power:  mul r4, r4, 3
        sub r9, r9, 1
        bne r9, r0, power
        print r9
        halt
