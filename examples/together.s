; Walks through memory while it stirs a hash. Neither job needs the other, and each takes 106 cycles
; a pass. So making either one faster only leaves the processor waiting for the other.
        set r9, 100000      ; the number of passes
        set r3, 1           ; the hash

again:  load r2, r1, 0      ; The walk: each word says how much more than a line to move on.
        add r1, r1, r2
        add r1, r1, 8

        mul r4, r3, r3      ; The hash: take the 17th power, and mix it.
        mul r4, r4, r4
        mul r4, r4, r4
        mul r4, r4, r4
        mul r3, r4, r3
        shr r4, r3, 29
        xor r3, r3, r4
        add r3, r3, r9

        mul r4, r3, r3      ; And once more.
        mul r4, r4, r4
        mul r4, r4, r4
        mul r4, r4, r4
        mul r3, r4, r3
        shr r4, r3, 31
        xor r3, r3, r4
        or r3, r3, 1

        sub r9, r9, 1
        bne r9, r0, again
        print r3
        halt
