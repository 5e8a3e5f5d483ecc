; Counts the primes below a million, with the sieve of Eratosthenes. It prints 78498.
        set r9, 1000000
        set r8, 1
        set r1, 2           ; the candidate

try:    load r2, r1, 0
        bne r2, r0, next    ; It has been crossed out.
        add r5, r5, 1
        mul r3, r1, r1
        bge r3, r9, next

cross:  store r8, r3, 0
        add r3, r3, r1
        blt r3, r9, cross

next:   add r1, r1, 1
        blt r1, r9, try
        print r5
        halt
