; Counts up from -2, and keeps a product in memory.
set r1, -2
set r2, -1
shr r2, r2, 1       ; The largest number.
again: load r3, r0, 16
mul r4, r2, 2       ; This wraps to -2.
mul r4, r4, r1
add r3, r3, r4
store r3, r0, 16
add r1, r1, 1
blt r1, r0, again   ; The comparison is signed.
jump end
halt
end: sub r3, r0, r3
print r3
halt
