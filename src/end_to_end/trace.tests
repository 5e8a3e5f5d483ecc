// Tests `holdup trace`.
import server/scenarios { run_command }
import ../main { printout, sample, with_program }

const wide: [u8] = embed "../golden/wide.s"

test "trace lists each instruction's timing, slack and waits" with scenarios {
  with_program(sample, () => {
    expect run_command("trace program.bin") == printout("""
      #  address  instruction     fetch  start   done  slack  held up by
      0        0  load r1, r0, 0      0      1    105      0  its own cache miss
      1        1  add r1, r1, 6       0    105    106      0  operand (#0) for 104
      2        2  mul r2, r1, 7       0    106    116      0  operand (#1) for 105
      3        3  print r2            0    116    117      0  operand (#2) for 115
      4        4  halt                1      2      3    114  fetch width (#0) for 1
      """)
  })
}

test "trace lists part of a run, on the machine that's asked for" with scenarios {
  with_program(sample, () => {
    expect run_command("trace program.bin --from 2 --count 1 --window 2 --memory 10")
      == printout("""
        #  address  instruction     fetch  start   done  slack  held up by
        2        2  mul r2, r1, 7      15     16     26      0  full window (#0) for 15
        The run goes on to #4. For more, use --from 3.
        """)
    expect run_command("trace program.bin --from 5").stdout.ends_with("last instruction is #4.\n")
  })
}

test "a listing that reaches the end of the run doesn't offer more" with scenarios {
  with_program(sample, () => {
    expect run_command("trace program.bin --count 5") == run_command("trace program.bin")
    expect run_command("trace program.bin --count 4").stdout.ends_with("use --from 4.\n")
  })
}

test "a load waits for a store to a distant word" with scenarios {
  with_program(wide, () => {
    expect run_command("trace program.bin --from 0 --count 4") == printout("""
       #  address  instruction          fetch  start   done  slack  held up by
       0        0  load r1, r0, 65536       0      1    105      1  its own cache miss
       1        1  mul r2, r1, 3            0    105    115    399  operand (#0) for 104
       2        2  store r2, r0, 65536      0    115    119    399  operand (#1) for 114
       3        3  load r3, r0, 65536       0    119    123    399  stored value (#2) for 118
      The run goes on to #56. For more, use --from 4.
      """)
  })
}

test "a cache of 2,048 lines keeps two that are 1,024 apart" with scenarios {
  with_program(wide, () => {
    expect run_command("trace program.bin --cache-lines 2048 --from 4 --count 3") == printout("""
       #  address  instruction          fetch  start   done  slack  held up by
       4        4  load r4, r0, 8           1      2    106      0  fetch width (#0) for 1, its own cache miss
       5        5  load r4, r0, 8200        1      2    106      0  its own cache miss
       6        6  load r4, r0, 8           1    106    110    412  line being filled (#4) for 104
      The run goes on to #56. For more, use --from 7.
      """)
  })
}

test "with 17 memory slots, the 18th miss waits for the first" with scenarios {
  with_program(wide, () => {
    expect run_command("trace program.bin --memory-slots 17 --from 47 --count 4") == printout("""
       #  address  instruction          fetch  start   done  slack  held up by
      47        8  load r6, r5, 16         26    105    209      1  fetch width (#43) for 1, busy memory (#0) for 78, its own cache miss
      48        9  sub r5, r5, 8           26     30     31     74  operand (#45) for 3
      49       10  bne r5, r0, 8           26     31     32    178  operand (#48) for 4
      50        8  load r6, r5, 16         26    106    210      0  busy memory (#4) for 79, its own cache miss
      The run goes on to #56. For more, use --from 51.
      """)
  })
}
