// Tests `holdup chain`.
import server/scenarios { run_command }
import ../main { printout, sample, with_program }

test "chain lists the links that add up to the run" with scenarios {
  with_program(sample, () => {
    expect run_command("chain program.bin") == printout("""
      #  address  instruction      adds  cycle  event       after
      0        0  load r1, r0, 0      1      1  execution   decoding
      0        0  load r1, r0, 0    104    105  completion  cache miss
      1        1  add r1, r1, 6       0    105  execution   operand (#0)
      1        1  add r1, r1, 6       1    106  completion  simple operation
      2        2  mul r2, r1, 7       0    106  execution   operand (#1)
      2        2  mul r2, r1, 7      10    116  completion  multiplication
      3        3  print r2            0    116  execution   operand (#2)
      3        3  print r2            1    117  completion  simple operation
      """)
    expect run_command("chain program.bin --from 2 --count 1 --multiply 3") == printout("""
      #  address  instruction      adds  cycle  event       after
      2        2  mul r2, r1, 7       0    106  execution   operand (#1)
      2        2  mul r2, r1, 7       3    109  completion  multiplication
      The run goes on to #4. For more, use --from 3.
      """)
  })
}

test "chain ends at the later of two instructions that end the run" with scenarios {
  with_program("beq r0, r0, next\nnext: set r1, 1\nhalt", () => {
    expect run_command("chain program.bin") == printout("""
      #  address  instruction     adds  cycle  event       after
      0        0  beq r0, r0, 1      1      1  execution   decoding
      0        0  beq r0, r0, 1      1      2  completion  simple operation
      1        1  set r1, 1         12     14  fetch       mispredicted branch (#0)
      2        2  halt               0     14  fetch       fetch order (#1)
      2        2  halt               1     15  execution   decoding
      2        2  halt               1     16  completion  simple operation
      """)
  })
}
