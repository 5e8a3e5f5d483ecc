// Tests `--first`, in each command that takes it.
import server/scenarios { run_command }
import ../main { printout, printout_in, refusal, sample, with_program }

const phases: [u8] = embed "../golden/phases.s"
const phases_report: [u8] = embed "../golden/phases.run.txt"
const phases_survey: [u8] = embed "../golden/phases.survey.txt"
const mix: [u8] = embed "../golden/mix.s"

test "run and survey describe only the first instructions, on every machine" with scenarios {
  with_program(phases, () => {
    expect run_command("run program.bin --first 1000 --faster memory=50 --bigger memory-slots=8")
      == printout_in(phases_report)
    expect run_command("survey program.bin --first 1803") == printout_in(phases_survey)
  })
}

test "a listing stays within the first instructions" with scenarios {
  with_program(phases, () => {
    expect run_command("trace program.bin --first 13 --from 3 --count 9") == printout("""
      Cut off after 13 instructions.
       #  address  instruction         fetch  start   done  slack  held up by
       3        3  and r2, r1, 524287      0      2      3     15  operand (#2) for 1
       4        4  load r3, r2, 0          1      3    107     15  fetch width (#0) for 1, operand (#3) for 1, its own cache miss
       5        5  add r4, r4, r3          1    107    108     15  operand (#4) for 105
       6        6  sub r9, r9, 1           1      2      3      0
       7        7  bne r9, r0, 2           1      3      4      0  operand (#6) for 1
       8        2  add r1, r1, 7919       16     17     18      0  mispredicted branch (#7) for 15
       9        3  and r2, r1, 524287     16     18     19      0  operand (#8) for 1
      10        4  load r3, r2, 0         16     19    123      0  operand (#9) for 2, its own cache miss
      11        5  add r4, r4, r3         16    123    124      0  operand (#10) for 106
      The run goes on to #12. For more, use --from 12.
      """)
    expect run_command("chain program.bin --first 1") == printout("""
      Cut off after 1 instruction.
      #  address  instruction          adds  cycle  event       after
      0        0  set r9, 300             1      1  execution   decoding
      0        0  set r9, 300             1      2  completion  simple operation
      """)
    expect run_command("trace program.bin --first 13 --from 13").stdout
      .ends_with("held up by\nThe run's last instruction is #12.\n")
  })
}

test "a listing at the end of the first instructions says where they stop" with scenarios {
  with_program(mix, () => {
    options = "--multiply 40 --window 8 --first 16 --from 10 --count 4"
    expect run_command("chain program.bin {options}") == printout("""
      Cut off after 16 instructions.
       #  address  instruction        adds  cycle  event       after
      11        4  mul r4, r2, 2         0    105  fetch       full window (#3)
      11        4  mul r4, r2, 2         1    106  execution   decoding
      11        4  mul r4, r2, 2        40    146  completion  multiplication
      12        5  mul r4, r4, r1        0    146  execution   operand (#11)
      12        5  mul r4, r4, r1       40    186  completion  multiplication
      13        6  add r3, r3, r4        0    186  execution   operand (#12)
      13        6  add r3, r3, r4        1    187  completion  simple operation
      The run goes on to #15. For more, use --from 14.
      """)
    expect run_command("trace program.bin --first 16 --from 16") == printout("""
      Cut off after 16 instructions.
       #  address  instruction       fetch  start   done  slack  held up by
      The run's last instruction is #15.
      """)
  })
}

test "a run is cut off if even its halt is left out" with scenarios {
  with_program(phases, () => {
    expect run_command("trace program.bin --first 7805 --from 7803") == printout("""
      Cut off after 7,805 instructions.
         #  address  instruction         fetch  start   done  slack  held up by
      7803       12  bne r9, r0, 10      27613  27615  27616    193  operand (#7802) for 1
      7804       13  print r9            27628  27629  27630    193  mispredicted branch (#7803) for 15
      """)
    expect run_command("trace program.bin --first 7806 --from 7803") == printout("""
         #  address  instruction         fetch  start   done  slack  held up by
      7803       12  bne r9, r0, 10      27613  27615  27616    193  operand (#7802) for 1
      7804       13  print r9            27628  27629  27630    193  mispredicted branch (#7803) for 15
      7805       14  halt                27628  27629  27630    193
      """)
  })
}

test "--first changes nothing if the program halts in time, and else says so" with scenarios {
  command = each("run", "survey", "trace", "chain")
  with_program(sample, () => {
    for options in ["5", "6", "5 --max-instructions 5", "{Int.max_value()}"] {
      expect run_command("{command} program.bin --first {options}")
        == run_command("{command} program.bin")
    }

    expect run_command("{command} program.bin --first 4").stdout
      .starts_with("Cut off after 4 instructions.\n")
  })
}

test "a program that goes wrong after its first instructions still gets no report" with scenarios {
  command = each("run", "survey", "trace", "chain")
  with_program("print r0\nload r1, r0, 8\nagain: jump again", () => {
    expect run_command("{command} program.bin --first 1 --memory-words 8")
      == refusal("program.bin: the instruction at address 1 uses word 8, which is outside memory")
    expect run_command("{command} program.bin --first 1 --max-instructions 9") == refusal(
      "program.bin: the program hadn't halted after 9 instructions (see --max-instructions)"
    )
  })
}

test "a survey is refused if the very next instruction leaves memory" with scenarios {
  with_program(mix, () => {
    expect run_command("survey program.bin --first 3 --memory-words 16")
      == refusal("program.bin: the instruction at address 3 uses word 16, which is outside memory")
  })
}

test "--first is in each command's help, and takes a whole number from 1" with scenarios {
  command = each("run", "survey", "trace", "chain")
  with_program(sample, () => {
    expect run_command("{command} --help").stdout.contains("\n  --first N ")
    for value in ["0", "-1", "1.5", "1e3", "1,000", "ten", ""] {
      result = run_command("{command} program.bin --first={value}")
      expect result.exit_code == 2 and result.stdout == "" and result.stderr.contains("--first")
    }
  })
}
