// These tests run the real main on a simulated machine.
import sim
import server/scenarios { CommandResult, read_file, read_file_bytes, run_command, write_file }

const sample = """
  load r1, r0, 0
  add r1, r1, 6
  mul r2, r1, 7
  print r2
  halt
  """

// Runs a test's commands on a machine that has the source as program.s, and that assembled as
// program.bin.
fn with_program(source: [u8], scene: fn()) {
  scenarios.run(main, autostart: false, files: [("program.s", source)], () => {
    expect run_command("assemble program.s -o program.bin") == CommandResult {}
    scene()
  })
}

fn printout(lines: Str) -> CommandResult { CommandResult { stdout: "{lines}\n" } }

// The output is one of the files in golden/.
fn printout_in(file: [u8]) -> CommandResult { CommandResult { stdout: file.utf8_lossy() } }

// The program is at fault.
fn refusal(message: Str) -> CommandResult {
  CommandResult { exit_code: 1, stderr: "holdup: {message}\n" }
}

// The command line is at fault.
fn misuse(message: Str) -> CommandResult {
  CommandResult { exit_code: 2, stderr: "holdup: {message} (see --help)\n" }
}

test "assemble writes the program's bytes" with scenarios {
  with_program(sample, () => {
    bytes = read_file_bytes("program.bin") else panic("it was just assembled")
    expect code.decode(bytes).map(instruction => instruction.assembly()).join("\n") == sample
  })
}

test "assemble writes nothing if it fails" with scenarios {
  with_program(sample, () => {
    write_file("bad.s", "halt\nstop\n")
    expect run_command("assemble bad.s -o bad.bin")
      == refusal("bad.s: line 2: there's no operation 'stop'")
    expect run_command("assemble missing.s -o bad.bin")
      == CommandResult { exit_code: 2, stderr: "holdup: \"missing.s\": no such file or folder\n" }
    expect read_file("bad.bin") is none
  })
}

test "assemble won't overwrite its source" with scenarios {
  with_program(sample, () => {
    expect run_command("assemble program.s -o ./program.s").exit_code == 2
    expect read_file("program.s") == sample
  })
}

test "run reports what held the program up, and what would help" with scenarios {
  with_program(sample, () => {
    expect run_command("run program.bin --faster memory=20 --faster multiply=3") == printout("""
      Printed 42
      5 instructions took 117 cycles, in a graph of 15 events.

      The critical chain has 117 cycles, in 8 links.
        link              count  cycles  share
        cache miss            1     104  88.9%
        multiplication        1      10   8.5%
        simple operation      2       2   1.7%
        decoding              1       1   0.9%
        operand               3       0   0.0%

      Why instructions waited. Waits overlap, so they can add up to more than the run.
        cause        waits  cycles
        operand          3     324
        fetch width      1       1

      Each instruction's share of the chain, and its slack and waits in cycles.
        address  instruction     runs  chain  least slack  mean slack  mean wait  mostly for
              0  load r1, r0, 0     1  89.7%            0         0.0        0.0
              1  add r1, r1, 6      1   0.9%            0         0.0      104.0  operand
              2  mul r2, r1, 7      1   8.5%            0         0.0      105.0  operand
              3  print r2           1   0.9%            0         0.0      115.0  operand
              4  halt               1   0.0%          114       114.0        1.0  fetch width

      What faster parts would save. Each row is measured on the graph, with those links shortened.
        faster                         cycles  saved  share
        memory, from 100 to 20 cycles      37     80  68.4%
        multiply, from 10 to 3 cycles     110      7   6.0%
        memory + multiply                  30     87  74.4%

      How the pairs interact, in cycles saved.
        pair               first  second  both  verdict
        memory + multiply     80       7    87  independent
      """)
  })
}

test "run halves every latency, unless it's told what to try" with scenarios {
  with_program(sample, () => {
    report = run_command("run program.bin --multiply 7").stdout
    expect report.contains("  multiply, from 7 to 3 cycles           110      4   3.5%\n")
    expect report.contains("  memory + multiply + cache + branch      58     56  49.1%\n")
    expect run_command("run program.bin --faster cache=0").stdout
      .ends_with("share\n  cache, from 4 to 0 cycles     113      4   3.4%\n")
  })
}

test "asking for all four halves gives the default report" with scenarios {
  with_program(sample, () => {
    halves = "--faster memory=50 --faster multiply=5 --faster cache=2 --faster branch=6"
    expect run_command("run program.bin {halves}") == run_command("run program.bin")
  })
}

test "run names the improvement that uncovers the other" with scenarios {
  with_program("load r1, r0, 0\nmul r2, r0, 3\nhalt", () => {
    for (options, verdict) in [
      ("--multiply 104", "HELP ONLY TOGETHER"),
      ("--multiply 50", "multiply helps only after memory"),
      ("--multiply 200", "memory helps only after multiply"),
    ] {
      result = run_command("run program.bin --faster memory=0 --faster multiply=0 {options}")
      expect result.stdout.ends_with("  {verdict}\n")
    }
  })
}

test "an improvement that's slower or repeated is refused" with scenarios {
  with_program(sample, () => {
    expect run_command("run program.bin --memory 30 --faster memory=31")
      == misuse("--faster would make memory slower")
    expect run_command("run program.bin --faster cache=1 --faster cache=2")
      == misuse("--faster names cache twice")
  })
}

test "a damaged or runaway program gets a message, and no report" with scenarios {
  command = each("run", "survey", "trace", "chain")
  with_program(sample, () => {
    expect run_command("{command} program.s")
      == refusal("program.s: this isn't an assembled program, which would start with HELD")
    expect run_command("{command} program.bin --memory-words 0")
      == refusal("program.bin: the instruction at address 0 uses word 0, which is outside memory")
    expect run_command("{command} program.bin --max-instructions 4") == refusal(
      "program.bin: the program hadn't halted after 4 instructions (see --max-instructions)"
    )
  })
}

test "a file that ends too soon is no program, or one that's cut short" with scenarios {
  command = each("run", "survey", "trace", "chain")
  (contents, problem) = each(
    ("", "this isn't an assembled program, which would start with HELD"),
    ("HEL", "this isn't an assembled program, which would start with HELD"),
    ("HELDabc", "the last instruction is cut short"),
  )

  with_program(sample, () => {
    write_file("short.bin", contents)
    expect run_command("{command} short.bin") == refusal("short.bin: {problem}")
  })
}

type Matching = Int where 0 <= it < 4

test "a wrong file is refused in little memory, however nearly it starts as a program does" (
  matching: Matching,
  changed_bits: u8,
  rest: List<u8>,
) with scenarios {
  var bytes = concat(["HELD", rest])
  bytes[matching] ^= max(changed_bits, 1)
  bytes.grow_to(2_000_000, 0)
  with_program(sample, () => {
    write_file("wrong.bin", bytes)
    for command in ["run", "survey", "trace", "chain"] {
      used = sim.bytes_allocated(() => {
        expect run_command("{command} wrong.bin")
          == refusal("wrong.bin: this isn't an assembled program, which would start with HELD")
      })

      expect used < 1_000_000
    }
  })
}

test "a program that goes wrong after its first instructions still gets no report" with scenarios {
  command = each("run", "survey", "trace", "chain")
  with_program("print r0\nload r1, r0, 8\nagain: jump again", () => {
    expect run_command("{command} program.bin --first 1 --memory-words 8")
      == refusal("program.bin: the instruction at address 1 uses word 8, which is outside memory")
    expect run_command("{command} program.bin --first 1 --max-instructions 9") == refusal(
      "program.bin: the program hadn't halted after 9 instructions (see --max-instructions)"
    )
  })
}

test "trace lists each instruction's timing, slack and waits" with scenarios {
  with_program(sample, () => {
    expect run_command("trace program.bin") == printout("""
      #  address  instruction     fetch  start   done  slack  held up by
      0        0  load r1, r0, 0      0      1    105      0  its own cache miss
      1        1  add r1, r1, 6       0    105    106      0  operand (#0) for 104
      2        2  mul r2, r1, 7       0    106    116      0  operand (#1) for 105
      3        3  print r2            0    116    117      0  operand (#2) for 115
      4        4  halt                1      2      3    114  fetch width (#0) for 1
      """)
  })
}

test "trace lists part of a run, on the machine that's asked for" with scenarios {
  with_program(sample, () => {
    expect run_command("trace program.bin --from 2 --count 1 --window 2 --memory 10")
      == printout("""
        #  address  instruction     fetch  start   done  slack  held up by
        2        2  mul r2, r1, 7      15     16     26      0  full window (#0) for 15
        The run goes on to #4. For more, use --from 3.
        """)
    expect run_command("trace program.bin --from 5").stdout.ends_with("last instruction is #4.\n")
  })
}

test "chain lists the links that add up to the run" with scenarios {
  with_program(sample, () => {
    expect run_command("chain program.bin") == printout("""
      #  address  instruction      adds  cycle  event       after
      0        0  load r1, r0, 0      1      1  execution   decoding
      0        0  load r1, r0, 0    104    105  completion  cache miss
      1        1  add r1, r1, 6       0    105  execution   operand (#0)
      1        1  add r1, r1, 6       1    106  completion  simple operation
      2        2  mul r2, r1, 7       0    106  execution   operand (#1)
      2        2  mul r2, r1, 7      10    116  completion  multiplication
      3        3  print r2            0    116  execution   operand (#2)
      3        3  print r2            1    117  completion  simple operation
      """)
    expect run_command("chain program.bin --from 2 --count 1 --multiply 3") == printout("""
      #  address  instruction      adds  cycle  event       after
      2        2  mul r2, r1, 7       0    106  execution   operand (#1)
      2        2  mul r2, r1, 7       3    109  completion  multiplication
      The run goes on to #4. For more, use --from 3.
      """)
  })
}

test "chain ends at the later of two instructions that end the run" with scenarios {
  with_program("beq r0, r0, next\nnext: set r1, 1\nhalt", () => {
    expect run_command("chain program.bin") == printout("""
      #  address  instruction     adds  cycle  event       after
      0        0  beq r0, r0, 1      1      1  execution   decoding
      0        0  beq r0, r0, 1      1      2  completion  simple operation
      1        1  set r1, 1         12     14  fetch       mispredicted branch (#0)
      2        2  halt               0     14  fetch       fetch order (#1)
      2        2  halt               1     15  execution   decoding
      2        2  halt               1     16  completion  simple operation
      """)
  })
}

test "a listing that reaches the end of the run doesn't offer more" with scenarios {
  with_program(sample, () => {
    expect run_command("trace program.bin --count 5") == run_command("trace program.bin")
    expect run_command("trace program.bin --count 4").stdout.ends_with("use --from 4.\n")
  })
}

test "run prints each of the other verdicts" with scenarios {
  // The load and the first multiplication are in a row. Beside them are 100 additions in a row.
  row = "load r1, r0, 0\nmul r2, r1, 3\n" + "add r3, r3, 1\n".repeat(100) + "halt"

  // The load and the first multiplication are side by side, and each is followed by the other.
  cross = "load r1, r0, 0\nmul r2, r0, 3\nmul r3, r1, r2\nload r4, r3, 8\nhalt"
  (source, options, last_row) = each(
    (
      row[..],
      "--window 128 --faster memory=90 --faster multiply=0",
      "10      10    14  overlapping",
    ),
    (
      cross,
      "--multiply 104 --faster memory=50 --faster multiply=54",
      "50      50   150  better together",
    ),
    (sample, "--faster memory=100 --faster branch=0", "0       0     0  no help"),
  )

  with_program(source, () => {
    expect run_command("run program.bin {options}").stdout.ends_with("  {last_row}\n")
  })
}

const tour: [u8] = embed "golden/tour.s"
const tour_report: [u8] = embed "golden/tour.run.txt"
const tour_trace: [u8] = embed "golden/tour.trace.txt"
const tour_chain: [u8] = embed "golden/tour.chain.txt"

test "each command's whole text, for a loop with every kind of wait" with scenarios {
  with_program(tour, () => {
    for (command, text) in [("run", tour_report), ("trace", tour_trace), ("chain", tour_chain)] {
      expect run_command("{command} program.bin --memory-slots 1 --window 8 --memory 20")
        == printout_in(text)
    }
  })
}

const small: [u8] = embed "golden/small.s"
const small_hundredth: [u8] = embed "golden/small.hundredth.txt"
const small_trifle: [u8] = embed "golden/small.trifle.txt"
const small_halved: [u8] = embed "golden/small.halved.txt"

test "2 cycles of 201 are too little to matter, and 2 of 200 aren't" with scenarios {
  with_program(small, () => {
    for (options, text) in [
      ("--multiply 104 --faster memory=98 --faster multiply=102", small_hundredth),
      ("--cache 5 --multiply 105 --faster memory=98 --faster multiply=103", small_trifle),
      ("--memory 1200 --cache 0", small_halved),
    ] {
      expect run_command("run program.bin {options}") == printout_in(text)
    }
  })
}

const wide: [u8] = embed "golden/wide.s"

test "a load waits for a store to a distant word" with scenarios {
  with_program(wide, () => {
    expect run_command("trace program.bin --from 0 --count 4") == printout("""
       #  address  instruction          fetch  start   done  slack  held up by
       0        0  load r1, r0, 65536       0      1    105      1  its own cache miss
       1        1  mul r2, r1, 3            0    105    115    399  operand (#0) for 104
       2        2  store r2, r0, 65536      0    115    119    399  operand (#1) for 114
       3        3  load r3, r0, 65536       0    119    123    399  stored value (#2) for 118
      The run goes on to #56. For more, use --from 4.
      """)
  })
}

test "a cache of 2,048 lines keeps two that are 1,024 apart" with scenarios {
  with_program(wide, () => {
    expect run_command("trace program.bin --cache-lines 2048 --from 4 --count 3") == printout("""
       #  address  instruction          fetch  start   done  slack  held up by
       4        4  load r4, r0, 8           1      2    106      0  fetch width (#0) for 1, its own cache miss
       5        5  load r4, r0, 8200        1      2    106      0  its own cache miss
       6        6  load r4, r0, 8           1    106    110    412  line being filled (#4) for 104
      The run goes on to #56. For more, use --from 7.
      """)
  })
}

test "with 17 memory slots, the 18th miss waits for the first" with scenarios {
  with_program(wide, () => {
    expect run_command("trace program.bin --memory-slots 17 --from 47 --count 4") == printout("""
       #  address  instruction          fetch  start   done  slack  held up by
      47        8  load r6, r5, 16         26    105    209      1  fetch width (#43) for 1, busy memory (#0) for 78, its own cache miss
      48        9  sub r5, r5, 8           26     30     31     74  operand (#45) for 3
      49       10  bne r5, r0, 8           26     31     32    178  operand (#48) for 4
      50        8  load r6, r5, 16         26    106    210      0  busy memory (#4) for 79, its own cache miss
      The run goes on to #56. For more, use --from 51.
      """)
  })
}

const gather: [u8] = embed "golden/gather.s"
const gather_bigger: [u8] = embed "golden/gather.bigger.txt"
const gather_survey: [u8] = embed "golden/gather.survey.txt"
const clash: [u8] = embed "golden/clash.s"
const clash_losses: [u8] = embed "golden/clash.losses.txt"
const clash_slowest: [u8] = embed "golden/clash.slowest.txt"
const clash_survey: [u8] = embed "golden/clash.survey.txt"

test "run tries the faster parts and then the bigger ones, alone and together" with scenarios {
  with_program(gather, () => {
    expect run_command(
      "run program.bin --bigger window=128 --faster memory=50 --bigger memory-slots=8"
    ) == printout_in(gather_bigger)
    expect run_command("run program.bin --window 128 --bigger window=100")
      == misuse("--bigger would make window smaller")
  })
}

test "run shows what a bigger part loses" with scenarios {
  with_program(clash, () => {
    options = "--faster multiply=5 --bigger cache-lines=513 --bigger memory-slots=8"
    expect run_command("run program.bin {options}") == printout_in(clash_losses)
  })
}

test "one bigger part is tried alone, in a run of billions of cycles" with scenarios {
  with_program(clash, () => {
    slowest = "--memory 65535 --cache 65535 --memory-slots 1 --cache-lines 513"
    expect run_command("run program.bin {slowest} --bigger cache-lines=1024")
      == printout_in(clash_slowest)
  })
}

test "a tiny loss keeps its minus signs" with scenarios {
  source = "load r1, r0, 0\nload r1, r1, 4104\nload r1, r1, 0\nmul r1, r1, 3\nhalt"
  with_program(source, () => {
    expect run_command("run program.bin --memory 1 --multiply 9000 --bigger cache-lines=513").stdout
      .ends_with("  cache-lines, from 512 to 513   9,016     -1  -0.0%\n")
  })
}

test "a size can be anything from the machine's to its option's limit" with scenarios {
  (part, limit) = each(
    ("width", 1024),
    ("window", 1024),
    ("multipliers", 1024),
    ("memory-slots", 1024),
    ("cache-lines", 16_777_216),
  )

  with_program(sample, () => {
    command = "run program.bin --{part} 8 --bigger {part}"
    expect run_command("{command}=8").stdout
      .ends_with("share\n  {part}, from 8 to 8     117      0   0.0%\n")
    expect run_command("{command}={limit}").stdout.contains("  {part}, from 8 to {limit}  ")

    for size in [7, 0, -1] {
      expect run_command("{command}={size}") == misuse("--bigger would make {part} smaller")
    }

    expect run_command("{command}={limit + 1}")
      == misuse("--bigger would make {part} bigger than its limit of {limit}")
    expect run_command("{command}=9 --faster cache=1 --bigger {part}=9")
      == misuse("--bigger names {part} twice")
  })
}

test "--bigger takes only the five sizes, and --faster takes none of them" with scenarios {
  with_program(sample, () => {
    for part in ["memory", "memory-words", "memory_slots", "Window"] {
      expect run_command("run program.bin --bigger {part}=128")
        == misuse("--bigger has to be one of width, window, multipliers, memory-slots, cache-lines")
    }

    expect run_command("run program.bin --bigger window=wide")
      == misuse("--bigger has to be an integer")
    expect run_command("run program.bin --faster window=1")
      == misuse("--faster has to be one of memory, multiply, cache, branch")
  })
}

test "a survey finds the pair that helps only together" with scenarios {
  with_program(gather, () => {
    expect run_command("survey program.bin") == printout_in(gather_survey)
  })
}

test "a survey stops doubling at a limit, and says if no pair does better together" with scenarios {
  with_program(clash, () => {
    expect run_command("survey program.bin --window 1024") == printout_in(clash_survey)
  })
}

test "a survey leaves out what the program printed, and takes no improvements" with scenarios {
  with_program(sample, () => {
    expect run_command("survey program.bin").stdout.starts_with("5 instructions took 117 cycles")
    for option in ["--faster memory=50", "--bigger window=128", "--window 1025"] {
      result = run_command("survey program.bin {option}")
      expect result.exit_code == 2 and result.stdout == ""
      expect result.stderr.contains(option.cut(' ').0)
    }
  })
}

const phases: [u8] = embed "golden/phases.s"
const phases_report: [u8] = embed "golden/phases.run.txt"
const phases_survey: [u8] = embed "golden/phases.survey.txt"

test "run and survey describe only the first instructions, on every machine" with scenarios {
  with_program(phases, () => {
    expect run_command("run program.bin --first 1000 --faster memory=50 --bigger memory-slots=8")
      == printout_in(phases_report)
    expect run_command("survey program.bin --first 1803") == printout_in(phases_survey)
  })
}

test "a listing stays within the first instructions" with scenarios {
  with_program(phases, () => {
    expect run_command("trace program.bin --first 13 --from 3 --count 9") == printout("""
      Cut off after 13 instructions.
       #  address  instruction         fetch  start   done  slack  held up by
       3        3  and r2, r1, 524287      0      2      3     15  operand (#2) for 1
       4        4  load r3, r2, 0          1      3    107     15  fetch width (#0) for 1, operand (#3) for 1, its own cache miss
       5        5  add r4, r4, r3          1    107    108     15  operand (#4) for 105
       6        6  sub r9, r9, 1           1      2      3      0
       7        7  bne r9, r0, 2           1      3      4      0  operand (#6) for 1
       8        2  add r1, r1, 7919       16     17     18      0  mispredicted branch (#7) for 15
       9        3  and r2, r1, 524287     16     18     19      0  operand (#8) for 1
      10        4  load r3, r2, 0         16     19    123      0  operand (#9) for 2, its own cache miss
      11        5  add r4, r4, r3         16    123    124      0  operand (#10) for 106
      The run goes on to #12. For more, use --from 12.
      """)
    expect run_command("chain program.bin --first 1") == printout("""
      Cut off after 1 instruction.
      #  address  instruction          adds  cycle  event       after
      0        0  set r9, 300             1      1  execution   decoding
      0        0  set r9, 300             1      2  completion  simple operation
      """)
    expect run_command("trace program.bin --first 13 --from 13").stdout
      .ends_with("held up by\nThe run's last instruction is #12.\n")
  })
}

test "a run is cut off if even its halt is left out" with scenarios {
  with_program(phases, () => {
    expect run_command("trace program.bin --first 7805 --from 7803") == printout("""
      Cut off after 7,805 instructions.
         #  address  instruction         fetch  start   done  slack  held up by
      7803       12  bne r9, r0, 10      27613  27615  27616    193  operand (#7802) for 1
      7804       13  print r9            27628  27629  27630    193  mispredicted branch (#7803) for 15
      """)
    expect run_command("trace program.bin --first 7806 --from 7803") == printout("""
         #  address  instruction         fetch  start   done  slack  held up by
      7803       12  bne r9, r0, 10      27613  27615  27616    193  operand (#7802) for 1
      7804       13  print r9            27628  27629  27630    193  mispredicted branch (#7803) for 15
      7805       14  halt                27628  27629  27630    193
      """)
  })
}

test "--first changes nothing if the program halts in time, and else says so" with scenarios {
  command = each("run", "survey", "trace", "chain")
  with_program(sample, () => {
    for options in ["5", "6", "5 --max-instructions 5", "{Int.max_value()}"] {
      expect run_command("{command} program.bin --first {options}")
        == run_command("{command} program.bin")
    }

    expect run_command("{command} program.bin --first 4").stdout
      .starts_with("Cut off after 4 instructions.\n")
  })
}

test "--first is in each command's help, and takes a whole number from 1" with scenarios {
  command = each("run", "survey", "trace", "chain")
  with_program(sample, () => {
    expect run_command("{command} --help").stdout.contains("\n  --first N ")
    for value in ["0", "-1", "1.5", "1e3", "1,000", "ten", ""] {
      result = run_command("{command} program.bin --first={value}")
      expect result.exit_code == 2 and result.stdout == "" and result.stderr.contains("--first")
    }
  })
}

const ends: [u8] = embed "golden/ends.s"
const ends_report: [u8] = embed "golden/ends.run.txt"
const ends_trace: [u8] = embed "golden/ends.trace.txt"
const plain: [u8] = embed "golden/plain.s"
const plain_report: [u8] = embed "golden/plain.run.txt"

test "the largest cache has a place for memory's last word, alone in its line" with scenarios {
  with_program(ends, () => {
    options = "--cache-lines 131072 --first 100 --bigger cache-lines=16777216"
    expect run_command("run program.bin --memory-words 1048577 {options}")
      == printout_in(ends_report)
    expect run_command("trace program.bin --memory-words 1048577 --cache-lines 16777216 --count 7")
      == printout_in(ends_trace)
  })
}

test "the largest cache can be tried with no memory at all" with scenarios {
  with_program(plain, () => {
    options = "--first 100000 --bigger cache-lines=16777216 --bigger multipliers=2"
    expect run_command("run program.bin --memory-words 0 {options}") == printout_in(plain_report)
  })
}

test "a short look at the largest cache takes under 100 MB" with scenarios {
  with_program(gather, () => {
    used = sim.bytes_allocated(() => {
      expect run_command("run program.bin --first 1000 --bigger cache-lines=16777216").exit_code
        == 0
    })

    expect used <= 100_000_000
  })
}

test "the defaults are the ones in README.md and NOTES.md" {
  expect Shape {}
    == Shape { width: 4, window: 64, multipliers: 1, memory_slots: 4, cache_lines: 512 }
  expect Latencies {} == Latencies { memory: 100, cache: 4, multiply: 10, branch: 12 }
  expect Limits {} == Limits { memory_words: 1_048_576, max_instructions: 30_000_000 }
  expect Span {} == Span { from: 0, count: 40 }
}

test "an option that's out of range is refused" with scenarios {
  with_program(sample, () => {
    for option in [
      "--width 0", "--window 1025", "--multipliers 0", "--cache-lines 0", "--memory 65536",
    ] {
      result = run_command("run program.bin {option}")
      expect result.exit_code == 2 and result.stdout == ""
      expect result.stderr.contains(option.cut(' ').0)
    }
  })
}
