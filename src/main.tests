// Runs the real main on a simulated machine. This has the helpers for that, and the tests of what
// the commands share. Each command's own tests are in end_to_end/.
import server/scenarios { CommandResult, run_command, write_file }

pub const sample = """
  load r1, r0, 0
  add r1, r1, 6
  mul r2, r1, 7
  print r2
  halt
  """

// Runs a test's commands on a machine that has the source as program.s, and that assembled as
// program.bin.
pub fn with_program(source: [u8], scene: fn()) {
  scenarios.run(main, autostart: false, files: [("program.s", source)], () => {
    expect run_command("assemble program.s -o program.bin") == CommandResult {}
    scene()
  })
}

pub fn printout(lines: Str) -> CommandResult { CommandResult { stdout: "{lines}\n" } }

// The output is one of the files in golden/.
pub fn printout_in(file: [u8]) -> CommandResult { CommandResult { stdout: file.utf8_lossy() } }

// The program is at fault.
pub fn refusal(message: Str) -> CommandResult {
  CommandResult { exit_code: 1, stderr: "holdup: {message}\n" }
}

// The command line is at fault.
pub fn misuse(message: Str) -> CommandResult {
  CommandResult { exit_code: 2, stderr: "holdup: {message} (see --help)\n" }
}

const tour: [u8] = embed "golden/tour.s"
const tour_report: [u8] = embed "golden/tour.run.txt"
const tour_trace: [u8] = embed "golden/tour.trace.txt"
const tour_chain: [u8] = embed "golden/tour.chain.txt"
const ends: [u8] = embed "golden/ends.s"
const ends_report: [u8] = embed "golden/ends.run.txt"
const ends_trace: [u8] = embed "golden/ends.trace.txt"

test "each command's whole text, for a loop with every kind of wait" with scenarios {
  with_program(tour, () => {
    for (command, text) in [("run", tour_report), ("trace", tour_trace), ("chain", tour_chain)] {
      expect run_command("{command} program.bin --memory-slots 1 --window 8 --memory 20")
        == printout_in(text)
    }
  })
}

test "the largest cache has a place for memory's last word, alone in its line" with scenarios {
  with_program(ends, () => {
    options = "--cache-lines 131072 --first 100 --bigger cache-lines=16777216"
    expect run_command("run program.bin --memory-words 1048577 {options}")
      == printout_in(ends_report)
    expect run_command("trace program.bin --memory-words 1048577 --cache-lines 16777216 --count 7")
      == printout_in(ends_trace)
  })
}

test "the defaults are the ones in README.md and NOTES.md" {
  expect Shape {}
    == Shape { width: 4, window: 64, multipliers: 1, memory_slots: 4, cache_lines: 512 }
  expect Latencies {} == Latencies { memory: 100, cache: 4, multiply: 10, branch: 12 }
  expect Limits {} == Limits { memory_words: 1_048_576, max_instructions: 30_000_000 }
  expect Span {} == Span { from: 0, count: 40 }
}

test "an option that's out of range is refused" with scenarios {
  with_program(sample, () => {
    for option in [
      "--width 0", "--window 1025", "--multipliers 0", "--cache-lines 0", "--memory 65536",
    ] {
      result = run_command("run program.bin {option}")
      expect result.exit_code == 2 and result.stdout == ""
      expect result.stderr.contains(option.cut(' ').0)
    }
  })
}

test "a damaged or runaway program gets a message, and no report" with scenarios {
  command = each("run", "survey", "trace", "chain")
  with_program(sample, () => {
    expect run_command("{command} program.s")
      == refusal("program.s: this isn't an assembled program, which would start with HELD")
    expect run_command("{command} program.bin --memory-words 0")
      == refusal("program.bin: the instruction at address 0 uses word 0, which is outside memory")
    expect run_command("{command} program.bin --max-instructions 4") == refusal(
      "program.bin: the program hadn't halted after 4 instructions (see --max-instructions)"
    )
  })
}

test "a file that ends too soon is no program, or one that's cut short" with scenarios {
  command = each("run", "survey", "trace", "chain")
  (contents, problem) = each(
    ("", "this isn't an assembled program, which would start with HELD"),
    ("HEL", "this isn't an assembled program, which would start with HELD"),
    ("HELDabc", "the last instruction is cut short"),
  )

  with_program(sample, () => {
    write_file("short.bin", contents)
    expect run_command("{command} short.bin") == refusal("short.bin: {problem}")
  })
}
