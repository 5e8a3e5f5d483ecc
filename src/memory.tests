// Tests the rules on memory, on small runs. The scripts in slow/ measure the built tool on large
// ones.
import sim
import tasks
import server/scenarios { run_command, write_file }
import ./assembler { assemble }
import ./code { Instruction }
import ./commands { Question, answer, answer_text }
import ./listings { Span }
import ./machine { CacheLines, Count, Latencies, Shape }
import ./main { refusal, with_program }
import ./parts { Improvement, SizePart }
import ./pipeline { emulate }
import ./processor { Fault, Limits }
import ./sample_runs { Sample, small_memory }

// README.md's allowance, with a fixed amount that only has to cover this work and not a process.
fn allowance(timed: Int, written: Int, words: Int, lines: Int) -> Int {
  200_000 + 76 * timed + 200 * written + 16 * words + 16 * lines
}

test "each command fits in the allowance, whichever of the four counts is large" {
  // The lengths are just past those at which a list would double. In the last loop, half of the
  // instructions may print, and a command goes over if it keeps those numbers too long.
  (body, passes) = each((1, 1), (1, 7300), (4100, 1), (2, 16_400))
  line = each("mul r12, r12, -2000000000", "print r1")
  (words, lines) = each((0, 1), (100_000, 12_500))
  question = each(
    Question.run(parts.halved(Latencies {})),
    Question.survey,
    Question.trace(Span {}),
    Question.chain(Span {}),
  )

  program = assemble(
    "set r1, 1\nshl r1, r1, 63\nset r9, {passes}\nagain:\n{"{line}\n".repeat(body)}"
      + "sub r9, r9, 1\nbne r9, r0, again\nhalt"
  )

  largest_cache = if question is :survey { 2 * lines } else { lines }
  memory = allowance((body + 2) * passes + 4, program.size, words, largest_cache)
  size = tasks.isolated(limits: tasks.Limits { memory }, () => {
    shape = Shape { cache_lines: lines }
    recording = emulate(program, Limits { memory_words: words }, shape, Latencies {})
    var written = 0
    answer(question, recording, bytes => { written += bytes.size })
    written
  })

  expect size > 0
}

test "many sizes take little memory, since only one of their graphs is kept at a time" {
  // These 20,002 instructions make a graph of half a megabyte, and there are 15 or 16 more shapes.
  program = assemble("set r1, 10000\nagain: sub r1, r1, 1\nbne r1, r0, again\nhalt")
  question = each(Question.survey, Question.run(parts.doubled(Shape {})))
  text = tasks.isolated(limits: tasks.Limits { memory: 3 << 20 }, () => {
    answer_text(question, emulate(program, small_memory, Shape {}, Latencies {}))
  })

  expect text.contains("  cache-lines, from 512 to 1024  ")
}

test "a short run takes little memory, however big the parts that are tried" (
  sample: Sample,
  sizes: [Count; 4],
  cache_lines: CacheLines,
) {
  recording = sample.recording(first: 20)
  run = recording.run
  improvements = parts.halved(run.latencies) + SizePart.all.map(part => {
    size = if part is :cache_lines { cache_lines } else { sizes[Int(part)] }
    Improvement.bigger(part, max(size, part.size(run.shape)))
  })

  text = tasks.isolated(limits: tasks.Limits { memory: 1 << 20 }, () => {
    answer_text(:run(improvements), recording)
  })

  expect text.contains("\nWhat better parts would save.")
}

test "the first instructions take little memory, however much of the program comes after them" {
  // There are 5,000 rows, and then 50,000 more addresses and a loop of 200,000 instructions.
  source = "mul r2, r2, 3\n".repeat(55_000)
    + "set r1, 100000\nagain: sub r1, r1, 1\nbne r1, r0, again\nhalt"
  program = assemble(source)
  limits = Limits { ..small_memory, first: 5000 }
  question = each(Question.survey, Question.run(parts.halved(Latencies {})))
  text = tasks.isolated(limits: tasks.Limits { memory: 5 << 20 }, () => {
    answer_text(question, emulate(program, limits, Shape {}, Latencies {}))
  })

  expect text.starts_with(
    "Cut off after 5,000 instructions.\n5,000 instructions took 50,001 cycles"
  )
}

const gather: [u8] = embed "golden/gather.s"

test "a short look at the largest cache takes under 100 MB" with scenarios {
  with_program(gather, () => {
    used = sim.bytes_allocated(() => {
      expect run_command("run program.bin --first 1000 --bigger cache-lines=16777216").exit_code
        == 0
    })

    expect used <= 100_000_000
  })
}

// Returns the program's fault. The test fails if finding it takes more than half a megabyte.
fn fault_in_little_memory(program: [Instruction], shape: Shape = Shape {}) -> Fault? {
  limits = Limits { memory_words: 64, max_instructions: 400_000 }
  tasks.isolated(limits: tasks.Limits { memory: 1 << 19 }, () => {
    _ = emulate(program, limits, shape, Latencies {}) catch fault { return fault }
    none
  })
}

test "an endless loop gets its message in little memory" {
  source = each("again: jump again", "again: print r1\njump again")
  expect fault_in_little_memory(assemble(source)) == Fault.too_long(400_000)
}

type Ending = starts_again | runs_off_the_end | leaves_memory

test "a fault takes little memory, however long the run before it" (sample: Sample, end: Ending) {
  // The sample's loop gets as many passes as fit in 300,000 instructions, and loses its halt.
  var program = sample.program()
  _ = program.pop()
  size = program.size
  program[2] = Instruction { op: :set, d: 9, number: i32(300_000 / size) }

  expected: Fault = match end {
    :starts_again => {
      program.push(Instruction { op: :jump })
      :too_long(400_000)
    }
    :runs_off_the_end => :ran_off_the_end
    :leaves_memory => {
      program.push(Instruction { op: :load, number: 64 })
      :outside_memory(u32(size), 64)
    }
  }

  expect fault_in_little_memory(program, sample.shape()) == expected
}

type Matching = Int where 0 <= it < 4

test "a wrong file is refused in little memory, however nearly it starts as a program does" (
  matching: Matching,
  changed_bits: u8,
  rest: List<u8>,
) with scenarios {
  var bytes = concat(["HELD", rest])
  bytes[matching] ^= max(changed_bits, 1)
  bytes.grow_to(2_000_000, 0)
  with_program(main.sample, () => {
    write_file("wrong.bin", bytes)
    for command in ["run", "survey", "trace", "chain"] {
      used = sim.bytes_allocated(() => {
        expect run_command("{command} wrong.bin")
          == refusal("wrong.bin: this isn't an assembled program, which would start with HELD")
      })

      expect used < 1_000_000
    }
  })
}
