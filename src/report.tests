import tasks
import ./assembler
import ./code
import ./commands { Question, answer, answer_text }
import ./machine { CacheLines, Count, Latencies, Shape }
import ./listings { Span }
import ./parts { Improvement }
import ./pipeline { Recording }
import ./processor { Limits }
import ./sample_runs { Sample, small_memory }
import ./survey

fn explain(recording: Recording) {
  run = recording.run
  text = answer_text(:run(parts.halved(run.latencies)), recording)
  expect text.contains("The critical chain has {run.cycles.with_commas()} cycles")
  expect text.cut_text("\nWhat faster parts").1 is some(savings) and not savings.contains("-")
}

test "any run can be reported" (sample: Sample) { explain(sample.recording()) }

test "the pairs that are shown as trifles are those that save under a hundredth" (sample: Sample) {
  // Slow memory makes the run long, so that the other parts' gains fall on both sides of the line.
  latencies = Latencies { ..sample.latencies(), memory: u16(50 * sample.speeds[0]) }
  recording = pipeline.emulate(sample.program(), small_memory, sample.shape(), latencies)
  text = answer_text(:run(parts.halved(latencies)), recording)
  for line in text.lines().last_items(6) {
    both = line.words().get(5)?.replace(",", "").to_int() else panic("a pair's row has its gain")
    expect line.ends_with("  too little to matter") == (0 < 100 * both < recording.run.cycles)
    expect line.ends_with("  no help") == (both == 0)
  }
}

// The rows of a report's table, by the table's position, each as its cells.
fn table_rows(report: Str, position: Int) -> List<List<Text>> {
  lines = report.split_text("\n\n").list()[position].lines()
  lines[min(2, lines.size)..].map(line => {
    line.split_text("  ").map(cell => "{cell.trim()}").filter(cell => not cell.is_empty())
  })
}

fn number_in(cell: Str) -> Int {
  cell.replace(",", "").to_int() else panic("it's a gain's cell")
}

// Returns how many pairs the survey listed.
fn expect_survey_to_match_run(recording: Recording) -> Int {
  full = answer_text(:run(survey.candidates(recording.run)), recording)
  surveyed = answer_text(:survey, recording)
  expect table_rows(surveyed, 1)
    == table_rows(full, 4)[..9].sorted_by(cells => -number_in(cells[2]))

  pairs = table_rows(full, 5)
  better = pairs.filter(cells => {
    cells[4] is "HELP ONLY TOGETHER" | "better together" or cells[4].contains(" helps only after ")
  })

  expect pairs.size == 36
  expect table_rows(surveyed, 2) == better.sorted_by(cells => -number_in(cells[3]))
  expect surveyed.ends_with("\nNo pair does better together.\n") == better.is_empty()
  better.size
}

test "a survey has run's rows for the nine, and for the better pairs, sorted" (sample: Sample) {
  _ = expect_survey_to_match_run(sample.recording())
}

const tour: [u8] = embed "golden/tour.s"

test "a survey with several better pairs agrees with run" {
  shape = Shape { window: 8, memory_slots: 1 }
  program = assembler.assemble(tour.utf8_lossy())
  recording = pipeline.emulate(program, small_memory, shape, Latencies { memory: 20 })
  expect expect_survey_to_match_run(recording) > 2
}

test "many sizes take little memory, since only one of their graphs is kept at a time" {
  // These 20,002 instructions make a graph of half a megabyte, and there are 15 or 16 more shapes.
  program = assembler.assemble("set r1, 10000\nagain: sub r1, r1, 1\nbne r1, r0, again\nhalt")
  question = each(Question.survey, Question.run(parts.doubled(Shape {})))
  text = tasks.isolated(limits: tasks.Limits { memory: 3 << 20 }, () => {
    answer_text(question, pipeline.emulate(program, small_memory, Shape {}, Latencies {}))
  })

  expect text.contains("  cache-lines, from 512 to 1024  ")
}

test "a short run takes little memory, however big the parts that are tried" (
  sample: Sample,
  sizes: [Count; 4],
  cache_lines: CacheLines,
) {
  recording = sample.recording(first: 20)
  run = recording.run
  improvements = parts.halved(run.latencies) + parts.SizePart.all.map(part => {
    size = if part is :cache_lines { cache_lines } else { sizes[Int(part)] }
    Improvement.bigger(part, max(size, part.size(run.shape)))
  })

  text = tasks.isolated(limits: tasks.Limits { memory: 1 << 20 }, () => {
    answer_text(:run(improvements), recording)
  })

  expect text.contains("\nWhat better parts would save.")
}

test "the first instructions take little memory, however much of the program comes after them" {
  // There are 5,000 rows, and then 50,000 more addresses and a loop of 200,000 instructions.
  source = "mul r2, r2, 3\n".repeat(55_000)
    + "set r1, 100000\nagain: sub r1, r1, 1\nbne r1, r0, again\nhalt"
  program = assembler.assemble(source)
  limits = Limits { ..small_memory, first: 5000 }
  question = each(Question.survey, Question.run(parts.halved(Latencies {})))
  text = tasks.isolated(limits: tasks.Limits { memory: 5 << 20 }, () => {
    answer_text(question, pipeline.emulate(program, limits, Shape {}, Latencies {}))
  })

  expect text.starts_with(
    "Cut off after 5,000 instructions.\n5,000 instructions took 50,001 cycles"
  )
}

// README.md's allowance, with a fixed amount that only has to cover this work and not a process.
fn allowance(timed: Int, written: Int, words: Int, lines: Int) -> Int {
  200_000 + 76 * timed + 200 * written + 16 * words + 16 * lines
}

test "each command fits in the allowance, whichever of the four counts is large" {
  // The lengths are just past those at which a list would double. In the last loop, half of the
  // instructions may print, and a command goes over if it keeps those numbers too long.
  (body, passes) = each((1, 1), (1, 7300), (4100, 1), (2, 16_400))
  line = each("mul r12, r12, -2000000000", "print r1")
  (words, lines) = each((0, 1), (100_000, 12_500))
  question = each(
    Question.run(parts.halved(Latencies {})),
    Question.survey,
    Question.trace(Span {}),
    Question.chain(Span {}),
  )

  program = assembler.assemble(
    "set r1, 1\nshl r1, r1, 63\nset r9, {passes}\nagain:\n{"{line}\n".repeat(body)}"
      + "sub r9, r9, 1\nbne r9, r0, again\nhalt"
  )

  largest_cache = if question is :survey { 2 * lines } else { lines }
  memory = allowance((body + 2) * passes + 4, program.size, words, largest_cache)
  size = tasks.isolated(limits: tasks.Limits { memory }, () => {
    shape = Shape { cache_lines: lines }
    recording = pipeline.emulate(program, Limits { memory_words: words }, shape, Latencies {})
    var written = 0
    answer(question, recording, bytes => { written += bytes.size })
    written
  })

  expect size > 0
}

test "each printed number gets its line, in order, however many there are" {
  numbers = List.filled_by(each(0, 1, 999, 1000, 1001, 2500), at => at - 7)
  var written = List<u8>()
  write_printed(numbers, bytes => written.extend(bytes))
  expect written.utf8_lossy() == numbers.map(number => "Printed {number}\n").join("")
}

test "the shortest run can be reported" {
  recording = pipeline.emulate([code.Instruction { op: :halt }], Limits {}, Shape {}, Latencies {})
  text = answer_text(:run(parts.halved(Latencies {})), recording)
  expect text.starts_with("1 instruction took 2 cycles, in a graph of 3 events.\n")
  expect text.contains("\nNo instruction had to wait.\n")
}

test "a program with a changed byte is refused or reported" (sample: Sample, at: u16, byte: u8) {
  var bytes = code.encode(sample.program())
  bytes[Int(at) % bytes.size] = byte
  limits = Limits { memory_words: 64, max_instructions: 500 }
  program = code.decode(bytes) catch code.Damaged(_) { return }
  explain(
    pipeline.emulate(program, limits, sample.shape(), sample.latencies()) catch processor.Fault(_) {
      return
    }
  )
}
