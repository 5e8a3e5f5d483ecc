import ./assembler
import ./commands { answer_text }
import ./machine { Latencies, Shape }
import ./parts
import ./pipeline { Recording }
import ./sample_runs { Sample, small_memory }

test "the pairs that are shown as trifles are those that save under a hundredth" (sample: Sample) {
  // Slow memory makes the run long, so that the other parts' gains fall on both sides of the line.
  latencies = Latencies { ..sample.latencies(), memory: u16(50 * sample.speeds[0]) }
  recording = pipeline.emulate(sample.program(), small_memory, sample.shape(), latencies)
  text = answer_text(:run(parts.halved(latencies)), recording)
  for line in text.lines().last_items(6) {
    both = line.words().get(5)?.replace(",", "").to_int() else panic("a pair's row has its gain")
    expect line.ends_with("  too little to matter") == (0 < 100 * both < recording.run.cycles)
    expect line.ends_with("  no help") == (both == 0)
  }
}

// The rows of a report's table, by the table's position, each as its cells.
fn table_rows(report: Str, position: Int) -> List<List<Text>> {
  lines = report.split_text("\n\n").list()[position].lines()
  lines[min(2, lines.size)..].map(line => {
    line.split_text("  ").map(cell => "{cell.trim()}").filter(cell => not cell.is_empty())
  })
}

fn number_in(cell: Str) -> Int {
  cell.replace(",", "").to_int() else panic("it's a gain's cell")
}

// Returns how many pairs the survey listed.
fn expect_survey_to_match_run(recording: Recording) -> Int {
  full = answer_text(:run(survey.candidates(recording.run)), recording)
  surveyed = answer_text(:survey, recording)
  expect table_rows(surveyed, 1)
    == table_rows(full, 4)[..9].sorted_by(cells => -number_in(cells[2]))

  pairs = table_rows(full, 5)
  better = pairs.filter(cells => {
    cells[4] is "HELP ONLY TOGETHER" | "better together" or cells[4].contains(" helps only after ")
  })

  expect pairs.size == 36
  expect table_rows(surveyed, 2) == better.sorted_by(cells => -number_in(cells[3]))
  expect surveyed.ends_with("\nNo pair does better together.\n") == better.is_empty()
  better.size
}

test "a survey has run's rows for the nine, and for the better pairs, sorted" (sample: Sample) {
  _ = expect_survey_to_match_run(sample.recording())
}

const tour: [u8] = embed "golden/tour.s"

test "a survey with several better pairs agrees with run" {
  shape = Shape { window: 8, memory_slots: 1 }
  program = assembler.assemble(tour.utf8_lossy())
  recording = pipeline.emulate(program, small_memory, shape, Latencies { memory: 20 })
  expect expect_survey_to_match_run(recording) > 2
}
