import ./code
import ./commands { answer_text }
import ./machine { Latencies, Shape }
import ./parts
import ./pipeline { Recording }
import ./processor { Limits }
import ./sample_runs { Sample }

fn explain(recording: Recording) {
  run = recording.run
  text = answer_text(:run(parts.halved(run.latencies)), recording)
  expect text.contains("The critical chain has {run.cycles.with_commas()} cycles")
  expect text.cut_text("\nWhat faster parts").1 is some(savings) and not savings.contains("-")
}

test "any run can be reported" (sample: Sample) { explain(sample.recording()) }

test "each printed number gets its line, in order, however many there are" {
  numbers = List.filled_by(each(0, 1, 999, 1000, 1001, 2500), at => at - 7)
  var written = List<u8>()
  write_printed(numbers, bytes => written.extend(bytes))
  expect written.utf8_lossy() == numbers.map(number => "Printed {number}\n").join("")
}

test "the shortest run can be reported" {
  recording = pipeline.emulate([code.Instruction { op: :halt }], Limits {}, Shape {}, Latencies {})
  text = answer_text(:run(parts.halved(Latencies {})), recording)
  expect text.starts_with("1 instruction took 2 cycles, in a graph of 3 events.\n")
  expect text.contains("\nNo instruction had to wait.\n")
}

test "a program with a changed byte is refused or reported" (sample: Sample, at: u16, byte: u8) {
  var bytes = code.encode(sample.program())
  bytes[Int(at) % bytes.size] = byte
  limits = Limits { memory_words: 64, max_instructions: 500 }
  program = code.decode(bytes) catch code.Damaged(_) { return }
  explain(
    pipeline.emulate(program, limits, sample.shape(), sample.latencies()) catch processor.Fault(_) {
      return
    }
  )
}
