import ./code
import ./machine { Latencies, Shape }
import ./processor { Limits }
import ./sample_runs { Sample, small_memory }

fn explain(run: Run) {
  expect describe_run(run).contains("The critical chain has {run.cycles.with_commas()} cycles")
  expect not describe_gains(run, gains.halved(run.latencies)).contains("-")
}

test "any run can be reported" (sample: Sample) { explain(sample.run()) }

test "the pairs that are shown as trifles are those that save under a hundredth" (sample: Sample) {
  // Slow memory makes the run long, so that the other parts' gains fall on both sides of the line.
  latencies = Latencies { ..sample.latencies(), memory: u16(50 * sample.speeds[0]) }
  run = pipeline.emulate(sample.program(), small_memory, sample.shape(), latencies)
  rows = describe_gains(run, gains.halved(latencies)).lines().last_items(6).map(line => "{line}")
  for line in rows {
    both = line.words().get(5)?.replace(",", "").to_int() else panic("a pair's row has its gain")
    expect line.ends_with("  too little to matter") == (0 < 100 * both < run.cycles)
    expect line.ends_with("  no help") == (both == 0)
  }
}

test "the shortest run can be reported" {
  run = pipeline.emulate([code.Instruction { op: :halt }], Limits {}, Shape {}, Latencies {})
  expect describe_run(run).starts_with("1 instruction took 2 cycles, in a graph of 3 events.\n")
  expect describe_run(run).contains("\nNo instruction had to wait.\n")
}

test "a program with a changed byte is refused or reported" (sample: Sample, at: u16, byte: u8) {
  var bytes = code.encode(sample.program())
  bytes[Int(at) % bytes.size] = byte
  limits = Limits { memory_words: 64, max_instructions: 500 }
  program = code.decode(bytes) catch code.Damaged(_) { return }
  explain(
    pipeline.emulate(program, limits, sample.shape(), sample.latencies()) catch processor.Fault(_) {
      return
    }
  )
}
