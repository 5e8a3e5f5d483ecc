import ./code
import ./machine { Latencies, Shape }
import ./processor { Limits }
import ./sample_runs { Sample }

fn explain(run: Run) {
  expect describe_run(run).contains("The critical chain has {run.cycles.with_commas()} cycles")
  expect not describe_gains(run, gains.halved(run.latencies)).contains("-")
}

test "any run can be reported" (sample: Sample) { explain(sample.run()) }

test "the shortest run can be reported" {
  run = pipeline.emulate([code.Instruction { op: :halt }], Limits {}, Shape {}, Latencies {})
  expect describe_run(run).starts_with("1 instruction took 2 cycles, in a graph of 3 events.\n")
  expect describe_run(run).contains("\nNo instruction had to wait.\n")
}

test "a program with a changed byte is refused or reported" (sample: Sample, at: u16, byte: u8) {
  var bytes = code.encode(sample.program())
  bytes[Int(at) % bytes.size] = byte
  limits = Limits { memory_words: 64, max_instructions: 500 }
  program = code.decode(bytes) catch code.Damaged(_) { return }
  explain(
    pipeline.emulate(program, limits, sample.shape(), sample.latencies()) catch processor.Fault(_) {
      return
    }
  )
}
