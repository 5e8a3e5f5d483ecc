import ./assembler { assemble }
import ./clocked
import ./machine { Latencies }
import ./parts { LatencyPart, SizePart, combinations }
import ./pipeline { emulate }
import ./processor { Positive, Step }
import ./sample_runs { Cycles, Few, Sample, small_memory, steps_of }

const base = Latencies { memory: 96, cache: 4, multiply: 100 }
const faster_memory = Improvement.faster(:memory, 46)
const faster_multiply = Improvement.faster(:multiply, 70)

// Returns what's saved by faster memory, by faster multiplication and by both.
fn savings(source: Str) -> List<Int> {
  run = emulate(assemble(source), small_memory, Shape {}, base).run
  predict(run, combinations([faster_memory, faster_multiply])).map(gain => gain.saved)
}

test "stalls side by side only shrink together" {
  expect savings("load r1, r0, 0\nmul r2, r0, 3\nhalt") == [0, 0, 30]
}

test "stalls in a row add up" {
  expect savings("load r1, r0, 0\nmul r2, r1, 3\nhalt") == [50, 30, 80]
}

test "stalls in a row overlap, if something else is nearly as slow" {
  source = "load r1, r0, 0\nmul r2, r1, 3\n" + "add r3, r3, 1\n".repeat(180) + "halt"
  run = emulate(assemble(source), small_memory, Shape { window: 256 }, base).run
  gains = predict(run, combinations([faster_memory, faster_multiply]))
  expect gains.map(gain => gain.saved) == [20, 20, 20]
}

// Makes the improvements by hand, and counts the cycles of a clocked machine.
fn clocked_cycles(sample: Sample, steps: [Step], improvements: [Improvement]) -> Int {
  var latencies = sample.latencies(), shape = sample.shape()
  for improvement in improvements {
    match improvement {
      :faster(:memory, latency) => latencies.memory = latency
      :faster(:multiply, latency) => latencies.multiply = latency
      :faster(:cache, latency) => latencies.cache = latency
      :faster(:branch, latency) => latencies.branch = latency
      :bigger(:width, size) => shape.width = size
      :bigger(:window, size) => shape.window = size
      :bigger(:multipliers, size) => shape.multipliers = size
      :bigger(:memory_slots, size) => shape.memory_slots = size
      :bigger(:cache_lines, size) => shape.cache_lines = size
    }
  }

  clocked.cycle_count(steps, shape, latencies)
}

fn expect_exact_gains(sample: Sample, improvements: [Improvement], first: Positive? = none) {
  var steps = steps_of(sample.program())
  if first is some(count) { steps.truncate(count) }
  run = if first is some(count) { sample.run_first(count) } else { sample.run() }

  before = clocked_cycles(sample, steps, [])
  choices = combinations(improvements)
  expect predict(run, choices) == choices.map(choice => {
    Gain { improvements: choice, saved: before - clocked_cycles(sample, steps, choice) }
  })
}

fn cut_by(sample: Sample, cuts: [Cycles; 4]) -> List<Improvement> {
  LatencyPart.all.map(part => {
    Improvement.faster(part, u16(max(Int(part.latency(sample.latencies())) - cuts[Int(part)], 0)))
  })
}

fn grown_by(sample: Sample, growth: [Few; 5]) -> List<Improvement> {
  SizePart.all.map(part => {
    Improvement.bigger(part, part.size(sample.shape()) + growth[Int(part)] - 1)
  })
}

test "a predicted gain is what a faster clocked machine saves" (sample: Sample, cuts: [Cycles; 4]) {
  expect_exact_gains(sample, cut_by(sample, cuts))
}

test "a gain or a loss is what a bigger and faster clocked machine saves" (
  sample: Sample,
  cuts: [Cycles; 4],
  growth: [Few; 5],
) {
  expect_exact_gains(sample, cut_by(sample, cuts) + grown_by(sample, growth))
}

test "each machine is measured on the same first instructions" (
  sample: Sample,
  cuts: [Cycles; 4],
  growth: [Few; 5],
  pick: u16,
) {
  expect_exact_gains(sample, cut_by(sample, cuts) + grown_by(sample, growth), sample.cut_at(pick))
}

test "a bigger window brings back a dependency that the smaller one hid" {
  source = "load r1, r0, 0\n" + "set r2, 1\n".repeat(8) + "mul r1, r1, 3\nhalt"
  run = emulate(assemble(source), small_memory, Shape { window: 4 }, base).run

  // The load ends in cycle 101, and the multiplication takes 100. The small window delays it by 3.
  expect run.cycles == 204
  expect predict(run, [[Improvement.bigger(:window, 64)]])[0].saved == 3
}
