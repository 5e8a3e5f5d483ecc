import ./assembler { assemble }
import ./clocked
import ./machine { max_count }
import ./sample_runs { Sample, small_memory, steps_of }

test "a run, worked by hand" {
  program = assemble("load r1, r0, 0\nmul r2, r1, 7\nmul r3, r0, 7\nbeq r0, r0, end\nend: halt")
  run = emulate(program, small_memory, Shape { width: 2 }, Latencies {}).run
  expect graph.earliest_times(run.graph, Latencies {}.costs()).chunks(3).list() == [
    [0, 1, 105],    // The load misses.
    [0, 105, 115],  // This waits for the load,
    [1, 115, 125],  // and this for the multiplier.
    [1, 2, 3],      // The branch overtakes them, and turns out to be mispredicted.
    [15, 16, 17],
  ]
  expect run.cycles == 125 and run.addresses == [0, 1, 2, 3, 4]
}

fn check_against_clock(
  program: [Instruction],
  shape: Shape,
  latencies: Latencies,
  limits: Limits = small_memory,
) {
  run = emulate(program, limits, shape, latencies).run
  expected = clocked.event_times(steps_of(program, limits), shape, latencies)
  expect graph.earliest_times(run.graph, latencies.costs()) == expected
  expect run.cycles == expected.max()
}

test "every event happens in the same cycle as on a clocked machine" (sample: Sample) {
  check_against_clock(sample.program(), sample.shape(), sample.latencies())
}

test "a program's graph is the same at any latencies" (sample: Sample, other: Latencies) {
  expect emulate(sample.program(), small_memory, sample.shape(), other).run.graph
    == sample.run().graph
}

test "the first instructions are timed as if a clocked machine had no others" (
  sample: Sample,
  pick: u16,
) {
  first = sample.cut_at(pick)
  steps = copy steps_of(sample.program())[..first]
  Recording { run, printed } = sample.recording(first)
  expected = clocked.event_times(steps, sample.shape(), sample.latencies())
  expect graph.earliest_times(run.graph, sample.latencies().costs()) == expected
  expect run.cycles == expected.max()
  expect run.addresses == steps.map(step => step.address)
  expect printed == steps.filter_map(step => step.printed)
}

test "the first instructions end with their latest completion, which needn't be the last one's" {
  program = assemble("load r1, r0, 0\nset r2, 1\nmul r1, r1, 3\nhalt")
  run = emulate(program, Limits { ..small_memory, first: 2 }, Shape {}, Latencies {}).run
  expect run.cycles == 105
}

test "a run with another shape is what that machine records" (sample: Sample, pick: u16) {
  limits = Limits { ..small_memory, first: sample.cut_at(pick) }
  run = emulate(sample.program(), limits, Shape {}, sample.latencies()).run
  expect run.with_shape(sample.shape()) == sample.run_first(sample.cut_at(pick))
}

test "the widest windows fill up, and their oldest instructions still count" {
  // The last add is just inside or just outside the window of the load that it needs.
  gap = each(max_window - 2, max_window - 1, max_window)
  shape = Shape { width: each(7, max_count), window: each(max_window - 1, max_window) }
  source = "load r1, r0, 0\n" + "set r2, 1\n".repeat(gap) + "add r1, r1, 1\nhalt"
  check_against_clock(assemble(source), shape, Latencies { memory: 200 })
}

type ManyLines = Int where 1 <= it <= 1 << 14

test "a large cache and memory agree with a clocked machine" (cache_lines: ManyLines) {
  // Each word is a power of two from word 0, or at the end of the cache or just past it.
  cache_words = 8 * cache_lines
  words = List.filled_by(18, bit => 1 << bit) + [cache_words - 1, cache_words]

  // The multiplication makes the store late, so that it shows which loads wait for it.
  var source = ""
  for word in words {
    source += "mul r1, r1, 3\nstore r1, r0, {word}\nload r2, r0, 0\nload r1, r0, {word}\n"
  }

  limits = Limits { memory_words: (1 << 17) + 1 }
  latencies = Latencies { memory: 5 }
  check_against_clock(assemble(source + "halt"), Shape { cache_lines }, latencies, limits)
}

test "a cache that's about as large as memory, or larger, agrees with a clocked machine" {
  memory_words = each(1, 7, 8, 9, 16, 17, 23)
  shape = Shape { cache_lines: each(1, 2, 3, 4, 1000) }

  // Each word is loaded twice, and each load waits for the one before it.
  loads = List.filled_by(memory_words, word => "load r1, r1, {word}\n").join("")
  program = assemble(loads + loads + "halt")
  check_against_clock(program, shape, Latencies { memory: 5 }, Limits { memory_words })
}

test "many multipliers and memory slots agree with a clocked machine" {
  units = each(17, 100, max_count - 1, max_count)
  widest = Shape { width: max_count, window: max_window, cache_lines: 1 }
  (shape, two_jobs) = each(
    (Shape { ..widest, multipliers: units }, "mul r1, r0, 3\nmul r1, r0, 5\n"),
    (Shape { ..widest, memory_slots: units }, "load r1, r0, 0\nload r1, r0, 8\n"),
  )

  // Each unit is used twice, and the first is used once more.
  check_against_clock(assemble(two_jobs.repeat(units + 1) + "halt"), shape, Latencies { memory: 5 })
}

test "the slowest latencies don't overflow" {
  slowest = Latencies { memory: 65535, cache: 65535, multiply: 65535, branch: 65535 }
  program = assemble("load r1, r0, 0\nmul r1, r1, r1\nhalt")
  run = emulate(program, small_memory, Shape {}, slowest).run
  expect run.cycles == 1 + 3 * 65535
}

test "a fault is found whether it's among the first instructions or after them" {
  (ending, expected) = each(
    ("again: jump again", Fault.too_long(100)),
    ("print r0", Fault.ran_off_the_end),
    ("load r1, r0, 64\nhalt", Fault.outside_memory(2, 64)),
  )

  program = assemble("set r1, 1\nprint r1\n{ending}")
  limits = Limits { memory_words: 64, max_instructions: 100, first: each(1, 2, 3, 4, 100, 101) }
  _ = emulate(program, limits, Shape {}, Latencies {}) catch fault {
    expect fault == expected
    return
  }

  panic("a program that doesn't halt was recorded")
}
