import ./assembler { assemble }
import ./machine { Latencies, Shape }
import ./sample_runs { small_memory }

test "the nine are four halvings and then five doublings, which stop at their limits" {
  shape = Shape { width: 3, window: 512, multipliers: 513, memory_slots: 1024, cache_lines: 2000 }
  latencies = Latencies { cache: 1, branch: 7 }
  run = pipeline.emulate(assemble("halt"), small_memory, shape, latencies).run
  expect candidates(run) == [
    :faster(:memory, 50),
    :faster(:multiply, 5),
    :faster(:cache, 0),
    :faster(:branch, 3),
    :bigger(:width, 6),
    :bigger(:window, 1024),
    :bigger(:multipliers, 1024),
    :bigger(:memory_slots, 1024),
    :bigger(:cache_lines, 4000),
  ]
  expect parts.doubled(Shape { cache_lines: 10_000_000 })[4] == :bigger(:cache_lines, 16_777_216)
}

test "a loss comes last, after the parts that save nothing" {
  // With one line, the third load misses and only waits for a slot. With two it hits, and has to
  // wait for the first load, which is late.
  source = "mul r1, r0, 3\nload r2, r1, 0\nload r3, r0, 8\nload r3, r0, 0\nmul r3, r3, 3\nhalt"
  shape = Shape { multipliers: 2, cache_lines: 1 }
  run = pipeline.emulate(assemble(source), small_memory, shape, Latencies {}).run
  last = Survey.measure(run).singles[8]
  expect last == Gain { improvements: [:bigger(:cache_lines, 2)], saved: -14 }
}
