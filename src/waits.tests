import ./assembler { assemble }
import ./clocked
import ./machine { Latencies, Shape }
import ./sample_runs { Sample, small_memory, steps_of }

// Returns the last instruction's waits before its fetch and its execution. A halt is added after
// it.
fn last_waits(source: Str, shape: Shape = Shape {}) -> (Wait?, Wait?) {
  run = pipeline.emulate(assemble("{source}\nhalt"), small_memory, shape, Latencies {}).run
  schedule = run.schedule()
  number = run.addresses.size - 2
  (before_fetch(schedule, number), before_execution(schedule, number))
}

test "an instruction that nothing holds up has no waits" {
  expect last_waits("set r1, 1") == (none, none)
  expect last_waits("mul r1, r0, 1\nset r2, 1") == (none, none)
}

test "each reason for a late fetch" {
  expect last_waits("set r1, 1\nset r2, 1\nset r3, 1", Shape { width: 2 }).0
    == Wait { cause: :fetch_width, cycles: 1, blocker: 0 }
  expect last_waits("mul r1, r0, 1\nset r2, 1\nset r3, 1", Shape { window: 2 }).0
    == Wait { cause: :window, cycles: 11, blocker: 0 }
  expect last_waits("beq r0, r0, next\nnext: set r1, 1").0
    == Wait { cause: :mispredict, cycles: 14, blocker: 0 }
}

test "each reason for a late execution" {
  expect last_waits("set r1, 1\nmul r2, r0, 1\nadd r3, r1, r2").1
    == Wait { cause: :operand, cycles: 10, blocker: 1 }
  expect last_waits("mul r1, r0, 1\nmul r2, r0, 1").1
    == Wait { cause: :multiplier, cycles: 10, blocker: 0 }
  expect last_waits("load r1, r0, 0\nstore r1, r0, 1\nload r2, r0, 1").1
    == Wait { cause: :stored_value, cycles: 108, blocker: 1 }
  expect last_waits("load r1, r0, 0\nload r2, r0, 1").1
    == Wait { cause: :line_fill, cycles: 104, blocker: 0 }
  expect last_waits("load r1, r0, 0\nload r2, r0, 8", Shape { memory_slots: 1 }).1
    == Wait { cause: :memory_slot, cycles: 104, blocker: 0 }
}

test "ordinary fetching is blamed before a stall that ends in the same cycle" {
  // One fetch a cycle reaches the third set in cycle 2, just as the first leaves the window.
  expect last_waits("set r1, 1\nset r2, 1\nset r3, 1", Shape { width: 1, window: 2 }).0
    == Wait { cause: :fetch_width, cycles: 1, blocker: 1 }
}

test "a needed result is blamed before the unit that made it" {
  expect last_waits("mul r1, r0, 1\nmul r2, r1, 1").1?.cause == :operand
  expect last_waits("mul r1, r0, 1\nmul r2, r0, r1").1?.cause == :operand
  expect last_waits("store r0, r0, 0\nload r1, r0, 0").1?.cause == :stored_value
  expect last_waits("load r1, r0, 0\nload r2, r1, 8", Shape { memory_slots: 1 }).1?.cause
    == :operand
  expect last_waits("load r1, r0, 0\nstore r1, r0, 8", Shape { memory_slots: 1 }).1?.cause
    == :operand
}

test "an operand is blamed before a stored value that comes in the same cycle" {
  expect last_waits("store r0, r0, 0\nload r1, r0, 8\nload r2, r1, 0").1
    == Wait { cause: :operand, cycles: 104, blocker: 1 }
}

// In a tie, the cause with the lowest rank is blamed.
fn rank(cause: Cause) -> Int {
  match cause {
    :window | :operand => 1
    :mispredict | :stored_value => 2
    :multiplier | :memory_slot | :line_fill => 3
    else => 0
  }
}

// It's proved that the first of the links that tie is blamed, so their order is all that matters.
test "an event lists ordinary links, then stalls and results, then busy units" (sample: Sample) {
  for at, event in sample.run().graph {
    expect event.links.filter(link => link.exists(at)).map(link => rank(Cause.of(link))).is_sorted()
  }
}

test "a wait lasts as long as on a clocked machine, and its blocker ends it" (sample: Sample) {
  latencies = sample.latencies()
  times = clocked.event_times(steps_of(sample.program()), sample.shape(), latencies)
  run = sample.run()
  schedule = run.schedule()
  for number in 0..run.addresses.size {
    (fetch, start) = (times[3 * number], times[3 * number + 1])
    fetch_wait = before_fetch(schedule, number)
    expect (fetch_wait?.cycles else 0) == fetch - (times.get(3 * (number - 1)) else 0)
    if fetch_wait is some(wait) {
      (fetched, completed) = (times[3 * wait.blocker], times[3 * wait.blocker + 2])
      expect (number - wait.blocker, fetch) == match wait.cause {
        :fetch_width => (Int(sample.shape().width), fetched + 1)
        :window => (Int(sample.window), completed)
        :mispredict => (1, completed + latencies.branch)
        else => panic("nothing else holds up a fetch")
      }
    }

    execution_wait = before_execution(schedule, number)
    expect (execution_wait?.cycles else 0) == start - (fetch + 1)
    if execution_wait is some(wait) {
      expect wait.blocker < number and times[3 * wait.blocker + 2] == start
    }
  }
}
