import ./assembler { assemble }
import ./machine { Latencies, Shape }
import ./sample_runs { small_memory }

// Returns the last instruction's waits before its fetch and its execution. A halt is added after
// it.
fn last_waits(source: Str, shape: Shape = Shape {}) -> (Wait?, Wait?) {
  run = pipeline.emulate(assemble("{source}\nhalt"), small_memory, shape, Latencies {})
  schedule = run.schedule()
  number = run.addresses.size - 2
  (before_fetch(schedule, number), before_execution(schedule, number))
}

test "an instruction that nothing holds up has no waits" {
  expect last_waits("set r1, 1") == (none, none)
  expect last_waits("mul r1, r0, 1\nset r2, 1") == (none, none)
}

test "each reason for a late fetch" {
  expect last_waits("set r1, 1\nset r2, 1\nset r3, 1", Shape { width: 2 }).0
    == Wait { cause: :fetch_width, cycles: 1, blocker: 0 }
  expect last_waits("mul r1, r0, 1\nset r2, 1\nset r3, 1", Shape { window: 2 }).0
    == Wait { cause: :window, cycles: 11, blocker: 0 }
  expect last_waits("beq r0, r0, next\nnext: set r1, 1").0
    == Wait { cause: :mispredict, cycles: 14, blocker: 0 }
}

test "each reason for a late execution" {
  expect last_waits("set r1, 1\nmul r2, r0, 1\nadd r3, r1, r2").1
    == Wait { cause: :operand, cycles: 10, blocker: 1 }
  expect last_waits("mul r1, r0, 1\nmul r2, r0, 1").1
    == Wait { cause: :multiplier, cycles: 10, blocker: 0 }
  expect last_waits("load r1, r0, 0\nstore r1, r0, 1\nload r2, r0, 1").1
    == Wait { cause: :stored_value, cycles: 108, blocker: 1 }
  expect last_waits("load r1, r0, 0\nload r2, r0, 1").1
    == Wait { cause: :line_fill, cycles: 104, blocker: 0 }
  expect last_waits("load r1, r0, 0\nload r2, r0, 8", Shape { memory_slots: 1 }).1
    == Wait { cause: :memory_slot, cycles: 104, blocker: 0 }
}

test "ordinary fetching is blamed before a stall that ends in the same cycle" {
  // One fetch a cycle reaches the third set in cycle 2, just as the first leaves the window.
  expect last_waits("set r1, 1\nset r2, 1\nset r3, 1", Shape { width: 1, window: 2 }).0
    == Wait { cause: :fetch_width, cycles: 1, blocker: 1 }
}

test "a needed result is blamed before the unit that made it" {
  expect last_waits("mul r1, r0, 1\nmul r2, r1, 1").1?.cause == :operand
  expect last_waits("store r0, r0, 0\nload r1, r0, 0").1?.cause == :stored_value
  expect last_waits("load r1, r0, 0\nload r2, r1, 8", Shape { memory_slots: 1 }).1?.cause
    == :operand
  expect last_waits("load r1, r0, 0\nstore r1, r0, 8", Shape { memory_slots: 1 }).1?.cause
    == :operand
}
