import ./assembler { assemble }
import ./machine { Latencies, Shape }
import ./sample_runs { small_memory }

test "the addresses that ran get their places in the program's order, and not the run's" {
  program = assemble("jump late\nprint r0\nearly: halt\nlate: jump early\nprint r0")
  footprint = Footprint(pipeline.emulate(program, small_memory, Shape {}, Latencies {}).run)
  expect footprint.addresses == [0, 2, 3]
  expect footprint.addresses.map(address => footprint.places[address]) == [0, 1, 2]
}
