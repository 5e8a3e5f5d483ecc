import ./assembler { assemble }
import ./machine { Latencies, Shape }
import ./sample_runs { Sample, small_memory }

test "a loop, worked by hand" {
  // The first branch is mispredicted, so the second multiplication only starts in cycle 17. The
  // last branch is mispredicted too, but the third multiplication hides that.
  source = "set r1, 3\nagain: mul r2, r2, 3\nsub r1, r1, 1\nbne r1, r0, again\nhalt"
  run = pipeline.emulate(assemble(source), small_memory, Shape {}, Latencies {})
  profile = Profile(run)
  expect run.cycles == 37
  expect profile.chain[Cause.multiply.kind()] == Tally { count: 2, cycles: 20 }
  expect profile.chain[Cause.mispredict.kind()] == Tally { count: 1, cycles: 12 }
  expect profile.waits[Cause.mispredict.kind()] == Tally { count: 2, cycles: 16 + 15 }
  expect profile.sites.map(site => site.runs) == [1, 3, 3, 3, 1]
  expect profile.sites.map(site => site.chain_cycles) == [2, 21, 1, 13, 0]
  expect profile.sites.map(site => site.least_slack) == [0, 0, 0, 0, 3]
  expect profile.sites[1].total_slack == 6
  expect profile.sites[1].main_cause() == :mispredict and profile.sites[0].main_cause() is none
}

test "every cycle of the run is charged to one cause and one address" (sample: Sample) {
  run = sample.run()
  profile = Profile(run)
  expect profile.chain.sum(tally => tally.cycles) == run.cycles
  expect profile.sites.sum(site => site.chain_cycles) == run.cycles
  expect profile.sites.sum(site => site.runs) == run.addresses.size
  expect profile.sites.sum(site => site.waited.sum()) == profile.waits.sum(tally => tally.cycles)
}
