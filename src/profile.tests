import ./assembler { assemble }
import ./machine { Latencies, Shape }
import ./sample_runs { Sample, small_memory }

test "a loop, worked by hand" {
  // The first branch is mispredicted, so the second multiplication only starts in cycle 17. The
  // last branch is mispredicted too, but the third multiplication hides that.
  source = "set r1, 3\nagain: mul r2, r2, 3\nsub r1, r1, 1\nbne r1, r0, again\nhalt"
  run = pipeline.emulate(assemble(source), small_memory, Shape {}, Latencies {}).run
  profile = Profile(run)
  expect run.cycles == 37
  expect profile.chain[Cause.multiply.kind()] == Tally { count: 2, cycles: 20 }
  expect profile.chain[Cause.mispredict.kind()] == Tally { count: 1, cycles: 12 }
  expect profile.waits[Cause.mispredict.kind()] == Tally { count: 2, cycles: 16 + 15 }
  expect profile.sites.map(site => site.runs) == [1, 3, 3, 3, 1]
  expect profile.sites.map(site => site.chain_cycles) == [2, 21, 1, 13, 0]
  expect profile.sites.map(site => site.least_slack) == [0, 0, 0, 0, 3]
  expect profile.sites[1].total_slack == 6
  expect profile.sites[1].main_cause() == :mispredict and profile.sites[0].main_cause() is none
}

test "every cycle of the run is charged to one cause and one address" (sample: Sample) {
  run = sample.run()
  profile = Profile(run)
  expect profile.chain.sum(tally => tally.cycles) == run.cycles
  expect profile.sites.sum(site => site.chain_cycles) == run.cycles
  expect profile.sites.sum(site => site.runs) == run.addresses.size
  expect profile.sites.sum(site => site.waited.sum()) == profile.waits.sum(tally => tally.cycles)
}

fn tally_of(cycles: [Int]) -> Tally { Tally { count: cycles.size, cycles: cycles.sum() } }

fn waits_of(schedule: Schedule, numbers: [Size]) -> List<Wait> {
  numbers.filter_map(number => waits.before_fetch(schedule, number))
    + numbers.filter_map(number => waits.before_execution(schedule, number))
}

test "each total is the sum of its own rows, at any latencies" (sample: Sample, speeds: Latencies) {
  run = pipeline.emulate(sample.program(), small_memory, sample.shape(), speeds).run
  profile = Profile(run)
  schedule = run.schedule()
  slacks = slack.slacks(schedule)
  numbers = List.filled_by(run.addresses.size, number => Size(number))

  // Each of the chain's links, as its cause, its cycles and the address that it comes from.
  var links = List<(Cause, Int, u32)>()
  schedule.critical_chain().each_link((link, event) => {
    cause = Cause.of(link)
    links.push((cause, Int(speeds.cycles(cause)), run.addresses[(event - link.distance()) / 3]))
  })

  all_waits = waits_of(schedule, numbers)
  for cause in Cause.all {
    expect profile.chain[cause.kind()]
      == tally_of(links.filter(link => link.0 == cause).map(link => link.1))
    expect profile.waits[cause.kind()]
      == tally_of(all_waits.filter(wait => wait.cause == cause).map(wait => wait.cycles))
  }

  expect profile.sites.map(site => u32(site.address)) == Set.of(run.addresses).keys().sorted()
  for site in profile.sites {
    address = site.address
    own = numbers.filter(number => run.addresses[number] == address)
    expect site.runs == own.size
    expect site.total_slack == own.sum(number => slacks[3 * number + 1])
    expect site.chain_cycles == links.filter(link => link.2 == address).sum(link => link.1)

    own_waits = waits_of(schedule, own)
    for cause in Cause.all {
      expect site.waited[cause.kind()]
        == own_waits.filter(wait => wait.cause == cause).sum(wait => wait.cycles)
    }
  }
}
