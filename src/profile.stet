// Adds up a run's critical chain, waits and slack, by cause and by place in the program.
import ./footprint { Footprint }
import ./graph { kind_count, length_of }
import ./machine { Cause }
import ./pipeline { Run, Stage, instruction_of }
import ./schedule { Schedule }
import ./slack { is_free }
import ./waits { Wait }

// How often something happened, and how many cycles that came to.
pub data Tally { count: Int = 0, cycles: Int = 0 }

fn Tally.add(edit self, cycles: Int) {
  @count += 1
  @cycles += cycles
}

// The totals over every run of the instruction at one address.
pub data Site {
  address: Size,
  runs: Int = 0,
  chain_cycles: Int = 0,
  least_slack: Int = Int.max_value(),
  total_slack: Int = 0,
  waited: [Int; kind_count] = [0; kind_count],  // The cycles, by the cause's kind.
}

// Returns the cause that it waited longest for, if it ever waited.
pub fn Site.main_cause(self) -> Cause? {
  Cause.all.filter(cause => @waited[cause.kind()] > 0).max_by(cause => @waited[cause.kind()])
}

// The arrays have an item for each kind of link, and `sites` has one for each address that ran, in
// order. So a large program costs little, if little of it runs.
pub data Profile {
  chain: [Tally; kind_count] = [Tally {}; kind_count],
  waits: [Tally; kind_count] = [Tally {}; kind_count],
  sites: List<Site> = [],
  places: List<u32> = [],  // Where each address that ran is in `sites`.
}

// Whether delaying one of the executions at this address would lengthen the run.
pub spec fn can_lengthen(run: Run, address: Int, delay: Int) -> Bool {
  any number, ran in run.addresses {
    ran == address
      and not is_free(run.graph, run.latencies.costs(), Stage.execution.event_of(number), delay)
  }
}

// Whether each address that ran has exactly one site, which `places` leads to.
pub spec fn Profile.has_sites_for(self, run: Run) -> Bool {
  every address in run.addresses {
    address < @places.size
      and @places[address] < @sites.size
      and @sites[@places[address]].address == address
  }
    and every place, site in @sites {
      site.address < @places.size and @places[site.address] == place
    }
}

pub fn Profile.new(run: Run) -> Profile {
  // The chain's cycles add up to the run's, both by cause and by address.
  claim result.chain.sum(tally => tally.cycles) == run.cycles
  claim result.sites.sum(site => site.chain_cycles) == run.cycles

  // Any one run of an instruction can be delayed by the least slack that's given for its address.
  claim result.has_sites_for(run)
  claim every number, address in run.addresses {
    every delay: Size {
      if delay <= result.sites[result.places[address]].least_slack {
        is_free(run.graph, run.latencies.costs(), Stage.execution.event_of(number), delay)
      }
    }
  }

  // No greater number would do.
  claim every site in result.sites {
    every delay: Size {
      if delay > site.least_slack { can_lengthen(run, site.address, delay) }
    }
  }

  schedule = run.schedule()
  var profile = Profile.with_empty_sites(run)
  profile.add_chain(run, schedule)
  profile.add_instructions(run, schedule)
  profile
}

fn Profile.with_empty_sites(run: Run) -> Profile {
  claim result.has_sites_for(run)
  claim result.chain.sum(tally => tally.cycles) == 0
  claim result.sites.sum(site => site.chain_cycles) == 0
  claim every site in result.sites { site.least_slack == Int.max_value() }

  footprint = Footprint(run)
  Profile {
    sites: footprint.addresses.map(address => Site { address }),
    places: take footprint.places,
  }
}

// A link's cycles are charged to the instruction that it comes from. So the restart after a
// mispredicted branch is charged to the branch.
fn Profile.add_chain(edit self, run: Run, schedule: Schedule) {
  claim @chain.sum(tally => tally.cycles)
    == (old @chain).sum(tally => tally.cycles) + length_of(schedule.events, schedule.costs)
  claim @sites.sum(site => site.chain_cycles)
    == (old @sites).sum(site => site.chain_cycles) + length_of(schedule.events, schedule.costs)

  schedule.critical_chain().each_link((link, event) => {
    cycles = link.cost(schedule.costs)
    @chain[link.kind()].add(cycles)
    address = run.addresses[instruction_of(event - link.distance())]
    @sites[@places[address]].chain_cycles += cycles
  })
}

fn Profile.add_instructions(edit self, run: Run, schedule: Schedule) {
  proved require schedule.events == run.graph and schedule.costs == run.latencies.costs()
  proved require @has_sites_for(run)
  proved require every site in @sites { site.least_slack == Int.max_value() }
  claim @chain == old @chain
  claim @sites.sum(site => site.chain_cycles) == (old @sites).sum(site => site.chain_cycles)
  claim @has_sites_for(run)
  claim every number, address in run.addresses {
    every delay: Size {
      if delay <= @sites[@places[address]].least_slack {
        is_free(schedule.events, schedule.costs, Stage.execution.event_of(number), delay)
      }
    }
  }

  claim every site in @sites {
    every delay: Size {
      if delay > site.least_slack { can_lengthen(run, site.address, delay) }
    }
  }

  slacks = slack.slacks(schedule)
  for number, address in run.addresses {
    spare = slacks[Stage.execution.event_of(number)]
    edit site = @sites[@places[address]]
    site.runs += 1
    site.least_slack = min(site.least_slack, spare)
    site.total_slack += spare

    if waits.before_fetch(schedule, number) is some(wait) { @add_wait(address, wait) }
    if waits.before_execution(schedule, number) is some(wait) { @add_wait(address, wait) }
  }
}

fn Profile.add_wait(edit self, address: u32, wait: Wait) {
  @waits[wait.cause.kind()].add(wait.cycles)
  @sites[@places[address]].waited[wait.cause.kind()] += wait.cycles
}
