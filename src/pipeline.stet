// The emulator. It times each instruction, and records in a graph all that it had to wait for.
//
// Instructions are fetched in order, and execute as soon as they can. Nothing waits for a later
// instruction, so each one is timed as it comes, and idle cycles cost nothing to emulate.
part proofs/pipeline

import ./code { Instruction, is_valid_program }
import ./graph { Event, Link, arrival, length_of, no_link, time_of }
import ./hazards { Dependency, Hazards, Needs }
import ./machine { Cause, Count, Latencies, Shape, max_window }
import ./processor { Extent, Fault, Limits }
import ./schedule { Schedule }

// Each instruction adds one event to the graph for each of these, in this order.
pub type Stage = fetch | execution | completion
const stage_count = 3

pub fn Stage.event_of(self, number: Int) -> Int { number * stage_count + Int(self) }
pub fn Stage.of(event: Size) -> Stage { Stage.all[event % stage_count] }
pub fn instruction_of(event: Size) -> Size { event / stage_count }

// A cycle is an Int. Stopping here leaves ample room for one more instruction's latencies.
const max_cycles = 1 << 62

pub type Run {
  pub readonly program: List<Instruction>,
  pub readonly limits: Limits,
  pub readonly shape: Shape,
  pub readonly latencies: Latencies,
  pub readonly extent: Extent,
  pub readonly addresses: List<u32>,  // Where each instruction that ran is in the program.
  pub readonly graph: List<Event>,
  pub readonly cycles: Int,  // This comes from the emulator's own timing, and not from the graph.
}
  claim is_valid_program(@program)

  // However few instructions are asked for, a program that runs away or faults has no run.
  claim processor.find_extent(@program, @limits) returns extent and extent == @extent

  // Just the extent's instructions are recorded, and it's cut off unless the last is a halt.
  claim @addresses.size == @extent.size > 0
  claim @program.get(@addresses[@extent.size - 1]) is some(last)
    and @extent.is_cut_off == (last.op is not :halt)

  // The emulator counts exactly as many cycles as the graph's longest chain has.
  claim @cycles == length_of(@graph, @latencies.costs())

pub fn Run.schedule(self) -> Schedule {
  claim result.events == @graph and result.costs == @latencies.costs()
  claim length_of(result.events, result.costs) == @cycles

  Schedule(@graph, @latencies.costs())
}

pub spec fn Run.stops_as_asked(self) -> Bool {
  if @limits.first is some(first) {
    @addresses.size == first or @addresses.size < first and not @extent.is_cut_off
  } else {
    not @extent.is_cut_off
  }
}

// A run, and the numbers that its timed instructions printed. Those are kept beside it, so that
// they can be dropped while the run is still in use.
pub data Recording { run: Run, printed: List<Int> }

pub fn emulate(
  program: [Instruction],
  limits: Limits,
  shape: Shape,
  latencies: Latencies,
) -> Recording {
  proved require is_valid_program(program)
  claim if succeeds {
    result.run.program == program
      and result.run.limits == limits
      and result.run.shape == shape
      and result.run.latencies == latencies
  }

  // Whatever the program does, it halts within the limit or gets a fault.
  claim never panics
  claim terminates
  claim if succeeds { 0 < result.run.addresses.size <= limits.max_instructions }

  // No more than the first instructions are recorded, and fewer only if they end with the halt.
  claim if succeeds { result.run.stops_as_asked() }

  // However few are asked for, a program that runs away or faults has no run to report.
  claim if succeeds {
    processor.find_extent(program, Limits { ..limits, first: none }) returns _
  }

  // Recording a runaway could fill the computer's memory before it reached the limit.
  extent = processor.find_extent(program, limits)
  record(program, limits, extent, shape, latencies)
}

// Records the same instructions on a machine of other sizes. The program is known to halt, so this
// doesn't run the part that was cut off.
pub fn Run.with_shape(self, shape: Shape) -> Run {
  // A fresh emulation would finish too, and with the same graph.
  claim if succeeds { emulate(@program, @limits, shape, @latencies) returns _ }
  claim if succeeds {
    emulate(@program, @limits, shape, @latencies) returns fresh and fresh.run.graph == result.graph
  }

  recording = record(@program, @limits, @extent, shape, @latencies)
  take recording.run
}

fn record(
  program: [Instruction],
  limits: Limits,
  extent: Extent,
  shape: Shape,
  latencies: Latencies,
) -> Recording {
  proved require is_valid_program(program)
  proved require processor.find_extent(program, limits) returns found and found == extent
  claim if succeeds { result.run.stops_as_asked() }

  // Dependencies are found for the machine that was asked for. proofs/hazards.stet has their rules.
  claim before Hazards.new(modeled, _, words) { modeled == shape and words == limits.memory_words }

  var hazards = Hazards(shape, program.size, limits.memory_words)
  var pipeline = Pipeline { width: shape.width, window: shape.window, latencies }
  var addresses = List<u32>(), printed = List<Int>()

  // A list that grows by doubling can hold its items twice, which README.md doesn't allow for.
  pipeline.graph.reserve_exact(extent.size * stage_count)
  addresses.reserve_exact(extent.size)
  printed.reserve_exact(extent.size)

  processor.execute(program, limits.memory_words, extent.size, step => {
    invariant hazards.fits(program.size, limits.memory_words) and hazards.precede(addresses.size)

    if pipeline.cycles > max_cycles { fail Fault.too_many_cycles }
    pipeline.advance(hazards.admit(addresses.size, step))
    addresses.push(step.address)
    if step.printed is some(number) { printed.push(number) }
  })

  run = Run {
    program,
    limits,
    shape,
    latencies,
    extent,
    addresses,
    cycles: pipeline.cycles,
    graph: take pipeline.graph,
  }

  Recording { run, printed }
}

type Pipeline {
  width: Count,
  window: Count,
  latencies: Latencies,
  number: Size = 0,  // The number of the next instruction.
  follows_mispredict: Bool = false,

  // The cycles in which the latest instructions were fetched and completed, by their numbers.
  fetched: [Int; max_window] = [0; max_window],
  completed: [Int; max_window] = [0; max_window],
  cycles: Int = 0,
  graph: List<Event> = [],
}
  claim @graph.size == @number * stage_count
  claim @cycles == length_of(@graph, @latencies.costs())
  claim every recent in max(@number - max_window, 0)..@number {
    @fetched[recent % max_window] == time_of(@graph, @latencies.costs(), recent * stage_count)
      and @completed[recent % max_window]
        == time_of(@graph, @latencies.costs(), recent * stage_count + 2)
  }

// A link, and the first cycle in which it lets its event happen.
type Bound { link: Link, cycle: Int }

const unbound = Bound { link: no_link, cycle: 0 }

// Whether the cycle is the one that the link stands for, as a link of the event `at`.
spec fn Pipeline.agrees(self, bound: Bound, at: Int) -> Bool {
  bound.cycle == arrival(@graph, @latencies.costs(), at, bound.link)
    and (not bound.link.exists(at) or at - bound.link.distance() < @graph.size)
}

// Where links tie, the first is blamed. So each event lists its ordinary links before its stalls.
fn Pipeline.advance(edit self, needs: Needs) {
  proved require needs.precede(@number) and @cycles <= max_cycles
  claim never panics
  claim @latencies == old @latencies and @number == old @number + 1

  width = @after_fetch(@width, :fetch_width)
  order = @after_fetch(1, :fetch_order)
  window = @after_completion(@window, :fetch, :window)
  restart = if @follows_mispredict { @after_completion(1, :fetch, :mispredict) } else { unbound }
  fetch = max(max(width.cycle, order.cycle), max(window.cycle, restart.cycle))

  a = @after_dependency(needs.dependencies[0])
  b = @after_dependency(needs.dependencies[1])
  c = @after_dependency(needs.dependencies[2])
  start = max(max(fetch + @latencies.cycles(:decode), a.cycle), max(b.cycle, c.cycle))
  completion = start + @latencies.cycles(needs.work)

  spec before = @graph
  @graph.extend([
    Event { links: [width.link, order.link, window.link, restart.link] },
    Event { links: [Link(1, Cause.decode.kind()), a.link, b.link, c.link] },
    Event { links: [Link(1, needs.work.kind()), no_link, no_link, no_link] },
  ])

  // The graph gives the three new events the same cycles as the emulator did.
  spec costs = @latencies.costs()
  proof graph.later_events_change_nothing(before, @graph, costs, before.size)
  prove time_of(@graph, costs, before.size) == fetch
  prove time_of(@graph, costs, before.size + 1) == start       // This one waits for the fetch.
  prove time_of(@graph, costs, before.size + 2) == completion  // This one may end the run.

  @fetched[@number % max_window] = fetch
  @completed[@number % max_window] = completion
  @cycles = max(@cycles, completion)
  @follows_mispredict = needs.is_mispredicted
  @number += 1
}

// Makes the next fetch wait for the fetch `age` instructions ago, if there was one.
inline fn Pipeline.after_fetch(self, age: Count, cause: Cause) -> Bound {
  claim @agrees(result, @graph.size)

  if age > @number { return unbound }
  Bound {
    link: Link(age * stage_count, cause.kind()),
    cycle: @fetched[(@number - age) % max_window] + @latencies.cycles(cause),
  }
}

// Makes a stage of the next instruction wait for the completion `age` instructions ago.
inline fn Pipeline.after_completion(self, age: Count, stage: Stage, cause: Cause) -> Bound {
  claim @agrees(result, stage.event_of(@number))

  if age > @number { return unbound }
  Bound {
    link: Link(stage.event_of(age) - Stage.completion.event_of(0), cause.kind()),
    cycle: @completed[(@number - age) % max_window] + @latencies.cycles(cause),
  }
}

// An instruction that has left the window completed before this one was fetched, whatever the
// latencies are. So it needs no link, and that keeps every link short.
inline fn Pipeline.after_dependency(self, dependency: Dependency) -> Bound {
  claim @agrees(result, @graph.size + 1)

  age = @number - dependency.number
  if age >= @window { unbound } else { @after_completion(age, :execution, dependency.cause) }
}
