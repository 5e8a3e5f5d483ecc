import ./sample_graphs { Sketch, diamond, event, graph_of, plain_times, unit_costs }
import ./sample_runs { Sample }

test "the chain takes the slower way" {
  events = diamond()
  var visited = List<(Int, Int)>()
  Schedule(events, unit_costs)
    .critical_chain()
    .each_link((link, at) => { visited.push((at, link.cost(unit_costs))) })

  expect visited == [(1, 10), (3, 1)]
}

test "the first of two links that tie is blamed" {
  events = [event([]), event([(1, 2)]), event([(2, 1), (1, 3), (2, 5)])]
  expect Schedule(events, unit_costs).deciding_link(2) == Link(1, 3)
}

test "the chain ends at the last of the events that end the run" {
  events = [event([]), event([(1, 5)]), event([(2, 2)]), event([(1, 3)]), event([(4, 4)])]
  expect Schedule(events, unit_costs).critical_chain()
    == Chain { last: 3, links: [Link(1, 3), Link(2, 2)] }
}

test "the chain goes back through links that take no time" {
  events = [event([]), event([(1, 0)]), event([(1, 4)])]
  expect Schedule(events, unit_costs).critical_chain()
    == Chain { last: 2, links: [Link(1, 4), Link(1, 0)] }
}

test "following the chain reaches each of its events on time" (sketch: Sketch, costs: Costs) {
  events = [event([])] + graph_of(sketch)
  times = plain_times(events, costs, Map())
  var cycle = 0
  Schedule(events, costs).critical_chain().each_link((link, at) => {
    cycle += link.cost(costs)
    expect events[at].links.has(link) and times[at] == cycle
  })

  expect cycle == times.max()
}

test "the chain is exactly as long as the emulated run" (sample: Sample) {
  run = sample.run()
  costs = sample.latencies().costs()
  chain = Schedule(run.graph, costs).critical_chain()
  expect chain.links.sum(link => link.cost(costs)) == run.cycles
}
