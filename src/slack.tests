import ./clocked
import ./sample_graphs { Sketch, diamond, graph_of, plain_times, unit_costs }
import ./sample_runs { Sample, steps_of }

test "slack, worked by hand" {
  expect slacks(Schedule(diamond(), unit_costs)) == [0, 0, 6, 0, 7]
  expect slacks(Schedule([], unit_costs)) == []
}

test "in any graph, the slack is free and one more cycle isn't" (sketch: Sketch, costs: Costs) {
  events = graph_of(sketch)
  length = plain_times(events, costs, Map()).max() else 0
  for held, slack in slacks(Schedule(events, costs)) {
    for extra in 0..=1 {
      delays = Map.of_pairs([(held, slack + extra)])
      expect plain_times(events, costs, delays).max() == length + extra
    }
  }
}

test "on a clocked machine, the slack is free and one more cycle isn't" (
  sample: Sample,
  pick: u16,
) {
  run = sample.run()
  held = Int(pick) % run.graph.size
  slack = slacks(run.schedule())[held]
  steps = steps_of(sample.program())
  for extra in 0..=1 {
    delays = Map.of_pairs([(held, slack + extra)])
    expect clocked.cycle_count(steps, sample.shape(), sample.latencies(), delays)
      == run.cycles + extra
  }
}
