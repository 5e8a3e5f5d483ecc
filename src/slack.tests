import ./clocked
import ./sample_graphs { Sketch, diamond, graph_of, plain_times, unit_costs }
import ./pipeline { Run }
import ./processor { Step }
import ./sample_runs { Sample, steps_of }

test "slack, worked by hand" {
  expect slacks(Schedule(diamond(), unit_costs)) == [0, 0, 6, 0, 7]
  expect slacks(Schedule([], unit_costs)) == []
}

test "in any graph, the slack is free and one more cycle isn't" (sketch: Sketch, costs: Costs) {
  events = graph_of(sketch)
  length = plain_times(events, costs, Map()).max() else 0
  for held, slack in slacks(Schedule(events, costs)) {
    for extra in 0..=1 {
      delays = Map.of_pairs([(held, slack + extra)])
      expect plain_times(events, costs, delays).max() == length + extra
    }
  }
}

fn expect_exact_slack(run: Run, steps: [Step], pick: u16) {
  held = Int(pick) % run.graph.size
  slack = slacks(run.schedule())[held]
  for extra in 0..=1 {
    delays = Map.of_pairs([(held, slack + extra)])
    expect clocked.cycle_count(steps, run.shape, run.latencies, delays) == run.cycles + extra
  }
}

test "on a clocked machine, the slack is free and one more cycle isn't" (
  sample: Sample,
  pick: u16,
) {
  expect_exact_slack(sample.run(), steps_of(sample.program()), pick)
}

test "the first instructions' slack ignores all that comes after them" (
  sample: Sample,
  cut: u16,
  pick: u16,
) {
  first = sample.cut_at(cut)
  expect_exact_slack(sample.run_first(first), steps_of(sample.program())[..first], pick)
}
