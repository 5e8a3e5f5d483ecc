import ./sample_graphs { Sketch, diamond, event, graph_of, plain_times, unit_costs }

test "an event waits for its slowest link" {
  expect earliest_times(diamond(), unit_costs) == [0, 10, 3, 11, 4]
  expect run_length(diamond(), unit_costs) == 11
}

test "an empty graph takes no time" { expect run_length([], unit_costs) == 0 }

test "the times match a plain version's" (sketch: Sketch, costs: Costs) {
  events = graph_of(sketch)
  expected = plain_times(events, costs, Map())
  expect earliest_times(events, costs) == expected
  expect run_length(events, costs) == (expected.max() else 0)
}

test "the longest links work, however often the recent times wrap around" {
  events = List.filled(3 * (reach - 1) + 1, event([(reach - 1, 7)]))
  expect run_length(events, unit_costs) == 21
}
