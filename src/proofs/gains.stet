// Why a gain that's measured on a bigger machine's graph is that machine's, and why faster parts
// never lose.
part of gains

proof fn measured_on_its_own_graph(run: Run, shape: Shape, events: [Event], gain: Gain) {
  require enlarged(run.shape, gain.improvements) == shape
    and shape != run.shape
    and pipeline.emulate(run.program, run.limits, shape, run.latencies) returns fresh
    and fresh.run.graph == events
  require gain.saved
    == run.cycles - length_of(events, improved(run.latencies, gain.improvements).costs())
  claim gain.is_measured(run)
}

proof fn faster_parts_never_lose(run: Run, improvements: [Improvement]) {
  require are_only_faster(run.latencies, improvements)
  claim length_of(run.graph, improved(run.latencies, improvements).costs()) <= run.cycles

  after = improved(run.latencies, improvements)
  shorter_links_never_lose(run.graph, after.costs(), run.latencies.costs(), run.graph.size)
}

proof fn shorter_links_never_lose(events: [Event], short: Costs, long: Costs, count: Int) {
  claim if every kind in 0..graph.kind_count { short[kind] <= long[kind] } {
    end_of(events, short, count) <= end_of(events, long, count)
      and every at in 0..count { time_of(events, short, at) <= time_of(events, long, at) }
  }

  if count > 0 { shorter_links_never_lose(events, short, long, count - 1) }
}
