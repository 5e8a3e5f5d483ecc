// Why faster parts never lose.
part of gains

proof fn faster_parts_never_lose(run: Run, improvements: [Improvement]) {
  require are_only_faster(run.latencies, improvements)
  claim length_of(run.graph, improved(run.latencies, improvements).costs()) <= run.cycles

  after = improved(run.latencies, improvements)
  shorter_links_never_lose(run.graph, after.costs(), run.latencies.costs(), run.graph.size)
}

proof fn shorter_links_never_lose(events: [Event], short: Costs, long: Costs, count: Int) {
  claim if every kind in 0..graph.kind_count { short[kind] <= long[kind] } {
    end_of(events, short, count) <= end_of(events, long, count)
      and every at in 0..count { time_of(events, short, at) <= time_of(events, long, at) }
  }

  if count > 0 { shorter_links_never_lose(events, short, long, count - 1) }
}
