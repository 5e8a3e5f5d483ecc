// Why a graph that was recorded with one set of latencies is exact for any other.
part of pipeline

// Gives the same instructions to two pipelines that differ only in their latencies. Nothing calls
// this. It's an ordinary function because a claim can't make a call that edits its argument.
pub fn latencies_change_no_link(
  all_needs: [Needs],
  shape: Shape,
  one: Latencies,
  other: Latencies,
) -> Bool {
  proved require every number, needs in all_needs { needs.precede(number) }
  claim result

  var first = Pipeline { width: shape.width, window: shape.window, latencies: one }
  var second = Pipeline { width: shape.width, window: shape.window, latencies: other }
  for number, needs in all_needs {
    invariant first.number == number and second.number == number
    invariant first.graph == second.graph and first.follows_mispredict == second.follows_mispredict

    if max(first.cycles, second.cycles) > max_cycles { break }
    first.advance(needs)
    second.advance(needs)
  }

  first.graph == second.graph
}
