// Predicts what a better machine would save, by measuring a graph again. Faster parts only shorten
// a graph's links, but bigger ones change which links there are, so they need a new graph.
part proofs/gains

import parallel
import ./graph { Costs, Event, end_of, length_of, time_of }
import ./machine { Shape }
import ./parts { Improvement, are_only_faster, enlarged, improved }
import ./pipeline { Run }

// How many cycles some improvements save when they're all made. A loss is negative.
pub data Gain { improvements: List<Improvement>, saved: Int }

// Whether it comes from the graph of the machine with all of its improvements made.
pub spec fn Gain.is_measured(self, run: Run) -> Bool {
  shape = enlarged(run.shape, @improvements)
  costs = improved(run.latencies, @improvements).costs()
  if shape == run.shape {
    @saved == run.cycles - length_of(run.graph, costs)
  } else {
    pipeline.emulate(run.program, run.limits, shape, run.latencies) returns bigger
      and @saved == run.cycles - length_of(bigger.run.graph, costs)
  }
}

pub fn predict(run: Run, choices: [List<Improvement>]) -> List<Gain> {
  claim if succeeds { result.size == choices.size }
  claim if succeeds {
    every at, gain in result { gain.improvements == choices[at] and gain.is_measured(run) }
  }

  // Making parts faster can always be measured, and never makes the run slower.
  claim if every choice in choices { are_only_faster(run.latencies, choice) } { succeeds }
  claim if succeeds {
    every gain in result {
      if are_only_faster(run.latencies, gain.improvements) { gain.saved >= 0 }
    }
  }

  // The shapes take turns, since each one's graph needs a third as much memory as a whole report.
  var found = List<Gain>()
  for shape, group in choices.group_by(choice => enlarged(run.shape, choice)) {
    invariant every gain in found { gain.is_measured(run) }

    if shape == run.shape {
      found.append(measure(run, run.graph, group))
    } else {
      bigger = run.with_shape(shape)
      found.append(measure(run, bigger.graph, group))
    }
  }

  prove every gain in found {
    if are_only_faster(run.latencies, gain.improvements) { gain.saved >= 0 }
  } by {
    faster_parts_never_lose(run, gain.improvements)
  }

  choices.map(choice => Gain { improvements: choice, saved: saved_by(found, choice) })
}

// Compares the run with a graph, at each choice's latencies.
fn measure(run: Run, events: [Event], choices: [List<Improvement>]) -> List<Gain> {
  claim result.size == choices.size
  claim every at, gain in result {
    gain.improvements == choices[at]
      and gain.saved == run.cycles - length_of(events, improved(run.latencies, choices[at]).costs())
  }

  parallel.map(choices, improvements => {
    after = improved(run.latencies, improvements).costs()
    Gain { improvements, saved: run.cycles - graph.run_length(events, after) }
  })
}

// What these improvements save together. They have to be among the gains.
pub fn saved_by(found: [Gain], improvements: [Improvement]) -> Int {
  claim found.any(gain => gain.improvements == improvements and gain.saved == result)

  gain = found.first_where(gain => gain.improvements == improvements)
  gain?.saved else panic("each choice that's looked up was measured")
}
