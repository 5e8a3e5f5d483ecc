// Tries the improvements that `run` was given: alone, in pairs and all together.
import ./gains { Gain }
import ./parts { Improvement, are_allowed }
import ./pipeline { Run }
import ./verdicts { Pair }

// Both lists are in the order that they were tried.
pub data Forecast { gains: List<Gain>, pairs: List<Pair> }

pub spec fn only_sizes_lose(found: [Gain]) -> Bool {
  every gain in found {
    gain.saved >= 0 or gain.improvements.any(one => one is :bigger(_, _))
  }
}

// Whether each gain is measured on its machine's own graph, and each verdict is on those.
pub spec fn Forecast.is_measured(self, run: Run) -> Bool {
  every gain in @gains { gain.is_measured(run) } and every pair in @pairs { pair.is_measured(run) }
}

// This runs the program again for each other set of sizes, so it can fault.
pub fn Forecast.measure(run: Run, improvements: [Improvement]) -> Forecast {
  proved require are_allowed(run.latencies, run.shape, improvements)
  claim if succeeds { result.is_measured(run) and only_sizes_lose(result.gains) }

  found = gains.predict(run, parts.combinations(improvements))
  Forecast { pairs: verdicts.pairs(found, run.cycles), gains: found }
}
