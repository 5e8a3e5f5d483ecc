// Tries nine improvements, alone and in pairs, for a user who doesn't know what to try.
import ./gains { Gain, Improvement, Pair }
import ./pipeline { Run }

// Each list has its largest gain first. Ties stay in the order that they were tried.
pub data Survey { singles: List<Gain>, better_together: List<Pair> }

pub fn candidates(run: Run) -> List<Improvement> {
  gains.halved(run.latencies) + gains.doubled(run.shape)
}

pub fn Survey.new(run: Run) -> Survey {
  found = gains.predict(run, gains.singles_and_pairs(candidates(run)))
  Survey {
    singles: found.filter(gain => gain.improvements.size == 1).sorted_by(gain => -gain.saved),
    better_together: gains.pairs(found, run.cycles)
      .filter(pair => pair.verdict.is_better_together())
      .sorted_by(pair => -pair.both_save),
  }
}
