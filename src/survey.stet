// Tries nine improvements, alone and in pairs, for a user who doesn't know what to try.
import ./gains { Gain }
import ./parts { Improvement, is_pair_of }
import ./pipeline { Run }
import ./verdicts { Pair }

// Each list has its largest gain first. Ties stay in the order that they were tried.
pub data Survey { singles: List<Gain>, better_together: List<Pair> }

pub fn candidates(run: Run) -> List<Improvement> {
  parts.halved(run.latencies) + parts.doubled(run.shape)
}

pub spec fn belongs_in_survey(run: Run, pair: Pair) -> Bool {
  is_pair_of(candidates(run), pair.first, pair.second)
    and pair.is_measured(run)
    and pair.verdict is :only_together | :better_together | :first_uncovers_second
      | :second_uncovers_first
}

// This runs the program again for each other set of sizes, so it can fault.
pub fn Survey.measure(run: Run) -> Survey {
  // It has a measured gain for each candidate, and for nothing else.
  claim if succeeds {
    every gain in result.singles {
      gain.is_measured(run)
        and gain.improvements.size == 1
        and candidates(run).has(gain.improvements[0])
    }
  }

  claim if succeeds {
    every one in candidates(run) { result.singles.any(gain => gain.improvements == [one]) }
  }

  // It lists each pair of candidates that does better together, and no other.
  claim if succeeds {
    every pair in result.better_together { belongs_in_survey(run, pair) }
  }

  claim if succeeds {
    every pair: Pair {
      if belongs_in_survey(run, pair) { result.better_together.has(pair) }
    }
  }

  // Nobody is told to buy two parts that save no more than one of them, or than their sum.
  claim if succeeds {
    every pair in result.better_together {
      pair.both_save > max(pair.first_saves, pair.second_saves)
        and pair.both_save > pair.first_saves + pair.second_saves
    }
  }

  claim if succeeds {
    every at in 1..result.singles.size { result.singles[at - 1].saved >= result.singles[at].saved }
  }

  claim if succeeds {
    every at in 1..result.better_together.size {
      result.better_together[at - 1].both_save >= result.better_together[at].both_save
    }
  }

  found = gains.predict(run, parts.singles_and_pairs(candidates(run)))
  pairs = verdicts.pairs(found, run.cycles)

  // Each pair of candidates was judged, and there's only one way to measure it, so none is missed.
  prove every pair in pairs { pair.is_measured(run) }
  prove every pair: Pair {
    if belongs_in_survey(run, pair) { pairs.has(pair) }
  } by {
    prove parts.singles_and_pairs(candidates(run)).has([pair.first, pair.second])
    prove found.any(gain => gain.improvements == [pair.first, pair.second])
    prove pairs.any(other => other.first == pair.first and other.second == pair.second)
    if pairs.first_where(other => other.first == pair.first and other.second == pair.second)
        is some(other) {
      prove other.is_measured(run)
    }
  }

  Survey {
    singles: found.filter(gain => gain.improvements.size == 1).sorted_by(gain => -gain.saved),
    better_together: pairs
      .filter(pair => pair.verdict.is_better_together())
      .sorted_by(pair => -pair.both_save),
  }
}
