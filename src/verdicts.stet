// Judges pairs of improvements, by comparing what they save alone with what they save together.
import ./gains { Gain, saved_by }
import ./parts { Improvement }
import ./pipeline { Run }

// What two improvements save alone and together, and what that says of them.
pub data Pair {
  first: Improvement,
  second: Improvement,
  first_saves: Int,
  second_saves: Int,
  both_save: Int,
  verdict: Interaction,
}

// Whether its three gains are measured, and are weighed against the run before any improvement.
pub spec fn Pair.is_measured(self, run: Run) -> Bool {
  Gain { improvements: [@first], saved: @first_saves }.is_measured(run)
    and Gain { improvements: [@second], saved: @second_saves }.is_measured(run)
    and Gain { improvements: [@first, @second], saved: @both_save }.is_measured(run)
    and @verdict == interaction(@first_saves, @second_saves, @both_save, run.cycles)
}

// Judges each pair among the gains, in order, for a run that takes `cycles` without any of them.
pub fn pairs(found: [Gain], cycles: Int) -> List<Pair> {
  claim every pair in result {
    found.has(Gain { improvements: [pair.first], saved: pair.first_saves })
      and found.has(Gain { improvements: [pair.second], saved: pair.second_saves })
      and found.has(Gain { improvements: [pair.first, pair.second], saved: pair.both_save })
      and pair.verdict == interaction(pair.first_saves, pair.second_saves, pair.both_save, cycles)
  }

  claim every gain in found {
    if gain.improvements.size == 2 {
      result.any(pair => pair.first == gain.improvements[0] and pair.second == gain.improvements[1])
    }
  }

  var judged = List<Pair>()
  for gain in found {
    [first, second] = gain.improvements[..] else continue
    (first_saves, second_saves) = (saved_by(found, [first]), saved_by(found, [second]))
    verdict = interaction(first_saves, second_saves, gain.saved, cycles)
    judged.push(Pair { first, second, first_saves, second_saves, both_save: gain.saved, verdict })
  }

  judged
}

pub type Interaction =
  | slower
  | no_help
  | too_little
  | first_is_enough
  | second_is_enough
  | only_together
  | first_uncovers_second  // The second only helps once the first has been made.
  | second_uncovers_first
  | better_together
  | independent
  | overlapping

// Compares what two improvements save alone with what they save together, in a run that takes
// `cycles` without either. The start and end of a run give nearly any improvement a few cycles, so
// a twentieth of the pair's gain counts as nothing.
pub fn interaction(first: Int, second: Int, both: Int, cycles: Int) -> Interaction {
  // The rules in NOTES.md, with no rounding.
  claim (result is :slower) == (both < 0)
  claim (result is :no_help) == (both == 0)
  claim (result is :too_little) == (both > 0 and 100 * both < cycles)

  spec matters = both > 0 and 100 * both >= cycles
  claim (result is :first_is_enough) == (matters and first >= both and first >= second)
  claim (result is :second_is_enough) == (matters and second >= both and second > first)

  spec needs_both = matters and first < both and second < both
  spec a = max(first, 0)
  spec b = max(second, 0)
  claim if needs_both {
    (result is :only_together) == (20 * a <= both and 20 * b <= both)
      and (result is :independent) == (-both <= 20 * (both - a - b) <= both)
      and (result is :overlapping) == (20 * (both - a - b) < -both)
  }

  claim if needs_both and result is not (:only_together | :independent | :overlapping) {
    (result is :first_uncovers_second) == (20 * b <= both - a)
      and (result is :second_uncovers_first) == (20 * a <= both - b)
  }

  // Nobody is told to buy both unless together they save more than either, and than the two apart.
  claim if result.is_better_together() {
    both > 0 and both > first and both > second and both > first + second
  }

  if both < 0 { return :slower }
  if both == 0 { return :no_help }
  if both < cycles.ceil_div(100) { return :too_little }
  if max(first, second) >= both {
    return if first >= second { :first_is_enough } else { :second_is_enough }
  }

  // A part that loses alone counts as saving nothing, so undoing its loss isn't taken for a gain.
  (first_gain, second_gain) = (max(first, 0), max(second, 0))
  negligible = both / 20
  surplus = both - first_gain - second_gain

  if max(first_gain, second_gain) <= negligible { return :only_together }
  if surplus < -negligible { return :overlapping }
  if surplus <= negligible { return :independent }

  // One uncovers the other if that saves next to nothing alone, beside what it adds afterward.
  if second_gain <= (both - first_gain) / 20 { return :first_uncovers_second }
  if first_gain <= (both - second_gain) / 20 { return :second_uncovers_first }
  :better_together
}

pub fn Interaction.is_better_together(self) -> Bool {
  self is :only_together | :first_uncovers_second | :second_uncovers_first | :better_together
}
