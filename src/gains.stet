// Predicts what a faster machine would save, by shortening links and measuring the graph again.
import parallel
import ./graph { Costs, Event, end_of, length_of, time_of }
import ./machine { Latencies, Latency }

// The parts of the machine that can be made faster.
pub type Part = memory | multiply | cache | branch

// An improvement gives one part a new latency.
pub data Improvement { part: Part, latency: Latency }

pub fn Part.latency(self, latencies: Latencies) -> Latency {
  match self {
    :memory => latencies.memory
    :multiply => latencies.multiply
    :cache => latencies.cache
    :branch => latencies.branch
  }
}

// Whether no part would get a higher latency than it has.
pub spec fn none_is_slower(base: Latencies, improvements: [Improvement]) -> Bool {
  every one in improvements { one.latency <= one.part.latency(base) }
}

pub spec fn names_each_part_once(improvements: [Improvement]) -> Bool {
  every later in 0..improvements.size {
    every earlier in 0..later { improvements[earlier].part != improvements[later].part }
  }
}

// What to try if the user doesn't say: each part takes half as long.
pub fn halved(base: Latencies) -> List<Improvement> {
  claim none_is_slower(base, result) and names_each_part_once(result)
  claim every part: Part {
    result.has(Improvement { part, latency: part.latency(base) / 2 })
  }

  Part.all.map(part => Improvement { part, latency: part.latency(base) / 2 })
}

pub type BadRequest = repeated(Part) | slower(Part)

pub fn check_requests(base: Latencies, improvements: [Improvement]) fails BadRequest {
  claim succeeds == (none_is_slower(base, improvements) and names_each_part_once(improvements))

  for at, improvement in improvements {
    part = improvement.part
    if improvement.latency > part.latency(base) { fail :slower(part) }
    if improvements[..at].any(earlier => earlier.part == part) { fail :repeated(part) }
  }
}

pub fn improved(base: Latencies, improvements: [Improvement]) -> Latencies {
  // A part that's named gets a latency that was asked for it, and any other is left alone.
  claim every part: Part {
    if improvements.any(one => one.part == part) {
      improvements.has(Improvement { part, latency: part.latency(result) })
    } else {
      part.latency(result) == part.latency(base)
    }
  }

  Latencies {
    memory: new_latency(:memory, base, improvements),
    multiply: new_latency(:multiply, base, improvements),
    cache: new_latency(:cache, base, improvements),
    branch: new_latency(:branch, base, improvements),
  }
}

fn new_latency(part: Part, base: Latencies, improvements: [Improvement]) -> Latency {
  improvements.first_where(improvement => improvement.part == part)?.latency else part.latency(base)
}

// Returns each improvement alone, then each pair, and then all of them if that's more than a pair.
pub fn combinations(improvements: [Improvement]) -> List<List<Improvement>> {
  claim every choice in result {
    every one in choice { improvements.has(one) }
  }

  var found: List<List<Improvement>> = improvements.map(improvement => [improvement])
  for at, first in improvements {
    for second in improvements[at + 1..] { found.push([first, second]) }
  }

  if improvements.size > 2 { found.push(copy improvements) }
  found
}

// How many cycles some improvements save when they're all made.
pub data Gain { improvements: List<Improvement>, saved: Int }

pub fn predict(events: [Event], base: Latencies, choices: [List<Improvement>]) -> List<Gain> {
  claim result.size == choices.size
  claim every at, gain in result { gain.improvements == choices[at] }

  // Each gain comes from the graph with all of its improvements made.
  claim every gain in result {
    gain.saved
      == length_of(events, base.costs())
        - length_of(events, improved(base, gain.improvements).costs())
  }

  // Making parts faster never makes the run slower.
  claim every gain in result {
    if gain.improvements.all(one => one.latency <= one.part.latency(base)) { gain.saved >= 0 }
  }

  before = graph.run_length(events, base.costs())
  parallel.map(choices, improvements => {
    after = improved(base, improvements).costs()
    proof shorter_links_never_lose(events, after, base.costs(), events.size)
    Gain { improvements, saved: before - graph.run_length(events, after) }
  })
}

proof fn shorter_links_never_lose(events: [Event], short: Costs, long: Costs, count: Int) {
  claim if every kind in 0..graph.kind_count { short[kind] <= long[kind] } {
    end_of(events, short, count) <= end_of(events, long, count)
      and every at in 0..count { time_of(events, short, at) <= time_of(events, long, at) }
  }

  if count > 0 { shorter_links_never_lose(events, short, long, count - 1) }
}

pub type Interaction =
  | slower
  | no_help
  | too_little
  | first_is_enough
  | second_is_enough
  | only_together
  | first_uncovers_second  // The second only helps once the first has been made.
  | second_uncovers_first
  | better_together
  | independent
  | overlapping

// Compares what two improvements save alone with what they save together, in a run that takes
// `cycles` without either. The start and end of a run give nearly any improvement a few cycles, so
// a twentieth of the pair's gain counts as nothing.
pub fn interaction(first: Int, second: Int, both: Int, cycles: Int) -> Interaction {
  // The rules in NOTES.md, with no rounding.
  claim (result is :slower) == (both < 0)
  claim (result is :no_help) == (both == 0)
  claim (result is :too_little) == (both > 0 and 100 * both < cycles)

  spec matters = both > 0 and 100 * both >= cycles
  claim (result is :first_is_enough) == (matters and first >= both and first >= second)
  claim (result is :second_is_enough) == (matters and second >= both and second > first)

  spec needs_both = matters and first < both and second < both
  spec a = max(first, 0)
  spec b = max(second, 0)
  claim if needs_both {
    (result is :only_together) == (20 * a <= both and 20 * b <= both)
      and (result is :independent) == (-both <= 20 * (both - a - b) <= both)
      and (result is :overlapping) == (20 * (both - a - b) < -both)
  }

  claim if needs_both and result is not (:only_together | :independent | :overlapping) {
    (result is :first_uncovers_second) == (20 * b <= both - a)
      and (result is :second_uncovers_first) == (20 * a <= both - b)
  }

  // Nobody is told to buy both unless together they save more than either, and than the two apart.
  claim if result.is_better_together() {
    both > 0 and both > first and both > second and both > first + second
  }

  if both < 0 { return :slower }
  if both == 0 { return :no_help }
  if both < cycles.ceil_div(100) { return :too_little }
  if max(first, second) >= both {
    return if first >= second { :first_is_enough } else { :second_is_enough }
  }

  // A part that loses alone counts as saving nothing, so undoing its loss isn't taken for a gain.
  (first_gain, second_gain) = (max(first, 0), max(second, 0))
  negligible = both / 20
  surplus = both - first_gain - second_gain

  if max(first_gain, second_gain) <= negligible { return :only_together }
  if surplus < -negligible { return :overlapping }
  if surplus <= negligible { return :independent }

  // One uncovers the other if that saves next to nothing alone, beside what it adds afterward.
  if second_gain <= (both - first_gain) / 20 { return :first_uncovers_second }
  if first_gain <= (both - second_gain) / 20 { return :second_uncovers_first }
  :better_together
}

pub fn Interaction.is_better_together(self) -> Bool {
  self is :only_together | :first_uncovers_second | :second_uncovers_first | :better_together
}
