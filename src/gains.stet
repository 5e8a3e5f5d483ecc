// Predicts what a better machine would save, by measuring a graph again. Faster parts only shorten
// a graph's links, but bigger ones change which links there are, so they need a new graph.
import parallel
import ./graph { Costs, Event, end_of, length_of, time_of }
import ./machine { Latencies, Latency, Shape, max_cache_lines, max_window }
import ./pipeline { Run }

// The parts of the machine that can be made faster.
pub type Part = memory | multiply | cache | branch

// The parts that can be made bigger, with their options' names and limits.
pub table Resource | label: Str     | limit: Int {
  width            | "width"        | max_window
  window           | "window"       | max_window
  multipliers      | "multipliers"  | max_window
  memory_slots     | "memory-slots" | max_window
  cache_lines      | "cache-lines"  | max_cache_lines
}

pub Resource is Shown, FromText {
  misfit = "has to be one of width, window, multipliers, memory-slots, cache-lines"

  fn text(self) -> Text { @label }
  fn read(text: Str) -> Resource? { Resource.all.first_where(resource => resource.label == text) }
}

// An improvement gives one part a new latency or a new size.
pub type Improvement = faster(Part, Latency) | bigger(Resource, Int)

pub fn Part.latency(self, latencies: Latencies) -> Latency {
  match self {
    :memory => latencies.memory
    :multiply => latencies.multiply
    :cache => latencies.cache
    :branch => latencies.branch
  }
}

pub fn Resource.size(self, shape: Shape) -> Int {
  match self {
    :width => shape.width
    :window => shape.window
    :multipliers => shape.multipliers
    :memory_slots => shape.memory_slots
    :cache_lines => shape.cache_lines
  }
}

// Whether no part would get slower or smaller, or bigger than its option allows.
pub spec fn are_allowed(base: Latencies, shape: Shape, improvements: [Improvement]) -> Bool {
  every one in improvements {
    match one {
      :faster(part, latency) => latency <= part.latency(base)
      :bigger(resource, size) => resource.size(shape) <= size <= resource.limit
    }
  }
}

pub spec fn names_each_part_once(improvements: [Improvement]) -> Bool {
  every later in 0..improvements.size {
    every earlier in 0..later {
      match (improvements[earlier], improvements[later]) {
        (:faster(a, _), :faster(b, _)) => a != b
        (:bigger(a, _), :bigger(b, _)) => a != b
        else => true
      }
    }
  }
}

// What to try if the user doesn't say: each part takes half as long.
pub fn halved(base: Latencies) -> List<Improvement> {
  claim every shape: Shape { are_allowed(base, shape, result) }
  claim names_each_part_once(result)
  claim every part: Part { result.has(:faster(part, part.latency(base) / 2)) }

  Part.all.map(part => Improvement.faster(part, part.latency(base) / 2))
}

// Each size is twice as big, or as big as its option allows.
pub fn doubled(base: Shape) -> List<Improvement> {
  claim result.size == 5
  claim every at, resource in Resource.all {
    result[at] is :bigger(named, size)
      and named == resource
      and size == min(2 * resource.size(base), resource.limit)
  }

  Resource.all.map(resource => {
    Improvement.bigger(resource, min(2 * resource.size(base), resource.limit))
  })
}

pub type BadRequest =
  | slower(Part)
  | repeated_part(Part)
  | smaller(Resource)
  | too_big(Resource)
  | repeated_resource(Resource)

pub fn check_requests(base: Latencies, shape: Shape, improvements: [Improvement]) fails BadRequest {
  claim succeeds == (are_allowed(base, shape, improvements) and names_each_part_once(improvements))

  for at, improvement in improvements {
    earlier = improvements[..at]
    match improvement {
      :faster(part, latency) => {
        if latency > part.latency(base) { fail :slower(part) }
        if asked_latency(part, earlier) is not none { fail :repeated_part(part) }
      }
      :bigger(resource, size) => {
        if size < resource.size(shape) { fail :smaller(resource) }
        if size > resource.limit { fail :too_big(resource) }
        if asked_size(resource, earlier) is not none { fail :repeated_resource(resource) }
      }
    }
  }
}

pub fn improved(base: Latencies, improvements: [Improvement]) -> Latencies {
  // A part that's named gets a latency that was asked for it, and any other is left alone.
  claim every part: Part {
    if improvements.any(one => one is :faster(named, _) and named == part) {
      improvements.has(:faster(part, part.latency(result)))
    } else {
      part.latency(result) == part.latency(base)
    }
  }

  Latencies {
    memory: asked_latency(:memory, improvements) else base.memory,
    multiply: asked_latency(:multiply, improvements) else base.multiply,
    cache: asked_latency(:cache, improvements) else base.cache,
    branch: asked_latency(:branch, improvements) else base.branch,
  }
}

pub fn enlarged(base: Shape, improvements: [Improvement]) -> Shape {
  // A part that's named gets a size that was asked for it, and any other is left alone.
  claim every resource: Resource {
    if improvements.any(one => one is :bigger(named, _) and named == resource) {
      improvements.has(:bigger(resource, resource.size(result)))
    } else {
      resource.size(result) == resource.size(base)
    }
  }

  claim if improvements.all(one => one is :faster(_, _)) { result == base }

  Shape {
    width: asked_size(:width, improvements) else base.width,
    window: asked_size(:window, improvements) else base.window,
    multipliers: asked_size(:multipliers, improvements) else base.multipliers,
    memory_slots: asked_size(:memory_slots, improvements) else base.memory_slots,
    cache_lines: asked_size(:cache_lines, improvements) else base.cache_lines,
  }
}

fn asked_latency(part: Part, improvements: [Improvement]) -> Latency? {
  claim (result is none) == not improvements.any(one => one is :faster(named, _) and named == part)
  claim if result is some(latency) { improvements.has(:faster(part, latency)) }

  for one in improvements {
    if one is :faster(named, latency) and named == part { return latency }
  }

  none
}

fn asked_size(resource: Resource, improvements: [Improvement]) -> Int? {
  claim (result is none)
    == not improvements.any(one => one is :bigger(named, _) and named == resource)
  claim if result is some(size) { improvements.has(:bigger(resource, size)) }

  for one in improvements {
    if one is :bigger(named, size) and named == resource { return size }
  }

  none
}

// Returns each improvement alone, then each pair, and then all of them if that's more than a pair.
pub fn combinations(improvements: [Improvement]) -> List<List<Improvement>> {
  claim every choice in result {
    every one in choice { improvements.has(one) }
  }

  var found = singles_and_pairs(improvements)
  if improvements.size > 2 { found.push(copy improvements) }
  found
}

// Whether both are among the improvements, in this order.
pub spec fn is_pair_of(
  improvements: [Improvement],
  first: Improvement,
  second: Improvement,
) -> Bool {
  any later in 0..improvements.size {
    any earlier in 0..later {
      improvements[earlier] == first and improvements[later] == second
    }
  }
}

pub fn singles_and_pairs(improvements: [Improvement]) -> List<List<Improvement>> {
  claim every choice in result {
    every one in choice { improvements.has(one) }
  }

  claim every one in improvements { result.has([one]) }
  claim every choice in result {
    choice.size == 1 or choice.size == 2 and is_pair_of(improvements, choice[0], choice[1])
  }

  claim every later in 0..improvements.size {
    every earlier in 0..later { result.has([improvements[earlier], improvements[later]]) }
  }

  var found: List<List<Improvement>> = improvements.map(improvement => [improvement])
  for at, first in improvements {
    invariant every later in 0..improvements.size {
      every earlier in 0..min(at, later) { found.has([improvements[earlier], improvements[later]]) }
    }

    for next in at + 1..improvements.size { found.push([first, improvements[next]]) }
  }

  found
}

// How many cycles some improvements save when they're all made. A loss is negative.
pub data Gain { improvements: List<Improvement>, saved: Int }

// Whether it comes from the graph of the machine with all of its improvements made.
pub spec fn Gain.is_measured(self, run: Run) -> Bool {
  shape = enlarged(run.shape, @improvements)
  costs = improved(run.latencies, @improvements).costs()
  if shape == run.shape {
    @saved == run.cycles - length_of(run.graph, costs)
  } else {
    pipeline.emulate(run.program, run.limits, shape, run.latencies) returns bigger
      and @saved == run.cycles - length_of(bigger.graph, costs)
  }
}

pub spec fn are_only_faster(base: Latencies, improvements: [Improvement]) -> Bool {
  every one in improvements {
    one is :faster(part, latency) and latency <= part.latency(base)
  }
}

pub fn predict(run: Run, choices: [List<Improvement>]) -> List<Gain> {
  claim if succeeds { result.size == choices.size }
  claim if succeeds {
    every at, gain in result { gain.improvements == choices[at] and gain.is_measured(run) }
  }

  // Making parts faster can always be measured, and never makes the run slower.
  claim if every choice in choices { are_only_faster(run.latencies, choice) } { succeeds }
  claim if succeeds {
    every gain in result {
      if are_only_faster(run.latencies, gain.improvements) { gain.saved >= 0 }
    }
  }

  // The shapes take turns, since each one's graph needs a third as much memory as a whole report.
  var found = List<Gain>()
  for shape, group in choices.group_by(choice => enlarged(run.shape, choice)) {
    invariant every gain in found { gain.is_measured(run) }

    if shape == run.shape {
      found.append(measure(run, run.graph, group))
    } else {
      bigger = run.with_shape(shape)
      measured = measure(run, bigger.graph, group)
      prove every gain in measured { gain.is_measured(run) } by {
        measured_on_its_own_graph(run, shape, bigger.graph, gain)
      }

      found.append(measured)
    }
  }

  prove every gain in found {
    if are_only_faster(run.latencies, gain.improvements) { gain.saved >= 0 }
  } by {
    faster_parts_never_lose(run, gain.improvements)
  }

  choices.map(choice => Gain { improvements: choice, saved: saved_by(found, choice) })
}

// Compares the run with a graph, at each choice's latencies.
fn measure(run: Run, events: [Event], choices: [List<Improvement>]) -> List<Gain> {
  claim result.size == choices.size
  claim every at, gain in result {
    gain.improvements == choices[at]
      and gain.saved == run.cycles - length_of(events, improved(run.latencies, choices[at]).costs())
  }

  parallel.map(choices, improvements => {
    after = improved(run.latencies, improvements).costs()
    Gain { improvements, saved: run.cycles - graph.run_length(events, after) }
  })
}

fn saved_by(found: [Gain], improvements: [Improvement]) -> Int {
  claim found.any(gain => gain.improvements == improvements and gain.saved == result)

  gain = found.first_where(gain => gain.improvements == improvements)
  gain?.saved else panic("each choice that's looked up was measured")
}

proof fn measured_on_its_own_graph(run: Run, shape: Shape, events: [Event], gain: Gain) {
  require enlarged(run.shape, gain.improvements) == shape
    and shape != run.shape
    and pipeline.emulate(run.program, run.limits, shape, run.latencies) returns fresh
    and fresh.graph == events
  require gain.saved
    == run.cycles - length_of(events, improved(run.latencies, gain.improvements).costs())
  claim gain.is_measured(run)
}

proof fn faster_parts_never_lose(run: Run, improvements: [Improvement]) {
  require are_only_faster(run.latencies, improvements)
  claim length_of(run.graph, improved(run.latencies, improvements).costs()) <= run.cycles

  after = improved(run.latencies, improvements)
  shorter_links_never_lose(run.graph, after.costs(), run.latencies.costs(), run.graph.size)
}

proof fn shorter_links_never_lose(events: [Event], short: Costs, long: Costs, count: Int) {
  claim if every kind in 0..graph.kind_count { short[kind] <= long[kind] } {
    end_of(events, short, count) <= end_of(events, long, count)
      and every at in 0..count { time_of(events, short, at) <= time_of(events, long, at) }
  }

  if count > 0 { shorter_links_never_lose(events, short, long, count - 1) }
}

// What two improvements save alone and together, and what that says of them.
pub data Pair {
  first: Improvement,
  second: Improvement,
  first_saves: Int,
  second_saves: Int,
  both_save: Int,
  verdict: Interaction,
}

// Whether its three gains are measured, and are weighed against the run before any improvement.
pub spec fn Pair.is_measured(self, run: Run) -> Bool {
  Gain { improvements: [@first], saved: @first_saves }.is_measured(run)
    and Gain { improvements: [@second], saved: @second_saves }.is_measured(run)
    and Gain { improvements: [@first, @second], saved: @both_save }.is_measured(run)
    and @verdict == interaction(@first_saves, @second_saves, @both_save, run.cycles)
}

// Judges each pair among the gains, in order, for a run that takes `cycles` without any of them.
pub fn pairs(found: [Gain], cycles: Int) -> List<Pair> {
  claim every pair in result {
    found.has(Gain { improvements: [pair.first], saved: pair.first_saves })
      and found.has(Gain { improvements: [pair.second], saved: pair.second_saves })
      and found.has(Gain { improvements: [pair.first, pair.second], saved: pair.both_save })
      and pair.verdict == interaction(pair.first_saves, pair.second_saves, pair.both_save, cycles)
  }

  claim every gain in found {
    if gain.improvements.size == 2 {
      result.any(pair => pair.first == gain.improvements[0] and pair.second == gain.improvements[1])
    }
  }

  var judged = List<Pair>()
  for gain in found {
    [first, second] = gain.improvements[..] else continue
    (first_saves, second_saves) = (saved_by(found, [first]), saved_by(found, [second]))
    verdict = interaction(first_saves, second_saves, gain.saved, cycles)
    judged.push(Pair { first, second, first_saves, second_saves, both_save: gain.saved, verdict })
  }

  judged
}

pub type Interaction =
  | slower
  | no_help
  | too_little
  | first_is_enough
  | second_is_enough
  | only_together
  | first_uncovers_second  // The second only helps once the first has been made.
  | second_uncovers_first
  | better_together
  | independent
  | overlapping

// Compares what two improvements save alone with what they save together, in a run that takes
// `cycles` without either. The start and end of a run give nearly any improvement a few cycles, so
// a twentieth of the pair's gain counts as nothing.
pub fn interaction(first: Int, second: Int, both: Int, cycles: Int) -> Interaction {
  // The rules in NOTES.md, with no rounding.
  claim (result is :slower) == (both < 0)
  claim (result is :no_help) == (both == 0)
  claim (result is :too_little) == (both > 0 and 100 * both < cycles)

  spec matters = both > 0 and 100 * both >= cycles
  claim (result is :first_is_enough) == (matters and first >= both and first >= second)
  claim (result is :second_is_enough) == (matters and second >= both and second > first)

  spec needs_both = matters and first < both and second < both
  spec a = max(first, 0)
  spec b = max(second, 0)
  claim if needs_both {
    (result is :only_together) == (20 * a <= both and 20 * b <= both)
      and (result is :independent) == (-both <= 20 * (both - a - b) <= both)
      and (result is :overlapping) == (20 * (both - a - b) < -both)
  }

  claim if needs_both and result is not (:only_together | :independent | :overlapping) {
    (result is :first_uncovers_second) == (20 * b <= both - a)
      and (result is :second_uncovers_first) == (20 * a <= both - b)
  }

  // Nobody is told to buy both unless together they save more than either, and than the two apart.
  claim if result.is_better_together() {
    both > 0 and both > first and both > second and both > first + second
  }

  if both < 0 { return :slower }
  if both == 0 { return :no_help }
  if both < cycles.ceil_div(100) { return :too_little }
  if max(first, second) >= both {
    return if first >= second { :first_is_enough } else { :second_is_enough }
  }

  // A part that loses alone counts as saving nothing, so undoing its loss isn't taken for a gain.
  (first_gain, second_gain) = (max(first, 0), max(second, 0))
  negligible = both / 20
  surplus = both - first_gain - second_gain

  if max(first_gain, second_gain) <= negligible { return :only_together }
  if surplus < -negligible { return :overlapping }
  if surplus <= negligible { return :independent }

  // One uncovers the other if that saves next to nothing alone, beside what it adds afterward.
  if second_gain <= (both - first_gain) / 20 { return :first_uncovers_second }
  if first_gain <= (both - second_gain) / 20 { return :second_uncovers_first }
  :better_together
}

pub fn Interaction.is_better_together(self) -> Bool {
  self is :only_together | :first_uncovers_second | :second_uncovers_first | :better_together
}
