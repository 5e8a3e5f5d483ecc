// Names the parts of the machine that can be improved, checks the improvements that a user asks
// for, and chooses which to try together. gains.stet measures them.
import ./machine { Latencies, Latency, Shape, max_cache_lines, max_window }

// The parts of the machine that can be made faster.
pub type Part = memory | multiply | cache | branch

// The parts that can be made bigger, with their options' names and limits.
pub table Resource | label: Str     | limit: Int {
  width            | "width"        | max_window
  window           | "window"       | max_window
  multipliers      | "multipliers"  | max_window
  memory_slots     | "memory-slots" | max_window
  cache_lines      | "cache-lines"  | max_cache_lines
}

pub Resource is Shown, FromText {
  misfit = "has to be one of width, window, multipliers, memory-slots, cache-lines"

  fn text(self) -> Text { @label }
  fn read(text: Str) -> Resource? { Resource.all.first_where(resource => resource.label == text) }
}

// An improvement gives one part a new latency or a new size.
pub type Improvement = faster(Part, Latency) | bigger(Resource, Int)

pub fn Part.latency(self, latencies: Latencies) -> Latency {
  match self {
    :memory => latencies.memory
    :multiply => latencies.multiply
    :cache => latencies.cache
    :branch => latencies.branch
  }
}

pub fn Resource.size(self, shape: Shape) -> Int {
  match self {
    :width => shape.width
    :window => shape.window
    :multipliers => shape.multipliers
    :memory_slots => shape.memory_slots
    :cache_lines => shape.cache_lines
  }
}

// Whether no part would get slower or smaller, or bigger than its option allows.
pub spec fn are_allowed(base: Latencies, shape: Shape, improvements: [Improvement]) -> Bool {
  every one in improvements {
    match one {
      :faster(part, latency) => latency <= part.latency(base)
      :bigger(resource, size) => resource.size(shape) <= size <= resource.limit
    }
  }
}

pub spec fn names_each_part_once(improvements: [Improvement]) -> Bool {
  every later in 0..improvements.size {
    every earlier in 0..later {
      match (improvements[earlier], improvements[later]) {
        (:faster(a, _), :faster(b, _)) => a != b
        (:bigger(a, _), :bigger(b, _)) => a != b
        else => true
      }
    }
  }
}

pub spec fn are_only_faster(base: Latencies, improvements: [Improvement]) -> Bool {
  every one in improvements {
    one is :faster(part, latency) and latency <= part.latency(base)
  }
}

// What to try if the user doesn't say: each part takes half as long.
pub fn halved(base: Latencies) -> List<Improvement> {
  claim every shape: Shape { are_allowed(base, shape, result) }
  claim names_each_part_once(result)
  claim every part: Part { result.has(:faster(part, part.latency(base) / 2)) }

  Part.all.map(part => Improvement.faster(part, part.latency(base) / 2))
}

// Each size is twice as big, or as big as its option allows.
pub fn doubled(base: Shape) -> List<Improvement> {
  claim result.size == 5
  claim every at, resource in Resource.all {
    result[at] is :bigger(named, size)
      and named == resource
      and size == min(2 * resource.size(base), resource.limit)
  }

  Resource.all.map(resource => {
    Improvement.bigger(resource, min(2 * resource.size(base), resource.limit))
  })
}

pub type BadRequest =
  | slower(Part)
  | repeated_part(Part)
  | smaller(Resource)
  | too_big(Resource)
  | repeated_resource(Resource)

pub fn check_requests(base: Latencies, shape: Shape, improvements: [Improvement]) fails BadRequest {
  claim succeeds == (are_allowed(base, shape, improvements) and names_each_part_once(improvements))

  for at, improvement in improvements {
    earlier = improvements[..at]
    match improvement {
      :faster(part, latency) => {
        if latency > part.latency(base) { fail :slower(part) }
        if asked_latency(part, earlier) is not none { fail :repeated_part(part) }
      }
      :bigger(resource, size) => {
        if size < resource.size(shape) { fail :smaller(resource) }
        if size > resource.limit { fail :too_big(resource) }
        if asked_size(resource, earlier) is not none { fail :repeated_resource(resource) }
      }
    }
  }
}

pub fn improved(base: Latencies, improvements: [Improvement]) -> Latencies {
  // A part that's named gets a latency that was asked for it, and any other is left alone.
  claim every part: Part {
    if improvements.any(one => one is :faster(named, _) and named == part) {
      improvements.has(:faster(part, part.latency(result)))
    } else {
      part.latency(result) == part.latency(base)
    }
  }

  Latencies {
    memory: asked_latency(:memory, improvements) else base.memory,
    multiply: asked_latency(:multiply, improvements) else base.multiply,
    cache: asked_latency(:cache, improvements) else base.cache,
    branch: asked_latency(:branch, improvements) else base.branch,
  }
}

pub fn enlarged(base: Shape, improvements: [Improvement]) -> Shape {
  // A part that's named gets a size that was asked for it, and any other is left alone.
  claim every resource: Resource {
    if improvements.any(one => one is :bigger(named, _) and named == resource) {
      improvements.has(:bigger(resource, resource.size(result)))
    } else {
      resource.size(result) == resource.size(base)
    }
  }

  claim if improvements.all(one => one is :faster(_, _)) { result == base }

  Shape {
    width: asked_size(:width, improvements) else base.width,
    window: asked_size(:window, improvements) else base.window,
    multipliers: asked_size(:multipliers, improvements) else base.multipliers,
    memory_slots: asked_size(:memory_slots, improvements) else base.memory_slots,
    cache_lines: asked_size(:cache_lines, improvements) else base.cache_lines,
  }
}

fn asked_latency(part: Part, improvements: [Improvement]) -> Latency? {
  claim (result is none) == not improvements.any(one => one is :faster(named, _) and named == part)
  claim if result is some(latency) { improvements.has(:faster(part, latency)) }

  for one in improvements {
    if one is :faster(named, latency) and named == part { return latency }
  }

  none
}

fn asked_size(resource: Resource, improvements: [Improvement]) -> Int? {
  claim (result is none)
    == not improvements.any(one => one is :bigger(named, _) and named == resource)
  claim if result is some(size) { improvements.has(:bigger(resource, size)) }

  for one in improvements {
    if one is :bigger(named, size) and named == resource { return size }
  }

  none
}

// Returns each improvement alone, then each pair, and then all of them if that's more than a pair.
pub fn combinations(improvements: [Improvement]) -> List<List<Improvement>> {
  claim every choice in result {
    every one in choice { improvements.has(one) }
  }

  var found = singles_and_pairs(improvements)
  if improvements.size > 2 { found.push(copy improvements) }
  found
}

// Whether both are among the improvements, in this order.
pub spec fn is_pair_of(
  improvements: [Improvement],
  first: Improvement,
  second: Improvement,
) -> Bool {
  any later in 0..improvements.size {
    any earlier in 0..later {
      improvements[earlier] == first and improvements[later] == second
    }
  }
}

pub fn singles_and_pairs(improvements: [Improvement]) -> List<List<Improvement>> {
  claim every choice in result {
    every one in choice { improvements.has(one) }
  }

  claim every one in improvements { result.has([one]) }
  claim every choice in result {
    choice.size == 1 or choice.size == 2 and is_pair_of(improvements, choice[0], choice[1])
  }

  claim every later in 0..improvements.size {
    every earlier in 0..later { result.has([improvements[earlier], improvements[later]]) }
  }

  var found: List<List<Improvement>> = improvements.map(improvement => [improvement])
  for at, first in improvements {
    invariant every later in 0..improvements.size {
      every earlier in 0..min(at, later) { found.has([improvements[earlier], improvements[later]]) }
    }

    for next in at + 1..improvements.size { found.push([first, improvements[next]]) }
  }

  found
}
