// Names the parts of the machine that can be improved, checks the improvements that a user asks
// for, and chooses which to try together. gains.stet measures them.
import ./machine { Latencies, Latency, Shape, max_cache_lines, max_count }

// Each part has either a latency or a size.
pub type Part = latency(LatencyPart) | size(SizePart)

// The parts that can be made faster.
pub type LatencyPart = memory | multiply | cache | branch

// The parts that can be made bigger, with their options' names and limits.
pub table SizePart | label: Str     | limit: Int {
  width            | "width"        | max_count
  window           | "window"       | max_count
  multipliers      | "multipliers"  | max_count
  memory_slots     | "memory-slots" | max_count
  cache_lines      | "cache-lines"  | max_cache_lines
}

pub SizePart is Shown, FromText {
  misfit = "has to be one of width, window, multipliers, memory-slots, cache-lines"

  fn text(self) -> Text { @label }
  fn read(text: Str) -> SizePart? { SizePart.all.first_where(part => part.label == text) }
}

// Its name in an option or a report.
pub fn Part.label(self) -> Str {
  match self {
    :latency(part) => part.name
    :size(part) => part.label
  }
}

// An improvement gives one part a new latency or a new size.
pub type Improvement = faster(LatencyPart, Latency) | bigger(SizePart, Int)

pub fn Improvement.part(self) -> Part {
  match self {
    :faster(part, _) => :latency(part)
    :bigger(part, _) => :size(part)
  }
}

// The new latency or size.
fn Improvement.amount(self) -> Int {
  match self {
    :faster(_, latency) => latency
    :bigger(_, size) => size
  }
}

pub fn LatencyPart.latency(self, latencies: Latencies) -> Latency {
  match self {
    :memory => latencies.memory
    :multiply => latencies.multiply
    :cache => latencies.cache
    :branch => latencies.branch
  }
}

pub fn SizePart.size(self, shape: Shape) -> Int {
  match self {
    :width => shape.width
    :window => shape.window
    :multipliers => shape.multipliers
    :memory_slots => shape.memory_slots
    :cache_lines => shape.cache_lines
  }
}

// Whether no part would get slower or smaller, or bigger than its option allows.
pub spec fn are_allowed(base: Latencies, shape: Shape, improvements: [Improvement]) -> Bool {
  every one in improvements {
    match one {
      :faster(part, latency) => latency <= part.latency(base)
      :bigger(part, size) => part.size(shape) <= size <= part.limit
    }
  }
}

pub spec fn names_each_part_once(improvements: [Improvement]) -> Bool {
  every later in 0..improvements.size {
    every earlier in 0..later {
      match (improvements[earlier], improvements[later]) {
        (:faster(a, _), :faster(b, _)) => a != b
        (:bigger(a, _), :bigger(b, _)) => a != b
        else => true
      }
    }
  }
}

pub spec fn are_only_faster(base: Latencies, improvements: [Improvement]) -> Bool {
  every one in improvements {
    one is :faster(part, latency) and latency <= part.latency(base)
  }
}

// What to try if the user doesn't say: each part takes half as long.
pub fn halved(base: Latencies) -> List<Improvement> {
  claim every shape: Shape { are_allowed(base, shape, result) }
  claim names_each_part_once(result)
  claim every part: LatencyPart { result.has(:faster(part, part.latency(base) / 2)) }

  LatencyPart.all.map(part => Improvement.faster(part, part.latency(base) / 2))
}

// Each size is twice as big, or as big as its option allows.
pub fn doubled(base: Shape) -> List<Improvement> {
  claim result.size == 5
  claim every at, part in SizePart.all {
    result[at] is :bigger(named, size)
      and named == part
      and size == min(2 * part.size(base), part.limit)
  }

  SizePart.all.map(part => {
    Improvement.bigger(part, min(2 * part.size(base), part.limit))
  })
}

pub type BadRequest = slower(LatencyPart) | smaller(SizePart) | too_big(SizePart) | repeated(Part)

pub fn check_requests(base: Latencies, shape: Shape, improvements: [Improvement]) fails BadRequest {
  claim succeeds == (are_allowed(base, shape, improvements) and names_each_part_once(improvements))

  for at, improvement in improvements {
    match improvement {
      :faster(part, latency) => if latency > part.latency(base) { fail :slower(part) }
      :bigger(part, size) => {
        if size < part.size(shape) { fail :smaller(part) }
        if size > part.limit { fail :too_big(part) }
      }
    }

    named = improvement.part()
    if asked_for(named, improvements[..at]) is not none { fail :repeated(named) }
  }
}

pub fn improved(base: Latencies, improvements: [Improvement]) -> Latencies {
  // A part that's named gets a latency that was asked for it, and any other is left alone.
  claim every part: LatencyPart {
    if improvements.any(one => one is :faster(named, _) and named == part) {
      improvements.has(:faster(part, part.latency(result)))
    } else {
      part.latency(result) == part.latency(base)
    }
  }

  Latencies {
    memory: Latency(asked_for(:latency(:memory), improvements) else base.memory),
    multiply: Latency(asked_for(:latency(:multiply), improvements) else base.multiply),
    cache: Latency(asked_for(:latency(:cache), improvements) else base.cache),
    branch: Latency(asked_for(:latency(:branch), improvements) else base.branch),
  }
}

pub fn enlarged(base: Shape, improvements: [Improvement]) -> Shape {
  // A part that's named gets a size that was asked for it, and any other is left alone.
  claim every part: SizePart {
    if improvements.any(one => one is :bigger(named, _) and named == part) {
      improvements.has(:bigger(part, part.size(result)))
    } else {
      part.size(result) == part.size(base)
    }
  }

  claim if improvements.all(one => one is :faster(_, _)) { result == base }

  Shape {
    width: asked_for(:size(:width), improvements) else base.width,
    window: asked_for(:size(:window), improvements) else base.window,
    multipliers: asked_for(:size(:multipliers), improvements) else base.multipliers,
    memory_slots: asked_for(:size(:memory_slots), improvements) else base.memory_slots,
    cache_lines: asked_for(:size(:cache_lines), improvements) else base.cache_lines,
  }
}

// Returns the latency or the size that the improvements give this part, if they name it.
fn asked_for(part: Part, improvements: [Improvement]) -> Int? {
  claim (result is none) == not improvements.any(one => one.part() == part)
  claim if result is some(amount) {
    improvements.any(one => one.part() == part and one.amount() == amount)
  }

  improvements.first_where(one => one.part() == part)?.amount()
}

// Returns each improvement alone, then each pair, and then all of them if that's more than a pair.
pub fn combinations(improvements: [Improvement]) -> List<List<Improvement>> {
  claim every choice in result {
    every one in choice { improvements.has(one) }
  }

  var found = singles_and_pairs(improvements)
  if improvements.size > 2 { found.push(copy improvements) }
  found
}

// Whether both are among the improvements, in this order.
pub spec fn is_pair_of(
  improvements: [Improvement],
  first: Improvement,
  second: Improvement,
) -> Bool {
  any later in 0..improvements.size {
    any earlier in 0..later {
      improvements[earlier] == first and improvements[later] == second
    }
  }
}

pub fn singles_and_pairs(improvements: [Improvement]) -> List<List<Improvement>> {
  claim every choice in result {
    every one in choice { improvements.has(one) }
  }

  claim every one in improvements { result.has([one]) }
  claim every choice in result {
    choice.size == 1 or choice.size == 2 and is_pair_of(improvements, choice[0], choice[1])
  }

  claim every later in 0..improvements.size {
    every earlier in 0..later { result.has([improvements[earlier], improvements[later]]) }
  }

  var found: List<List<Improvement>> = improvements.map(improvement => [improvement])
  for at, first in improvements {
    invariant every later in 0..improvements.size {
      every earlier in 0..min(at, later) { found.has([improvements[earlier], improvements[later]]) }
    }

    for next in at + 1..improvements.size { found.push([first, improvements[next]]) }
  }

  found
}
