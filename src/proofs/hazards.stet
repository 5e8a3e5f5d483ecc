// Why memory, the cache and the units work as README.md says, at every size that the options allow.
//
// The spec functions here keep no tables. Each looks back over the steps before `number`.
part of hazards

// Admits a whole run, as the emulator does. Nothing calls this. It's an ordinary function because a
// claim can't make a call that edits its argument.
pub fn needs_of_run(
  steps: [Step],
  shape: Shape,
  program_size: Size,
  memory_words: Size,
) -> List<Needs> {
  claim result.size == steps.size
  claim every number, needs in result { needs.follow_stores(steps, number) }
  claim every number, needs in result { needs.follow_cache(steps, number, shape.cache_lines) }
  claim every number, needs in result { needs.follow_turns(steps, number, shape) }

  var hazards = Hazards(shape, program_size, memory_words), found = List<Needs>()
  for number, step in steps {
    invariant found.size == number and hazards.fits(program_size, memory_words)
    invariant hazards.knows_stores(steps, number)
    invariant hazards.knows_cache(steps, number, shape.cache_lines)
    invariant hazards.knows_turns(steps, number, shape)

    found.push(hazards.admit(number, step))
  }

  found
}

// A load waits for the last store to its word.
spec fn Needs.follow_stores(self, steps: [Step], number: Int) -> Bool {
  0 <= number < steps.size
    and if steps[number].instruction.op is :load {
      @dependencies[1].cause is :stored_value
        and @dependencies[1].number == last_store(steps, number, steps[number].word)
    }
}

spec fn last_store(steps: [Step], number: Int, word: Int) -> Int {
  step = steps.get(number - 1) else return nobody
  if step.instruction.op is :store and step.word == word { return number - 1 }
  last_store(steps, number - 1, word)
}

spec fn Hazards.knows_stores(self, steps: [Step], number: Int) -> Bool {
  every word, writer in @word_writers { writer == last_store(steps, number, word) }
}

// A load or a store hits exactly when its line was the last one used at its place in the cache, and
// then it waits for the miss that filled that place.
spec fn Needs.follow_cache(self, steps: [Step], number: Int, lines: CacheLines) -> Bool {
  0 <= number < steps.size
    and @work == work_of(steps, number, lines)
    and if @work is :cache_hit {
      @dependencies[2].cause is :line_fill
        and @dependencies[2].number
          == last_miss(steps, number, lines, line_of(steps[number]) % lines)
    }
}

spec fn line_of(step: Step) -> Int { step.word / 8 }

spec fn work_of(steps: [Step], number: Int, lines: CacheLines) -> Cause {
  step = steps.get(number) else return :simple
  line = line_of(step)
  match step.instruction.op {
    :load | :store if last_line(steps, number, lines, line % lines) == line => :cache_hit
    :load | :store => :cache_miss
    :multiply => :multiply
    else => :simple
  }
}

// It's -1 if nothing has used the place.
spec fn last_line(steps: [Step], number: Int, lines: CacheLines, place: Int) -> Int {
  step = steps.get(number - 1) else return -1
  if step.instruction.op is :load | :store and line_of(step) % lines == place {
    return line_of(step)
  }

  last_line(steps, number - 1, lines, place)
}

spec fn last_miss(steps: [Step], number: Int, lines: CacheLines, place: Int) -> Int {
  step = steps.get(number - 1) else return nobody
  if work_of(steps, number - 1, lines) is :cache_miss and line_of(step) % lines == place {
    return number - 1
  }

  last_miss(steps, number - 1, lines, place)
}

// The cache has all of its places, or else one for each line of memory.
spec fn Hazards.knows_cache(self, steps: [Step], number: Int, lines: CacheLines) -> Bool {
  (@cache.size == lines or @word_writers.size <= 8 * @cache.size < 8 * lines)
    and every place, entry in @cache {
      entry.line == last_line(steps, number, lines, place)
        and entry.filled_by == last_miss(steps, number, lines, place)
    }
}

// With n multipliers, a multiplication waits for the nth one before it. Likewise a miss, with n
// memory slots.
spec fn Needs.follow_turns(self, steps: [Step], number: Int, shape: Shape) -> Bool {
  unit = @dependencies[2]
  match @work {
    :multiply => unit.cause is :multiplier
      and unit.number == nth_last(steps, number, shape.cache_lines, :multiply, shape.multipliers)
    :cache_miss => unit.cause is :memory_slot
      and unit.number == nth_last(steps, number, shape.cache_lines, :cache_miss, shape.memory_slots)
    else => true
  }
}

// Counts back through the instructions that did this work. The latest is the first.
spec fn nth_last(steps: [Step], number: Int, lines: CacheLines, work: Cause, n: Int) -> Int {
  if number <= 0 { return nobody }
  if work_of(steps, number - 1, lines) != work {
    return nth_last(steps, number - 1, lines, work, n)
  }

  if n == 1 { number - 1 } else { nth_last(steps, number - 1, lines, work, n - 1) }
}

spec fn Hazards.knows_turns(self, steps: [Step], number: Int, shape: Shape) -> Bool {
  @multipliers.users.size == shape.multipliers
    and @memory_slots.users.size == shape.memory_slots
    and @multipliers.knows_users(steps, number, shape.cache_lines, :multiply)
    and @memory_slots.knows_users(steps, number, shape.cache_lines, :cache_miss)
}

// The latest user is just before `next`, and the others go back from there, around the ring.
spec fn Pool.knows_users(self, steps: [Step], number: Int, lines: CacheLines, work: Cause) -> Bool {
  every at, user in @users {
    turns_ago = if at < @next { @next - at } else { @next - at + @users.size }
    user == nth_last(steps, number, lines, work, turns_ago)
  }
}
