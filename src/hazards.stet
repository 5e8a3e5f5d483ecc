// Works out which earlier instructions each one depends on, through registers, memory and the units
// that they share.
//
// Everything here is decided in program order, and nothing here knows the time. That's why a graph
// that was recorded with one set of latencies is exact for any other.
part proofs/hazards

import ./code { register_count }
import ./machine { CacheLines, Cause, Count, Shape, max_window, words_per_line }
import ./processor { Step }

// Instructions are numbered from 0 in the order that they run. This stands for none of them, and is
// so long ago that it's outside every window.
const nobody = -max_window

// An instruction can't start until the one with this number has completed.
pub data Dependency { number: Int, cause: Cause }

pub data Needs { dependencies: [Dependency; 3], work: Cause, is_mispredicted: Bool = false }

// Whether it's nobody, or an instruction that ran before the one with this number.
pub spec fn is_earlier(other: Int, number: Int) -> Bool { nobody <= other < number }

pub spec fn Needs.precede(self, number: Int) -> Bool {
  every dependency in @dependencies { is_earlier(dependency.number, number) }
}

// Identical units, which are handed out in turn.
type Pool { users: List<Int>, next: Size = 0 }
  claim @next < @users.size

fn Pool.new(size: Count) -> Pool { Pool { users: List.filled(size, nobody) } }

// Gives the next unit to an instruction, and returns the one that had it before.
fn Pool.hand_to(edit self, number: Int) -> Int {
  previous = replace(edit @users[@next], number)
  @next = if @next + 1 == @users.size { 0 } else { @next + 1 }
  previous
}

// A place in the direct-mapped cache: the line that it holds, and the miss that brought that in.
type CacheEntry { line: Int = -1, filled_by: Int = nobody }

// A branch is predicted to be taken if its counter is 2 or 3.
type Counter = u8 where it <= 3

pub type Hazards {
  register_writers: [Int; register_count] = [nobody; register_count],
  word_writers: List<Int>,
  cache: List<CacheEntry>,
  counters: List<Counter>,
  multipliers: Pool,
  memory_slots: Pool,
}

// Whether it has a place for each of a program's instructions and words.
pub spec fn Hazards.fits(self, program_size: Int, memory_words: Int) -> Bool {
  @counters.size == program_size and @word_writers.size == memory_words and @cache.size > 0
}

// Whether it only remembers instructions that ran before the one with this number.
pub spec fn Hazards.precede(self, number: Int) -> Bool {
  every writer in @register_writers { is_earlier(writer, number) }
    and every writer in @word_writers { is_earlier(writer, number) }
    and every entry in @cache { is_earlier(entry.filled_by, number) }
    and every user in @multipliers.users { is_earlier(user, number) }
    and every user in @memory_slots.users { is_earlier(user, number) }
}

pub fn Hazards.new(shape: Shape, program_size: Size, memory_words: Size) -> Hazards {
  claim result.fits(program_size, memory_words) and result.precede(0)

  // A cache that's larger than memory gives each line its own place, and never uses the rest.
  memory_lines = max(memory_words.ceil_div(words_per_line), 1)
  Hazards {
    word_writers: List.filled(memory_words, nobody),
    cache: List.filled(min(shape.cache_lines, memory_lines), CacheEntry {}),
    counters: List.filled(program_size, 1),
    multipliers: Pool(shape.multipliers),
    memory_slots: Pool(shape.memory_slots),
  }
}

// Call this once for each instruction that runs, in order.
pub inline fn Hazards.admit(edit self, number: Size, step: Step) -> Needs {
  // An instruction never waits for itself, or for a later one.
  claim if (old self).precede(number) { result.precede(number) and @precede(number + 1) }

  instruction = step.instruction
  a = Dependency { number: @register_writers[instruction.a], cause: :operand }
  b = Dependency { number: @register_writers[instruction.b], cause: :operand }
  no_unit = Dependency { number: nobody, cause: :operand }
  @register_writers[instruction.d] = number
  @register_writers[0] = nobody

  match instruction.op {
    :multiply => {
      unit = Dependency { number: @multipliers.hand_to(number), cause: :multiplier }
      Needs { dependencies: [a, b, unit], work: :multiply }
    }
    :load => {
      store = Dependency { number: @word_writers[step.word], cause: :stored_value }
      (unit, work) = @use_cache(number, step.word)
      Needs { dependencies: [a, store, unit], work }
    }
    :store => {
      @word_writers[step.word] = number
      (unit, work) = @use_cache(number, step.word)
      Needs { dependencies: [a, b, unit], work }
    }
    else => {
      is_mispredicted = instruction.op.form is :branch and not @predicts(step)
      Needs { dependencies: [a, b, no_unit], work: :simple, is_mispredicted }
    }
  }
}

// A hit waits for its line to have arrived, and a miss waits for a memory slot.
fn Hazards.use_cache(edit self, number: Size, word: Size) -> (Dependency, Cause) {
  line = word / words_per_line
  edit entry = @cache[line % @cache.size]
  if entry.line == line {
    return (Dependency { number: entry.filled_by, cause: :line_fill }, :cache_hit)
  }

  entry = CacheEntry { line, filled_by: number }
  (Dependency { number: @memory_slots.hand_to(number), cause: :memory_slot }, :cache_miss)
}

// Returns whether the branch was predicted correctly, and learns from it.
fn Hazards.predicts(edit self, step: Step) -> Bool {
  counter = @counters[step.address]
  @counters[step.address] = if step.is_taken { min(counter + 1, 3) } else { max(counter, 1) - 1 }
  (counter >= 2) == step.is_taken
}
