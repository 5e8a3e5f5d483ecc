// Works out what a program computes. How long that takes is the pipeline's job.
//
// Registers and words of memory have 64 bits, and start at 0. Arithmetic wraps, as in hardware.
part proofs/processor

import cli
import ./code { Instruction, register_count }

pub type MemoryWords = Int where 0 <= it <= 1 << 28
pub type Positive = Int where it >= 1

pub data Limits {
  memory_words: MemoryWords = 1 << 20,  // how many 64-bit words of memory there are
  max_instructions: Size = 30_000_000,  // give up on a program that runs longer than this
  first: Positive? = none,  // describe the run as if it had ended after this many instructions
}

pub Limits is cli.Cli

// An instruction that has just been executed.
pub data Step {
  address: u32,
  instruction: Instruction,
  word: Size,      // The word of memory that a load or a store used.
  is_taken: Bool,  // Whether a branch or a jump went to its label.
  printed: Int? = none,
}

inline fn Step.next_address(self) -> u32 {
  if @is_taken { u32(@instruction.number) } else { @address + 1 }
}

pub type Fault =
  | outside_memory(address: u32, word: Int)
  | ran_off_the_end
  | too_long(max_instructions: Size)
  | too_many_cycles

pub Fault is Shown {
  fn text(self) -> Text {
    match self {
      :outside_memory(address, word) =>
        "the instruction at address {address} uses word {word}, which is outside memory"
      :ran_off_the_end => "the program ran off its end without a halt"
      :too_long(limit) =>
        "the program hadn't halted after {limit.with_noun("instruction", "instructions")} "
          + "(see --max-instructions)"
      :too_many_cycles => "the program took more cycles than can be counted"
    }
  }
}

// How many of a run's instructions are timed, and whether more follow them.
pub data Extent { size: Size, is_cut_off: Bool }

// Runs the whole program, untimed, to find its extent. Fails with the program's fault, if it has
// one, even after the first instructions. However long that takes, it keeps nothing but the
// program's own memory.
pub fn find_extent(program: [Instruction], limits: Limits) -> Extent {
  claim if succeeds { result.describes(program, limits) }

  whole_size = execute(program, limits.memory_words, limits.max_instructions, _ => {})
    else fail Fault.too_long(limits.max_instructions)
  size = min(whole_size, limits.first else whole_size)
  Extent { size, is_cut_off: size < whole_size }
}

// Calls `visit` for each instruction that runs, up to the halt or until there have been `count`.
// Returns how many there were if the program halted.
pub inline fn execute<E>(
  program: [Instruction],
  memory_words: MemoryWords,
  count: Size,
  visit: fn(Step) fails E,
) -> ignorable Size? {
  var storage = Storage(memory_words), address: u32 = 0
  for number in 0..count {
    invariant state_before(program, memory_words, number) == State { storage, address }
    invariant every earlier in 0..number { not halts_at(program, memory_words, earlier) }

    step = storage.step(program, address)
    visit(step)
    if step.instruction.op is :halt { return number + 1 }
    address = step.next_address()
  }

  none
}

type Storage { registers: [Int; register_count], memory: List<Int> }

fn Storage.new(memory_words: MemoryWords) -> Storage {
  Storage { registers: [0; register_count], memory: List.filled(memory_words, 0) }
}

// Executes the instruction at this address.
inline fn Storage.step(edit self, program: [Instruction], address: u32) -> Step {
  instruction = program.get(address) else fail Fault.ran_off_the_end
  a = @registers[instruction.a]
  b = @registers[instruction.b]
  operand = b +% Int(instruction.number)  // For arithmetic, one of these two is 0.

  var value = 0, word: Size = 0, is_taken = false, printed: Int? = none
  match instruction.op {
    :halt => {}
    :set => value = operand
    :add => value = a +% operand
    :subtract => value = a -% operand
    :multiply => value = a *% operand
    :bit_and => value = a & operand
    :bit_or => value = a | operand
    :bit_xor => value = a ^ operand
    :shift_left => value = a <<% (operand & 63)
    :shift_right => value = Int.wrap(u64.wrap(a) >> (operand & 63))
    :load | :store => {
      wanted = a +% Int(instruction.number)
      if not 0 <= wanted < @memory.size { fail Fault.outside_memory(address, wanted) }
      word = wanted
      if instruction.op is :load { value = @memory[word] } else { @memory[word] = b }
    }
    :branch_if_equal => is_taken = a == b
    :branch_if_not_equal => is_taken = a != b
    :branch_if_less => is_taken = a < b
    :branch_if_not_less => is_taken = a >= b
    :jump => is_taken = true
    :print => printed = a
  }

  @registers[instruction.d] = value
  @registers[0] = 0
  Step { address, instruction, word, is_taken, printed }
}
