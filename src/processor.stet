// Works out what a program computes. How long that takes is the pipeline's job.
//
// Registers and words of memory have 64 bits, and start at 0. Arithmetic wraps, as in hardware.
import cli
import ./code { Instruction, register_count }

pub type MemoryWords = Int where 0 <= it <= 1 << 28
pub type Positive = Int where it >= 1

pub data Limits {
  memory_words: MemoryWords = 1 << 20,  // how many 64-bit words of memory there are
  max_instructions: Size = 30_000_000,  // give up on a program that runs longer than this
  first: Positive? = none,  // describe the run as if it had ended after this many instructions
}

pub Limits is cli.Cli

// An instruction that has just been executed.
pub data Step {
  address: u32,
  instruction: Instruction,
  word: Size,      // The word of memory that a load or a store used.
  is_taken: Bool,  // Whether a branch or a jump went to its label.
  printed: Int? = none,
}

pub type Fault =
  | outside_memory(address: u32, word: Int)
  | ran_off_the_end
  | too_long(max_instructions: Size)
  | too_many_cycles

pub Fault is Shown {
  fn text(self) -> Text {
    match self {
      :outside_memory(address, word) =>
        "the instruction at address {address} uses word {word}, which is outside memory"
      :ran_off_the_end => "the program ran off its end without a halt"
      :too_long(limit) =>
        "the program hadn't halted after {limit.with_noun("instruction", "instructions")} "
          + "(see --max-instructions)"
      :too_many_cycles => "the program took more cycles than can be counted"
    }
  }
}

// Returns how many instructions the whole run has. Fails with the program's fault, if it has one,
// even after the first instructions. However long that takes, it keeps nothing but the program's
// own memory.
pub fn check_halts(program: [Instruction], limits: Limits) -> Size {
  execute(program, Limits { ..limits, first: none }, _ => {})
}

// Calls `visit` for each instruction that runs, up to the halt or the end of `limits.first`, and
// returns how many there were.
pub inline fn execute<E>(
  program: [Instruction],
  limits: Limits,
  visit: fn(Step) fails E,
) -> ignorable Size {
  var registers = [0; register_count], memory = List.filled(limits.memory_words, 0)
  var address: u32 = 0

  for number in 0..limits.max_instructions {
    instruction = program.get(address) else fail Fault.ran_off_the_end
    a = registers[instruction.a]
    b = registers[instruction.b]
    operand = b +% Int(instruction.number)  // For arithmetic, one of these two is 0.

    var value = 0, word: Size = 0, is_taken = false, printed: Int? = none
    match instruction.op {
      :halt => {}
      :set => value = operand
      :add => value = a +% operand
      :subtract => value = a -% operand
      :multiply => value = a *% operand
      :bit_and => value = a & operand
      :bit_or => value = a | operand
      :bit_xor => value = a ^ operand
      :shift_left => value = a <<% (operand & 63)
      :shift_right => value = Int.wrap(u64.wrap(a) >> (operand & 63))
      :load | :store => {
        wanted = a +% Int(instruction.number)
        if not 0 <= wanted < memory.size { fail Fault.outside_memory(address, wanted) }
        word = wanted
        if instruction.op is :load { value = memory[word] } else { memory[word] = b }
      }
      :branch_if_equal => is_taken = a == b
      :branch_if_not_equal => is_taken = a != b
      :branch_if_less => is_taken = a < b
      :branch_if_not_less => is_taken = a >= b
      :jump => is_taken = true
      :print => printed = a
    }

    registers[instruction.d] = value
    registers[0] = 0
    visit(Step { address, instruction, word, is_taken, printed })
    if instruction.op is :halt or limits.first == number + 1 { return number + 1 }
    address = if is_taken { u32(instruction.number) } else { address + 1 }
  }

  fail Fault.too_long(limits.max_instructions)
}
