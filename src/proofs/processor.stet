// Why a program halts at the same instruction each time that it's run. That's what lets one run
// find the extent, and later ones just count up to it.
part of processor

type State { storage: Storage, address: u32 }

// It's an ordinary function because a claim can't make a call that edits its argument.
fn stepped(program: [Instruction], take state: State) -> State? {
  step = state.storage.step(program, state.address) catch _ { return none }
  state.address = step.next_address()
  state
}

// The state before the instruction with this number, if no earlier one has faulted.
spec fn state_before(program: [Instruction], memory_words: MemoryWords, number: Int) -> State? {
  if number <= 0 { return State { storage: Storage(memory_words), address: 0 } }
  stepped(program, try state_before(program, memory_words, number - 1))
}

spec fn halts_at(program: [Instruction], memory_words: MemoryWords, number: Int) -> Bool {
  state_before(program, memory_words, number) is some(state)
    and program.get(state.address) is some(instruction)
    and instruction.op is :halt
}

// Whether it ends with the first halt, or else is cut off just where `limits.first` says.
pub spec fn Extent.describes(self, program: [Instruction], limits: Limits) -> Bool {
  0 < @size <= limits.max_instructions
    and every earlier in 0..@size - 1 { not halts_at(program, limits.memory_words, earlier) }
    and @is_cut_off == not halts_at(program, limits.memory_words, @size - 1)
    and if @is_cut_off { limits.first == @size } else { @size <= (limits.first else @size) }
}
