// Generated programs and machines, for tests. They're small, so that instructions often collide.
import ./assembler { assemble }
import ./code { Instruction, Op }
import ./machine { Latencies, Shape }
import ./pipeline { Recording, Run }
import ./processor { Limits, Positive, Step }

pub const small_memory = Limits { memory_words: 64 }

pub type Few = Int where 1 <= it <= 3
pub type Word = Int where 0 <= it < 32
pub type Window = Int where 1 <= it <= 24
pub type Cycles = Int where 0 <= it <= 20

pub type LowRegister = Int where 0 <= it <= 3
pub type Arithmetic = Op where it.form is :compute
pub type Branch = Op where it.form is :branch

// Multiplication has a case of its own too, so that the multipliers are often busy.
pub type Line =
  | set(LowRegister, i32)
  | compute(Arithmetic, LowRegister, LowRegister, LowRegister)
  | compute_with_number(Arithmetic, LowRegister, LowRegister, i32)
  | multiply(Few, Few, Few)
  | load(Few, Word)
  | load_via(Few, Few)
  | store(Few, Word)
  | store_via(Few, Few)
  | skip_if(Branch, LowRegister, LowRegister)
  | skip
  | print(LowRegister)

pub data Sample {
  lines: List<Line>,
  passes: Few,
  sizes: [Few; 4],
  window: Window,
  speeds: [Cycles; 4],
}

// A loop around the sample's lines.
pub fn Sample.program(self) -> List<Instruction> {
  var source = "set r1, 1\nset r2, 11\nset r9, {@passes}\nagain:\n"
  for at, line in @lines {
    source += match line {
      :set(d, number) => "set r{d}, {number}\n"
      :compute(op, d, a, b) => "{op.mnemonic} r{d}, r{a}, r{b}\n"
      :compute_with_number(op, d, a, number) => "{op.mnemonic} r{d}, r{a}, {number}\n"
      :multiply(d, a, b) => "mul r{d}, r{a}, r{b}\n"
      :load(d, word) => "load r{d}, r0, {word}\n"
      :load_via(d, a) => "and r4, r{a}, 31\nload r{d}, r4, 0\n"
      :store(b, word) => "store r{b}, r0, {word}\n"
      :store_via(b, a) => "and r4, r{a}, 31\nstore r{b}, r4, 0\n"
      :skip_if(op, a, b) => "{op.mnemonic} r{a}, r{b}, skip{at}\nadd r{a}, r{a}, -7\nskip{at}:\n"
      :skip => "jump skip{at}\nhalt\nskip{at}:\n"
      :print(a) => "print r{a}\n"
    }
  }

  assemble(source + "sub r9, r9, 1\nbne r9, r0, again\nhalt")
}

pub fn Sample.shape(self) -> Shape {
  [width, multipliers, memory_slots, cache_lines] = @sizes
  Shape { width, window: @window, multipliers, memory_slots, cache_lines }
}

pub fn Sample.latencies(self) -> Latencies {
  [memory, cache, multiply, branch] = @speeds
  Latencies { memory: u16(memory), cache: u16(cache), multiply: u16(multiply), branch: u16(branch) }
}

pub fn Sample.recording(self, first: Positive? = none) -> Recording {
  pipeline.emulate(@program(), Limits { ..small_memory, first }, @shape(), @latencies())
}

pub fn Sample.run(self) -> Run { @recording().run }

// A number of instructions from one to all that the sample runs, chosen by `pick`.
pub fn Sample.cut_at(self, pick: u16) -> Positive { Int(pick) % steps_of(@program()).size + 1 }

pub fn Sample.run_first(self, first: Positive) -> Run { @recording(first).run }

pub fn steps_of(program: [Instruction], limits: Limits = small_memory) -> List<Step> {
  var steps = List<Step>()
  processor.execute(program, limits.memory_words, limits.max_instructions, step => steps.push(step))
  expect steps.last()?.instruction.op == :halt
  steps
}

test "a sample can run every operation" {
  op = each(Op.all)
  line: Line = match op.form {
    :bare | :constant => :set(1, 5)
    :compute => :compute(op, 1, 2, 3)
    :load => :load(1, 0)
    :store => :store(1, 0)
    :branch => :skip_if(op, 1, 2)
    :jump => :skip
    :print => :print(1)
  }

  sample = Sample { lines: [line], passes: 1, sizes: [1; 4], window: 1, speeds: [0; 4] }
  expect steps_of(sample.program()).any(step => step.instruction.op == op)
}
