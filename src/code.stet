// The invented processor's instructions, and their bytes.
//
// A program is the four bytes "HELD", and then eight bytes for each instruction:
//
//   1 byte   the operation, as its position in Op
//   3 bytes  the registers d, a and b
//   4 bytes  a signed number, lowest byte first
//
// A field that the operation doesn't use is 0. Register r0 always holds 0, so the emulator can read
// a and b and write d without asking which of them an instruction has.

// A release has to prove that every index and sum in this file is safe.
must not panic

const magic = "HELD"
const instruction_bytes = 8
pub const register_count = 16

// A run keeps each address in 32 bits, and the address after the last has to fit too.
const max_program_size = Int(u32.max_value())

pub type Register = u8 where it < register_count

// The operands that an operation takes. `usage` shows them as they're written.
pub table Form | usage: Str {
  bare         | "no operands"
  constant     | "rD, NUMBER"
  compute      | "rD, rA, rB or rD, rA, NUMBER"
  load         | "rD, rA, OFFSET"
  store        | "rB, rA, OFFSET"
  branch       | "rA, rB, LABEL"
  jump         | "LABEL"
  print        | "rA"
}

pub table Op          | mnemonic: Str | form: Form {
  halt                | "halt"        | :bare
  set                 | "set"         | :constant
  add                 | "add"         | :compute
  subtract            | "sub"         | :compute
  multiply            | "mul"         | :compute
  bit_and             | "and"         | :compute
  bit_or              | "or"          | :compute
  bit_xor             | "xor"         | :compute
  shift_left          | "shl"         | :compute
  shift_right         | "shr"         | :compute
  load                | "load"        | :load
  store               | "store"       | :store
  branch_if_equal     | "beq"         | :branch
  branch_if_not_equal | "bne"         | :branch
  branch_if_less      | "blt"         | :branch
  branch_if_not_less  | "bge"         | :branch
  jump                | "jump"        | :jump
  print               | "print"       | :print
}

pub data Instruction { op: Op, d: Register = 0, a: Register = 0, b: Register = 0, number: i32 = 0 }

// An address is an instruction's position in the program, starting at 0.
pub type Damaged = not_a_program | cut_short | too_large | bad_instruction(address: Size)

pub Damaged is Shown {
  fn text(self) -> Text {
    match self {
      :not_a_program => "this isn't an assembled program, which would start with {magic}"
      :cut_short => "the last instruction is cut short"
      :too_large => "the program has more than {max_program_size.with_commas()} instructions"
      :bad_instruction(address) => "the instruction at address {address} isn't valid"
    }
  }
}

// Whether its unused fields are 0, and it can only jump to an instruction of the program.
pub fn Instruction.is_valid(self, program_size: Size) -> Bool {
  match @op.form {
    :bare => @d == 0 and @a == 0 and @b == 0 and @number == 0
    :constant => @a == 0 and @b == 0
    :compute => @b == 0 or @number == 0
    :load => @b == 0
    :store => @d == 0
    :branch => @d == 0 and 0 <= @number < program_size
    :jump => @d == 0 and @a == 0 and @b == 0 and 0 <= @number < program_size
    :print => @d == 0 and @b == 0 and @number == 0
  }
}

pub spec fn is_valid_program(program: [Instruction]) -> Bool {
  program.size <= max_program_size
    and every instruction in program { instruction.is_valid(program.size) }
}

// Returns it in assembly language, with an address in place of a label.
pub fn Instruction.assembly(self) -> Text {
  name = @op.mnemonic
  match @op.form {
    :bare => name
    :constant => "{name} r{@d}, {@number}"
    :compute if @b != 0 => "{name} r{@d}, r{@a}, r{@b}"
    :compute | :load => "{name} r{@d}, r{@a}, {@number}"
    :store => "{name} r{@b}, r{@a}, {@number}"
    :branch => "{name} r{@a}, r{@b}, {@number}"
    :jump => "{name} {@number}"
    :print => "{name} r{@a}"
  }
}

pub fn encode(program: [Instruction]) -> List<u8> {
  var bytes = copy magic.bytes
  for instruction in program {
    bytes.extend([u8(Int(instruction.op)), instruction.d, instruction.a, instruction.b])
    bytes.put_le32(u32.wrap(instruction.number))
  }

  bytes
}

// Whether these bytes agree with "HELD", as far as they both go.
pub fn may_start_program(bytes: [u8]) -> Bool {
  magic.bytes.starts_with(bytes.first_items(magic.size))
}

pub fn decode(bytes: [u8]) -> List<Instruction> fails Damaged {
  claim never panics
  claim terminates
  claim if succeeds { is_valid_program(result) }

  // A reader that stops at a wrong start never cuts a program short, and what it has is refused.
  claim if succeeds {
    every size in 0..=bytes.size { may_start_program(bytes[..size]) }
  }

  claim if not may_start_program(bytes) { fails :not_a_program }

  body = bytes.strip_prefix(magic) else fail :not_a_program
  if body.size % instruction_bytes != 0 { fail :cut_short }

  size = body.size / instruction_bytes
  if size > max_program_size { fail :too_large }

  var program = List<Instruction>()
  for address in 0..size {
    instruction =
      decode_one(body[address * instruction_bytes..]) else fail :bad_instruction(address)
    if not instruction.is_valid(size) { fail :bad_instruction(address) }
    program.push(instruction)
  }

  program
}

fn decode_one(bytes: [u8]) -> Instruction? {
  require bytes.size >= instruction_bytes

  Instruction {
    op: try Op.all.get(bytes[0]),
    d: try Register.of(bytes[1]),
    a: try Register.of(bytes[2]),
    b: try Register.of(bytes[3]),
    number: i32.wrap(bytes.load_le32(4)),
  }
}
