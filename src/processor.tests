import ./assembler { assemble }
import ./pipeline
import ./sample_runs { Sample, small_memory, steps_of }

const small = Limits { memory_words: 8, max_instructions: 100 }

fn printed_by(source: Str) -> List<Int> {
  var printed = List<Int?>()
  program = assemble(source)
  execute(
    program,
    small.memory_words,
    find_extent(program, small).size,
    step => printed.push(step.printed),
  )
  printed.filter_map(number => number)
}

// Tries an operation with a register as its second operand, and then with a number.
fn computes(mnemonic: Str, a: Int, b: Int, expected: Int) -> Bool {
  source = """
    set r1, {a}
    set r2, {b}
    {mnemonic} r3, r1, r2
    print r3
    {mnemonic} r3, r1, {b}
    print r3
    halt
    """
  printed_by(source) == [expected, expected]
}

test "arithmetic" {
  expect computes("add", 12, -10, 2)
  expect computes("sub", 10, 12, -2)
  expect computes("mul", -12, 10, -120)
  expect computes("and", 12, 10, 8)
  expect computes("or", 12, 10, 14)
  expect computes("xor", 12, 10, 6)
  expect computes("shl", 3, 2, 12)
  expect computes("shr", 12, 2, 3)
}

test "shifts fill with zeros, and use the count's lowest six bits" {
  expect computes("shr", -1, 60, 15)
  expect computes("shl", 3, -1, Int.min_value())
  expect computes("shl", 3, 65, 6)
}

test "arithmetic wraps" {
  source = "set r1, -1\nshr r1, r1, 1\nadd r2, r1, 1\nprint r2\nmul r2, r1, 2\nprint r2\nhalt"
  expect printed_by(source) == [Int.min_value(), -2]
}

test "r0 stays 0" { expect printed_by("set r0, 5\nprint r0\nhalt") == [0] }

test "a load gets what was stored, or else 0" {
  source = """
    set r1, 9
    set r2, 42
    store r2, r1, -2
    load r3, r0, 7
    print r3
    load r3, r0, 6
    print r3
    halt
    """
  expect printed_by(source) == [42, 0]
}

test "branches compare signed numbers" {
  a = each(-1, 0, 1)
  (mnemonic, is_taken) = each(("beq", a == 0), ("bne", a != 0), ("blt", a < 0), ("bge", a >= 0))
  source = "set r1, {a}\n{mnemonic} r1, r0, taken\njump end\ntaken: print r1\nend: halt"
  expect printed_by(source).size == Int(is_taken)
}

test "faults" {
  expect printed_by("set r1, 8\nload r1, r1, 0\nhalt") fails Fault.outside_memory(1, 8)
  expect printed_by("store r1, r0, -1\nhalt") fails Fault.outside_memory(0, -1)
  expect printed_by("") fails Fault.ran_off_the_end
  expect printed_by("print r0") fails Fault.ran_off_the_end
  expect printed_by("again: jump again") fails Fault.too_long(100)
}

test "the limit counts the halt" {
  expect printed_by("print r0\n".repeat(99) + "halt").size == 99
  expect printed_by("print r0\n".repeat(100) + "halt") fails Fault.too_long(100)
}

test "the extent is the whole run, unless --first ends before the halt" {
  program = assemble("print r0\nprint r0\nhalt\nprint r0")
  expect find_extent(program, small) == Extent { size: 3, is_cut_off: false }
  for (first, size, is_cut_off) in [(1, 1, true), (2, 2, true), (3, 3, false), (4, 3, false)] {
    expect find_extent(program, Limits { ..small, first }) == Extent { size, is_cut_off }
  }
}

test "each fault is explained" {
  expect "{Fault.outside_memory(3, -1)}"
    == "the instruction at address 3 uses word -1, which is outside memory"
  expect "{Fault.ran_off_the_end}" == "the program ran off its end without a halt"
  expect "{Fault.too_many_cycles}" == "the program took more cycles than can be counted"
  expect "{Fault.too_long(1)}"
    == "the program hadn't halted after 1 instruction (see --max-instructions)"
}

// A plain version of the table in README.md, for programs that halt. The clocked machine is given
// the real steps, so this is what checks those.
fn interpret(program: [Instruction]) -> List<Step> {
  var registers = Map<u8, Int>(), memory = Map<Int, Int>()
  var steps = List<Step>(), address = 0
  loop {
    instruction = program[address]
    (name, number) = (instruction.op.mnemonic, Int(instruction.number))
    (a, b) = (registers.get(instruction.a) else 0, registers.get(instruction.b) else 0)
    word = if name is "load" | "store" { a + number } else { 0 }
    is_taken = goes_to_label(name, a, b)
    printed: Int? = if name == "print" { a } else { none }
    steps.push(Step { address: u32(address), instruction, word, is_taken, printed })

    match name {
      "halt" => return steps
      "set" => registers[instruction.d] = number
      "load" => registers[instruction.d] = memory.get(word) else 0
      "store" => memory[word] = b
      "print" | "beq" | "bne" | "blt" | "bge" | "jump" => {}
      else =>
        registers[instruction.d] = arithmetic(name, a, if instruction.b == 0 { number } else { b })
    }

    registers[0] = 0
    address = if is_taken { number } else { address + 1 }
  }
}

fn goes_to_label(name: Str, a: Int, b: Int) -> Bool {
  match name {
    "beq" => a == b
    "bne" => a != b
    "blt" => a < b
    "bge" => a >= b
    else => name == "jump"
  }
}

// Works out the exact answer, and then keeps its lowest 64 bits.
fn arithmetic(name: Str, a: Int, b: Int) -> Int {
  scale = i128(1) << b.floor_mod(64)
  Int.wrap(match name {
    "add" => i128(a) + b
    "sub" => i128(a) - b
    "mul" => i128(a) * b
    "and" => i128(a & b)
    "or" => i128(a | b)
    "xor" => i128(a ^ b)
    "shl" => i128(a) * scale
    "shr" => i128(u64.wrap(a)) / scale
    else => panic("there's no arithmetic called {name}")
  })
}

test "a program does what a plain interpreter does" (sample: Sample) {
  // Printing the registers in place of the halt shows results that nothing else used.
  var program = sample.program()
  _ = program.pop()
  program.append(assemble("print r1\nprint r2\nprint r3\nhalt"))

  steps = interpret(program)
  expect steps_of(program) == steps
  expect pipeline.emulate(program, small_memory, sample.shape(), sample.latencies()).printed
    == steps.filter_map(step => step.printed)
}
