import ./assembler { assemble }

const small = Limits { memory_words: 8, max_instructions: 100 }

fn printed_by(source: Str) -> List<Int> {
  execute(assemble(source), small, _ => {})
}

// Tries an operation with a register as its second operand, and then with a number.
fn computes(mnemonic: Str, a: Int, b: Int, expected: Int) -> Bool {
  source = """
    set r1, {a}
    set r2, {b}
    {mnemonic} r3, r1, r2
    print r3
    {mnemonic} r3, r1, {b}
    print r3
    halt
    """
  printed_by(source) == [expected, expected]
}

test "arithmetic" {
  expect computes("add", 12, -10, 2)
  expect computes("sub", 10, 12, -2)
  expect computes("mul", -12, 10, -120)
  expect computes("and", 12, 10, 8)
  expect computes("or", 12, 10, 14)
  expect computes("xor", 12, 10, 6)
  expect computes("shl", 3, 2, 12)
  expect computes("shr", 12, 2, 3)
}

test "shifts fill with zeros, and use the count's lowest six bits" {
  expect computes("shr", -1, 60, 15)
  expect computes("shl", 3, -1, Int.min_value())
  expect computes("shl", 3, 65, 6)
}

test "arithmetic wraps" {
  source = "set r1, -1\nshr r1, r1, 1\nadd r2, r1, 1\nprint r2\nmul r2, r1, 2\nprint r2\nhalt"
  expect printed_by(source) == [Int.min_value(), -2]
}

test "r0 stays 0" { expect printed_by("set r0, 5\nprint r0\nhalt") == [0] }

test "a load gets what was stored, or else 0" {
  source = """
    set r1, 9
    set r2, 42
    store r2, r1, -2
    load r3, r0, 7
    print r3
    load r3, r0, 6
    print r3
    halt
    """
  expect printed_by(source) == [42, 0]
}

test "branches compare signed numbers" {
  a = each(-1, 0, 1)
  (mnemonic, is_taken) = each(("beq", a == 0), ("bne", a != 0), ("blt", a < 0), ("bge", a >= 0))
  source = "set r1, {a}\n{mnemonic} r1, r0, taken\njump end\ntaken: print r1\nend: halt"
  expect printed_by(source).size == Int(is_taken)
}

test "faults" {
  expect printed_by("set r1, 8\nload r1, r1, 0\nhalt") fails Fault.outside_memory(1, 8)
  expect printed_by("store r1, r0, -1\nhalt") fails Fault.outside_memory(0, -1)
  expect printed_by("") fails Fault.ran_off_the_end
  expect printed_by("print r0") fails Fault.ran_off_the_end
  expect printed_by("again: jump again") fails Fault.too_long(100)
}

test "the limit counts the halt" {
  expect printed_by("print r0\n".repeat(99) + "halt").size == 99
  expect printed_by("print r0\n".repeat(100) + "halt") fails Fault.too_long(100)
}
