test "the format, worked by hand" {
  program = [Instruction { op: :store, a: 2, b: 15, number: -2 }, Instruction { op: :halt }]
  bytes = concat(["HELD", [11, 0, 2, 15, 0xfe, 0xff, 0xff, 0xff], [0, 0, 0, 0, 0, 0, 0, 0]])
  expect encode(program) == bytes
  expect decode(bytes) == program
}

test "decoding undoes encoding, unless an instruction isn't valid" (program: List<Instruction>) {
  if program.find_where(instruction => not instruction.is_valid(program.size)) is some(address) {
    expect decode(encode(program)) fails Damaged.bad_instruction(address)
  } else {
    expect decode(encode(program)) == program
  }
}

test "a damaged program is refused" {
  expect decode("") fails :not_a_program
  expect decode("halt\n") fails :not_a_program
  expect decode(encode([Instruction { op: :halt }])[..11]) fails :cut_short
}

test "each kind of bad field is refused" {
  bytes: [u8; 8] = each(
    [18, 0, 0, 0, 0, 0, 0, 0],  // There's no such operation.
    [2, 16, 0, 0, 0, 0, 0, 0],  // There's no such register.
    [2, 0, 16, 0, 0, 0, 0, 0],
    [2, 0, 0, 16, 0, 0, 0, 0],
    [2, 1, 1, 1, 1, 0, 0, 0],           // It adds both a register and a number.
    [11, 1, 1, 1, 0, 0, 0, 0],          // A store has no result.
    [12, 0, 1, 1, 1, 0, 0, 0],          // It branches past the end.
    [16, 0, 0, 0, 255, 255, 255, 255],  // It jumps to -1.
  )
  expect decode(concat(["HELD", bytes])) fails :bad_instruction(0)
}

test "an instruction is refused if it sets a field that its operation doesn't use" {
  (op, unused) = each(
    (Op.halt, "dabn"),
    (Op.set, "ab"),
    (Op.load, "b"),
    (Op.store, "d"),
    (Op.branch_if_less, "d"),
    (Op.jump, "dab"),
    (Op.print, "dbn"),
  )

  for at, field in "dabn".bytes {
    var bytes = encode([Instruction { op }, Instruction { op: :halt }])
    bytes[5 + at] = 1
    if unused.has(field) {
      expect decode(bytes) fails :bad_instruction(0)
    } else {
      expect decode(bytes) succeeds
    }
  }
}

test "a branch or a jump can only go to one of the program's instructions" {
  op = each(Op.all.filter(op => op.form is :branch | :jump))
  number: i32 = each(-1, 0, 1, 2)
  program = [Instruction { op: :halt }, Instruction { op, number }]
  if number is 0 | 1 {
    expect decode(encode(program)) == program
  } else {
    expect decode(encode(program)) fails :bad_instruction(1)
  }
}

test "each kind of damage is explained" {
  expect "{Damaged.cut_short}" == "the last instruction is cut short"
  expect "{Damaged.too_large}" == "the program has more than 4,294,967,295 instructions"
  expect "{Damaged.bad_instruction(7)}" == "the instruction at address 7 isn't valid"
}
