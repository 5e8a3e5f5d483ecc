test "the format, worked by hand" {
  program = [Instruction { op: :store, a: 2, b: 15, number: -2 }, Instruction { op: :halt }]
  bytes = concat(["HELD", [11, 0, 2, 15, 0xfe, 0xff, 0xff, 0xff], [0, 0, 0, 0, 0, 0, 0, 0]])
  expect encode(program) == bytes
  expect decode(bytes) == program
}

test "decoding undoes encoding, unless an instruction isn't valid" (program: List<Instruction>) {
  if program.find_where(instruction => not instruction.is_valid(program.size)) is some(address) {
    expect decode(encode(program)) fails Damaged.bad_instruction(address)
  } else {
    expect decode(encode(program)) == program
  }
}

test "a damaged program is refused" {
  expect decode("") fails :not_a_program
  expect decode("halt\n") fails :not_a_program
  expect decode(encode([Instruction { op: :halt }])[..11]) fails :cut_short
}

test "each kind of bad field is refused" {
  bytes: [u8; 8] = each(
    [18, 0, 0, 0, 0, 0, 0, 0],  // There's no such operation.
    [2, 16, 0, 0, 0, 0, 0, 0],  // There's no such register.
    [2, 0, 16, 0, 0, 0, 0, 0],
    [2, 0, 0, 16, 0, 0, 0, 0],
    [2, 1, 1, 1, 1, 0, 0, 0],           // It adds both a register and a number.
    [11, 1, 1, 1, 0, 0, 0, 0],          // A store has no result.
    [12, 0, 1, 1, 1, 0, 0, 0],          // It branches past the end.
    [16, 0, 0, 0, 255, 255, 255, 255],  // It jumps to -1.
  )
  expect decode(concat(["HELD", bytes])) fails :bad_instruction(0)
}
