import ./assembler { assemble }
import ./code { Instruction, Op }
import ./processor { Limits, execute, find_extent }

fn needs_of(source: Str, shape: Shape = Shape {}) -> List<Needs> {
  program = assemble(source)
  var hazards = Hazards(shape, program.size, 64), found = List<Needs>()
  extent = find_extent(program, Limits { memory_words: 64 })
  execute(program, 64, extent.size, step => { found.push(hazards.admit(found.size, step)) })

  found
}

fn Needs.waits_for(self) -> List<(Int, Cause)> {
  @dependencies.filter(found => found.number != nobody).map(found => (found.number, found.cause))
}

test "an operand comes from its latest writer, and r0 from nobody" {
  needs = needs_of("set r1, 1\nset r1, 2\nset r2, 3\nadd r0, r1, r2\nadd r1, r0, r1\nhalt")
  expect needs[1].waits_for() == []
  expect needs[3].waits_for() == [(1, :operand), (2, :operand)]
  expect needs[4].waits_for() == [(1, :operand)]
}

test "multipliers are handed out in turn" {
  needs = needs_of("mul r1, r0, 2\n".repeat(4) + "halt", Shape { multipliers: 2 })
  expect needs.map(one => one.waits_for()) == [[], [], [(0, :multiplier)], [(1, :multiplier)], []]
}

test "loads wait for stores, lines and memory slots" {
  source = "store r0, r0, 3\nload r1, r0, 3\nload r1, r0, 7\nload r1, r0, 16\nload r1, r0, 7\nhalt"
  needs = needs_of(source, Shape { memory_slots: 1, cache_lines: 2 })
  expect needs[..5].map(one => (one.work, one.waits_for())) == [
    (:cache_miss, []),
    (:cache_hit, [(0, :stored_value), (0, :line_fill)]),
    (:cache_hit, [(0, :line_fill)]),
    (:cache_miss, [(0, :memory_slot)]),
    (:cache_miss, [(3, :memory_slot)]),  // Word 16 pushed its line out.
  ]
}

test "a loop's branch is mispredicted the first time and the last" {
  needs = needs_of("set r1, 5\nagain: sub r1, r1, 1\nbne r1, r0, again\nhalt")
  for number, one in needs { expect one.is_mispredicted == (number is 2 | 10) }
}

test "a jump is never mispredicted" {
  needs = needs_of("jump over\nback: halt\nover: jump back")
  expect needs.map(one => one.is_mispredicted) == [false, false, false]
}

// Runs one branch again and again, taken for each T. Returns an x for each wrong guess.
fn wrong_guesses(op: Op, outcomes: Str) -> Text {
  var hazards = Hazards(Shape {}, 1, 0), marks = ""
  for number, outcome in outcomes.bytes {
    step = Step { address: 0, instruction: Instruction { op }, word: 0, is_taken: outcome == 'T' }
    marks.add(if hazards.admit(number, step).is_mispredicted { "x" } else { "." })
  }

  marks
}

test "every kind of branch has a two-bit predictor" {
  op: Op = each(:branch_if_equal, :branch_if_not_equal, :branch_if_less, :branch_if_not_less)
  expect wrong_guesses(op, "TTTTTNNNN") == "x....xx.."
  expect wrong_guesses(op, "NNNNNTTTT") == ".....xx.."
  expect wrong_guesses(op, "TTTNTTTNT") == "x..x...x."
  expect wrong_guesses(op, "TNTN") == "xxxx"
}
