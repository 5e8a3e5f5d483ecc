test "labels, comments and blank lines" {
  source = """
    ; Counts down: 3, 2, 1.
            set r1, 3

    again:  print r1       ; A label may share its line,
            sub\tr1,r1,1
            beq r1, r0, end
            jump again
    end:                   ; or have its own.
            halt
    """
  expect assemble(source) == [
    Instruction { op: :set, d: 1, number: 3 },
    Instruction { op: :print, a: 1 },
    Instruction { op: :subtract, d: 1, a: 1, number: 1 },
    Instruction { op: :branch_if_equal, a: 1, number: 5 },
    Instruction { op: :jump, number: 1 },
    Instruction { op: :halt },
  ]
}

test "an instruction's listing assembles to that instruction" {
  instruction = Instruction {
    op: each(Op.all),
    d: each(0, 15),
    a: each(0, 2),
    b: each(0, 3),
    number: each(0, 1, i32.min_value(), i32.max_value()),
  }

  if instruction.is_valid(2) {
    expect assemble("0: {instruction.assembly()}\n1: halt")[0] == instruction
  }
}

fn complaint(source: Str) -> Text {
  _ = assemble(source) catch mistake { return "{mistake}" }
  ""
}

test "each mistake is explained" {
  expect complaint("a b: halt") == "line 1: 'a b' can't be a label: use letters, digits and _"
  expect complaint("a: halt\na: halt") == "line 2: there's already a label 'a'"
  expect complaint("\n\njump b") == "line 3: there's no label 'b'"
  expect complaint("jump end\nend:") == "line 1: no instruction follows the label 'end'"
  expect complaint("div r1, r2, r3") == "line 1: there's no operation 'div'"
  expect complaint("load r1, r2") == "line 1: load takes rD, rA, OFFSET"
  expect complaint("halt r1") == "line 1: halt takes no operands"
  expect complaint("print r16") == "line 1: 'r16' isn't a register from r0 to r15"
  expect complaint("print x1") == "line 1: 'x1' isn't a register from r0 to r15"
  expect complaint("set r1, ten") == "line 1: 'ten' isn't a number from -2147483648 to 2147483647"
  expect complaint("set r1, 2147483648")
    == "line 1: '2147483648' isn't a number from -2147483648 to 2147483647"
}

test "a comment ends at a lone carriage return" {
  expect assemble("set r1, 7 ; seven\radd r1, r1, 1\nhalt")
    == assemble("set r1, 7\nadd r1, r1, 1\nhalt")
}

type LineEnding = lf | cr_lf | cr
type Comment = Text where not it.has('\n') and not it.has('\r')
type Written { number: i32, comment: Comment?, ending: LineEnding, has_blank_line: Bool }

test "each line counts once, whatever its comment and its ending" (lines: List<Written>) {
  var source = "", line_count = 0
  for line in lines {
    ending = match line.ending {
      :lf => "\n"
      :cr_lf => "\r\n"
      :cr => "\r"
    }

    source.add("set r1, {line.number}")
    if line.comment is some(comment) { source.add(";{comment}") }
    copies = if line.has_blank_line { 2 } else { 1 }
    source.add(ending.repeat(copies))
    line_count += copies
  }

  expect assemble(source) == lines.map(line => Instruction { op: :set, d: 1, number: line.number })
  expect complaint(source + "stop") == "line {line_count + 1}: there's no operation 'stop'"
}
