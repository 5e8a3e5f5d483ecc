// Turns assembly language into instructions.
//
// A line has a label, an instruction, both or neither, and then perhaps a comment:
//
//   again: sub r1, r1, 1  ; Count down.
import ./code { Instruction, Op, Register }

pub type Problem =
  | bad_label(Text)
  | repeated_label(Text)
  | unknown_label(Text)
  | label_at_end(Text)
  | unknown_operation(Text)
  | wrong_operands(Op)
  | bad_register(Text)
  | bad_number(Text)

pub data Mistake { line_number: Int, problem: Problem }

pub Mistake is Shown {
  fn text(self) -> Text {
    message = match @problem {
      :bad_label(name) => "'{name}' can't be a label: use letters, digits and _"
      :repeated_label(name) => "there's already a label '{name}'"
      :unknown_label(name) => "there's no label '{name}'"
      :label_at_end(name) => "no instruction follows the label '{name}'"
      :unknown_operation(word) => "there's no operation '{word}'"
      :wrong_operands(op) => "{op.mnemonic} takes {op.form.usage}"
      :bad_register(word) => "'{word}' isn't a register from r0 to r15"
      :bad_number(word) => "'{word}' isn't a number from {i32.min_value()} to {i32.max_value()}"
    }

    "line {@line_number}: {message}"
  }
}

// Where the labels are, and how many instructions there are in all.
type Layout { labels: Map<Text, Size>, size: Size }

// An instruction's first word, and the text after it.
type Statement { mnemonic: Str, rest: Str }

pub fn assemble(source: Str) -> List<Instruction> fails Mistake {
  claim never panics

  // `lines` doesn't end a line at a lone CR, so a comment there would swallow the next line.
  normalized = source.replace("\r\n", "\n").replace("\r", "\n")

  var labels = Map<Text, Size>(), statements = List<(Int, Statement)>()
  for index, line in normalized.lines() {
    line_number = index + 1
    (label, text) = split_line(line)
    if label is some(name) {
      if not is_label(name) { fail Mistake { line_number, problem: :bad_label(name) } }
      if labels.has(name) { fail Mistake { line_number, problem: :repeated_label(name) } }
      labels[name] = statements.size
    }

    mnemonic = text.words().first() else continue
    statements.push((line_number, Statement { mnemonic, rest: text.trim_prefix(mnemonic) }))
  }

  layout = Layout { labels, size: statements.size }
  statements.map(((line_number, statement)) => {
    parse_instruction(statement, layout) catch problem { fail Mistake { line_number, problem } }
  })
}

// Returns the line's label, and its instruction, which may be empty.
fn split_line(line: Str) -> (Str?, Str) {
  (content, _) = line.cut(';')
  match content.cut(':') {
    (label, some(statement)) => (label.trim(), statement.trim())
    (statement, none) => (none, statement.trim())
  }
}

fn is_label(name: Str) -> Bool {
  not name.is_empty() and name.bytes.all(byte => byte.is_letter() or byte.is_digit() or byte == '_')
}

fn parse_instruction(statement: Statement, layout: Layout) -> Instruction fails Problem {
  Statement { mnemonic, rest } = statement
  op = Op.all.first_where(op => op.mnemonic == mnemonic) else fail :unknown_operation(mnemonic)
  operands = if rest.is_empty() { List<Str>() } else { rest.split(',').map(word => word.trim()) }

  match (op.form, operands[..]) {
    (:bare, []) => Instruction { op }
    (:constant, [d, value]) => Instruction { op, d: register(d), number: number(value) }
    (:compute, [d, a, b]) if b.starts_with("r") => Instruction {
      op,
      d: register(d),
      a: register(a),
      b: register(b),
    }
    (:compute | :load, [d, a, value]) => Instruction {
      op,
      d: register(d),
      a: register(a),
      number: number(value),
    }
    (:store, [b, a, offset]) => Instruction {
      op,
      b: register(b),
      a: register(a),
      number: number(offset),
    }
    (:branch, [a, b, label]) => Instruction {
      op,
      a: register(a),
      b: register(b),
      number: layout.target(label),
    }
    (:jump, [label]) => Instruction { op, number: layout.target(label) }
    (:print, [a]) => Instruction { op, a: register(a) }
    else => fail :wrong_operands(op)
  }
}

fn register(word: Str) -> Register fails Problem {
  index = word.strip_prefix("r")?.parse_digits(10) else fail :bad_register(word)
  Register.of(index) else fail :bad_register(word)
}

fn number(word: Str) -> i32 fails Problem {
  value = word.to_int() else fail :bad_number(word)
  i32.of(value) else fail :bad_number(word)
}

fn Layout.target(self, label: Str) -> i32 fails Problem {
  address = @labels.get(label) else fail :unknown_label(label)
  if address == @size { fail :label_at_end(label) }
  i32.of(address) else fail :bad_number("{address}")
}
