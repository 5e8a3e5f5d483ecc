// Why memory works as README.md says, at every size that the options allow.
//
// The spec functions here keep no tables. Each looks back over the steps before `number`.
part of hazards

// Admits a whole run, as the emulator does. Nothing calls this. It's an ordinary function because a
// claim can't make a call that edits its argument.
pub fn needs_of_run(
  steps: [Step],
  shape: Shape,
  program_size: Size,
  memory_words: Size,
) -> List<Needs> {
  claim result.size == steps.size
  claim every number, needs in result { needs.follow_stores(steps, number) }

  var hazards = Hazards(shape, program_size, memory_words), found = List<Needs>()
  for number, step in steps {
    invariant found.size == number and hazards.fits(program_size, memory_words)
    invariant hazards.knows_stores(steps, number)
    invariant every earlier, needs in found { needs.follow_stores(steps, earlier) }

    found.push(hazards.admit(number, step))
  }

  found
}

// A load waits for the last store to its word.
spec fn Needs.follow_stores(self, steps: [Step], number: Int) -> Bool {
  0 <= number < steps.size
    and if steps[number].instruction.op is :load {
      @dependencies[1].cause is :stored_value
        and @dependencies[1].number == last_store(steps, number, steps[number].word)
    }
}

spec fn last_store(steps: [Step], number: Int, word: Int) -> Int {
  step = steps.get(number - 1) else return nobody
  if step.instruction.op is :store and step.word == word { return number - 1 }
  last_store(steps, number - 1, word)
}

spec fn Hazards.knows_stores(self, steps: [Step], number: Int) -> Bool {
  every word, writer in @word_writers { writer == last_store(steps, number, word) }
}
