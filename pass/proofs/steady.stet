// Why a register that moves by its step on one iteration is steady on all of them.

part of steady

spec fn are_values_of(formulas: [Formula], registers: Registers) -> Bool {
  every at in 0..formulas.size { formulas[at].value(registers) == registers.get(at) }
}

// Whether each steady register has moved by its step.
spec fn Values.steps_from(self, base: Registers, before: Registers, after: Registers) -> Bool {
  every register in 0..@registers.size {
    if @registers[register] is some(value) {
      after.get(register) == before.get(register) +% value.step.value(base)
    }
  }
}

pub proof fn Steady.advances(self, base: Registers, done: Int, more: Word) {
  require done >= 0
  claim @at(base, Word.wrap(done + more)) == @at(base, Word.wrap(done)) +% @step.value(base) *% more
}

proof fn steps_add_up(
  top: Values,
  body: [Instruction],
  is_written: [Bool],
  entry: State,
  done: Int,
) {
  require done >= 0 and top.indexes.is_empty() and top.describe(entry.registers, 0, entry.registers)
  require every state: State {
    agree_unless(is_written, state.registers, state.run(body).registers)
  }

  require every state: State {
    if agree_unless(is_written, entry.registers, state.registers) {
      top.steps_from(entry.registers, state.registers, state.run(body).registers)
    }
  }

  claim agree_unless(is_written, entry.registers, entry.repeat(body, done).registers)
  claim top.describe(entry.registers, Word.wrap(done), entry.repeat(body, done).registers)

  if done > 0 { steps_add_up(top, body, is_written, entry, done - 1) }
}
