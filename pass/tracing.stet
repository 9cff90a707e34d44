// Bounds a value by tracing it back through a loop's setup. The registers' own bounds don't say how
// they're related, as a row's end is to its start after `add r1, r1, r0`.

import ../behavior { State }
import ../isa { Instruction, Operand, Word }
import ./bounds
import ./close_bounds
import ./formula { Formula, RealRegister }

// The value is in terms of the registers as the setup leaves them.
pub fn highest(value: Formula, setup: [Instruction]) -> Word {
  proved require isa.use_only(setup, isa.max_registers)
  claim every start: State { value.value(start.run(setup).registers) <= result }

  // This is the same value, in terms of the registers as the first `done` instructions leave them.
  var traced = value, done = setup.size
  while done > 0 {
    invariant done <= setup.size and every start: State {
      traced.value(start.run(setup[..done]).registers) == value.value(start.run(setup).registers)
    }

    instruction = setup[done - 1]
    if instruction.written() is some(register) and traced.reads(register) {
      earlier = traced.replaced(register, result_of(instruction) else break)
      if earlier.size() > formula.max_size { break }
      traced = earlier
    }

    done -= 1
  }

  close_bounds.of(traced, bounds.after_setup(setup[..done], isa.max_registers)).high
}

// What an instruction writes, unless that comes from memory.
fn result_of(instruction: Instruction) -> Formula? {
  proved require isa.Line.run(instruction).uses_only(isa.max_registers)

  match instruction {
    :move(_, from) => of_operand(from)
    :compute(op, _, a, b) => Formula.apply(op, of_operand(a), of_operand(b))
    :load(_, _, _) | :store(_, _, _) => none
  }
}

fn of_operand(operand: Operand) -> Formula {
  proved require operand.uses_only(isa.max_registers)

  match operand {
    :register(register) => Formula.of_atom(:register(RealRegister(register)))
    :constant(value) => Formula.of_word(value)
  }
}
