// Traces values through a loop's setup. The registers' own bounds don't say how they're related, as
// a row's end is to its start after `add r1, r1, r0`.
//
// `highest` goes backward from one value, and stops at the first result that has no formula, so its
// bound can be proved. `in_inputs` goes forward and past such results, for the estimate of cost.

import ../behavior { State }
import ../isa { Instruction, Operand, Word }
import ./bounds
import ./close_bounds
import ./formula { Formula, RealRegister }

// The value is in terms of the registers as the setup leaves them.
pub fn highest(value: Formula, setup: [Instruction]) -> Word {
  proved require isa.use_only(setup, isa.max_registers)
  claim every start: State { value.value(start.run(setup).registers) <= result }

  // This is the same value, in terms of the registers as the first `done` instructions leave them.
  var traced = value, done = setup.size
  while done > 0 {
    invariant done <= setup.size and every start: State {
      traced.value(start.run(setup[..done]).registers) == value.value(start.run(setup).registers)
    }

    instruction = setup[done - 1]
    if instruction.written() is some(register) and traced.reads(register) {
      written = result_of(instruction, Formula.of_register) else break
      earlier = traced.replaced(other => if other == register {
        written
      } else {
        Formula.of_register(other)
      })

      if earlier.size() > formula.max_size { break }
      traced = earlier
    }

    done -= 1
  }

  close_bounds.of(traced, bounds.after_setup(setup[..done], isa.max_registers)).high
}

// A value that a register starts with, or a result that has no formula, such as a load. These are
// the unknowns of a formula from `in_inputs`, so they're numbered as its registers would be.
pub type SetupInput = RealRegister

pub type RegisterValues = List<Formula> where it.size == isa.max_registers

// What each register holds after the setup. The value that a register starts with is the input with
// its number. Other inputs are numbered down from the top, since few loops use those registers. Two
// that do get the same number are taken to be equal.
pub fn in_inputs(setup: [Instruction]) -> RegisterValues {
  proved require isa.use_only(setup, isa.max_registers)

  var values: RegisterValues =
    List.filled_by(isa.max_registers, at => Formula.of_register(SetupInput(at)))
  var latest: SetupInput = 0
  for instruction in setup {
    register = instruction.written() else continue
    if result_of(instruction, other => values[other]) is some(value)
        and value.size() <= formula.max_size {
      values[register] = value
    } else {
      latest = (latest - 1).floor_mod(isa.max_registers)
      values[register] = unknown_result(instruction, latest)
    }
  }

  values
}

fn unknown_result(instruction: Instruction, input: SetupInput) -> Formula {
  word = Formula.of_register(input)
  if instruction is :load(:byte, _, _) {
    Formula.apply(:bit_and, word, Formula.of_word(0xff))
  } else {
    word
  }
}

// What an instruction writes, unless that comes from memory. `held` gives each register's value.
fn result_of(instruction: Instruction, held: pure fn(RealRegister) -> Formula) -> Formula? {
  proved require isa.Line.run(instruction).uses_only(isa.max_registers)

  match instruction {
    :move(_, from) => of_operand(from, held)
    :compute(op, _, a, b) => Formula.apply(op, of_operand(a, held), of_operand(b, held))
    :load(_, _, _) | :store(_, _, _) => none
  }
}

fn of_operand(operand: Operand, held: pure fn(RealRegister) -> Formula) -> Formula {
  proved require operand.uses_only(isa.max_registers)

  match operand {
    :register(register) => held(RealRegister(register))
    :constant(value) => Formula.of_word(value)
  }
}
