// Finds the values in a loop's body that advance by the same amount on every iteration.

import ../behavior { Registers }
import ../isa { Instruction, Op, Operand, Register, Word }
import ./bounds { Bounds }
import ./formula { Formula }

// Formulas can double in size with each instruction. A value whose formulas outgrow this is left
// for the body to compute, as if it weren't steady.
const max_formula_size = 64

// On iteration k, counting from 0, the value is start + k * step.
pub data Steady { start: Formula, step: Formula }

pub spec fn Steady.at(self, registers: Registers, iteration: Word) -> Word {
  @start.value(registers) +% @step.value(registers) *% iteration
}

pub fn Steady.fixed(take value: Formula) -> Steady {
  Steady { start: value, step: Formula.of_word(0) }
}

pub fn Steady.is_fixed(self) -> Bool { @step.is_zero() }

// The value after that many iterations.
pub fn Steady.after(self, iterations: Formula) -> Formula {
  claim every registers: Registers {
    result.value(registers) == @at(registers, iterations.value(registers))
  }

  @start.plus(@step.times(iterations))
}

pub fn Steady.plus(self, other: Steady) -> Steady {
  claim every registers: Registers {
    every k: Word {
      result.at(registers, k) == @at(registers, k) +% other.at(registers, k)
    }
  }

  Steady { start: @start.plus(other.start), step: @step.plus(other.step) }
}

fn Steady.times(self, factor: Formula) -> Steady {
  claim every registers: Registers {
    every k: Word {
      result.at(registers, k) == @at(registers, k) *% factor.value(registers)
    }
  }

  Steady { start: @start.times(factor), step: @step.times(factor) }
}

// The result of an operation on two steady values, if that's steady too.
pub fn Steady.apply(op: Op, a: Steady, b: Steady) -> Steady? {
  claim if result is some(value) {
    every registers: Registers {
      every k: Word {
        value.at(registers, k) == op.apply(a.at(registers, k), b.at(registers, k))
      }
    }
  }

  match (op, a.is_fixed(), b.is_fixed()) {
    (_, true, true) => Steady.fixed(Formula.apply(op, a.start, b.start))
    (:add, _, _) => a.plus(b)
    (:sub, _, _) => a.plus(b.times(Formula.of_word(formula.minus_one)))
    (:mul, _, true) => a.times(b.start)
    (:mul, true, _) => b.times(a.start)
    (:shift_left, _, true) => a.times(Formula.apply(:shift_left, Formula.of_word(1), b.start))
    else => none
  }
}

// What each register holds at one point in the body, or none if that isn't steady.
pub data Values { registers: List<Steady?> }

pub fn Values.of(self, operand: Operand) -> Steady? {
  match operand {
    :register(register) => @registers[register]
    :constant(value) => Steady.fixed(Formula.of_word(value))
  }
}

pub fn Values.of_operation(self, op: Op, a: Operand, b: Operand) -> Steady? {
  value = try Steady.apply(op, try @of(a), try @of(b))
  if value.start.size() + value.step.size() <= max_formula_size { value } else { none }
}

// Moves past an instruction.
pub fn Values.advance(edit self, instruction: Instruction) {
  match instruction {
    :move(to, from) => @registers[to] = @of(from)
    :compute(op, to, a, b) => @registers[to] = @of_operation(op, a, b)
    :load(_, to, _) => @registers[to] = none
    :store(_, _, _) => {}
  }
}

// The registers that advance. At the top of the body, those are the loop's counters.
pub fn Values.counters(self) -> Map<Register, Steady> {
  var found = Map<Register, Steady>()
  for register, entry in @registers {
    if entry is some(value) and not value.is_fixed() { found[register] = value }
  }

  found
}

// The registers as each iteration finds them. One is steady if the body leaves it a fixed amount
// from where it found it.
pub fn at_top(body: [Instruction], after_setup: [Bounds]) -> Values {
  var is_written = List.filled(after_setup.size, false)
  for instruction in body {
    if instruction.written() is some(register) { is_written[register] = true }
  }

  // Runs the body once, with an unknown in each register that it writes, so that the outcome holds
  // for any iteration.
  before = List.filled_by(after_setup.size, register => {
    formula_for(
      register,
      if is_written[register] { bounds.any_word } else { after_setup[register] },
    )
  })

  var after = Values { registers: before.map(value => some(Steady.fixed(value))) }
  for instruction in body { after.advance(instruction) }

  Values {
    registers: List.filled_by(before.size, register => {
      step = (try after.registers[register]).start.minus(before[register])
      if mentions(step, is_written) { return none }
      Steady { start: formula_for(register, after_setup[register]), step }
    }),
  }
}

fn formula_for(register: Register, known: Bounds) -> Formula {
  if known.low == known.high {
    Formula.of_word(known.low)
  } else {
    Formula.of_atom(:register(register))
  }
}

fn mentions(value: Formula, is_marked: [Bool]) -> Bool {
  value.terms.any(term => match term.atom {
    :register(register) => is_marked[register]
    :computed(_, a, b) => mentions(a, is_marked) or mentions(b, is_marked)
  })
}
