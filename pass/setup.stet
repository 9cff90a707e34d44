// Extends a loop's setup with instructions that compute formulas, each of them once.

import ../isa { Instruction, Op, Operand, Register }
import ./draft { first_virtual }
import ./formula { Formula, minus_one }

pub type Setup {
  pub readonly instructions: List<Instruction>,
  counters: List<Register>,
  computed: Map<Formula, Register> = Map(),
  copied: Map<Operand, Register> = Map(),
  next_virtual: Register = first_virtual,
}

// The new code may overwrite the `counters`, and no other register that a formula mentions.
pub fn Setup.new(instructions: [Instruction], counters: [Register]) -> Setup {
  Setup { instructions, counters }
}

pub fn Setup.fresh_register(edit self) -> Register {
  @next_virtual += 1
  @next_virtual - 1
}

// An operand that has this value for the rest of the code.
pub fn Setup.operand(edit self, value: Formula) -> Operand {
  operand = @compute(value)
  if operand is :register(register) and @counters.has(register) {
    :register(@copy_of(operand))
  } else {
    operand
  }
}

// Like `operand`, for a place where a constant isn't allowed.
pub fn Setup.register(edit self, value: Formula) -> Register {
  operand = @operand(value)
  operand.as_register() else @copy_of(operand)
}

pub fn Setup.move(edit self, to: Register, from: Operand) { @instructions.push(:move(to, from)) }

fn Setup.copy_of(edit self, operand: Operand) -> Register {
  if @copied.get(operand) is some(known) { return known }
  register = @fresh_register()
  @move(register, operand)
  @copied[operand] = register
  register
}

// allow(may-not-terminate): each step leaves simpler formulas, and the analysis limits their size
fn Setup.compute(edit self, value: Formula) -> Operand {
  if @computed.get(value) is some(known) { return :register(known) }
  match last_step(value) {
    :ready(operand) => operand
    :apply(op, a, b) => {
      register = @fresh_register()
      instruction = Instruction.compute(op, register, @compute(a), @compute(b))
      @instructions.push(instruction)
      @computed[value] = register
      :register(register)
    }
  }
}

type LastStep = ready(Operand) | apply(Op, Formula, Formula)

// The constant is added last, so that neighboring offsets share the rest.
fn last_step(value: Formula) -> LastStep {
  if value.as_word() is some(constant) { return :ready(:constant(constant)) }
  if value.constant != 0 {
    return :apply(:add, Formula { ..value, constant: 0 }, Formula.of_word(value.constant))
  }

  if value.terms is [term] {
    return match (term.coefficient, term.atom) {
      (1, :register(register)) => :ready(:register(register))
      (1, :computed(op, a, b)) => :apply(op, a, b)
      (factor, atom) => :apply(:mul, Formula.of_atom(atom), Formula.of_word(factor))
    }
  }

  var rest = value
  if value.terms.find_where(term => term.coefficient == minus_one) is some(at) {
    subtracted = Formula.of_atom(rest.terms.remove(at).atom)
    :apply(:sub, rest, subtracted)
  } else {
    added = Formula { terms: rest.terms.split_off(value.terms.size - 1), constant: 0 }
    :apply(:add, rest, added)
  }
}
