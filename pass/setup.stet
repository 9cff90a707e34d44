// Extends a loop's setup with instructions that compute formulas, each of them once.

import ../behavior { Registers, State }
import ../isa { Instruction, Op, Operand, Register }
import ./draft { first_virtual }
import ./formula { Formula, minus_one }

pub type Setup {
  // These run after the loop's own setup. In the claims, `entry` is the state that it leaves.
  pub readonly instructions: List<Instruction> = [],
  pub readonly overwritten: List<Register>,
  pub readonly next_virtual: Register = first_virtual,
  // The virtual registers that were given out for the loops to write.
  pub readonly lent: ProofOnly<SpecSet<Register>> = proof_only(SpecSet()),
  computed: Map<Formula, Register> = Map(),
  copied: Map<Operand, Register> = Map(),
}
  claim @next_virtual >= first_virtual
  claim every register: Register {
    if @lent.has(register) { first_virtual <= register < @next_virtual }
  }

  // The instructions write nothing but virtual registers.
  claim every entry: State {
    identical(@outcome(entry).memory, entry.memory) and every register in 0..first_virtual {
      @outcome(entry).registers.get(register) == entry.registers.get(register)
    }
  }

  claim every value, register in @computed {
    register >= first_virtual
      and @is_fixed(:register(register))
      and @gives(:register(register), value)
  }

  claim every operand, register in @copied {
    register >= first_virtual and @is_fixed(:register(register)) and every entry: State {
      @outcome(entry).registers.get(register) == entry.registers.value(operand)
    }
  }

pub spec fn Setup.outcome(self, entry: State) -> State { entry.run(@instructions) }

// Whether the operand keeps the value that the setup leaves it with.
pub spec fn Setup.is_fixed(self, operand: Operand) -> Bool {
  operand is not :register(register)
    or if register < first_virtual {
      not @overwritten.has(register)
    } else {
      register < @next_virtual and not @lent.has(register)
    }
}

pub spec fn Setup.gives(self, operand: Operand, value: Formula) -> Bool {
  every entry: State {
    @outcome(entry).registers.value(operand) == value.value(entry.registers)
  }
}

// Whether the registers that existed earlier still have the same values and uses.
pub spec fn Setup.extends(self, earlier: Setup) -> Bool {
  @overwritten == earlier.overwritten
    and @next_virtual >= earlier.next_virtual
    and (every register in 0..earlier.next_virtual {
      @lent.has(register) == earlier.lent.has(register)
    })
    and every entry: State {
      every register in 0..earlier.next_virtual {
        @outcome(entry).registers.get(register) == earlier.outcome(entry).registers.get(register)
      }
    }
}

// Of the real registers, the new code may write only those that are `overwritten`.
pub fn Setup.new(overwritten: [Register]) -> Setup {
  claim result.overwritten == overwritten and result.next_virtual == first_virtual

  Setup { overwritten }
}

// A virtual register for the loops to write.
pub fn Setup.fresh_register(edit self) -> Register {
  claim @extends(old self) and result == old @next_virtual and @lent.has(result)

  register = @next_virtual
  @next_virtual = register_after(register)
  @lent = proof_only(@lent.with_key(register))
  register
}

// An operand that has this value for the rest of the code.
pub fn Setup.operand(edit self, value: Formula) -> Operand {
  claim @extends(old self) and @is_fixed(result) and @gives(result, value)

  operand = @compute(value)
  if operand is :register(register) and register < first_virtual and @overwritten.has(register) {
    :register(@copy_of(operand))
  } else {
    operand
  }
}

// Like `operand`, for a place where a constant isn't allowed.
pub fn Setup.register(edit self, value: Formula) -> Register {
  claim @extends(old self) and @is_fixed(:register(result)) and @gives(:register(result), value)

  operand = @operand(value)
  operand.as_register() else @copy_of(operand)
}

// Gives a fresh register its first value.
pub fn Setup.start(edit self, register: Register, from: Operand) {
  proved require @lent.has(register)
  claim @instructions == old @instructions + [:move(register, from)]
  claim @overwritten == old @overwritten
    and @next_virtual == old @next_virtual
    and identical(@lent, old @lent)

  @instructions.push(:move(register, from))
}

fn Setup.copy_of(edit self, operand: Operand) -> Register {
  proved require operand is not :register(register) or register < first_virtual
  claim @extends(old self) and @is_fixed(:register(result))
  claim every entry: State {
    @outcome(entry).registers.get(result) == entry.registers.value(operand)
  }

  if @copied.get(operand) is some(known) { return known }
  register = @next_virtual
  @next_virtual = register_after(register)
  @instructions.push(:move(register, operand))
  @copied[operand] = register
  register
}

// allow(deep-input): the analysis limits the size of formulas
fn Setup.compute(edit self, value: Formula) -> Operand {
  decreases value.weight()
  claim terminates
  claim @extends(old self) and @gives(result, value)
  claim @is_fixed(result) or result is :register(register) and register < first_virtual

  if @computed.get(value) is some(known) { return :register(known) }
  match last_step(value) {
    :ready(operand) => operand
    :apply(op, a, b) => {
      (left, right) = (@compute(a), @compute(b))
      register = @next_virtual
      @next_virtual = register_after(register)
      @instructions.push(:compute(op, register, left, right))
      @computed[value] = register
      :register(register)
    }
  }
}

// This is the one place where the pass could panic, if it ever numbered 2^56 registers.
pub fn register_after(register: Register) -> Register { register + 1 }

type LastStep = ready(Operand) | apply(Op, Formula, Formula)

// The constant is added last, so that neighboring offsets share the rest.
fn last_step(value: Formula) -> LastStep {
  claim if result is :apply(_, a, b) { a.weight() < value.weight() and b.weight() < value.weight() }
  claim result is not :ready(:register(register)) or register < first_virtual
  claim every registers: Registers {
    value.value(registers) == match result {
      :ready(operand) => registers.value(operand)
      :apply(op, a, b) => op.apply(a.value(registers), b.value(registers))
    }
  }

  if value.as_word() is some(constant) { return :ready(:constant(constant)) }
  if value.constant != 0 {
    return :apply(:add, Formula { ..value, constant: 0 }, Formula.of_word(value.constant))
  }

  if value.terms is [term] {
    return match (term.coefficient, term.atom) {
      (1, :register(register)) => :ready(:register(register))
      (1, :computed(op, a, b)) => :apply(op, a, b)
      (factor, atom) => :apply(:mul, Formula.of_atom(atom), Formula.of_word(factor))
    }
  }

  var rest = value
  if value.terms.find_where(term => term.coefficient == minus_one) is some(at) {
    subtracted = Formula.of_atom(rest.terms.remove(at).atom)
    :apply(:sub, rest, subtracted)
  } else {
    added = Formula { terms: rest.terms.split_off(value.terms.size - 1), constant: 0 }
    :apply(:add, rest, added)
  }
}
