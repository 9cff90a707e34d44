// Values that don't change while the loop runs, in terms of the registers as the setup left them.
//
// A formula is a sum of multiples, so like terms cancel, and two addresses that are a constant
// apart are seen to be. Only identities that survive wraparound are used.

import ../behavior { Registers }
import ../isa { Op, Register, Word }
import ./bounds { Bounds }

// A formula never mentions a virtual register.
pub type RealRegister = Int where 0 <= it < isa.max_registers

pub type Atom = register(RealRegister) | computed(Op, Frozen<Formula>, Frozen<Formula>)
pub data Term { coefficient: Word, atom: Atom }
pub data Formula { terms: List<Term>, constant: Word }

pub const minus_one: Word = 0xffff

// Formulas can double in size with each instruction, so the pass gives up on any that outgrow this.
pub const max_size = 64

// What a formula comes to, if the setup leaves these values in the registers.
pub spec fn Formula.value(self, registers: Registers) -> Word {
  Word.wrap(@constant + total(@terms, registers))
}

pub spec fn total(terms: [Term], registers: Registers) -> Int {
  terms.sum(term => term.coefficient * term.atom.value(registers))
}

pub spec fn Atom.value(self, registers: Registers) -> Word {
  match self {
    :register(register) => registers.get(register)
    :computed(op, a, b) => op.apply(a.value(registers), b.value(registers))
  }
}

pub fn Formula.of_word(value: Word) -> Formula {
  claim every registers: Registers { result.value(registers) == value }

  Formula { terms: [], constant: value }
}

pub fn Formula.of_atom(take atom: Atom) -> Formula {
  claim every registers: Registers { result.value(registers) == (old atom).value(registers) }

  Formula { terms: [Term { coefficient: 1, atom }], constant: 0 }
}

pub fn Formula.of_register(register: RealRegister) -> Formula {
  Formula.of_atom(:register(register))
}

pub fn Formula.as_word(self) -> Word? {
  claim if result is some(word) {
    every registers: Registers { @value(registers) == word }
  }

  if @terms.is_empty() { @constant } else { none }
}

pub fn Formula.is_zero(self) -> Bool { @as_word() == 0 }

pub fn Formula.plus_times(self, factor: Word, other: Formula) -> Formula {
  claim every registers: Registers {
    result.value(registers) == @value(registers) +% factor *% other.value(registers)
  }

  claim if other.terms.is_empty() { result.terms == @terms }

  var terms = copy @terms
  for at, term in other.terms {
    invariant every registers: Registers {
      (
        total(terms, registers) - total(@terms, registers)
          - factor * total(other.terms[..at], registers)
      ) % 65_536 == 0
    }

    add_term(edit terms, factor *% term.coefficient, term.atom)
  }

  Formula { terms, constant: @constant +% factor *% other.constant }
}

fn add_term(edit terms: List<Term>, coefficient: Word, atom: Atom) {
  claim every registers: Registers {
    (total(terms, registers) - total(old terms, registers) - coefficient * atom.value(registers))
        % 65_536
      == 0
  }

  if terms.find_where(term => term.atom == atom) is some(at) {
    terms[at].coefficient = terms[at].coefficient +% coefficient
    if terms[at].coefficient == 0 { _ = terms.remove(at) }
  } else if coefficient != 0 {
    terms.push(Term { coefficient, atom })
  }
}

pub fn Formula.plus(self, other: Formula) -> Formula { @plus_times(1, other) }
pub fn Formula.minus(self, other: Formula) -> Formula { @plus_times(minus_one, other) }
pub fn Formula.times(self, other: Formula) -> Formula { Formula.apply(:mul, self, other) }

pub fn Formula.scaled(self, factor: Word) -> Formula { Formula.of_word(0).plus_times(factor, self) }

// The formula for an operation's result, simplified.
pub fn Formula.apply(op: Op, a: Formula, b: Formula) -> Formula {
  claim every registers: Registers {
    result.value(registers) == op.apply(a.value(registers), b.value(registers))
  }

  match (op, a.as_word(), b.as_word()) {
    (_, some(x), some(y)) => Formula.of_word(op.apply(x, y))
    (:add, _, _) => a.plus(b)
    (:sub, _, _) => a.minus(b)
    (:mul, some(factor), _) => b.scaled(factor)
    (:mul, _, some(factor)) => a.scaled(factor)
    (:shift_left, _, some(bits)) => a.scaled(op.apply(1, bits))
    (:div, _, some(1)) | (:saturating_sub, _, some(0)) => a
    else => Formula.of_atom(:computed(op, Frozen.of(a), Frozen.of(b)))
  }
}

// A measure that's smaller for each of a formula's parts than for the whole.
pub spec fn Formula.weight(self) -> Int {
  claim result >= 0

  @terms.sum(term => term.weight()) + if @constant == 0 { 0 } else { 1 }
}

pub spec fn Term.weight(self) -> Int {
  claim result >= 1

  inner = if @atom is :computed(_, a, b) { a.weight() + b.weight() } else { 0 }
  inner + if @coefficient == 1 { 1 } else { 2 }
}

// Counts the terms at every depth, as far as 255.
pub fn Formula.size(self) -> u8 {
  var count: u8 = 0
  for term in @terms {
    inner = if term.atom is :computed(_, a, b) { a.size().saturating_add(b.size()) } else { 0 }
    count = count.saturating_add(inner).saturating_add(1)
  }

  count
}

// A register that isn't `known` may hold anything. For a formula that was traced through the setup,
// use close_bounds.stet instead.
pub fn Formula.bounds(self, known: [Bounds]) -> Bounds {
  claim every registers: Registers {
    if bounds.hold(known, registers) { result.has(@value(registers)) }
  }

  var sum = Bounds.exactly(@constant)
  for at, term in @terms {
    invariant every registers: Registers {
      if bounds.hold(known, registers) {
        sum.has(Word.wrap(@constant + total(@terms[..at], registers)))
      }
    }

    product = Bounds.apply(:mul, Bounds.exactly(term.coefficient), term.atom.bounds(known))
    sum = Bounds.apply(:add, sum, product)
  }

  sum
}

pub fn Atom.bounds(self, known: [Bounds]) -> Bounds {
  claim every registers: Registers {
    if bounds.hold(known, registers) { result.has(@value(registers)) }
  }

  match self {
    :register(register) => known.get(register) else bounds.any_word
    :computed(op, a, b) => Bounds.apply(op, a.bounds(known), b.bounds(known))
  }
}

pub fn Formula.reads(self, register: Register) -> Bool {
  @mentions(List.filled_by(isa.max_registers, at => at == register))
}

// Whether `after` holds what these formulas come to, given `before`.
pub spec fn leads_to(
  by: pure fn(RealRegister) -> Formula,
  before: Registers,
  after: Registers,
) -> Bool {
  every register: RealRegister { after.get(register) == by(register).value(before) }
}

// The formula that has `by(register)` wherever this one has a register.
pub fn Formula.replaced(self, by: pure fn(RealRegister) -> Formula) -> Formula {
  claim every before: Registers {
    every after: Registers {
      if leads_to(by, before, after) { result.value(before) == @value(after) }
    }
  }

  var sum = Formula.of_word(@constant)
  for at, term in @terms {
    invariant every before: Registers {
      every after: Registers {
        if leads_to(by, before, after) {
          sum.value(before) == Word.wrap(@constant + total(@terms[..at], after))
        }
      }
    }

    atom = match term.atom {
      :register(register) => by(register)
      :computed(op, a, b) => Formula.apply(op, a.replaced(by), b.replaced(by))
    }

    sum = sum.plus_times(term.coefficient, atom)
  }

  sum
}

// Whether the two have the same value in each register that's listed and isn't marked.
pub spec fn agree_unless(is_marked: [Bool], a: Registers, b: Registers) -> Bool {
  every at in 0..is_marked.size { is_marked[at] or a.get(at) == b.get(at) }
}

// A register that isn't listed counts as marked.
pub fn Formula.mentions(self, is_marked: [Bool]) -> Bool {
  claim every a: Registers {
    every b: Registers {
      if not result and agree_unless(is_marked, a, b) { @value(a) == @value(b) }
    }
  }

  for at, term in @terms {
    invariant every a: Registers {
      every b: Registers {
        if agree_unless(is_marked, a, b) { total(@terms[..at], a) == total(@terms[..at], b) }
      }
    }

    is_found = match term.atom {
      :register(register) => is_marked.get(register) else true
      :computed(_, a, b) => a.mentions(is_marked) or b.mentions(is_marked)
    }

    if is_found { return true }
  }

  false
}
