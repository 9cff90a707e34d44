// Works out which values a loop's setup can give a formula. After `shl r1, r1, 2`, for instance,
// r1 - 3 is always 1 more than a multiple of 4.

import ../isa { Instruction, Word }
import ./formula { Atom, Formula, RealRegister }
import ./steady { Steady, Values }

const words = 0x1_0000

pub type Step = Int where 1 <= it <= words

// The words that leave this remainder when they're divided by the step. The largest step gives just
// one word.
pub data Spacing { step: Step, remainder: Word = 0 } where remainder < step

pub const any_word = Spacing { step: 1 }

// How many of its words there are from `low` to `high`.
pub fn Spacing.count(self, low: Word, high: Word) -> Int {
  if low > high { return 0 }
  (Int(high) - @remainder).floor_div(@step) - (Int(low) - 1 - @remainder).floor_div(@step)
}

// The words that are in both, or none if there aren't any. It tries at most 256.
pub fn Spacing.shared_with(self, other: Spacing) -> Spacing? {
  (sparse, dense) = if @step >= other.step { (self, other) } else { (other, self) }
  for index in 0..dense.step {
    first = try Word.of(sparse.remainder + index * sparse.step)
    if first % dense.step == dense.remainder {
      period = Step(dense.step / dense.step.gcd(sparse.step))
      return through(first, min(sparse.step * period, words))
    }
  }

  none
}

// The value is in terms of the registers as the setup leaves them. A factor of 2 survives
// wraparound, but an odd one doesn't. So for those, this describes just the values around
// `typical`, and supposes that no multiplication wraps.
pub fn after_setup(value: Formula, typical: Int, setup: [Instruction]) -> Spacing {
  proved require isa.use_only(setup, isa.max_registers)

  after = run(setup)
  var total = Formula.of_word(value.constant)
  for term in value.terms {
    :register(register) = term.atom else return any_word
    some(some(held)) = after.registers.get(register) else return any_word
    total = held.start.scaled(term.coefficient).plus(total)
  }

  of_formula(total, typical)
}

// What the registers hold after the setup, in terms of what they held before it.
fn run(setup: [Instruction]) -> Values {
  proved require isa.use_only(setup, isa.max_registers)

  var values = Values {
    registers: List.filled_by(
      isa.max_registers,
      register => some(fixed(:register(RealRegister(register)))),
    ),
  }

  for at, instruction in setup {
    values.advance(instruction)
    if instruction.written() is some(register) and values.registers[register] is none {
      values.registers[register] = fixed(unknown(at))
    }
  }

  values
}

fn fixed(take atom: Atom) -> Steady { Steady.fixed(Formula.of_atom(atom)) }

// Stands for the result of the instruction with this index, such as a load. It can't be mistaken
// for another atom, since an operation on two constants is otherwise worked out.
fn unknown(at: Size) -> Atom {
  (high, low) = (Formula.of_word(Word.wrap(at / words)), Formula.of_word(Word.wrap(at)))
  :computed(:bit_xor, Frozen.of(high), Frozen.of(low))
}

fn is_unknown(left: Formula, right: Formula) -> Bool {
  left.terms.is_empty() and right.terms.is_empty()
}

// allow(deep-input): the analysis limits the size of formulas
fn of_formula(value: Formula, typical: Int) -> Spacing {
  var step = 0, constant = value.constant, can_rise = false
  for term in value.terms {
    atom = of_atom(term.atom)
    constant = constant +% term.coefficient *% atom.remainder
    change = Int(i16.wrap(term.coefficient * atom.step))
    step = step.gcd(change)
    can_rise = can_rise or change > 0
  }

  if step == 0 { return Spacing { step: words, remainder: constant } }

  // If the terms rise from the constant to a value that's below it, it stands for a negative
  // number.
  through(if can_rise and constant > typical { Int(constant) - words } else { constant }, step)
}

fn of_atom(atom: Atom) -> Spacing {
  :computed(op, left, right) = atom else return any_word
  if is_unknown(left, right) { return any_word }
  (a, b) = (of_formula(left, words / 2), of_formula(right, words / 2))
  common = if a.step == words { b.step } else { a.step.gcd(b.step % words) }
  difference = Int(a.remainder) - b.remainder
  match op {
    :mul => through(0, min(a.low_run(0) * b.low_run(0), words))
    :shift_left => through(0, a.low_run(0))
    :bit_and => through(0, max(a.low_run(0), b.low_run(0)))
    :bit_or => through(-1, max(a.low_run(1), b.low_run(1)))
    :bit_xor => through(a.remainder ^ b.remainder, common.gcd(words))
    :min | :max => through(a.remainder, common.gcd(difference))
    // This leaves out the 0 that it stops at.
    :saturating_sub => through(difference, common)
    else => any_word
  }
}

fn through(value: Int, step: Step) -> Spacing {
  Spacing { step, remainder: Word(value.floor_mod(step)) }
}

// Returns 2^n, if the lowest n bits of all its words are `bit`.
fn Spacing.low_run(self, bit: Word) -> Step { @step.gcd(Int(@remainder) + bit).gcd(words) }
