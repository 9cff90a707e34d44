// Finds the values in a loop's body that advance by the same amount on every iteration.

import ../behavior { Count, Registers, State }
import ../isa { Instruction, Line, Op, Operand, Register, Word }
import ./bounds { Bounds }
import ./formula { Formula, RealRegister, agree_unless }
import ./splitting { Index }

part proofs/steady

// On iteration k, counting from 0, the value is start + k * step.
pub data Steady { start: Formula, step: Formula }

pub spec fn Steady.at(self, registers: Registers, iteration: Word) -> Word {
  @start.value(registers) +% @step.value(registers) *% iteration
}

pub fn Steady.fixed(take value: Formula) -> Steady {
  Steady { start: value, step: Formula.of_word(0) }
}

pub fn Steady.is_fixed(self) -> Bool { @step.is_zero() }

pub fn Steady.as_word(self) -> Word? {
  if @is_fixed() { @start.as_word() } else { none }
}

// A constant step, which is negative if it goes down.
pub fn Steady.signed_step(self) -> Int? { Int(i16.wrap(try @step.as_word())) }

// The value after that many iterations.
pub fn Steady.after(self, iterations: Formula) -> Formula {
  claim every registers: Registers {
    result.value(registers) == @at(registers, iterations.value(registers))
  }

  @start.plus(@step.times(iterations))
}

pub fn Steady.plus(self, other: Steady) -> Steady {
  claim every registers: Registers {
    every k: Word {
      result.at(registers, k) == @at(registers, k) +% other.at(registers, k)
    }
  }

  Steady { start: @start.plus(other.start), step: @step.plus(other.step) }
}

fn Steady.times(self, factor: Formula) -> Steady {
  claim every registers: Registers {
    every k: Word {
      result.at(registers, k) == @at(registers, k) *% factor.value(registers)
    }
  }

  Steady { start: @start.times(factor), step: @step.times(factor) }
}

// The result of an operation on two steady values, if that's steady too.
pub fn Steady.apply(op: Op, a: Steady, b: Steady) -> Steady? {
  claim if result is some(value) {
    every registers: Registers {
      every k: Word {
        value.at(registers, k) == op.apply(a.at(registers, k), b.at(registers, k))
      }
    }
  }

  match (op, a.is_fixed(), b.is_fixed()) {
    (_, true, true) => Steady.fixed(Formula.apply(op, a.start, b.start))
    (:add, _, _) => a.plus(b)
    (:sub, _, _) => a.plus(b.times(Formula.of_word(formula.minus_one)))
    (:mul, _, true) => a.times(b.start)
    (:mul, true, _) => b.times(a.start)
    (:shift_left, _, true) => a.times(Formula.apply(:shift_left, Formula.of_word(1), b.start))
    else => none
  }
}

// What each register holds at one point in the body, or none if that isn't steady.
pub data Values {
  registers: List<Steady?>,
  // If an iteration is a group of pixels, these are what its grouped values can be worked out from.
  indexes: List<Index> = [],
}

// Whether these are right about `now`, on that iteration, if the setup left `base`.
pub spec fn Values.describe(self, base: Registers, iteration: Word, now: Registers) -> Bool {
  (every index in @indexes { index.holds(base, iteration) })
    and every register in 0..@registers.size {
      if @registers[register] is some(value) { value.at(base, iteration) == now.get(register) }
    }
}

// Whether these are right each time that the body is about to run.
pub spec fn Values.hold_at_top(self, body: [Instruction], entry: State) -> Bool {
  every done: Count {
    @describe(entry.registers, Word.wrap(done.value), entry.repeat(body, done.value).registers)
  }
}

// The same, for just the first `end` times.
pub spec fn Values.hold_until(self, body: [Instruction], entry: State, end: Int) -> Bool {
  every done: Count {
    if done.value < end {
      @describe(entry.registers, Word.wrap(done.value), entry.repeat(body, done.value).registers)
    }
  }
}

pub fn Values.of(self, operand: Operand) -> Steady? {
  proved require operand.uses_only(@registers.size)

  match operand {
    :register(register) => @registers[register]
    :constant(value) => Steady.fixed(Formula.of_word(value))
  }
}

pub fn Values.of_operation(self, op: Op, a: Operand, b: Operand) -> Steady? {
  proved require a.uses_only(@registers.size) and b.uses_only(@registers.size)
  claim every base: Registers {
    every k: Word {
      every now: Registers {
        if result is some(value) and @describe(base, k, now) {
          value.at(base, k) == op.apply(now.value(a), now.value(b))
        }
      }
    }
  }

  (left, right) = (try @of(a), try @of(b))
  value = try (Steady.apply(op, left, right) else splitting.apply(op, left, right, @indexes))

  // A larger value is left for the body to compute, as if it weren't steady.
  if Int(value.start.size()) + value.step.size() <= formula.max_size { value } else { none }
}

// Moves past an instruction.
pub fn Values.advance(edit self, instruction: Instruction) {
  proved require Line.run(instruction).uses_only(@registers.size)
  claim @registers.size == old @registers.size and @indexes == old @indexes
  claim every register in 0..@registers.size {
    instruction.written() == register or @registers[register] == (old @registers)[register]
  }

  claim every base: Registers {
    every k: Word {
      every state: State {
        if (old self).describe(base, k, state.registers) {
          @describe(base, k, state.execute(instruction).registers)
        }
      }
    }
  }

  match instruction {
    :move(to, from) => @registers[to] = @of(from)
    :compute(op, to, a, b) => @registers[to] = @of_operation(op, a, b)
    :load(_, to, _) => @registers[to] = none
    :store(_, _, _) => {}
  }
}

pub spec fn Values.is_varying(self, register: Register) -> Bool {
  register < @registers.size and @registers[register] is none
}

pub spec fn Values.counter(self, register: Register) -> Steady? {
  if @registers.get(register) is some(some(value)) and not value.is_fixed() { value } else { none }
}

// The registers that advance. At the top of the body, those are the loop's counters.
pub fn Values.counters(self) -> Map<Register, Steady> {
  claim every register: Register { result.get(register) == @counter(register) }

  var found = Map<Register, Steady>()
  for register, entry in @registers {
    invariant every other: Register {
      found.get(other) == if other < register { @counter(other) } else { none }
    }

    if entry is some(value) and not value.is_fixed() { found[register] = value }
  }

  found
}

// The registers as each iteration finds them. One is steady if the body leaves it a fixed amount
// from where it found it.
pub fn at_top(body: [Instruction], after_setup: [Bounds]) -> Values {
  proved require isa.use_only(body, after_setup.size) and after_setup.size <= isa.max_registers
  claim result.registers.size == after_setup.size
  claim every entry: State {
    if bounds.hold(after_setup, entry.registers) { result.hold_at_top(body, entry) }
  }

  is_written = written_in(body, after_setup.size)

  // Runs the body once, with an unknown in each register that it writes, so that the outcome holds
  // for any iteration.
  before = List.filled_by(after_setup.size, register => {
    formula_for(
      RealRegister(register),
      if is_written[register] { bounds.any_word } else { after_setup[register] },
    )
  })

  after = run_once(body, before)
  top = Values {
    registers: List.filled_by(before.size, register => {
      step = (try after.registers[register]).start.minus(before[register])
      if step.mentions(is_written) { return none }
      Steady { start: formula_for(RealRegister(register), after_setup[register]), step }
    }),
  }

  prove every entry: State {
    if bounds.hold(after_setup, entry.registers) { top.hold_at_top(body, entry) }
  } by {
    prove every state: State {
      if agree_unless(is_written, entry.registers, state.registers) {
        top.steps_from(entry.registers, state.registers, state.run(body).registers)
      }
    } by {
      prove are_values_of(before, state.registers)
      prove after.describe(state.registers, 0, state.run(body).registers)
    }

    prove every done: Count {
      top.describe(entry.registers, Word.wrap(done.value), entry.repeat(body, done.value).registers)
    } by {
      steps_add_up(top, body, is_written, entry, done.value)
    }
  }

  top
}

fn written_in(body: [Instruction], count: Size) -> List<Bool> {
  proved require isa.use_only(body, count)
  claim result.size == count
  claim every state: State {
    agree_unless(result, state.registers, state.run(body).registers)
  }

  var is_written = List.filled(count, false)
  for instruction in body {
    if instruction.written() is some(register) { is_written[register] = true }
  }

  is_written
}

fn run_once(body: [Instruction], before: [Formula]) -> Values {
  proved require isa.use_only(body, before.size)
  claim result.registers.size == before.size
  claim every state: State {
    if are_values_of(before, state.registers) {
      result.describe(state.registers, 0, state.run(body).registers)
    }
  }

  var values = Values { registers: before.map(value => some(Steady.fixed(value))) }
  for instruction in body { values.advance(instruction) }

  values
}

fn formula_for(register: RealRegister, known: Bounds) -> Formula {
  claim every registers: Registers {
    if known.has(registers.get(register)) { result.value(registers) == registers.get(register) }
  }

  if known.low == known.high { Formula.of_word(known.low) } else { Formula.of_register(register) }
}
