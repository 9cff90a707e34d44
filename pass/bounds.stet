// Works out the lowest and highest value that each register can have after a loop's setup.

import ../behavior { Registers, State }
import ../isa { Instruction, Op, Operand, RegisterCount, Word }

pub data Bounds { low: Word, high: Word }

pub const any_word = Bounds { low: 0, high: 0xffff }

pub fn Bounds.exactly(value: Word) -> Bounds { Bounds { low: value, high: value } }

pub fn Bounds.has(self, value: Word) -> Bool { @low <= value <= @high }

pub spec fn hold(known: [Bounds], registers: Registers) -> Bool {
  every at in 0..known.size { known[at].has(registers.get(at)) }
}

// The bounds of an operation's result, from those of its operands.
pub fn Bounds.apply(op: Op, a: Bounds, b: Bounds) -> Bounds {
  claim every x: Word {
    every y: Word {
      if a.has(x) and b.has(y) { result.has(op.apply(x, y)) }
    }
  }

  if a.low == a.high and b.low == b.high { return Bounds.exactly(op.apply(a.low, b.low)) }
  match op {
    :add => unless_wrapped(Int(a.low) + b.low, Int(a.high) + b.high)
    :sub => unless_wrapped(Int(a.low) - b.high, Int(a.high) - b.low)
    :mul => unless_wrapped(Int(a.low) * b.low, Int(a.high) * b.high)
    :shift_left if b.low == b.high => unless_wrapped(0, Int(a.high) << (b.low & 15))
    :shift_right if b.low == b.high => Bounds { low: 0, high: op.apply(a.high, b.low) }
    :saturating_sub | :div => Bounds { low: op.apply(a.low, b.high), high: op.apply(a.high, b.low) }
    :min | :max => Bounds { low: op.apply(a.low, b.low), high: op.apply(a.high, b.high) }
    :bit_and => Bounds { low: 0, high: min(a.high, b.high) }
    :less => Bounds { low: 0, high: 1 }
    :bit_or | :bit_xor | :shift_left | :shift_right => any_word
  }
}

pub fn unless_wrapped(low: Int, high: Int) -> Bounds {
  Bounds { low: Word.of(low) else return any_word, high: Word.of(high) else return any_word }
}

pub fn of_operand(operand: Operand, registers: [Bounds]) -> Bounds {
  proved require operand.uses_only(registers.size)

  match operand {
    :register(register) => registers[register]
    :constant(value) => Bounds.exactly(value)
  }
}

// Assumes nothing about the registers or the memory that the setup starts with.
pub fn after_setup(setup: [Instruction], count: RegisterCount) -> List<Bounds> {
  proved require isa.use_only(setup, count)
  claim result.size == count
  claim every start: State { hold(result, start.run(setup).registers) }

  var registers = List.filled(count, any_word)
  for at, instruction in setup {
    invariant every start: State { hold(registers, start.run(setup[..at]).registers) }

    match instruction {
      :move(to, from) => registers[to] = of_operand(from, registers)
      :compute(op, to, a, b) => {
        registers[to] = Bounds.apply(op, of_operand(a, registers), of_operand(b, registers))
      }
      :load(:byte, to, _) => registers[to] = Bounds { low: 0, high: 0xff }
      :load(:word, to, _) => registers[to] = any_word
      :store(_, _, _) => {}
    }
  }

  registers
}
