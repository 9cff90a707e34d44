// Works out the lowest bits that each register is sure to have after a loop's setup.

import ../behavior { Registers, State }
import ../isa { Instruction, Op, Operand, Word }

part proofs/low_bits

pub type BitCount = Int where 0 <= it <= 16

// The words whose lowest `count` bits are the same as this one's.
pub data LowBits { count: BitCount, example: Word }

const any_word = LowBits { count: 0, example: 0 }

fn LowBits.exactly(value: Word) -> LowBits { LowBits { count: 16, example: value } }

pub spec fn agree(x: Word, y: Word, count: BitCount) -> Bool {
  (Int(x ^ y) & ((1 << count) - 1)) == 0
}

pub spec fn LowBits.has(self, value: Word) -> Bool { agree(value, @example, @count) }

pub spec fn hold(known: [LowBits], registers: Registers) -> Bool {
  every at in 0..known.size { known[at].has(registers.get(at)) }
}

// How many of the lowest bits are sure to be the same as this word's.
fn LowBits.shared_with(self, other: Word) -> BitCount {
  min(@count, (@example ^ other).trailing_zeros())
}

// The low bits of an operation's result, from those of its operands.
fn LowBits.apply(op: Op, a: LowBits, b: LowBits) -> LowBits {
  claim every x: Word {
    every y: Word {
      if a.has(x) and b.has(y) { result.has(op.apply(x, y)) }
    }
  }

  prove every x: Word {
    every y: Word {
      if a.has(x) and b.has(y) { keeps_low_bits(op, a, b, x, y) }
    }
  } by {
    results_agree(op, a, b, x, y)
  }

  LowBits { count: count_after(op, a, b), example: op.apply(a.example, b.example) }
}

fn count_after(op: Op, a: LowBits, b: LowBits) -> BitCount {
  both = min(a.count, b.count)
  shift = Int(b.example & 15)
  match op {
    :add | :sub | :bit_xor => both
    :mul => min(min(a.count + b.shared_with(0), b.count + a.shared_with(0)), 16)
    :bit_and => max(both, max(a.shared_with(0), b.shared_with(0)))
    :bit_or => max(both, max(a.shared_with(0xffff), b.shared_with(0xffff)))
    :shift_left => if b.count >= 4 { min(a.count + shift, 16) } else { a.shared_with(0) }
    :shift_right => if b.count >= 4 { max(a.count - shift, 0) } else { 0 }
    :min | :max | :saturating_sub => min(both, a.shared_with(b.example))
    :div | :less => 0
  }
}

fn of_operand(operand: Operand, registers: [LowBits]) -> LowBits {
  proved require operand.uses_only(registers.size)
  claim every now: Registers {
    if hold(registers, now) { result.has(now.value(operand)) }
  }

  match operand {
    :register(register) => registers[register]
    :constant(value) => LowBits.exactly(value)
  }
}

// Assumes nothing about the registers or the memory that the setup starts with.
pub fn after_setup(setup: [Instruction], count: Size) -> List<LowBits> {
  proved require isa.use_only(setup, count)
  claim result.size == count
  claim every start: State { hold(result, start.run(setup).registers) }

  var registers = List.filled(count, any_word)
  for at, instruction in setup {
    invariant every start: State { hold(registers, start.run(setup[..at]).registers) }

    match instruction {
      :move(to, from) => registers[to] = of_operand(from, registers)
      :compute(op, to, a, b) => {
        registers[to] = LowBits.apply(op, of_operand(a, registers), of_operand(b, registers))
      }
      :load(_, to, _) => registers[to] = any_word
      :store(_, _, _) => {}
    }
  }

  registers
}
