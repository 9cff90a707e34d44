// Tightens loops that are written on one line, and runs them on rows.

import ../assembly { parse }
import ../isa { Code, Loop, Word }
import ../machine { Machine }
import ../tighten { Limits, RowLengths, Tightened, tighten }
import ./model { compare }

pub const usual = Limits { registers: 16, size: 256 }

// A slash parts the lines.
pub fn from_lines(text: Str) -> Loop { parse(text.replace(" / ", "\n")) }

// The row is at r0, and r6 is where its results go.
pub fn registers_for(r1: Word, r6: Word = 30_000) -> List<Word> {
  var registers = List.filled(usual.registers, Word(0))
  registers[0] = 4096
  registers[1] = r1
  registers[6] = r6
  registers
}

pub fn instructions_for(code: Code, r1: Word) -> Int {
  var camera = Machine { ..Machine.new(usual.registers), registers: registers_for(r1) }
  camera.run(code, max_steps: 1_000_000)
}

// Tightens a loop, and checks the code against the model on short rows and a long one.
pub fn checked(text: Str, limits: Limits = usual, lengths: RowLengths? = none) -> Tightened {
  source = from_lines(text)
  tightened = tighten(source, limits, lengths)
  for r1 in List.filled_by(100, at => Word(at)) + [640] {
    expect compare(source, tightened.code, registers_for(r1), 700) == :same
  }

  tightened
}
