// Helpers that tighten a loop, run its code on rows, and read that code.

import ../assembly { parse }
import ../isa { Code, Loop, RegisterCount, Word }
import ../machine { Machine }
import ../tighten { Limits, RowLengths, Tightened, tighten }
import ./model { compare, row_registers }

pub const usual = Limits { registers: 16, size: 256 }

// A slash parts the lines.
pub fn from_lines(text: Str) -> Loop { parse(text.replace(" / ", "\n")) }

// The row is at r0, and r6 is where its results go. The other registers are zero.
pub fn registers_for(r1: Word, r6: Word = 30_000, count: RegisterCount = 16) -> List<Word> {
  var registers = List.filled(count, Word(0))
  registers[0] = 4096
  registers[1] = r1
  registers[6] = r6
  registers
}

// The values from `first` to `last`.
pub fn span(first: Word, last: Word) -> List<Word> {
  List.filled_by(last - first + 1, at => Word(first + at))
}

// The instructions that run in all, on one row for each of these values of r1.
pub fn instructions(code: Code, rows: [Word], start: [Word] = registers_for(0)) -> Int {
  var camera = Machine.new(start.size), total = 0
  for r1 in rows {
    camera.registers = start
    camera.registers[1] = r1
    total += camera.run(code, max_steps: 1_000_000)
  }

  total
}

// The line that the main loop's closing branch goes back to.
pub fn first_line(code: Code) -> Size {
  for at, line in code.lines {
    if line is :branch(_, top) and top <= at { return top }
  }

  panic("the code has a loop")
}

// Tightens a loop, and checks the code against the model on short rows and a long one. Each is run
// from plain registers, and from ones that are near wrapping.
pub fn checked(
  text: Str,
  limits: Limits = usual,
  lengths: RowLengths? = none,
  r7: Word? = none,
) -> Tightened {
  source = from_lines(text)
  tightened = tighten(source, limits, lengths)
  expect tightened.code.lines.size <= limits.size
  expect tightened.is_aligned(limits.alignment)
    == (first_line(tightened.code) % limits.alignment == 0)
  for r1 in span(0, 99) + [640] {
    for start in [registers_for(r1, count: limits.registers), row_registers(limits.registers, r1)] {
      var registers = copy start
      registers[7] = r7 else start[7]
      expect compare(source, tightened.code, registers, 700) == :same
    }
  }

  tightened
}
