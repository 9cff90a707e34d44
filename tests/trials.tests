// The simulator, and not the pass's own sums, judges what the code for some row lengths costs.

import random
import ../assembly { parse }
import ../isa { Code, Loop, Word }
import ../machine { Machine }
import ../tighten { Limits, RowLengths, tighten }
import ./model { row_registers }
import ./rows { instructions }

// In each, r2 is the counter. A larger r1 puts the limit further away.
const setups: List<Text> = [
  "mov r2, 0",
  "mov r2, 0",
  "mov r2, 5",
  "mov r2, 0\nmin r1, r1, 4096",
  "mov r2, 0\nmov r1, 60",
  "mov r2, 1\nshl r1, r1, 1",
  "mov r2, 3\nshl r1, r1, 2",
  "mov r2, 1\nmul r1, r1, 3",
  "mov r2, 0\nor r1, r1, 1",
  "mov r2, 1\nand r1, r1, -2",
  "mul r1, r1, 3\nadd r1, r1, r0\nadd r2, r0, 1",
]

// Each makes one store, so that a row's length can be counted.
const bodies: List<Text> = [
  "stb [r2], 0",
  "stb [r0 + r2], r2",
  "ldb r3, [r0 + r2]\nldb r4, [r5 + r2]\nsubs r3, r3, r4\nstb [r6 + r2], r3",
  "mul r3, r2, r5\nstb [r0 + r3], 0",
  "mul r3, r2, 4\nadd r3, r3, r0\nldb r4, [r3 + 3]\nstb [r6 + r2], r4",
  "shr r3, r2, 1\nshl r3, r3, 2\nstb [r0 + r3], 0",
  "and r3, r2, 3\nshl r3, 1, r3\ndiv r4, r2, 3\nstb [r0 + r4], r3",
]

// `rows` has the value of r1 for each length.
pub data Trial { source: Loop, limits: Limits, lengths: RowLengths, rows: List<Word> }

pub fn Trial.draw(edit rng: random.Rng) -> Trial {
  (setup, body) = (setups[rng.below(setups.size)], bodies[rng.below(bodies.size)])
  relation = if rng.chance(0.6) { "<" } else { "<=" }
  source = parse("{setup}\nwhile r2 {relation} r1\n{body}\nadd r2, r2, {1 + rng.below(4)}\nend")
  limits = Limits {
    registers: 7 + rng.below(10),
    size: source.code().lines.size + rng.below(200),
    copies: if rng.chance(0.7) { 32 } else { 1 + rng.below(32) },
  }

  found = search_rows(source)
  shortest = found.keys()[rng.below(min(found.size, 40))]
  var rows = List<Word>()
  for length in shortest..=shortest + [0, 0, 2, 30][rng.below(4)] {
    rows.push(found.get(length) else break)
  }

  Trial {
    source,
    limits,
    lengths: RowLengths(Word(shortest), Word(shortest + rows.size - 1)),
    rows,
  }
}

// For each short length, finds the r1 with which the counter comes nearest to landing on its limit.
// That's the highest under `<`, and the lowest under `<=`.
fn search_rows(source: Loop) -> Map<Int, Word> {
  code = source.code()
  var camera = Machine.new(16), found = Map<Int, Word>()
  for value in Word(0)..300 {
    camera.registers = row_registers(16, value)
    var length = 0
    _ = camera.watch(code, 100_000, access => if access is :store(_, _, _) { length += 1 })
    if length > 70 { break }
    if source.condition.relation == :less or not found.has(length) { found[length] = value }
  }

  found
}

pub fn Trial.cost(self, code: Code) -> Int { instructions(code, @rows, row_registers(16, 0)) }

// Neither the loop nor the code for no lengths, at any cap, may cost less than the code for these.
pub fn Trial.check_promises(self) {
  found = @cost(tighten(@source, @limits, @lengths).code)
  expect found <= @cost(@source.code())
  for copies in 1..=@limits.copies {
    expect found <= @cost(tighten(@source, Limits { ..@limits, copies }).code)
  }
}
