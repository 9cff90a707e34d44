// Tightens a loop that scores how orange a row of pixels is, and runs both versions on the
// simulator.

import tighten { Limits }
import tighten/assembly
import tighten/isa { Code, Word }
import tighten/machine { Machine }

const limits = Limits { registers: 8, size: 32 }
const row_address = 0x1000

// r0 is the address of a row of RGB pixels, r1 is its length, and r5 gets the score.
const ripeness = """
  mov r2, 0
  mov r5, 0
  while r2 < r1
    mul r3, r2, 3
    add r3, r3, r0
    ldb r3, [r3]      ; red
    mul r4, r2, 3
    add r4, r4, r0
    ldb r4, [r4 + 1]  ; green
    subs r3, r3, r4
    add r5, r5, r3
    add r2, r2, 1
  end keep r5
  """

data Outcome { score: Word, instructions: Size }

fn grade(code: Code, length: Word) -> Outcome {
  var camera = Machine.new(limits.registers)
  for pixel in 0..Int(length) {
    at = row_address + 3 * pixel
    camera.memory[at..at + 3].copy_from([240, u8(150 + pixel % 100), 20])
  }

  camera.registers[0] = row_address
  camera.registers[1] = length
  instructions = camera.run(code, max_steps: 100_000)
  Outcome { score: camera.registers[5], instructions }
}

fn main() {
  source = assembly.parse(ripeness)
  tightened = tighten.tighten(source, limits)
  Console.print("Before:\n{source.code()}\n\nAfter:\n{tightened.code}\n")
  Console.print("The body is repeated {tightened.copies} times.")
  Console.print("The exit test was {tightened.exit_test.description}.")
  for counter in tightened.dropped_counters {
    Console.print("The counter in r{counter} was dropped.")
  }

  for length in [Word(0), 1, 7, 640] {
    before = grade(source.code(), length)
    after = grade(tightened.code, length)
    scores = "score {before.score} -> {after.score}"
    Console.print(
      "Row of {length}: {scores}, instructions {before.instructions} -> {after.instructions}"
    )
  }
}
