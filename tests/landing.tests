// Given lengths, the promises on cost hold whether or not the counter can land on its limit.

import ../isa { Word }
import ../tighten { Limits, RowLengths, tighten }
import ./rows { checked, from_lines, instructions_for, usual }

// In these, the setup keeps the counter from landing.
const odd = "shl r1, r1, 1 / max r1, r1, 1 / mov r2, 1 / while r2 < r1 / ldb r3, [r0 + r2] / add r4, r4, r3 / add r2, r2, 2 / end keep r4"
const alpha = "shl r1, r1, 2 / min r1, r1, 4095 / add r1, r1, r0 / add r2, r0, 3 / while r2 < r1 / stb [r2], 255 / add r2, r2, 4 / end"
const fourth = "shl r1, r1, 2 / sub r1, r1, 1 / and r1, r1, -2 / mov r2, 0 / while r2 < r1 / ldb r3, [r0 + r2] / add r4, r4, r3 / add r2, r2, 4 / end keep r4"

// If this one lands on 1, it wraps and never ends.
const down =
  "mov r2, r1 / while r2 >= 1 / ldb r3, [r0 + r2] / add r4, r4, r3 / sub r2, r2, 2 / end keep r4"

fn cost_for(text: Str, length: Word, r1: Word) -> Int {
  instructions_for(checked(text, lengths: RowLengths(length, length)).code, r1)
}

test "a row that can't land on its limit isn't left to the tail" {
  (text, most_for_32, most_for_640) = each((odd, 81, 1363), (alpha, 47, 699), (fourth, 79, 1361))
  expect cost_for(text, 32, 32) <= most_for_32
  expect cost_for(text, 640, 640) <= most_for_640
}

test "lengths don't slow a count down to 1" {
  expect cost_for(down, 640, 1280) <= 1348
  expect cost_for(down, 32, 64) <= 75
}

test "nor do they with a larger step" {
  (step, length) = (each(Word(3), 4), each(Word(32), 640))
  text = down.replace("r2, r2, 2", "r2, r2, {step}")
  expect cost_for(text, length, step * length)
    <= instructions_for(tighten(from_lines(text), usual).code, step * length)
}
