// The main loop, which the report and the alignment describe, is the one that does the pixels.

import ../tighten { Limits }
import ./aligning { first_line }
import ./model { compare }
import ./rows { checked, from_lines, instructions_for, registers_for, usual }

// Both count down past 0.
const mirror = "mov r5, 0 / sub r2, r1, 1 / while r2 < r1 / ldb r3, [r2 + r5] / shr r4, r5, 1 / mul r4, r4, 3 / add r4, r4, r6 / stb [r4 + 1], r3 / add r5, r5, 2 / sub r2, r2, 1 / end"
const halves = "shl r1, r1, 1 / sub r2, r1, 2 / while r2 < r1 / shr r3, r2, 1 / mul r3, r3, 3 / ldb r3, [r0 + r3] / add r4, r4, r3 / sub r2, r2, 2 / end keep r4"

test "a loop that ends by wrapping gets no slower, and runs at the pace that's reported" {
  (text, most_for_640, most_for_6400) = each((mirror, 5123, 51_203), (halves, 3843, 38_403))
  tightened = checked(text)
  expect compare(from_lines(text), tightened.code, registers_for(6400), 6400) == :same

  (short, long) = (instructions_for(tightened.code, 640), instructions_for(tightened.code, 6400))
  expect short <= most_for_640 and long <= most_for_6400
  expect (F64(long - short) / 5760.0 - tightened.instructions_per_pixel()).abs() <= 0.05
}

test "such a loop is aligned where it does its pixels" {
  code = checked(halves, Limits { ..usual, alignment: 8 }).code
  expect instructions_for(code, 640) <= 3848

  // It has no other loop, since a loop has two branches.
  expect first_line(code) % 8 == 0 and code.lines.count(line => line is :branch(_, _)) == 2
}
