// Given row lengths, the pass returns the cheapest code for them.

import random
import ../assembly { parse }
import ../isa { Word }
import ../tighten { Limits, RowLengths, ShortestAboveLongest, Tightened, tighten }
import ./model { compare, row_registers }
import ./rows { checked, from_lines, instructions, span, usual }
import ./samples { every_other, green, opaque, planes }
import ./trials { Trial }

const column = "mov r2, 0 / while r2 < r1 / mul r3, r2, r7 / ldb r3, [r0 + r3] / max r4, r4, r3 / add r2, r2, 1 / end keep r4"

fn for_rows(text: Str, shortest: Word, longest: Word, limits: Limits = usual) -> Tightened {
  tighten(from_lines(text), limits, RowLengths(shortest, longest))
}

test "a short row gets code of its own, and the answer with no lengths stays" {
  expect instructions(for_rows(planes, 31, 31).code, [31]) <= 134
  expect instructions(tighten(from_lines(planes), usual).code, [31]) == 254
}

test "a range is judged by all of its rows" {
  expect instructions(for_rows(planes, 0, 63).code, span(0, 63)) <= 10_096
  expect instructions(from_lines(planes).code(), span(0, 63)) == 12_224
  expect instructions(tighten(from_lines(planes), usual).code, span(0, 63)) == 12_544
  expect instructions(for_rows(green, 20, 120).code, span(20, 120)) <= 17_362
  expect instructions(tighten(from_lines(green), usual).code, span(20, 120)) == 18_688
}

test "code for empty rows still handles a long one" {
  code = for_rows(planes, 0, 0).code
  expect instructions(code, [0]) <= 2
  expect compare(from_lines(planes), code, row_registers(16, 640), 640) == :same
}

test "one pixel doesn't pay for a long setup" {
  limits = Limits { ..usual, registers: 64 }
  start = row_registers(limits.registers, 0)
  expect instructions(for_rows(column, 1, 1, limits).code, [1], start) <= 7
  expect instructions(tighten(from_lines(column), limits).code, [1], start) == 41
}

test "a row's length is its number of iterations, and not its limit" {
  expect instructions(for_rows(every_other, 31, 31).code, [62]) <= 71
  expect instructions(from_lines(every_other).code(), [62]) == 126
  expect instructions(tighten(from_lines(every_other), usual).code, [62]) == 161
}

test "of two rows of one length, the pass goes by the one that lands on its limit" {
  tightened = checked(every_other, lengths: RowLengths(32, 32))
  expect (tightened.copies, tightened.trip_size) == (32, 67)
  expect instructions(tightened.code, [64]) == 73
  expect instructions(tightened.code, [63]) == 166
}

test "a long row is as fast as it is with no lengths" {
  expect instructions(for_rows(green, 640, 640).code, [640]) <= 1330
}

test "short lengths are no promise that a pointer won't come full circle" {
  tightened = for_rows(opaque, 0, 100)
  expect tightened.exit_test == :pointers_might_wrap
  expect compare(from_lines(opaque), tightened.code, row_registers(16, 20_000), 20_000) == :same
}

test "the widest range is accepted, and a shortest above the longest is refused" {
  expect for_rows(green, 0, 65_535).copies == 32
  expect RowLengths(64, 63) fails ShortestAboveLongest { shortest: 64, longest: 63 }
}

test "lengths that the loop can't have are no error" {
  source = parse("mov r1, 60\n{samples.ripeness}")
  tightened = tighten(source, usual, RowLengths(each(0, 61), each(61, 65_535)))
  expect tightened == tighten(source, usual, RowLengths(60, 60))
  expect compare(source, tightened.code, row_registers(16, 0), 60) == :same
}

test "lengths don't change which loops are refused" {
  expect for_rows(planes, 1, 1, Limits { ..usual, registers: 6 }) fails :no_such_register(6)
  expect for_rows(planes, 1, 1, Limits { ..usual, size: 5 }) fails :too_large

  // It has 13 lines as it stands.
  limits = Limits { ..usual, size: 12 }
  expect tighten(parse(samples.ripeness), limits, RowLengths(0, 0)).code.lines.size <= 12
}

test "a higher cap finds copies that suit the rows" {
  limits = Limits { registers: 16, size: 4096, copies: 1000 }
  expect for_rows(green, 640, 640, limits).copies == 640
  expect for_rows(green, 640, 640, Limits { ..limits, copies: 200 }).copies == 160
  expect for_rows(green, 640, 640, Limits { ..limits, size: 256 }).copies == 80
  expect for_rows(green, 31, 31, limits).copies == 31
}

test "a higher cap costs no more than the usual one, or than no lengths" {
  limits = Limits { ..usual, copies: each(33, 100, 65_535) }
  (shortest, longest) = each((Word(0), Word(63)), (99, 101), (600, 700))
  found = instructions(for_rows(green, shortest, longest, limits).code, span(shortest, longest))
  expect found <= instructions(for_rows(green, shortest, longest).code, span(shortest, longest))
  expect found <= instructions(tighten(from_lines(green), limits).code, span(shortest, longest))
}

test "a shorter setup doesn't buy a slower trip" {
  // Any new form drops the first line, but with one copy it steps three pointers.
  source = from_lines(
    "mov r7, 1 / while r2 <= r1 / mul r3, r2, 2 / stb [r3 + r2], r3 / add r2, r2, 1 / end"
  )
  expect tighten(source, Limits { ..usual, copies: 1 }, RowLengths(0, 0)).code == source.code()
}

test "neither the loop nor the code for no lengths, at any cap, costs less" (seed: u64) {
  set_time_limit(120s)
  var rng = random.new(seed)
  for _ in 0..3 { Trial.draw(edit rng).check_promises() }
}

test "with an alignment too, neither of those costs less" (seed: u64) {
  set_time_limit(120s)
  var rng = random.new(seed)
  var trial = Trial.draw(edit rng)
  trial.limits.alignment = 2 + rng.below(15)
  trial.check_promises()
}
