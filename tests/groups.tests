// Loops whose pixels come in groups get a main loop of whole groups.

import ../isa { Code, Word }
import ../machine { Access, Machine }
import ../tighten { Limits, RowLengths, tighten }
import ./model { row_registers }
import ./rows { checked, from_lines, instructions, span, usual }
import ./samples { yuyv }

const mask = "mov r2, 0 / while r2 < r1 / ldb r3, [r0 + r2] / less r3, 100, r3 / and r4, r2, 7 / shl r3, r3, r4 / shr r4, r2, 3 / ldb r5, [r6 + r4] / or r5, r5, r3 / stb [r6 + r4], r5 / add r2, r2, 1 / end"
const area = "mov r2, 0 / while r2 < r1 / shr r3, r2, 3 / ldb r3, [r0 + r3] / and r5, r2, 7 / sub r5, 7, r5 / shr r3, r3, r5 / and r3, r3, 1 / add r4, r4, r3 / add r2, r2, 1 / end keep r4"
const packed = "min r1, r1, 4096 / mov r2, 0 / while r2 < r1 / mul r3, r2, 3 / shr r3, r3, 1 / ldb r3, [r0 + r3] / add r4, r4, r3 / add r2, r2, 1 / end keep r4"
const zoom = "mov r2, 0 / while r2 < r1 / and r3, r2, 1 / ldb r4, [r5 + r3] / div r3, r2, 3 / ldb r3, [r0 + r3] / subs r3, r3, r4 / stb [r6 + r2], r3 / add r2, r2, 1 / end"
const mirror = "mov r2, 640 / while r2 > 0 / sub r2, r2, 1 / shr r3, r2, 1 / ldb r3, [r0 + r3] / stb [r6], r3 / add r6, r6, 1 / end"

fn accesses(code: Code, length: Word) -> List<Access> {
  var camera = Machine { ..Machine.new(16), registers: row_registers(16, length) }
  var seen = List<Access>()
  _ = camera.watch(code, 1_000_000, access => seen.push(access))
  seen
}

fn load_from_row(offset: Word) -> Access { :load(:byte, row_registers(16, 0)[0] +% offset) }

test "grouped values aren't worked out for each pixel" {
  (text, most) =
    each((yuyv, 4.2), (mask, 6.2), (area, 4.2), (packed, 2.2), (zoom, 4.2), (mirror, 2.2))
  expect checked(text).instructions_per_pixel() <= most
}

test "one group fits where single copies gain nothing" {
  expect checked(yuyv, Limits { registers: 10, size: 32 }).instructions_per_pixel() <= 5.5
}

test "a row may start in the middle of a group" {
  expect checked(yuyv.replace("mov r2, 0", "mov r2, 1")).instructions_per_pixel() <= 4.2
}

test "a start whose lowest bits are known does as well as a constant" {
  setup = each("and r2, r7, -2", "shl r2, r7, 3", "or r2, r7, 1")
  tightened = checked(yuyv.replace("mov r2, 0", setup), r7: each(3, 10))
  expect tightened.instructions_per_pixel() <= 4.2
  expect tightened.trip_size == tighten(from_lines(yuyv), usual).trip_size
}

test "such a start may be anywhere, if the loop's test keeps the number from wrapping" {
  text = each(
    mirror.replace("mov r2, 640", "and r2, r1, -2"),
    packed.replace("mov r2, 0", "and r2, r7, -2"),
    packed
      .replace("min r1, r1, 4096 / mov r2, 0", "sub r1, -1, r1 / and r2, r7, -2")
      .replace("mul r3, r2, 3", "add r3, r2, 1"),
  )
  expect checked(text, r7: each(3, 65_450)).instructions_per_pixel() <= 2.2
}

test "a start that isn't known gets single copies" {
  tightened = checked(yuyv.replace("mov r2, 0", "mov r2, r7"), r7: each(3, 10))
  expect (tightened.trip_size, tightened.copies) == (234, 29)
}

test "the cap is rounded down to whole groups" {
  tightened = checked(mask, Limits { ..usual, copies: 12 })
  expect tightened.copies == 8 and tightened.instructions_per_pixel() <= 6.5
  expect checked(zoom).copies == 30
  expect checked(zoom, Limits { registers: 16, size: 4096, copies: 100 }).copies == 96
}

test "a cap that's less than a group gets single copies" {
  tightened = checked(mask, Limits { ..usual, copies: 7 })
  expect (tightened.trip_size, tightened.copies) == (64, 7)
}

test "a kept counter and a kept grouped value end as they did" {
  (length, r2, r4) = each((Word(0), 0, 77), (13, 13, 1), (64, 64, 7))
  var camera = Machine { ..Machine.new(16), registers: row_registers(16, length) }
  camera.registers[4] = 77
  _ = camera.run(checked("{mask} keep r2, r4").code, 10_000)
  expect camera.registers[2] == r2 and camera.registers[4] == r4
}

test "a number that wraps during the row is still shifted as it was" {
  loads = accesses(checked(packed.replace("min r1, r1, 4096 / ", "")).code, 30_000)
  expect loads.size == 30_000
  expect loads[21_845..21_847] == [load_from_row(32_767), load_from_row(1)]
}

test "a counter that wraps during the row is still divided as it was" {
  text = zoom.replace("mov r2, 0 / while r2 < r1", "mov r2, 65530 / while r2 != r1")
  seen = accesses(checked(text).code, 100)
  expect seen.size == 318
  expect List.filled_by(7, pixel => seen[3 * pixel + 1])
    == [Word(21_843), 21_843, 21_844, 21_844, 21_844, 21_845, 0].map(load_from_row)
}

test "a counter that the tail steps isn't dropped" {
  expect checked(area).dropped_counters == []
  expect checked(packed).dropped_counters == [2]
}

test "a group may be one pixel, which needs a tail only if the counter might wrap" {
  pairs = yuyv.replace("add r2, r2, 1", "add r2, r2, 2")
  (text, branches) = each((pairs, 4), ("min r1, r1, 4096 / {pairs}", 2))
  tightened = checked(text, Limits { ..usual, copies: 1 })
  expect tightened.trip_size == 7
  expect tightened.code.lines.count(line => line is :branch(_, _)) == branches
}

test "a test that's reported as kept is there, even if groups of one need no tail" {
  text = "mov r2, 0 / while r2 < r1 / mul r3, r2, 4 / and r3, r3, -2 / stb [r0 + r3], 0 / add r2, r2, 1 / end"
  tightened = checked(text, Limits { ..usual, copies: 1 })
  expect tightened.trip_size == 4 and tightened.exit_test == :pointers_might_wrap
  expect tightened.code.lines.last() is some(:branch(test, _)) and "{test}" == "r2 < r1"
}

test "given lengths, groups compete on cost" {
  expect instructions(checked(yuyv, lengths: RowLengths(20, 120)).code, span(20, 120)) <= 35_000
  expect instructions(from_lines(yuyv).code(), span(20, 120)) == 70_902
  expect instructions(checked(yuyv, lengths: RowLengths(1, 1)).code, [1]) <= 12
}

test "a higher cap finds whole groups that suit the rows" {
  limits = Limits { registers: 16, size: 4096, copies: 203 }
  expect checked(area, limits, lengths: RowLengths(640, 640)).copies == 160
  expect checked(zoom, limits, lengths: RowLengths(0, 65_535)).copies == 198
}

test "fewer groups are used if sharing a pointer makes them faster" {
  text = "min r1, r1, 1000 / max r1, r1, 20 / mov r2, 515 / while r2 > r1 / mul r3, r2, 3 / div r3, r3, 6 / mul r3, r3, 3 / ldb r3, [r5 + r3] / sub r2, r2, 1 / add r3, r2, 1 / and r3, r3, 1 / mul r3, r3, 3 / ldb r3, [r5 + r3] / mul r3, r2, 2 / add r3, r3, 4 / shr r3, r3, 2 / mul r3, r3, 3 / ldb r3, [r0 + r3] / end"
  (apart, shared) = (checked(text), checked(text, Limits { registers: 24, size: 400 }))
  expect (apart.copies, apart.trip_size) == (32, 102)
  expect (shared.copies, shared.trip_size) == (28, 89)
}

test "a counter that's cleared by xor has no known start" {
  (start, trip_size, for_640) = each(("mov r2, 0", 67, 1346), ("xor r2, r2, r2", 129, 2588))
  tightened = checked(
    "{start} / while r2 < r1 / shr r3, r2, 3 / ldb r3, [r0 + r3] / add r4, r4, r3 / add r2, r2, 1 / end keep r4"
  )
  expect (tightened.copies, tightened.trip_size) == (32, trip_size)
  expect instructions(tightened.code, [640]) == for_640
}

test "a group of more than 32 pixels loses the smaller groups too" {
  (bits, trip_size) = each((5, 132), (6, 225))
  tightened = checked(
    "mov r2, 0 / while r2 < r1 / shr r3, r2, 1 / ldb r3, [r0 + r3] / add r4, r4, r3 / shr r3, r2, {bits} / ldb r3, [r0 + r3] / add r4, r4, r3 / add r2, r2, 1 / end keep r4"
  )
  expect (tightened.copies, tightened.trip_size) == (32, trip_size)
}
