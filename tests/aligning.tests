// Given an alignment, the main loop begins at a multiple of it.

import ../isa { Code, LoopAlignment, Word }
import ../tighten { Limits, RowLengths, Tightened, tighten }
import ./rows { checked, first_line, from_lines, instructions, span, usual }
import ./samples { green, planes, yuyv }

const scan = "ldb r3, [r0] / while r3 != 0 / add r0, r0, 1 / ldb r3, [r0] / end keep r0"

fn listing(code: Code) -> Text { code.lines.map(line => "{line}").join(" / ") }

fn aligned_to(alignment: LoopAlignment, size: isa.CodeSize = usual.size) -> Limits {
  Limits { ..usual, size, alignment }
}

fn with_no_alignment(text: Str) -> Tightened { tighten(from_lines(text), usual) }

// The copies, the size of a trip, the main loop's first line and the number of lines.
fn shape(tightened: Tightened) -> (Size, Size, Size, Size) {
  (tightened.copies, tightened.trip_size, first_line(tightened.code), tightened.code.lines.size)
}

test "filler moves the main loop, and is no part of a trip" {
  expect shape(with_no_alignment(green)) == (32, 66, 9, 80)
  expect shape(checked(green, aligned_to(4))) == (32, 66, 12, 83)
  expect shape(with_no_alignment(planes)) == (32, 132, 5, 146)
  expect shape(checked(planes, aligned_to(8))) == (32, 132, 8, 149)
}

test "a main loop that's already aligned gets no filler" {
  expect checked(green, aligned_to(each(1, 3, 9))) == with_no_alignment(green)
}

test "an aligned loop keeps its groups" {
  expect shape(checked(yuyv, aligned_to(16))) == (32, 131, 16, 158)
}

test "a loop that comes back as it stands is aligned, and still reported as unchanged" {
  tightened = checked(scan, aligned_to(4))
  expect (tightened.exit_test, tightened.copies, tightened.trip_size) == (:loop_unchanged, 1, 3)
  expect listing(tightened.code)
    == "ldb r3, [r0] / mov r0, r0 / mov r0, r0 / if r3 == 0 goto 7 / add r0, r0, 1 / ldb r3, [r0] / if r3 != 0 goto 4"
  expect checked(scan, aligned_to(2)).code == from_lines(scan).code()
}

test "an alignment can be given with lengths" {
  long = checked(green, aligned_to(4), RowLengths(640, 640))
  expect long.is_aligned(4) and instructions(long.code, [640]) <= 1333
  short = checked(yuyv, aligned_to(4), RowLengths(20, 120))
  expect short.is_aligned(4) and instructions(short.code, span(20, 120)) <= 33_854
}

test "filler counts toward the size limit" {
  expect shape(checked(green, aligned_to(4, size: 83))) == (32, 66, 12, 83)
  expect shape(checked(green, aligned_to(4, size: 82))) == (31, 64, 12, 81)
}

test "a loop that fits only without filler comes back unaligned" {
  expect checked(scan, aligned_to(4, size: 7)).is_aligned(4)
  (text, size) = each((scan, 5), (scan, 6), (green, 8), (green, 19))
  tightened = checked(text, aligned_to(16, size), each(none, some(RowLengths(640, 640))))
  expect tightened.code == from_lines(text).code() and tightened.exit_test == :loop_unchanged
  expect not tightened.is_aligned(16)
}

test "a tighter form is aligned, where the loop itself has no room for filler" {
  expect shape(checked(green, aligned_to(16, size: 20))) == (1, 4, 16, 20)
}

test "alignment doesn't buy a slower trip" {
  // Any new form drops the first four lines, and so fits, but steps three pointers.
  unread = "mov r7, 1 / ".repeat(4)
  text = "{unread}while r2 <= r1 / mul r3, r2, 2 / stb [r3 + r2], r3 / add r2, r2, 1 / end"
  expect checked(text, aligned_to(4, size: 9)).code == from_lines(text).code()
}

test "a loop that's over the size limit is refused, unless it fits with its filler" {
  // It has 10 lines as it stands, and 8 with one copy.
  text = "mov r7, 1 / mov r7, 2 / {green}"
  expect shape(checked(text, aligned_to(3, size: 10))) == (1, 4, 6, 10)
  expect shape(checked(text, aligned_to(4, size: 9))) == (1, 4, 4, 8)
  expect checked(text, aligned_to(3, size: 9)) fails :too_large
}

test "given lengths, a loop comes back unaligned if every aligned form would cost more" {
  (text, longest) = each((scan, 640), (green, 0), (planes, 1))
  tightened = checked(text, aligned_to(16), RowLengths(0, Word(longest)))
  expect tightened.code == from_lines(text).code() and tightened.exit_test == :loop_unchanged
}

test "an aligned form that costs just what the loop does is still chosen" {
  // One copy has 4 lines before its trip of 4. The loop has 2 before a trip of 6.
  code = checked(green, aligned_to(4), RowLengths(1, 1)).code
  expect first_line(code) == 4
  expect instructions(code, [1]) == instructions(from_lines(green).code(), [1])
}
