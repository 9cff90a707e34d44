// A setup that bounds the row's length lets the pass rule out wrapping, however the loop is tested.

import random
import ../isa { Code, Word }
import ../machine { Machine }
import ../tighten { Limits, Tightened, tighten }
import ./model { compare }
import ./rows { checked, from_lines, instructions, registers_for, usual }

const bound = "min r1, r1, 4096 / "
const inset = "min r1, r1, 4096 / max r1, r1, 4 / mov r2, 4 / while r2 != r1 / shl r3, r2, 2 / stb [r0 + r3], 255 / add r2, r2, 1 / end"
const back = "min r1, r1, 4096 / sub r2, r1, 1 / while r2 != -1 / shl r3, r2, 2 / stb [r0 + r3], 255 / sub r2, r2, 1 / end"
const by_threes = "min r1, r1, 4096 / mul r1, r1, 3 / mov r2, 0 / while r2 != r1 / shr r3, r2, 1 / ldb r3, [r0 + r3] / add r4, r4, r3 / add r2, r2, 3 / end keep r4"
const unpack = "min r1, r1, 4096 / add r1, r1, r6 / mov r2, 0 / while r6 < r1 / mul r3, r2, 3 / shr r3, r3, 1 / ldb r3, [r0 + r3] / stb [r6], r3 / add r6, r6, 1 / add r2, r2, 1 / end"

// Checks the code against the model on one row, and counts its accesses.
fn accesses_for(text: Str, code: Code, r1: Word, r6: Word = 30_000) -> Int {
  registers = registers_for(r1, r6)
  expect compare(from_lines(text), code, registers, 65_535) == :same

  var camera = Machine { ..Machine.new(usual.registers), registers }, accesses = 0
  _ = camera.watch(code, 1_000_000, _ => accesses += 1)
  accesses
}

test "a bounded row gets its exit test rewritten, wherever its counter starts and stops" {
  (text, longest) = each((inset, 4092), (back, 4096))
  (cap, trip_size) = each((32, 34), (1, 3))
  tightened = checked(text, Limits { ..usual, copies: cap })
  expect tightened.exit_test == :rewritten and tightened.dropped_counters == [2]
  expect tightened.copies == cap and tightened.trip_size == trip_size
  for r1 in [Word(4096), 65_535] { expect accesses_for(text, tightened.code, r1) == longest }
}

test "a row that isn't bounded keeps its exit test" {
  (text, r1, pixels) = each(
    (inset.replace(bound, ""), 20_000, 19_996),
    (back.replace(bound, ""), 20_000, 20_000),
    (inset.replace("max r1, r1, 4 / ", ""), 3, 65_535),
  )
  tightened = checked(text)
  expect tightened.exit_test == :pointers_might_wrap
  expect accesses_for(text, tightened.code, Word(r1)) == pixels
}

test "a bounded row of packed pixels gets whole groups" {
  (text, accesses) = each((by_threes, 4096), (unpack, 2 * 4096))
  tightened = checked(text)
  expect tightened.instructions_per_pixel() <= 2.2
  expect instructions(tightened.code, [640]) <= 1400
  for r1 in [Word(4096), 65_535] { expect accesses_for(text, tightened.code, r1) == accesses }
}

test "a row whose end wraps past its start is still empty" {
  code = checked(unpack).code
  expect accesses_for(unpack, code, 640, r6: 64_895) == 2 * 640
  expect accesses_for(unpack, code, 640, r6: 64_896) == 0
}

test "a packed row that isn't bounded is still right when its counter wraps" {
  text = by_threes.replace(bound, "")
  expect accesses_for(text, checked(text).code, 30_000) == 30_000
}

// One of the ways to take r2 through a row of at most 4,096 pixels, as far as its `while`.
data Head { text: Text, step: Int }

fn draw_head(edit rng: random.Rng) -> Head {
  length = [
    "min r1, r1, 4096",
    "and r1, r1, 4095",
    "min r1, r1, 4095 / or r1, r1, 1",
    "stw [r6], r1 / ldw r1, [r6] / min r1, r1, 4096",
    "stb [r6], r1 / ldb r1, [r6]",
  ][rng.below(5)]
  (stride, skipped) = ([1, 1, 2, 3, 5][rng.below(5)], rng.below(5))
  (scale, near) = ("mul r1, r1, {stride}", stride * skipped)
  distance = if rng.chance(0.5) {
    "max r1, r1, {skipped} / {scale}"
  } else {
    "{scale} / max r1, r1, {near}"
  }

  (up, down) = if rng.chance(0.5) { ("!=", "!=") } else { ("<", ">") }
  (ends, direction) = match rng.below(6) {
    0 => ("{distance} / mov r2, {near} / while r2 {up} r1", 1)
    1 => ("{distance} / add r1, r1, {-near} / mov r2, 0 / while r2 {up} r1", 1)
    2 => ("{scale} / mov r2, r0 / add r1, r1, r2 / while r2 {up} r1", 1)
    3 => ("{distance} / mov r2, r1 / while r2 {down} {near}", -1)
    4 => ("{scale} / add r2, r0, r1 / while r2 {down} r0", -1)
    else => ("{scale} / sub r2, r1, {stride} / while r2 != {-stride}", -1)
  }

  Head { text: "mov r5, 0 / {length} / {ends}", step: direction * stride }
}

// r5 numbers the pixels, and the body leaves an offset in r3.
fn Head.tightened(self, body: Str, r1: Word) -> Tightened {
  text = "{@text} / {body} / stb [r0 + r3], 0 / add r5, r5, 1 / add r2, r2, {@step} / end"
  tightened = tighten(from_lines(text), usual)
  _ = accesses_for(text, tightened.code, r1)
  tightened
}

test "however a bounded row is written, the pass knows that nothing in it wraps" (seed: u64) {
  set_time_limit(120s)
  var rng = random.new(seed)
  for _ in 0..3 {
    head = draw_head(edit rng)
    r1 = Word(rng.below(if rng.chance(0.1) { 65_536 } else { 100 }))
    expect head.tightened("shl r3, r5, 2", r1).exit_test != :pointers_might_wrap

    // That's a store for each pixel, and for each trip, a branch and up to three steps.
    expect head.tightened("mul r3, r5, 3 / shr r3, r3, 1", r1).instructions_per_pixel()
      <= 36.0 / 32.0
  }
}

test "a bounded row keeps its exit test if a new one would leave no register for unrolling" {
  text = "min r1, r1, 4096 / add r1, r1, r0 / mov r2, r0 / while r2 < r1 / shl r3, r2, 2 / ldb r3, [r0 + r3] / add r4, r4, r3 / add r5, r5, 1 / add r2, r2, 1 / end keep r0, r1, r2, r4, r5, r6, r7"
  expect checked(text).exit_test == :rewritten

  tightened = checked(text, Limits { ..usual, registers: 10 })
  expect tightened.exit_test == :pointers_might_wrap and tightened.copies == 32
}

test "a bounded row works out a grouped value if its pointer wouldn't fit" {
  text = "mov r5, 0 / min r1, r1, 4095 / shl r1, r1, 1 / sub r2, r1, 1 / while r2 != -1 / ldb r3, [r0 + r2] / add r4, r4, r3 / mul r3, r5, 3 / shr r3, r3, 1 / ldb r3, [r0 + r3] / add r4, r4, r3 / and r3, r5, -4 / ldb r3, [r0 + r3] / add r4, r4, r3 / add r5, r5, 1 / sub r2, r2, 1 / end keep r1, r4"
  tightened = checked(text, Limits { registers: 9, size: 68 })
  expect tightened.copies == 4 and tightened.trip_size == 35
}

test "packed pixels get groups from right to left too, under any step" {
  // The row has an even length, so that the counter's lowest bit is known.
  stride = each(1, 2, 3, 5)
  (start, limit) = each(("mov r2, r1", 0), ("sub r2, r1, {stride}", -stride))
  head = Head {
    text: "{bound}and r1, r1, -2 / mul r1, r1, {stride} / {start} / while r2 != {limit}",
    step: -stride,
  }

  tightened = head.tightened("mul r3, r2, 3 / shr r3, r3, 1", each(0, 2, 66, 65_535))
  expect tightened.instructions_per_pixel() <= 36.0 / 32.0
}
