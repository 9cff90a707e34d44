// The main loop, which the report and the alignment describe, is the one that does the pixels.

import random
import ../isa { Code, Relation, Word }
import ../machine { Machine }
import ../tighten { Limits, RowLengths, tighten }
import ./model { compare }
import ./rows { checked, first_line, from_lines, instructions, registers_for, usual }

// Both count down past 0.
const spread = "mov r5, 0 / sub r2, r1, 1 / while r2 < r1 / ldb r3, [r2 + r5] / shr r4, r5, 1 / mul r4, r4, 3 / add r4, r4, r6 / stb [r4 + 1], r3 / add r5, r5, 2 / sub r2, r2, 1 / end"
const halves = "shl r1, r1, 1 / sub r2, r1, 2 / while r2 < r1 / shr r3, r2, 1 / mul r3, r3, 3 / ldb r3, [r0 + r3] / add r4, r4, r3 / sub r2, r2, 2 / end keep r4"

test "a loop that ends by wrapping gets no slower, and runs at the pace that's reported" {
  (text, most_for_640, most_for_6400) = each((spread, 5123, 51_203), (halves, 3843, 38_403))
  tightened = checked(text)
  expect compare(from_lines(text), tightened.code, registers_for(6400), 6400) == :same

  (short, long) = (instructions(tightened.code, [640]), instructions(tightened.code, [6400]))
  expect short <= most_for_640 and long <= most_for_6400
  expect (F64(long - short) / 5760.0 - tightened.instructions_per_pixel()).abs() <= 0.05
}

test "such a loop still gets a stepping pointer" {
  text = "sub r2, r1, 1 / while r2 < r1 / mul r3, r2, 3 / add r3, r3, r0 / ldb r3, [r3 + 1] / add r4, r4, r3 / sub r2, r2, 1 / end keep r4"
  tightened = checked(text)
  expect (tightened.copies, tightened.trip_size, tightened.code.lines.size) == (1, 5, 10)
  expect tightened.exit_test == :counter_might_wrap
  expect instructions(tightened.code, [640]) == 3205
  expect instructions(from_lines(text).code(), [640]) == 3842
}

test "such a loop is aligned where it does its pixels" {
  code = checked(halves, Limits { ..usual, alignment: 8 }).code
  expect instructions(code, [640]) <= 3848

  // It has no other loop, since a loop has two branches.
  expect first_line(code) % 8 == 0 and code.lines.count(line => line is :branch(_, _)) == 2
}

// The length of a row, unless it's long, or its counter steps over the limit and goes round again.
fn length_of(start: Word, step: Int, relation: Relation, limit: Word) -> Size? {
  passes_from_limit: Relation = if step > 0 { :at_most } else { :at_least }
  var counter = start, has_passed = false
  for length in 0..3000 {
    if not relation.holds(counter, limit) { return length }
    if has_passed { return none }
    ahead = Word.wrap((Int(limit) - counter) * step.sign())
    has_passed = if ahead == 0 { relation == passes_from_limit } else { ahead < step.abs() }
    counter = Word.wrap(counter + step)
  }

  none
}

// This one lands on its limit, and its next step goes past 0.
expect length_of(65_367, -100, :at_least, 67) is none

// Runs the code as far as the end of its main loop, and counts its stores.
fn pixels_in_main_loop(code: Code, start: Word, limit: Word) -> Int {
  top = first_line(code)
  last = code.lines.find_where(line => line is :branch(_, target) and target == top)
    else panic("the main loop has a branch")
  var camera = Machine { ..Machine.new(usual.registers), registers: registers_for(limit) }
  camera.registers[2] = start
  var pixels = 0
  _ = camera.watch(Code { lines: code.lines[..last + 1] }, 1_000_000, _ => pixels += 1)
  pixels
}

// Each makes one store. r5 is a second counter, which starts at 0 and steps by 2.
const bodies: List<Text> = [
  "mul r3, r2, 3 / stb [r0 + r3], 0",
  "shr r3, r5, 1 / mul r3, r3, 3 / stb [r0 + r3], 0",
  "and r3, r5, -4 / mul r3, r3, 3 / stb [r0 + r3], 0",
]

// A word that's near one end or the other.
fn draw_word(edit rng: random.Rng) -> Word { Word.wrap(rng.below(600) - 300) }

test "the main loop leaves at most one trip's pixels, whichever way the counter goes" (seed: u64) {
  set_time_limit(120s)
  var rng = random.new(seed)
  for _ in 0..5 {
    relation = Relation.all[rng.below(Relation.all.size)]
    step = [1, 1, 2, 3, 4, 100, 32_767][rng.below(7)] * [1, -1][rng.below(2)]
    body = "{bodies[rng.below(bodies.size)]} / add r5, r5, 2 / add r2, r2, {step}"
    source = from_lines("mov r5, 0 / while r2 {relation.symbol} r1 / {body} / end")
    limits = Limits { ..usual, copies: 1 + rng.below(32), alignment: 1 + rng.below(4) }
    longest = Word(rng.below(100))
    lengths = if rng.chance(0.2) { some(RowLengths(longest / 2, longest)) } else { none }
    tightened = tighten(source, limits, lengths)
    for _ in 0..10 {
      (start, limit) = (draw_word(edit rng), draw_word(edit rng))
      length = length_of(start, step, relation, limit) else continue
      expect length - pixels_in_main_loop(tightened.code, start, limit) <= tightened.copies
    }
  }
}
