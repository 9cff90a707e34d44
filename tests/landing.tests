// Given lengths, the promises on cost hold whether or not the counter can land on its limit.

import random
import ../isa { Loop, Operand, Word }
import ../tighten { RowLengths, tighten }
import ./model { row_registers }
import ./rows { checked, from_lines, instructions, usual }
import ./trials { Trial }

// In these, the setup keeps the counter from landing.
const odd = "shl r1, r1, 1 / max r1, r1, 1 / mov r2, 1 / while r2 < r1 / ldb r3, [r0 + r2] / add r4, r4, r3 / add r2, r2, 2 / end keep r4"
const alpha_bytes = "shl r1, r1, 2 / min r1, r1, 4095 / add r1, r1, r0 / add r2, r0, 3 / while r2 < r1 / stb [r2], 255 / add r2, r2, 4 / end"
const fourth = "shl r1, r1, 2 / sub r1, r1, 1 / and r1, r1, -2 / mov r2, 0 / while r2 < r1 / ldb r3, [r0 + r2] / add r4, r4, r3 / add r2, r2, 4 / end keep r4"

// If this one lands on 1, it wraps and never ends.
const down =
  "mov r2, r1 / while r2 >= 1 / ldb r3, [r0 + r2] / add r4, r4, r3 / sub r2, r2, 2 / end keep r4"

fn cost_for(text: Str, length: Word, r1: Word) -> Int {
  instructions(checked(text, lengths: RowLengths(length, length)).code, [r1])
}

test "a row that can't land on its limit isn't left to the tail" {
  (text, most_for_32, most_for_640) =
    each((odd, 81, 1363), (alpha_bytes, 47, 699), (fourth, 79, 1361))
  expect cost_for(text, 32, 32) <= most_for_32
  expect cost_for(text, 640, 640) <= most_for_640
}

test "lengths don't slow a count down to 1" {
  expect cost_for(down, 640, 1280) <= 1348
  expect cost_for(down, 32, 64) <= 75
}

test "nor do they with a larger step" {
  (step, length) = (each(Word(3), 4), each(Word(32), 640))
  text = down.replace("r2, r2, 2", "r2, r2, {step}")
  expect cost_for(text, length, step * length)
    <= instructions(tighten(from_lines(text), usual).code, [step * length])
}

// A line or two that work on r1.
fn draw_arithmetic(edit rng: random.Rng) -> Text {
  match rng.below(10) {
    0 | 1 => "shl r1, r1, {1 + rng.below(2)}"
    2 => "mul r1, r1, 3"
    3 => "{["add", "sub"][rng.below(2)]} r1, r1, {1 + rng.below(3)}"
    4 => "and r1, r1, {[-2, -4, 255][rng.below(3)]}"
    5 => "or r1, r1, {[1, 3][rng.below(2)]}"
    6 => "min r1, r1, {[60 + rng.below(60), 4095][rng.below(2)]}"
    7 => "max r1, r1, {rng.below(20)}"
    8 => "min r3, r1, {rng.below(9)} / add r1, r1, r3"
    else => "shr r1, r1, 1"
  }
}

// Its counter is r2, and steps by `step`. Its setup leaves the limit in r1.
data Drawn { source: Loop, step: Int }

fn Drawn.new(edit rng: random.Rng) -> Drawn {
  arithmetic = List.filled_by(1 + rng.below(4), _ => draw_arithmetic(edit rng)).join(" / ")
  near = rng.below(5)
  (ends, direction) = match rng.below(6) {
    0 | 1 => ("mov r2, {near}", 1)
    2 => ("add r1, r1, r0 / add r2, r0, {near}", 1)
    3 => ("sub r2, {-1 - near}, r1 / mov r1, {-1 - near}", 1)
    else => ("mov r2, r1 / mov r1, {near}", -1)
  }

  relation = (if direction > 0 { "<" } else { ">" }) + ["", "="][rng.below(2)]
  step = direction * (2 + rng.below(3))
  body = "stb [r5 + r2], 0 / add r2, r2, {step}"
  Drawn {
    source: from_lines("{arithmetic} / {ends} / while r2 {relation} r1 / {body} / end"),
    step,
  }
}

fn value_of(operand: Operand, registers: [Word]) -> Word {
  match operand {
    :register(register) => registers[register]
    :constant(value) => value
  }
}

// A short row, and how far its counter comes from landing on its limit.
data ShortRow { r1: Word, length: Int, miss: Int }

// Returns none if the row is long, or its counter wraps.
fn Drawn.row(self, r1: Word) -> ShortRow? {
  var registers = row_registers(8, r1)
  for instruction in @source.setup {
    match instruction {
      :move(to, from) => registers[to] = value_of(from, registers)
      :compute(op, to, a, b) => {
        registers[to] = op.apply(value_of(a, registers), value_of(b, registers))
      }
      else => panic("the setup is just arithmetic")
    }
  }

  (limit, relation) = (registers[1], @source.condition.relation)
  var counter = registers[2]
  for length in 0..=40 {
    if not relation.holds(counter, limit) {
      landing = if relation.holds(limit, limit) { counter - @step } else { Int(counter) }
      return ShortRow { r1, length, miss: (landing - limit).abs() }
    }

    counter = try Word.of(counter + @step)
  }

  none
}

// Takes a few neighboring lengths, and the row of each that comes nearest to landing.
fn Drawn.trial(self, edit rng: random.Rng) -> Trial? {
  var nearest = Map<Int, ShortRow>()
  for r1 in Word(0)..1000 {
    row = @row(r1) else continue
    if nearest.get(row.length) is some(known) and known.miss <= row.miss { continue }
    nearest[row.length] = row
  }

  shortest = try rng.choice(nearest.keys())
  var rows = List<Word>()
  for length in shortest..=shortest + [0, 0, 0, 3][rng.below(4)] {
    rows.push(nearest.get(length)?.r1 else break)
  }

  Trial {
    source: @source,
    limits: usual,
    lengths: RowLengths(Word(shortest), Word(shortest + rows.size - 1)),
    rows,
  }
}

test "after any setup, neither the loop nor the code for no lengths costs less" (seed: u64) {
  set_time_limit(120s)
  var rng = random.new(seed)
  for _ in 0..3 {
    trial = Drawn.new(edit rng).trial(edit rng) else continue
    trial.check_promises()
  }
}
