// Drawn loops of the kinds that are meant to gain. What to expect of each is found by going through
// its pixels.

import random
import ../assembly { parse }
import ../isa { Op, Word }
import ../tighten { Limits, tighten }
import ./model { compare, row_registers }

const limits = Limits { registers: 24, size: 400 }

// The counter is r2, and stays between 0 and 1,100. r7 moves its start, and r1 its limit.
data Head { text: Text, direction: Int, has_constant_start: Bool }

fn draw_head(edit rng: random.Rng) -> Head {
  has_constant_start = rng.chance(0.5)
  start = if has_constant_start {
    "mov r2, {500 + rng.below(64)}"
  } else {
    "and r2, r7, 0x70\nadd r2, r2, {[512, 512, 515][rng.below(3)]}"
  }

  (test, direction) =
    [("r2 < r1", 1), ("r1 >= r2", 1), ("r2 > r1", -1), ("r2 >= r1", -1)][rng.below(4)]
  Head {
    text: "min r1, r1, 1000\nmax r1, r1, 20\n{start}\nwhile {test}",
    direction,
    has_constant_start,
  }
}

// The result of `op` on factor * r2 + offset, which never wraps, and the constant.
data Value { factor: Int, offset: Int, op: Op, constant: Word }

fn draw_value(edit rng: random.Rng, may_divide: Bool) -> Value {
  factor = [1, 1, 2, 3, 10, -1, -6][rng.below(7)]
  bits = rng.below(5)
  (op, constant) = match rng.below(if may_divide { 4 } else { 3 }) {
    0 => (Op.shift_right, bits)
    1 => (Op.bit_and, (1 << bits) - 1)
    2 => (Op.bit_and, -(1 << bits))
    else => (Op.div, 1 + rng.below(12))
  }

  offset = rng.below(9) - 4 + if factor < 0 { 10_000 } else { 0 }
  Value { factor, offset, op, constant: Word.wrap(constant) }
}

fn Value.at(self, counter: Int) -> Word { @op.apply(Word(@factor * counter + @offset), @constant) }

fn Value.advances_evenly(self, distance: Int) -> Bool {
  every counter in 500..540 {
    @at(counter + distance) -% @at(counter) == @at(500 + distance) -% @at(500)
  }
}

// Loads from an address that's made from the value.
fn Value.lines(self, base: Str) -> Text {
  """
    mul r3, r2, {@factor}
    add r3, r3, {@offset}
    {@op.mnemonic} r3, r3, {@constant}
    mul r3, r3, 3
    ldb r3, [{base} + r3]

    """
}

test "the main loop has as many groups as the cap allows, and only loads and steps" (seed: u64) {
  set_time_limit(120s)
  var rng = random.new(seed)
  for _ in 0..5 {
    head = draw_head(edit rng)
    step = head.direction * [1, 1, 2, 3, 4][rng.below(5)]
    values = List.filled_by(1 + rng.below(3), _ => draw_value(edit rng, head.has_constant_start))
    var body = values.map(value => value.lines(["r0", "r5"][rng.below(2)]))
    body.insert(rng.below(body.size + 1), "add r2, r2, {step}\n")
    source = parse("{head.text}\n{body.join("")}end{["", " keep r2"][rng.below(2)]}")

    tightened = tighten(source, limits)
    var registers = row_registers(limits.registers, Word(rng.below(1100)))
    registers[7] = Word(rng.below(256))
    expect compare(source, tightened.code, registers, 1100) == :same

    size = List
        .filled_by(32, at => at + 1)
        .first_where(pixels => values.all(value => value.advances_evenly(pixels * step)))
      else continue
    most = 32 / size * size

    // Sharing a pointer between r0 and r5 saves a step, but takes a register for each offset. If
    // those run out, fewer copies can be faster.
    if tightened.copies != most {
      expect tighten(source, Limits { ..limits, registers: isa.max_registers }).copies == most
      expect tightened.trip_size * most < (values.size * (most + 2) + 2) * tightened.copies
    }

    // Each value needs at most one pointer of its own, and one for the tail. The counter may stay.
    expect tightened.trip_size <= values.size * (tightened.copies + 2) + 2
  }
}
