// Unrolling goes as far as the limits allow.

import random
import ../assembly { parse }
import ../isa { Loop, Word }
import ../tighten { Limits, Tightened, tighten }
import ./model { compare }
import ./rows { checked, from_lines, instructions, registers_for, usual }
import ./samples

// Its row usually has a known length. Keeping more registers leaves fewer for the pass.
fn draw_sample(edit rng: random.Rng) -> Loop {
  length = (1 + rng.below(40)) * (1 + rng.below(40))
  setup = if rng.chance(0.8) { "mov r1, {length}" } else { "" }
  var source = parse("{setup}\n{samples.all[rng.below(samples.all.size)]}")
  for register in 0..7 {
    if rng.chance(0.3) { source.keep.push(register) }
  }

  source
}

test "no lower cap on copies gives fewer instructions per pixel" (seed: u64) {
  set_time_limit(120s)
  var rng = random.new(seed)
  for _ in 0..5 {
    source = draw_sample(edit rng)
    limits = Limits { registers: 7 + rng.below(4), size: source.code().lines.size + rng.below(100) }
    found = tighten(source, limits).instructions_per_pixel()
    for copies in 1..limits.copies {
      expect found <= tighten(source, Limits { ..limits, copies }).instructions_per_pixel()
    }
  }
}

test "nor does it with an alignment, though fewer copies may need more filler" (seed: u64) {
  set_time_limit(120s)
  var rng = random.new(seed)
  source = draw_sample(edit rng)
  limits = Limits {
    registers: 7 + rng.below(4),
    size: source.code().lines.size + rng.below(100),
    alignment: 2 + rng.below(15),
  }

  found = tighten(source, limits).instructions_per_pixel()
  for copies in 1..limits.copies {
    expect found <= tighten(source, Limits { ..limits, copies }).instructions_per_pixel()
  }
}

test "a trip has no more copies than the longest row" {
  tightened = checked(
    "min r1, r1, 5 / mov r2, 0 / while r2 < r1 / mul r3, r2, 3 / ldb r3, [r0 + r3] / add r4, r4, r3 / add r2, r2, 1 / end keep r4"
  )
  expect (tightened.copies, tightened.trip_size, tightened.code.lines.size) == (5, 12, 24)
  expect tightened.exit_test == :rewritten and tightened.dropped_counters == [2]
  expect instructions(tightened.code, [each(5, 640)]) == 20
}

test "a huge body's moves count against its copies, though they're then removed" {
  set_time_limit(120s)
  body = List.filled_by(900, at => "ldb r3, [r2 + {at}] / mov r5, r3 / add r4, r4, r5").join(" / ")
  source = from_lines("mov r2, 0 / while r2 < r1 / {body} / add r2, r2, 1 / end keep r4")
  Tightened { code, copies, trip_size, .. } = tighten(source, Limits { ..usual, size: 65_536 })
  expect (copies, trip_size, code.lines.size) == (24, 43_202, 45_009)
  for r1 in [Word(0), 1, 24, 25] { expect compare(source, code, registers_for(r1), 25) == :same }
}
