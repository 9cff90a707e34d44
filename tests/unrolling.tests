// Unrolling goes as far as the limits allow.

import random
import ../assembly { parse }
import ../isa { Loop }
import ../tighten { Limits, tighten }
import ./samples

// Its row usually has a known length. Keeping more registers leaves fewer for the pass.
fn draw_sample(edit rng: random.Rng) -> Loop {
  length = (1 + rng.below(40)) * (1 + rng.below(40))
  setup = if rng.chance(0.8) { "mov r1, {length}" } else { "" }
  var source = parse("{setup}\n{samples.all[rng.below(samples.all.size)]}")
  for register in 0..7 {
    if rng.chance(0.3) { source.keep.push(register) }
  }

  source
}

test "no lower cap on copies gives fewer instructions per pixel" (seed: u64) {
  set_time_limit(120s)
  var rng = random.new(seed)
  for _ in 0..5 {
    source = draw_sample(edit rng)
    limits = Limits { registers: 7 + rng.below(4), size: source.code().lines.size + rng.below(100) }
    found = tighten(source, limits).instructions_per_pixel()
    for copies in 1..limits.copies {
      expect found <= tighten(source, Limits { ..limits, copies }).instructions_per_pixel()
    }
  }
}

test "nor does it with an alignment, though fewer copies may need more filler" (seed: u64) {
  set_time_limit(120s)
  var rng = random.new(seed)
  source = draw_sample(edit rng)
  limits = Limits {
    registers: 7 + rng.below(4),
    size: source.code().lines.size + rng.below(100),
    alignment: 2 + rng.below(15),
  }

  found = tighten(source, limits).instructions_per_pixel()
  for copies in 1..limits.copies {
    expect found <= tighten(source, Limits { ..limits, copies }).instructions_per_pixel()
  }
}
