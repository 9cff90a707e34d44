// The comparison with the model has to notice code that's wrong.

import ../assembly { parse }
import ./model { Verdict }

const source = "mov r2, 0\nwhile r2 < 200\nstb [r2], 1\nadd r2, r2, 1\nend keep r3"

// Follows the source for 80 of its 200 iterations, and compares it with an edited copy.
fn verdict_after(before: Str, after: Str) -> Verdict {
  model.compare(parse(source), parse(source.replace(before, after)).code(), [0, 0, 0, 0], 80)
}

test verdict_after {
  "r2 < 200", "r2 != 200" => :same
  "r2 < 200", "r2 < 100"  => :other_accesses
  "[r2], 1", "[r2], 2"    => :other_accesses
  "[r2], 1", "[r3], 1"    => :other_accesses
}

fn verdict_of(expected: Str, actual: Str) -> Verdict {
  model.compare(parse(expected), parse(actual).code(), [0, 0], 80)
}

test verdict_of {
  "while r0 == 0\nend", "while r1 == 0\nend"                    => :same
  "while r0 == 0\nend", "while r0 < 99\nadd r0, r0, 3\nend"     => :ends_early
  "while r0 != 0\nend", "while r0 == 0\nend"                    => :never_ends
  "while r0 != 0\nend keep r1", "mov r1, 1\nwhile r0 != 0\nend" => :other_registers
}
