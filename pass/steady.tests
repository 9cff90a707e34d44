import ./helpers { parse_checked }

// Returns the top of a loop with this body, and the values at its bottom.
fn analyze(body: Str) -> (Values, Values) {
  source = parse_checked("mov r2, 0\nmov r7, 3\nwhile r2 < r1\n{body}\nend", 8)
  top = at_top(source.body, bounds.after_setup(source.setup, 8))
  var bottom = top
  for instruction in source.body { bottom.advance(instruction) }
  (top, bottom)
}

fn counters(body: Str) -> List<Register> { analyze(body).0.counters().keys() }

test counters {
  "add r2, r2, 1"                 => [2]
  "add r3, r2, 5\nsub r2, r3, 1"  => [2]
  "add r2, r2, 1\nsub r0, r0, r1" => [0, 2]
  "add r2, r2, 1\nadd r3, r3, r2" => [2]  // r3 speeds up.
  "add r2, r2, r2"                => []
  "ldb r3, [r0]\nadd r2, r2, r3"  => []
}

fn step_of_r3(body: Str) -> Formula? { analyze("{body}\nadd r2, r2, 1").1.registers[3]?.step }

test step_of_r3 {
  "mul r3, r2, r7\nadd r3, r3, r0" => Formula.of_word(3)
  "shl r3, r2, 2\nsub r3, r0, r3"  => Formula.of_word(65_532)
  "mul r3, r4, r2"                 => Formula.of_atom(:register(4))
  "div r3, r0, r1"                 => Formula.of_word(0)
  "mul r3, r2, r2"                 => none
  "shr r3, r2, 1"                  => none
  "shl r3, 1, r2"                  => none
}

test "repeated squaring doesn't build a huge formula" {
  expect step_of_r3("mov r3, r0\n" + "mul r3, r3, r3\n".repeat(100)) is none
}
