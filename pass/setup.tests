fn register(number: formula.RealRegister) -> Formula { Formula.of_atom(:register(number)) }

fn Setup.listing(self) -> Text { @instructions.map(instruction => "{instruction}").join("; ") }

test "neighboring offsets share their common part" {
  var setup = Setup.new([])
  gap = register(1).minus(register(0))
  for extra in [isa.Word(0), 3, 3] { _ = setup.operand(gap.plus(Formula.of_word(extra))) }
  expect setup.listing() == "sub r256, r1, r0; add r257, r256, 3"
}

test "only a counter's first value has to be copied" {
  var setup = Setup.new([2])
  expect setup.operand(Formula.of_word(9)) == :constant(9)
  expect setup.operand(register(1)) == :register(1)
  expect setup.operand(register(2)) == :register(256)
  expect setup.listing() == "mov r256, r2"
}
