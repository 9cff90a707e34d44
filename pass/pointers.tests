import ../isa { Word }

fn address(base: formula.RealRegister, field: Word, step: Word) -> Steady {
  start = Formula.of_atom(:register(base)).plus(Formula.of_word(field))
  Steady { start, step: Formula.of_word(step) }
}

const red = address(0, 0, 3)
const blue = address(0, 2, 3)
const other_row = address(1, 0, 3)
const mask = address(2, 0, 1)

test "a pixel's channels share a pointer, and another row may" {
  (sharing, expected) = each((Sharing.neighbors, [0, 0, 1, 2]), (:same_step, [0, 0, 0, 1]))
  shared = share([], [red, blue, other_row, mask], sharing, 3) else panic("three are enough")
  expect shared.routes.map((_, route) => route.pointer) == expected
  expect shared.routes[blue].offset.as_word() == 2
}

expect share([], [red], :from_zero, 1)?.routes[red].offset == red.start
expect share([], [red, other_row, mask], :neighbors, 2) is none
