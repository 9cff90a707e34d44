test "operations wrap, and none traps" {
  expect Op.add.apply(65_535, 2) == 1
  expect Op.sub.apply(1, 2) == 65_535
  expect Op.saturating_sub.apply(1, 2) == 0
  expect Op.mul.apply(16_384, 4) == 0
  expect Op.div.apply(7, 0) == 65_535
  expect Op.shift_left.apply(0x8001, 17) == 2
}

const clear_row = Loop {
  setup: [:move(2, :constant(0))],
  condition: Condition { left: :register(2), relation: :less, right: :register(1) },
  body: [
    :store(:byte, Address { base: 0, offset: :register(2) }, :register(5)),
    :compute(:add, 2, :register(2), :constant(1)),
  ],
  keep: [],
}

test "a loop is laid out with a test on the way in and one at the bottom" {
  expect "{clear_row.code()}" == """
    0: mov r2, 0
    1: if r2 >= r1 goto 5
    2: stb [r0 + r2], r5
    3: add r2, r2, 1
    4: if r2 < r1 goto 2
    """
}

test "a register that the processor lacks is found" {
  expect clear_row.code().missing_register(5) == 5
  expect clear_row.code().missing_register(6) is none
}

expect "{Address { base: 1, offset: :constant(65_533) }}" == "[r1 - 3]"
