import ./assembly { parse }

test "sums a row, and counts its instructions" {
  code = parse("""
    while r0 < r1
      ldb r3, [r0 + 100]
      add r2, r2, r3
      add r0, r0, 1
    end
    """)
    .code()

  (length, sum) = each((Word(0), Word(0)), (1, 200), (3, 307))
  var machine = Machine.new(4)
  machine.memory[100..103].copy_from([200, 100, 7])
  machine.registers[1] = length
  expect machine.run(code, max_steps: 13) == 1 + 4 * length
  expect machine.registers[2] == sum
}

test "a word at the last address wraps to the first" {
  code = parse("""
    stw [r0 - 1], 0x1234
    ldb r1, [r0]
    stb [r0], 0x5678
    ldw r2, [r0 - 1]
    while 0 < 0
    end
    """)
    .code()

  var machine = Machine.new(3), accesses = List<Access>()
  _ = machine.watch(code, 5, access => accesses.push(access))
  expect machine.registers == [0, 0x12, 0x7834]
  expect accesses == [
    :store(:word, 0xffff, 0x1234),
    :load(:byte, 0),
    :store(:byte, 0, 0x78),
    :load(:word, 0xffff),
  ]
}

test "an endless loop and a missing register are reported" {
  var machine = Machine.new(2)
  expect machine.run(parse("while r0 == r1\nend").code(), 99) fails :out_of_steps
  expect machine.run(parse("while r0 < r2\nend").code(), 99) fails :no_such_register(2)
}
