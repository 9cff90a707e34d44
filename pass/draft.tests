import ../assembly { parse }

fn draft_of(text: Str) -> Draft {
  isa.Loop { setup, condition, body, keep } = parse(text)
  Draft { setup, loops: [While { condition, body }], keep }
}

const sum_row = """
  mov r256, r0
  add r257, r0, r1
  mov r258, r256
  while r258 != r257
    ldb r259, [r258 + r3]
    add r2, r2, r259
    add r258, r258, 1
  end keep r2
  """

test "registers are reused, but not one that the next trip reads" {
  expect draft_of(sum_row).allocate(5)?.text() == """
    0: mov r4, r0
    1: add r0, r0, r1
    2: if r4 == r0 goto 7
    3: ldb r1, [r4 + r3]
    4: add r2, r2, r1
    5: add r4, r4, 1
    6: if r4 != r0 goto 3
    """
}

expect draft_of(sum_row).allocate(4) is none
expect draft_of(sum_row + ", r1").allocate(5) is none

test "the setup loses unread arithmetic, and keeps its loads" {
  var draft = draft_of("mov r0, 1\nmov r1, 2\nmov r2, 3\nldb r3, [r2]\nwhile r4 < r5\nend keep r1")
  draft.prune_setup()
  expect draft.setup.map(instruction => instruction.written()) == [1, 2, 3]
}
