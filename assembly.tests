test "reads every kind of line" {
  source = parse("""
    mov r2, 0x10  ; A comment.

    while r2<=r1
      ldb r3, [r0]
      ldw r4, [r0 + r2]
      stw [r0 - 2], r3
      stb [r0+7], -1
      subs r5, 255, r4
    end keep r2, r5
    """)

  expect source.keep == [2, 5]
  expect "{source.code()}" == """
    0: mov r2, 16
    1: if r2 > r1 goto 8
    2: ldb r3, [r0]
    3: ldw r4, [r0 + r2]
    4: stw [r0 - 2], r3
    5: stb [r0 + 7], 65535
    6: subs r5, 255, r4
    7: if r2 <= r1 goto 2
    """
}

test "what's printed reads back the same" (
  first: Instruction,
  condition: Condition,
  second: Instruction,
) {
  expect parse("{first}\nwhile {condition}\n{second}\nend")
    == Loop { setup: [first], condition, body: [second], keep: [] }
}

test "a mistake is reported with its line" {
  bad = each(
    "mov r1, 65536",
    "mov 1, r1",
    "add r1, r2",
    "ldq r1, [r2]",
    "ldb r1, [4]",
    "while r1 < 2",
  )
  expect parse("while r0 < r1\n\n{bad}\nend") fails SyntaxError { line_number: 3, .. }
}

expect parse("") fails SyntaxError { expected: "`while`", .. }
expect parse("while r0 < r1") fails SyntaxError { line_number: 2, expected: "`end`" }
expect parse("while r0 <> r1\nend") fails SyntaxError { line_number: 1, .. }
expect parse("while r0 < r1\nend r1") fails SyntaxError { line_number: 2, .. }
expect parse("while r0 < r1\nend\nmov r0, 1") fails SyntaxError { line_number: 3, .. }
