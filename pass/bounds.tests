import ../assembly { parse }

test "a setup's masks, clamps and byte loads limit its registers" {
  source = parse("""
    min r0, r0, 640
    mul r1, r0, 3
    add r1, r1, 1
    and r2, r2, 1023
    ldb r3, [r0]
    shl r3, r3, 2
    sub r4, r0, 1  ; This wraps for an empty row.
    mov r5, 7
    while r0 < r1
    end
    """)

  expect after_setup(source.setup, 7).map(bounds => (bounds.low, bounds.high))
    == [(0, 640), (1, 1921), (0, 1023), (0, 1020), (0, 0xffff), (7, 7), (0, 0xffff)]
}
