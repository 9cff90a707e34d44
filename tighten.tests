import ./assembly { parse }
import ./isa { Word }
import ./tests/model { compare, row_registers }
import ./tests/rows { checked, from_lines, instructions, usual }
import ./tests/samples

const roomy = Limits { registers: 16, size: 48 }

test "every sample does the same for every short row, with any number of registers" {
  source = parse(each(samples.all))
  registers = each(7..=16)
  code = tighten(source, Limits { registers, size: 48 }).code
  for length in 0..50 {
    expect compare(source, code, row_registers(registers, Word(length)), 50) == :same
  }
}

test "every sample runs fewer instructions, and as many per trip as is reported" {
  source = parse(each(samples.all))
  Tightened { code, copies, trip_size, .. } = tighten(source, roomy)
  expect instructions(code, [640]) < instructions(source.code(), [640])
  expect instructions(code, [Word(640 + copies)]) - instructions(code, [640]) == trip_size
}

fn copies_of(text: Str, registers: RegisterCount, size: CodeSize) -> Int {
  tighten(parse(text), Limits { registers, size }).copies
}

test "unrolling goes up to the size limit" {
  // Each copy has 4 instructions, and the rest of the unrolled code has 16.
  expect [23, 24, 27, 28].map(size => copies_of(samples.ripeness, 7, size)) == [1, 2, 2, 3]
}

test "unrolling goes up to the register count, when each copy needs an offset" {
  // Each copy needs a multiple of the stride, and the rest of the loop needs 6 registers.
  expect [8, 9, 16].map(count => copies_of(samples.brightest, count, 200)) == [2, 3, 10]
}

test "a generous size limit doesn't leave an ordinary row to the tail" {
  source =
    parse("mov r2, 0\nwhile r2 < r1\nldb r3, [r0 + r2]\nstb [r4 + r2], r3\nadd r2, r2, 1\nend")
  limits = Limits { registers: 16, size: 4096 }
  expect instructions(source.code(), [640]) > 4 * 640
  expect instructions(tighten(source, limits).code, [640]) < 1400
  expect tighten(source, Limits { ..limits, copies: 500 }).copies == 500
}

test "a loop of a known, short length needs no tail" {
  source = parse("mov r1, 8\n{samples.ripeness}")
  tightened = tighten(source, Limits { registers: 7, size: 37 })
  expect tightened.copies == 8
  expect compare(source, tightened.code, row_registers(7, 0), 8) == :same
}

test "a long row of a known length gets the most copies that divide it, if a tail won't fit" {
  // There's no room for a tail's instructions.
  expect copies_of("mov r1, 639\n{samples.ripeness}", 7, 19) == 3

  // There's no register for the end of the row, as well as the end of the last whole trip.
  expect copies_of("mov r1, 625\n{samples.ripeness}, r0, r1", 7, 200) == 25
}

test "copies that divide the length are found above the usual cap too" {
  source = parse("mov r1, 625\n{samples.ripeness}, r0, r1")
  expect tighten(source, Limits { registers: 7, size: 1000, copies: 200 }).copies == 125
}

test "more copies are found if their last trip ends at an address that's already in a register" {
  // Going right to left, 11 trips of 7 pixels stop at r0. Most other ends need a register.
  expect copies_of("mov r1, 78\n{samples.histogram} keep r0, r1, r2, r6", 9, 60) == 7
}

test "several copies can fit where one doesn't, since they need no register for the limit" {
  text = """
    mov r1, 20000
    mov r2, 0
    while r2 < r1
      mul r3, r2, 4
      stb [r0 + r3], 0
      mul r3, r2, 8
      stb [r0 + r3], 0
      add r2, r2, 1
    end keep r0
    """

  expect copies_of(text, 4, 16) == 4
}

test "a loop whose counter might wrap is unrolled, and still runs on when it does" {
  set_time_limit(120s)
  source = parse(samples.ripeness.replace("r2, r2, 1", "r2, r2, 2"))
  tightened = tighten(source, roomy)
  expect tightened.exit_test == :counter_might_wrap and tightened.copies > 1
  expect compare(source, tightened.code, row_registers(16, each(0, 31, 65_534, 65_535)), 40_000)
    == :same
}

test "a loop with nothing to gain comes back as it was" {
  source = parse("while r0 != 0\nldw r0, [r0]\nend")
  expect tighten(source, roomy).code == source.code()
}

test "such a loop keeps even the arithmetic that nothing reads" {
  text = "mov r3, 1 / while r3 != 0 / mul r9, r2, 3 / ldb r3, [r2 + r8] / add r2, r2, 1 / add r8, r8, 3 / end keep r2, r8"
  tightened = checked(text)
  expect tightened.code == from_lines(text).code() and tightened.code.lines.size == 7
  expect (tightened.exit_test, tightened.copies, tightened.trip_size) == (:loop_unchanged, 1, 5)
}

test "a loop that can't fit is refused" {
  source = parse(samples.ripeness)
  expect tighten(source, Limits { registers: 6, size: 48 }) fails :no_such_register(6)
  expect tighten(Loop { ..source, keep: [16] }, roomy) fails :no_such_register(16)
  expect tighten(source, Limits { registers: 16, size: each(0, 5) }) fails :too_large
}

fn refusal(limits: Limits, lengths: (Word, Word)? = none) -> Text {
  {
    expected = if lengths is some((low, high)) { some(RowLengths(low, high)) } else { none }
    _ = tighten(from_lines(samples.every_other), limits, expected)
  } catch e {
    return "{e}"
  }

  panic("the call is refused")
}

test "a refusal says what's wrong" {
  expect refusal(Limits { ..usual, registers: 4 })
    == "the loop names r4, which is past the register count"
  expect refusal(Limits { ..usual, size: 3 })
    == "the loop is over the size limit, even when it's tightened"
  expect refusal(usual, (64, 63)) == "the shortest row, 64, is above the longest, 63"
}

fn exit_test_of(text: Str) -> ExitTest { tighten(parse(text), roomy).exit_test }

test exit_test_of {
  samples.ripeness                                    => :rewritten
  samples.opaque                                      => :pointers_might_wrap
  "min r1, r1, 16383\n{samples.opaque}"               => :rewritten
  "min r1, r1, 16384\n{samples.opaque}"               => :pointers_might_wrap
  samples.brightest                                   => :pointers_might_wrap
  samples.ripeness.replace("r2 < r1", "r2 <= r1")     => :counter_might_wrap
  samples.ripeness.replace("r2, r2, 1", "r2, r2, r7") => :not_counted
}

test "a row that's long enough to wrap a pointer is still covered" {
  set_time_limit(120s)
  clamp = each("", "min r1, r1, 16383", "min r1, r1, 16384")
  source = parse("{clamp}\n{each(samples.opaque, samples.ripeness)}")
  code = tighten(source, roomy).code
  for length in [Word(16_383), 16_384, 16_385, 21_846, 32_768, 65_535] {
    expect compare(source, code, row_registers(16, length), 65_535) == :same
  }
}

test "counters that later code reads get their final values without being stepped" {
  source = parse("""
    mov r2, 0
    while r1 > 0
      mul r3, r2, 3
      stb [r0 + r3], 0
      add r2, r2, 1  ; This ends with the value that r1 began with.
      sub r1, r1, 1
    end keep r1, r2
    """)

  tightened = tighten(source, roomy)
  expect tightened.dropped_counters == [1, 2]
  expect compare(source, tightened.code, row_registers(16, each(0, 1, 99)), 99) == :same
}

test "of two counters that share one pointer, one is reported as dropped" {
  source = parse("""
    mov r2, 0
    mov r3, 0
    while r2 < r1
      ldb r4, [r0 + r2]
      stb [r5 + r3], r4
      add r2, r2, 1
      add r3, r3, 1
    end
    """)

  tightened = tighten(source, Limits { ..roomy, copies: 1 })
  expect tightened.trip_size == 4
  expect tightened.dropped_counters == [3]
}

expect tighten(parse(samples.ripeness), roomy).instructions_per_pixel() == 4.25

test "a counter's first value can serve as an offset, though the counter is overwritten" {
  source = parse("""
    mov r2, 0
    while r2 < r1
      ldb r3, [r2]
      stb [r0], r3
      add r0, r0, 1
      add r2, r2, 1
    end keep r0
    """)

  tightened = tighten(source, Limits { registers: 16, size: 24 })
  expect tightened.dropped_counters == [0]
  expect compare(source, tightened.code, row_registers(16, each(0, 1, 99)), 99) == :same
}

test "the tail stays if the counter skips its limit, even after a whole number of trips" {
  source = parse("mov r2, 0\nwhile r2 != 9\nstb [r0 + r2], 1\nadd r2, r2, 2\nend")
  tightened = tighten(source, roomy)
  expect tightened.copies == 4
  expect compare(source, tightened.code, row_registers(16, 0), 99) == :same
}

test "a length that's loaded as a byte is short enough for RGBA pixels, and a word isn't" {
  expect exit_test_of("ldb r1, [r0]\n{samples.opaque}") == :rewritten
  expect exit_test_of("mov r1, 2\nldw r1, [r1]\n{samples.opaque}") == :pointers_might_wrap
}

test "an address's formula can be as deep as the limit on its size, or deeper" {
  chain = "xor r3, r3, 5\nadd r3, r3, 1\n".repeat(each(62, 63, 64, 300))
  source = parse("while r2 < r1\nmov r3, r0\n{chain}stb [r3 + r2], 1\nadd r2, r2, 1\nend")
  code = tighten(source, Limits { registers: 8, size: 1000 }).code
  expect compare(source, code, [7, 40, 0, 0, 0, 0, 0, 0], 40) == :same
}
