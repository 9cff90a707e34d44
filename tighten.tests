import ./assembly { parse }
import ./isa { Word }
import ./tests/model { compare, row_registers }
import ./tests/samples

const roomy = Limits { registers: 16, size: 48 }

test "every sample gets no longer trips, and does the same for every short row" {
  source = parse(each(samples.all))
  tightened = tighten(source, roomy)
  expect tightened.trip_size <= source.body.size + 1
  for length in 0..50 {
    expect compare(source, tightened.code, row_registers(16, Word(length)), 50) == :same
  }
}

test "a loop with nothing to gain comes back as it was" {
  source = parse("while r0 != 0\nldw r0, [r0]\nend")
  expect tighten(source, roomy).code == source.code()
}

test "a loop that can't fit is refused" {
  source = parse(samples.ripeness)
  expect tighten(source, Limits { registers: 6, size: 48 }) fails :no_such_register(6)
  expect tighten(Loop { ..source, keep: [16] }, roomy) fails :no_such_register(16)
  expect tighten(source, Limits { registers: 16, size: each(0, 5) }) fails :too_large
}

fn exit_test_of(text: Str) -> ExitTest { tighten(parse(text), roomy).exit_test }

test exit_test_of {
  samples.ripeness                                    => :rewritten
  samples.opaque                                      => :pointers_might_wrap
  "min r1, r1, 16383\n{samples.opaque}"               => :rewritten
  "min r1, r1, 16384\n{samples.opaque}"               => :pointers_might_wrap
  samples.ripeness.replace("r2 < r1", "r2 <= r1")     => :counter_might_wrap
  samples.ripeness.replace("r2, r2, 1", "r2, r2, r7") => :not_counted
}

test "a row that's long enough to wrap a pointer is still covered" {
  set_time_limit(120s)
  clamp = each("", "min r1, r1, 16383", "min r1, r1, 16384")
  source = parse("{clamp}\n{each(samples.opaque, samples.ripeness)}")
  code = tighten(source, roomy).code
  for length in [Word(16_383), 16_384, 16_385, 21_846, 32_768, 65_535] {
    expect compare(source, code, row_registers(16, length), 65_535) == :same
  }
}

test "counters that later code reads get their final values without being stepped" {
  source = parse("""
    mov r2, 0
    while r1 > 0
      mul r3, r2, 3
      stb [r0 + r3], 0
      add r2, r2, 1  ; This ends with the value that r1 began with.
      sub r1, r1, 1
    end keep r1, r2
    """)

  tightened = tighten(source, roomy)
  expect tightened.dropped_counters == [1, 2]
  expect compare(source, tightened.code, row_registers(16, each(0, 1, 99)), 99) == :same
}
