import ./assembly { parse }
import ./isa { Word }
import ./tests/model { compare, row_registers }
import ./tests/samples

const roomy = Limits { registers: 16, size: 48 }

test "every sample gets no longer trips, and does the same for every short row" {
  source = parse(each(samples.all))
  tightened = tighten(source, roomy)
  expect tightened.trip_size <= source.body.size + 1
  for length in 0..50 {
    expect compare(source, tightened.code, row_registers(16, Word(length)), 50) == :same
  }
}

test "a loop with nothing to gain comes back as it was" {
  source = parse("while r0 != 0\nldw r0, [r0]\nend")
  expect tighten(source, roomy).code == source.code()
}

test "a loop that can't fit is refused" {
  source = parse(samples.ripeness)
  expect tighten(source, Limits { registers: 6, size: 48 }) fails :no_such_register(6)
  expect tighten(Loop { ..source, keep: [16] }, roomy) fails :no_such_register(16)
  expect tighten(source, Limits { registers: 16, size: each(0, 5) }) fails :too_large
}
