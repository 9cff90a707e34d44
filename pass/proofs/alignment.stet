// Why an aligned counter's units stay in their range.

part of alignment

proof fn smaller_remainders_agree(x: Word, y: Word, power: Int, unit: Divisor) {
  require power >= 1 and x % power == y % power and power % unit == 0
  claim x % unit == y % unit

  prove Int(x) - y == (Int(x) / power - y / power) * power

  grouped.divides_as(x, unit, y / unit + (Int(x) / power - y / power) * (power / unit), y % unit)
}

proof fn keeps_remainder(known: LowBits, value: Word, unit: Divisor) {
  require known.has(value) and (1 << min(known.count, 15)) % Int(unit) == 0
  claim value % unit == known.example % unit

  count = min(known.count, 15)
  prove low_bits.agree(value, known.example, count) by bits
  low_bits.agrees_by_remainder(value, known.example, count)
  smaller_remainders_agree(value, known.example, 1 << count, unit)
}

// The counter at a group's first pixel, if words didn't wrap.
spec fn Alignment.reached(self, base: Registers, size: GroupSize, group: Word) -> Int {
  base.get(@counter) + Int(@step) * size * group
}

proof fn units_are_between(low: Int, units: Int, high: Int, unit: Divisor) {
  require -(1 << 40) <= low <= units * unit <= high <= 1 << 40
  claim low.ceil_div(unit) <= units <= high.floor_div(unit)
}
