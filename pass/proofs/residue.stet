// Why the units of a counter with a known residue stay in their range.

part of residue

proof fn keeps_remainder(known: LowBits, value: Word, unit: Divisor) {
  require known.has(value) and (1 << min(known.count, 15)) % Int(unit) == 0
  claim value % unit == known.example % unit

  count = min(known.count, 15)
  low_bits.agrees_by_remainder(value, known.example, count)
}

// The counter at a group's first pixel, if words didn't wrap.
spec fn Residue.reached(self, base: Registers, size: GroupSize, group: Word) -> Int {
  base.get(@counter) + Int(@step) * size * group
}

proof fn units_are_between(low: Int, units: Int, high: Int, unit: Divisor) {
  require -(1 << 40) <= low <= units * unit <= high <= 1 << 40
  claim low.ceil_div(unit) <= units <= high.floor_div(unit)
}
