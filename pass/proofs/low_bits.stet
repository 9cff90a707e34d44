// Why each operation keeps the low bits that it's said to.

part of low_bits

pub proof fn agrees_by_remainder(x: Word, y: Word, count: BitCount) {
  claim agree(x, y, count) == (Int(x) % (1 << count) == Int(y) % (1 << count))
}

proof fn powers_multiply(a: BitCount, b: BitCount, both: BitCount) {
  require both <= a + b
  claim (1 << a) * (1 << b) % (1 << both) == 0
  claim 0x1_0000 % (1 << both) == 0
}

// Each zero at the bottom of one factor hides a bit of the other.
proof fn scaling_agrees(
  x: Word,
  example: Word,
  count: BitCount,
  y: Word,
  zeros: BitCount,
  both: BitCount,
) {
  require agree(x, example, count) and agree(y, 0, zeros) and both <= count + zeros
  claim Int(x *% y) % (1 << both) == Int(example *% y) % (1 << both)

  agrees_by_remainder(x, example, count)
  agrees_by_remainder(y, 0, zeros)
  powers_multiply(count, zeros, both)
}

proof fn products_agree(a: LowBits, b: LowBits, x: Word, y: Word, count: BitCount) {
  require a.has(x) and b.has(y)
  require count <= a.count + b.shared_with(0) and count <= b.count + a.shared_with(0)
  claim agree(x *% y, a.example *% b.example, count)

  prove agree(y, 0, b.shared_with(0)) and agree(a.example, 0, a.shared_with(0)) by bits

  scaling_agrees(x, a.example, a.count, y, b.shared_with(0), count)
  scaling_agrees(y, b.example, b.count, a.example, a.shared_with(0), count)
  agrees_by_remainder(x *% y, a.example *% b.example, count)
}

spec fn keeps_low_bits(op: Op, a: LowBits, b: LowBits, x: Word, y: Word) -> Bool {
  agree(op.apply(x, y), op.apply(a.example, b.example), count_after(op, a, b))
}

// One proof by bits for all the operations would be too large. Even an empty arm helps, by giving
// its operation a case of its own.
proof fn results_agree(op: Op, a: LowBits, b: LowBits, x: Word, y: Word) {
  require a.has(x) and b.has(y)
  claim keeps_low_bits(op, a, b, x, y)

  match op {
    :mul => products_agree(a, b, x, y, count_after(op, a, b))
    :bit_and => {}
    :bit_or => { prove keeps_low_bits(:bit_or, a, b, x, y) by bits }
    :shift_left => { prove keeps_low_bits(:shift_left, a, b, x, y) by bits }
    :shift_right => {}
    :min => {}
    :max => {}
    :saturating_sub => { prove keeps_low_bits(:saturating_sub, a, b, x, y) by bits }
    :add | :sub | :bit_xor | :div | :less => {}
  }
}
