// Bounds that may go round past 0, as a sum's can before all of its terms are added.

import ../isa { Op, Word }
import ./bounds { Bounds }
import ./wrapping

// The words that are at most `width` past `low`.
pub data Arc { low: Word, width: Word }

const any_word = Arc { low: 0, width: 0xffff }

pub spec fn Arc.has(self, value: Word) -> Bool { value -% @low <= @width }

pub spec fn Arc.has_multiple(self, factor: Word, value: Word) -> Bool { @has(factor *% value) }

// A factor in the upper half of the words counts as negative.
pub fn Arc.scaled(values: Bounds, factor: Word) -> Arc {
  claim every x: Word {
    if values.has(x) { result.has_multiple(factor, x) }
  }

  slope = Int(i16.wrap(factor))
  Arc {
    low: factor *% if slope < 0 { values.high } else { values.low },
    width: Word.of(slope.abs() * (Int(values.high) - values.low)) else return any_word,
  }
}

// The `min` or `max` of two words, times an odd factor, from the bounds of each times that factor.
pub fn Arc.of_quotients(op: Op, a: Bounds, b: Bounds, factor: Word) -> Arc {
  require op is :min | :max and factor % 2 == 1
  claim every x: Word {
    every y: Word {
      if a.has(factor *% x) and b.has(factor *% y) { result.has_multiple(factor, op.apply(x, y)) }
    }
  }

  // The quotients are in the same order as the words, unless they wrap when they're multiplied
  // back.
  divisor = wrapping.inverse(factor)
  if Int(divisor) * max(a.high, b.high) > 0xffff { return any_word }
  prove every x: Word { divisor *% (factor *% x) == x }
  Arc.scaled(Bounds.apply(op, a, b), 1)
}

pub fn Arc.plus(self, other: Arc) -> Arc {
  claim every x: Word {
    every y: Word {
      if @has(x) and other.has(y) { result.has(x +% y) }
    }
  }

  Arc { low: @low +% other.low, width: @width.saturating_add(other.width) }
}

pub fn Arc.bounds(self) -> Bounds {
  claim every x: Word {
    if @has(x) { result.has(x) }
  }

  bounds.unless_wrapped(@low, Int(@low) + @width)
}
