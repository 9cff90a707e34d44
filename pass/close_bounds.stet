// Bounds a formula that was traced through the setup. Those are full of differences, masks and
// shifts, on which `Formula.bounds` and `Bounds.apply` give up.
//
// The rest of the pass uses those plainer two. They decide whether a count is exact, and what the
// cautious `Allowance` is, so closer bounds there would change the code that callers get.

import ../behavior { Registers }
import ../isa { Op, Word }
import ./arc { Arc }
import ./bounds { Bounds }
import ./formula { Atom, Formula, total }
import ./wrapping

// The bounds of the value times `factor`. Only the whole sum has to keep from wrapping, and not
// each of its parts. So r1 - 4, which is written as r1 + 65,532, is bounded if r1 is at least 4.
pub fn of(value: Formula, known: [Bounds], factor: Word = 1) -> Bounds {
  claim every registers: Registers {
    if bounds.hold(known, registers) { result.has(factor *% value.value(registers)) }
  }

  var sum = Arc { low: factor *% value.constant, width: 0 }
  for at, term in value.terms {
    invariant every registers: Registers {
      if bounds.hold(known, registers) {
        sum.has(factor *% Word.wrap(value.constant + total(value.terms[..at], registers)))
      }
    }

    sum = sum.plus(arc_of(term.atom, known, factor *% term.coefficient))
  }

  sum.bounds()
}

fn arc_of(atom: Atom, known: [Bounds], factor: Word) -> Arc {
  claim every registers: Registers {
    if bounds.hold(known, registers) { result.has_multiple(factor, atom.value(registers)) }
  }

  :computed(op, a, b) = atom else return Arc.scaled(atom.bounds(known), factor)

  // A large odd factor undoes a small one, and so divides its multiples exactly. If both operands
  // of a `min` or a `max` are such multiples, they can be divided first.
  if op is :min | :max and factor % 2 == 1 and wrapping.inverse(factor) < min(factor, 0 -% factor) {
    (left, right) = (of(a, known, factor), of(b, known, factor))
    return Arc.of_quotients(op, left, right, factor)
  }

  Arc.scaled(of_result(op, of(a, known), of(b, known)), factor)
}

// A right shift or a mask of the lowest bits keeps values in order, which `Bounds.apply` ignores.
fn of_result(op: Op, a: Bounds, b: Bounds) -> Bounds {
  claim every x: Word {
    every y: Word {
      if a.has(x) and b.has(y) { result.has(op.apply(x, y)) }
    }
  }

  keeps_order = match op {
    :shift_right => true
    :bit_and => is_lowest_bits(~b.low)
    :bit_or => is_lowest_bits(b.low)
    else => false
  }

  if not keeps_order or b.low != b.high { return Bounds.apply(op, a, b) }
  Bounds { low: op.apply(a.low, b.low), high: op.apply(a.high, b.low) }
}

fn is_lowest_bits(mask: Word) -> Bool { (mask & (mask +% 1)) == 0 }
