// Counters whose start isn't a constant, but has known low bits. One that starts at an even r2 is
// read as starting at 2 * (r2 / 2), which can be halved or masked as a constant could.

import ../behavior { Registers, State }
import ../isa { Word }
import ./bounds { Bounds }
import ./formula { Formula, RealRegister }
import ./groups { GroupSize }
import ./low_bits { LowBits }
import ./splitting { Divisor, Index, Linear }
import ./steady { Steady }
import ./sweep { Sweep }

part proofs/residue

// At the first pixel of each group, the counter is `remainder` past a multiple of `unit`.
pub data Residue { counter: RealRegister, step: i16, unit: Divisor, remainder: Word }

pub spec fn Residue.starts_right(self, base: Registers) -> Bool {
  base.get(@counter) % @unit == @remainder
}

pub spec fn Residue.holds(self, base: Registers, size: GroupSize) -> Bool {
  @starts_right(base) and Int(@step) * size % @unit == 0
}

// Returns none unless the value starts at a register with known low bits, and has a constant step.
pub fn Residue.of(value: Steady, known: [LowBits], size: GroupSize) -> Residue? {
  claim every base: Registers {
    if result is some(found) and low_bits.hold(known, base) { found.holds(base, size) }
  }

  :register(counter) = (try value.start.terms.first()).atom else return none
  LowBits { count, example } = try known.get(counter)
  step = try value.signed_step()
  if count == 0 { return none }
  unit = Divisor((step * size).gcd(1 << min(count, 15)))
  prove every base: Registers {
    if low_bits.hold(known, base) { base.get(counter) % unit == example % unit }
  } by {
    keeps_remainder(known[counter], base.get(counter), unit)
  }

  Residue { counter, step: i16(step), unit, remainder: example % unit }
}

fn Residue.start(self) -> Formula { Formula.of_register(@counter) }

fn Residue.units(self) -> Formula { Formula.apply(:div, @start(), Formula.of_word(@unit)) }

// The same value, with the counter's start written in units.
pub fn Residue.restate(self, value: Formula) -> Formula {
  claim every base: Registers {
    if @starts_right(base) { result.value(base) == value.value(base) }
  }

  term = value.terms.first_where(term => term.atom == :register(@counter)) else return value
  zero = Formula.of_word(@remainder).plus_times(@unit, @units()).minus(@start())
  value.plus_times(term.coefficient, zero)
}

// Numbers the groups by the counter's whole units. Its range covers the groups up to `last`.
pub fn Residue.index(self, size: GroupSize, last: Word, known: [Bounds], sweep: Sweep?) -> Index {
  claim every base: Registers {
    every group: Word {
      if @holds(base, size)
          and bounds.hold(known, base)
          and group <= last
          and (sweep is not some(swept) or swept.holds(base, group * size + size - 1)) {
        result.holds(base, group)
      }
    }
  }

  (low, high) = @extent(size, last, known, sweep)
  pace = Int(@step) * size / @unit
  found = Index {
    value: Steady { start: @units(), step: Formula.of_word(Word.wrap(pace)) },
    range: bounds.unless_wrapped(
      (low - @remainder).ceil_div(@unit),
      (high - @remainder).floor_div(@unit),
    ),
  }

  prove every base: Registers {
    every group: Word {
      if @holds(base, size) and low <= @reached(base, size, group) <= high {
        found.holds(base, group)
      }
    }
  } by {
    units = base.get(@counter) / @unit + pace * group
    prove pace * @unit == Int(@step) * size
    prove units * @unit == @reached(base, size, group) - @remainder
    units_are_between(low - @remainder, units, high - @remainder, @unit)
    prove found.value.start.value(base) == base.get(@counter) / @unit
    prove found.value.at(base, group) == Word.wrap(units)
  }

  found
}

// The lowest and highest that the counter could be as a group begins, if words didn't wrap.
fn Residue.extent(self, size: GroupSize, last: Word, known: [Bounds], sweep: Sweep?) -> (Int, Int) {
  claim -(1 << 38) <= result.0 <= 1 << 38 and -(1 << 38) <= result.1 <= 1 << 38
  claim every base: Registers {
    every group: Word {
      if bounds.hold(known, base)
          and group <= last
          and (sweep is not some(swept) or swept.holds(base, group * size + size - 1)) {
        result.0 <= @reached(base, size, group) <= result.1
      }
    }
  }

  start = @start().bounds(known)
  travel = Int(@step) * size * last
  var low = start.low + min(travel, 0), high = start.high + max(travel, 0)
  if sweep is some(Sweep { counter, earliest, furthest })
      and counter.start == @start()
      and counter.signed_step() == Int(@step) {
    // The rest of the group has to fit too.
    limit = furthest - Int(@step) * (size - 1)
    (lowest, highest) = if @step > 0 { (Int(earliest), limit) } else { (limit, Int(earliest)) }
    low = max(low, lowest)
    high = min(high, highest)
  }

  (low, high)
}
