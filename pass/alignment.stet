// Counters whose start isn't a constant, but has known low bits. One that starts at an even r2 is
// read as starting at 2 * (r2 / 2), which can be halved or masked as a constant could.

import ../behavior { Registers, State }
import ../isa { Word }
import ./bounds { Bounds }
import ./formula { Formula, RealRegister }
import ./grouped { Divisor, Index, Line }
import ./groups { GroupSize }
import ./low_bits { LowBits }
import ./steady { Steady }
import ./trips { Sweep }

// At the first pixel of each group, the counter is `remainder` past a multiple of `unit`.
pub data Alignment { counter: RealRegister, step: i16, unit: Divisor, remainder: Word }

pub spec fn Alignment.holds(self, base: Registers) -> Bool {
  base.get(@counter) % @unit == @remainder
}

// Returns none unless the value starts at a register with known low bits, and has a constant step.
pub fn Alignment.of(value: Steady, known: [LowBits], size: GroupSize) -> Alignment? {
  :register(counter) = (try value.start.terms.first()).atom else return none
  LowBits { count, example } = try known.get(counter)
  step = try value.signed_step()
  if count == 0 { return none }
  unit = Divisor((step * size).gcd(1 << min(count, 15)))
  Alignment { counter, step: i16(step), unit, remainder: example % unit }
}

fn Alignment.start(self) -> Formula { Formula.of_atom(:register(@counter)) }

fn Alignment.units(self) -> Formula { Formula.apply(:div, @start(), Formula.of_word(@unit)) }

// The same value, with the counter's start written in units.
pub fn Alignment.restate(self, value: Formula) -> Formula {
  claim every base: Registers {
    if @holds(base) { result.value(base) == value.value(base) }
  }

  term = value.terms.first_where(term => term.atom == :register(@counter)) else return value
  zero = Formula.of_word(@remainder).plus_times(@unit, @units()).minus(@start())
  value.plus_times(term.coefficient, zero)
}

// Numbers the groups by the counter's whole units. Its range covers the groups up to `last`.
pub fn Alignment.index(self, size: GroupSize, last: Word, known: [Bounds], sweep: Sweep?) -> Index {
  start = @start().bounds(known)
  travel = Int(@step) * size * last
  var low = start.low + min(travel, 0), high = start.high + max(travel, 0)
  if sweep is some(Sweep { counter, furthest })
      and counter.start == @start()
      and counter.signed_step() == Int(@step) {
    // The rest of the group has to fit too.
    limit = furthest - Int(@step) * (size - 1)
    if @step > 0 { high = min(high, limit) } else { low = max(low, limit) }
  }

  Index {
    value: Steady { start: @units(), step: Formula.of_word(Word.wrap(Int(@step) * size / @unit)) },
    range: bounds.unless_wrapped(
      (low - @remainder).ceil_div(@unit),
      (high - @remainder).floor_div(@unit),
    ),
  }
}
