// Finds the values that a loop's tested counter goes through, so that groups can rule out wrapping.

import ../behavior { Registers }
import ../isa { Word }
import ./bounds { Bounds }
import ./steady { Steady }
import ./trips { Comparison, is_within_a_step }

part proofs/sweep

// In the counted iterations, this counter doesn't wrap, doesn't start before `earliest`, and
// doesn't go past `furthest`.
pub data Sweep { counter: Steady, earliest: Word, furthest: Word }

pub spec fn Sweep.holds(self, registers: Registers, iteration: Int) -> Bool {
  step = @counter.signed_step() else return false
  start = @counter.start.value(registers)
  reached = start + step * iteration
  if step > 0 {
    start >= @earliest and reached <= @furthest
  } else {
    start <= @earliest and reached >= @furthest
  }
}

// The most iterations that fit between the counter's start and `furthest`.
pub fn Sweep.room(self, known: [Bounds]) -> Int {
  claim -0xffff <= result <= 0x1_0000
  claim every registers: Registers {
    every k: Word {
      if bounds.hold(known, registers) and @holds(registers, k) { k < result }
    }
  }

  Bounds { low, high } = @counter.start.bounds(known)
  match @counter.signed_step() {
    some(step) if step > 0 => (Int(@furthest) - low) / step + 1
    some(step) if step < 0 => (Int(high) - @furthest) / -step + 1
    else => 0x1_0000
  }
}

// The test has the counter on its left, and the count is at most `most`. Each of the two ways finds
// sweeps that the other can't.
pub fn Sweep.of(test: Comparison, most: Word, known: [Bounds]) -> Sweep? {
  claim every registers: Registers {
    every count: Word {
      every k: Word {
        if result is some(swept)
            and bounds.hold(known, registers)
            and test.is_on_the_way(registers, k)
            and test.ends_within_a_step(registers, count)
            and k < count <= most {
          swept.holds(registers, k)
        }
      }
    }
  }

  back_from_limit(test, most, known) else from_both_ends(test, known)
}

// A counter that moves toward its limit stays between its start and that limit, however long the
// row is.
fn from_both_ends(test: Comparison, known: [Bounds]) -> Sweep? {
  claim every registers: Registers {
    every k: Word {
      if result is some(swept)
          and bounds.hold(known, registers)
          and test.is_on_the_way(registers, k) {
        swept.holds(registers, k)
      }
    }
  }

  step = try test.left.signed_step()
  (start, limit) = (test.left.start.bounds(known), test.right.start.bounds(known))

  // Under `!=`, a larger odd step may go round several times before it meets its limit.
  if test.relation == :not_equal and step % 2 != 0 and step.abs() > 1 { return none }
  furthest = match (test.relation, step.sign()) {
    (:at_most, 1) => limit.high
    (:less, 1) => limit.high -% 1
    (:not_equal, 1) if start.high <= limit.low or limit.high == 0 => limit.high -% 1
    (:at_least, -1) => limit.low
    (:greater, -1) => limit.low +% 1
    (:not_equal, -1) if start.low >= limit.high or limit.low == 0xffff => limit.low +% 1
    else => return none
  }

  Sweep { counter: test.left, earliest: if step > 0 { start.low } else { start.high }, furthest }
}

// Under `!=`, a counter is never more than `most` steps from its limit. That needs nothing of the
// start, which may be just below 0 for an empty row, or of the step, but the row has to be bounded.
fn back_from_limit(test: Comparison, most: Word, known: [Bounds]) -> Sweep? {
  claim every registers: Registers {
    every count: Word {
      every k: Word {
        if result is some(swept)
            and bounds.hold(known, registers)
            and test.ends_within_a_step(registers, count)
            and k < count <= most {
          swept.holds(registers, k)
        }
      }
    }
  }

  step = try test.left.signed_step()
  if test.relation != :not_equal or step.abs() == 0x8000 { return none }
  limit = test.right.start.bounds(known)
  longest_gap = (Int(most) + 1) * step.abs() - 1
  (earliest, furthest) = if step > 0 {
    (limit.low - longest_gap, limit.high - step)
  } else {
    (limit.high + longest_gap, limit.low - step)
  }

  // The two may be on the other side of 0 from the limit, but not from each other.
  if earliest.floor_div(0x1_0000) != furthest.floor_div(0x1_0000) { return none }
  swept = Sweep { counter: test.left, earliest: Word.wrap(earliest), furthest: Word.wrap(furthest) }
  prove every registers: Registers {
    every count: Word {
      every k: Word {
        if bounds.hold(known, registers)
            and test.ends_within_a_step(registers, count)
            and k < count <= most {
          swept.holds(registers, k)
        }
      }
    }
  } by {
    (start, end) = (test.left.start.value(registers), test.right.start.value(registers))
    gap_leads_to_limit(start, end, step, count)
    strides_fit(step.abs(), k, count, most)
  }

  swept
}
