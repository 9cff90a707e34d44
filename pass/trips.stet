// Counts a loop's iterations, allowing for wraparound.

import ../behavior { Registers, State }
import ../isa { Instruction, Relation, Word }
import ./bounds { Bounds }
import ./formula { Formula, minus_one }
import ./steady { Steady }
import ./sweep { Sweep }
import ./tracing
import ./wrapping

// The loop runs at least `count` times. If `is_exact`, it then ends. Otherwise its counter might
// step over the limit and wrap around, and only the loop's own test knows what happens next.
pub data Trips {
  count: Formula,
  is_exact: Bool,
  // How long a row can be: the count is never above this, once the loop's setup has run.
  most: Word,
  // Only a count that isn't exact has one. It tells how much of a row the count leaves out.
  course: Course?,
  sweep: Sweep?,
}

pub spec fn Trips.keeps_to_sweep(self, registers: Registers) -> Bool {
  @sweep is not some(swept)
    or every k in 0..Int(@count.value(registers)) { swept.holds(registers, k) }
}

// The count is of the whole strides that fit in the distance. The headroom is how far the counter
// can go before it wraps to the wrong side of its limit.
pub data Course { distance: Formula, headroom: Formula, stride: Stride, goal: Goal }

// The length of a row that covers this distance, and then ends.
pub fn Course.length(self, distance: Word) -> Int { Int(distance).ceil_div(@stride) }

pub type Stride = Word where it >= 1

// What the counter has to do with its limit to end the loop. The distance goes up to the limit,
// except under `reach_next`, where it goes one further.
pub type Goal = meet | reach | pass | reach_next

// The number of iterations, if it's the same on every run.
pub fn Trips.known_count(self) -> Word? {
  if @is_exact { @count.as_word() } else { none }
}

// Whether the counter moves away from its limit. Its stride is then most of a circle, so the count
// leaves out nearly all of a row.
pub fn Trips.ends_by_wrapping(self) -> Bool {
  not @is_exact and @course is some(course) and course.stride > 0x8000
}

// How many times the body is repeated in one trip.
pub type Copies = Word where it >= 1

// The iterations that fill whole trips.
pub fn Trips.rounded_down(self, copies: Copies) -> Formula {
  claim every registers: Registers {
    result.value(registers) == @count.value(registers) - @count.value(registers) % copies
  }

  Formula.apply(:div, @count, Formula.of_word(copies)).scaled(copies)
}

// A loop's condition, if both of its sides are steady.
pub data Comparison { left: Steady, relation: Relation, right: Steady }

pub spec fn Comparison.holds(self, registers: Registers, iteration: Word) -> Bool {
  @relation.holds(@left.at(registers, iteration), @right.at(registers, iteration))
}

pub spec fn Comparison.runs(self, count: Word, is_exact: Bool, registers: Registers) -> Bool {
  (every k: Word {
    if k < count { @holds(registers, k) }
  }) and not (is_exact and @holds(registers, count))
}

// Whether that many steps cover less than the way from the counter's start to its limit.
pub spec fn Comparison.is_on_the_way(self, registers: Registers, k: Word) -> Bool {
  step = @left.step.as_word() else return false
  (start, limit) = (@left.start.value(registers), @right.start.value(registers))
  match @relation {
    :less => start + step * k < limit
    :at_most => start + step * k <= limit
    :greater => start - (0 -% step) * k > limit
    :at_least => start - (0 -% step) * k >= limit
    :not_equal => is_in_gap(limit -% start, step, k)
    :equal => false
  }
}

spec fn is_in_gap(gap: Word, step: Word, k: Word) -> Bool {
  if step % 2 == 1 and step != 1 and step != 0xffff { return true }
  if step < 0x8000 { step * k < gap } else { (0 -% step) * k < (0 -% gap) }
}

// Whether that many steps leave a counter under `!=` less than a step short of its limit.
pub spec fn Comparison.ends_within_a_step(self, registers: Registers, count: Word) -> Bool {
  step = @left.step.as_word() else return false
  @relation != :not_equal
    or is_within_a_step(@right.start.value(registers) -% @left.start.value(registers), step, count)
}

pub spec fn is_within_a_step(gap: Word, step: Word, count: Word) -> Bool {
  if step <= 0x8000 { gap -% step *% count < step } else { step *% count -% gap < 0 -% step }
}

// Returns none unless it compares a counter that has a constant step with a fixed limit.
pub fn Comparison.trips(self, setup: [Instruction], known: [Bounds]) -> Trips? {
  proved require isa.use_only(setup, isa.max_registers)
  claim every start: State {
    registers = start.run(setup).registers
    if result is some(found) and bounds.hold(known, registers) {
      found.count.value(registers) <= found.most
    }
  }

  claim every registers: Registers {
    if result is some(found) and bounds.hold(known, registers) {
      @runs(found.count.value(registers), found.is_exact, registers)
        and (found.count.value(registers) > found.most or found.keeps_to_sweep(registers))
    }
  }

  forward = if @right.is_fixed() {
    self
  } else {
    Comparison { left: @right, relation: mirrored(@relation), right: @left }
  }

  tally = try forward.count(known)
  most = tally.highest(setup, known)
  Trips {
    count: tally.count,
    is_exact: tally.is_exact,
    most,
    course: tally.course,
    sweep: Sweep.of(forward, most, known),
  }
}

// What the comparison alone says of the trips. The count stops at 0 if the counter starts past its
// limit. `unclamped` wraps there instead, so it's never less, and a row's address cancels out of
// it.
data Tally { count: Formula, unclamped: Formula, is_exact: Bool, course: Course? = none }

// Either formula may trace to the lower bound, and neither is sure to beat the registers' own.
fn Tally.highest(self, setup: [Instruction], known: [Bounds]) -> Word {
  proved require isa.use_only(setup, isa.max_registers)
  claim every start: State {
    registers = start.run(setup).registers
    if bounds.hold(known, registers) and @count.value(registers) <= @unclamped.value(registers) {
      @count.value(registers) <= result
    }
  }

  traced = min(tracing.highest(@count, setup), tracing.highest(@unclamped, setup))
  min(@count.bounds(known).high, traced)
}

table mirrored(relation: Relation) -> Relation {
  :less      => :greater
  :at_most   => :at_least
  :greater   => :less
  :at_least  => :at_most
  :equal     => :equal
  :not_equal => :not_equal
}

// The counter is on the left and its limit is on the right.
fn Comparison.count(self, known: [Bounds]) -> Tally? {
  claim every registers: Registers {
    if result is some(found) {
      count = found.count.value(registers)
      count <= found.unclamped.value(registers) and @ends_within_a_step(registers, count)
    }
  }

  claim every registers: Registers {
    if result is some(found) and bounds.hold(known, registers) {
      @runs(found.count.value(registers), found.is_exact, registers)
    }
  }

  claim every registers: Registers {
    every k: Word {
      if result is some(found)
          and bounds.hold(known, registers)
          and k < found.count.value(registers) {
        @is_on_the_way(registers, k)
      }
    }
  }

  step = try @left.step.as_word()
  if step == 0 or not @right.is_fixed() { return none }
  (start, limit) = (@left.start, @right.start)
  Bounds { low, high } = limit.bounds(known)
  match @relation {
    :less | :at_most => {
      goal = goal_for(@relation == :at_most, 0xffff - high)
      end = if goal == :reach_next { limit.plus(Formula.of_word(1)) } else { limit }
      cover(start, end, Formula.of_word(0xffff).minus(start), step, goal, 0xffff - high)
    }
    :greater | :at_least => {
      goal = goal_for(@relation == :at_least, low)
      end = if goal == :reach_next { limit.minus(Formula.of_word(1)) } else { limit }
      cover(end, start, start, 0 -% step, goal, low)
    }
    :not_equal => meet(limit.minus(start), step)
    :equal => none
  }
}

fn goal_for(is_inclusive: Bool, room: Word) -> Goal {
  if not is_inclusive { :reach } else if room > 0 { :reach_next } else { :pass }
}

// The last stride overshoots the limit, and that ends the loop only if it lands in the `room`
// between the limit and the end of the words.
fn cover(
  lower: Formula,
  upper: Formula,
  headroom: Formula,
  stride: Word,
  goal: Goal,
  room: Word,
) -> Tally {
  require stride > 0

  is_exact = (if goal == :reach { stride - 1 } else { stride }) <= room
  rounding = Formula.of_word(if is_exact { stride - 1 } else { 0 })
  (distance, distance_or_zero) = (upper.minus(lower), Formula.apply(:saturating_sub, upper, lower))
  Tally {
    count: Formula.apply(:div, distance_or_zero.plus(rounding), Formula.of_word(stride)),
    is_exact,
    unclamped: Formula.apply(:div, distance.plus(rounding), Formula.of_word(stride)),
    course: if is_exact { none } else { Course { distance, headroom, stride, goal } },
  }
}

// An odd step visits every word, so it always meets the limit. An even one may miss it.
fn meet(gap: Formula, step: Word) -> Tally {
  require step > 0
  claim every registers: Registers {
    every k: Word {
      if k < result.count.value(registers) { step *% k != gap.value(registers) }
    }
  }

  claim every registers: Registers {
    if result.is_exact {
      step *% result.count.value(registers) == gap.value(registers)
    }
  }

  claim every registers: Registers {
    every k: Word {
      if k < result.count.value(registers) { is_in_gap(gap.value(registers), step, k) }
    }
  }

  claim every registers: Registers {
    is_within_a_step(gap.value(registers), step, result.count.value(registers))
  }

  if step % 2 == 1 {
    count = gap.scaled(wrapping.inverse(step))
    return Tally { count, is_exact: true, unclamped: count }
  }

  if step > 0x8000 { return approach(gap.scaled(minus_one), 0 -% step) }
  approach(gap, step)
}

// Counts the whole strides that fit in the gap.
fn approach(gap: Formula, stride: Word) -> Tally {
  require stride > 0
  claim not result.is_exact
  claim every registers: Registers {
    every k: Word {
      if k < result.count.value(registers) { stride * k < gap.value(registers) }
    }
  }

  count = Formula.apply(:div, gap, Formula.of_word(stride))
  Tally {
    count,
    is_exact: false,
    unclamped: count,
    course: Course { distance: gap, headroom: Formula.of_word(0xffff), stride, goal: :meet },
  }
}
