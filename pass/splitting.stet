// Shifts, divides and masks values that advance from one group of pixels to the next. Half of a
// counter isn't steady from pixel to pixel, but half of 2 * group + 1 is just the group's number.

import ../behavior { Registers }
import ../isa { Op, Word }
import ./bounds { Bounds }
import ./formula { Formula }
import ./steady { Steady }

part proofs/splitting

const words = 0x1_0000

pub type Divisor = Word where it >= 1

// What's kept of a division. The multiple is the number less its remainder.
pub type Part = quotient | remainder | multiple

// A shift, a division or a mask by a constant. Only a mask keeps a remainder or a multiple.
pub data Split { divisor: Divisor, kept: Part } where kept == :quotient or words % divisor == 0

pub spec fn Split.of(self, number: Word) -> Int {
  match @kept {
    :quotient => number / @divisor
    :remainder => number % @divisor
    :multiple => number - number % @divisor
  }
}

// Reads an operation as a split of one of its operands.
pub fn as_split(op: Op, a: Steady, b: Steady) -> (Split, Steady)? {
  claim every base: Registers {
    every k: Word {
      if result is some((split, number)) {
        split.of(number.at(base, k)) == op.apply(a.at(base, k), b.at(base, k))
      }
    }
  }

  if b.as_word() is some(constant) { return (try split_by(op, constant), a) }
  if op == :bit_and { (try split_by(op, try a.as_word()), b) } else { none }
}

fn split_by(op: Op, constant: Word) -> Split? {
  claim every number: Word {
    if result is some(split) { split.of(number) == op.apply(number, constant) }
  }

  prove every power: Word {
    every number: Word {
      if is_power_of_two(power) {
        words % power == 0
          and (number & (power - 1)) == number % power
          and (number & (0 -% power)) == number - number % power
      }
    }
  } by {
    masks_divide(power, number)
  }

  match op {
    :shift_right => Split { divisor: 1 << (constant & 15), kept: :quotient }
    :div => Split { divisor: try Divisor.of(constant), kept: :quotient }
    :bit_and if is_power_of_two(0 -% constant) => Split { divisor: 0 -% constant, kept: :multiple }
    :bit_and if is_power_of_two(constant +% 1) => Split { divisor: constant + 1, kept: :remainder }
    else => none
  }
}

fn is_power_of_two(number: Word) -> Bool { number != 0 and (number & (number - 1)) == 0 }

// One way to number a row's groups, and the numbers that its whole groups can have.
pub data Index { value: Steady, range: Bounds }

pub spec fn Index.holds(self, base: Registers, group: Word) -> Bool {
  @range.has(@value.at(base, group))
}

// The result of an operation on two steady values, if it's a split that's steady too.
pub fn apply(op: Op, a: Steady, b: Steady, indexes: [Index]) -> Steady? {
  claim every base: Registers {
    every k: Word {
      if result is some(value) and (every index in indexes { index.holds(base, k) }) {
        value.at(base, k) == op.apply(a.at(base, k), b.at(base, k))
      }
    }
  }

  (split, number) = try as_split(op, a, b)
  for index in indexes {
    linear = Linear.between(index.value, number) else continue
    if linear.split(split, index.range) is some(found) { return found.of(index.value) }
  }

  none
}

// The function that takes x to factor * x + offset.
pub data Linear { factor: Word, offset: Word }

pub spec fn Linear.at(self, x: Word) -> Word { @factor *% x +% @offset }

pub fn Linear.of(self, x: Steady) -> Steady {
  claim every base: Registers {
    every k: Word { result.at(base, k) == @at(x.at(base, k)) }
  }

  Steady {
    start: Formula.of_word(@offset).plus_times(@factor, x.start),
    step: x.step.scaled(@factor),
  }
}

// Finds the function that takes x to y, if x either starts at an atom or counts up from 0 by 1.
pub fn Linear.between(x: Steady, y: Steady) -> Linear? {
  claim every base: Registers {
    every k: Word {
      if result is some(linear) { y.at(base, k) == linear.at(x.at(base, k)) }
    }
  }

  factor = y.start.terms.first()?.coefficient else y.step.constant
  linear = Linear { factor, offset: y.start.constant }
  if linear.of(x) == y { linear } else { none }
}

// The function that gives the split of this one's result, for any x in the range.
fn Linear.split(self, split: Split, range: Bounds) -> Linear? {
  claim every x: Word {
    if result is some(linear) and range.has(x) { linear.at(x) == split.of(@at(x)) }
  }

  if split.kept == :quotient { return @divided(split.divisor, range) }

  // Wrapping doesn't disturb the low bits, so a mask has no need of the range.
  if @factor % split.divisor != 0 { return none }
  remainder = @offset % split.divisor
  prove every x: Word { @at(x) % split.divisor == remainder }

  if split.kept == :remainder {
    Linear { factor: 0, offset: remainder }
  } else {
    Linear { ..self, offset: @offset - remainder }
  }
}

// Returns none if the function wraps within the range, since its quotient would jump there.
fn Linear.divided(self, divisor: Divisor, range: Bounds) -> Linear? {
  claim every x: Word {
    if result is some(linear) and range.has(x) { linear.at(x) == @at(x) / divisor }
  }

  slope = Int(i16.wrap(@factor))
  if slope % divisor != 0 { return none }
  first = (slope * range.low + @offset).floor_mod(words)
  intercept = first - slope * range.low
  if not 0 <= slope * range.high + intercept < words { return none }
  (factor, offset) = (slope / divisor, intercept.floor_div(divisor))
  linear = Linear { factor: Word.wrap(factor), offset: Word.wrap(offset) }
  prove every x: Word {
    if range.has(x) { linear.at(x) == @at(x) / divisor }
  } by {
    @is_exactly(slope, intercept, x)
    divides_as(@at(x), divisor, factor * x + offset, intercept - offset * divisor)
  }

  linear
}
