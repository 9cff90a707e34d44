// The arithmetic behind splitting a linear function.

part of splitting

proof fn masks_divide(power: Word, number: Word) {
  require is_power_of_two(power)
  claim words % power == 0
  claim (number & (power - 1)) == number % power
  claim (number & (0 -% power)) == number - number % power

  bits = power.trailing_zeros()
  prove 0 <= bits < 16 and power == 1 << bits by bits
}

proof fn divides_as(number: Int, divisor: Divisor, quotient: Int, remainder: Int) {
  require number == quotient * divisor + remainder and 0 <= remainder < divisor and number >= 0
  claim number / divisor == quotient and number % divisor == remainder
}

proof fn Linear.is_exactly(self, slope: Int, intercept: Int, x: Word) {
  require @factor == Word.wrap(slope) and @offset == Word.wrap(intercept)
  require 0 <= slope * x + intercept < words
  claim @at(x) == slope * x + intercept
}
