// Counts a loop's iterations, and says which steps can stand in for its counter.

import ../isa { Condition, Relation, Word }
import ./bounds { Bounds }
import ./formula { Formula, minus_one }
import ./steady { Values }

// The loop runs at least `count` times. If `is_exact`, it then ends. Otherwise its counter might
// step over the limit and wrap around, and only the loop's own test knows what happens next.
pub data Trips { count: Formula, is_exact: Bool }

// How many times the body is repeated in one trip.
pub type Copies = Word where it >= 1

// The iterations that fill whole trips.
pub fn Trips.rounded_down(self, copies: Copies) -> Formula {
  Formula.apply(:div, @count, Formula.of_word(copies)).scaled(copies)
}

// Returns none unless the test compares a counter that has a constant step with a fixed limit.
pub fn find(condition: Condition, top: Values, registers: [Bounds]) -> Trips? {
  var counter = try top.of(condition.left), limit = try top.of(condition.right)
  var relation = condition.relation
  if counter.is_fixed() {
    swap(edit counter, edit limit)
    relation = mirrored(relation)
  }

  if not limit.is_fixed() { return none }
  count(counter.start, try counter.step.as_word(), relation, limit.start, registers)
}

table mirrored(relation: Relation) -> Relation {
  :less      => :greater
  :at_most   => :at_least
  :greater   => :less
  :at_least  => :at_most
  :equal     => :equal
  :not_equal => :not_equal
}

// Counts the iterations of `counter = start; while counter RELATION limit { counter += step }`.
fn count(
  start: Formula,
  step: Word,
  relation: Relation,
  limit: Formula,
  registers: [Bounds],
) -> Trips? {
  if step == 0 { return none }
  known = limit.bounds(registers)
  match relation {
    :less | :at_most => count_up(start, step, limit, relation == :at_most, 0xffff - known.high)
    :greater | :at_least => count_down(start, 0 -% step, limit, relation == :at_least, known.low)
    :not_equal => count_until_equal(start, step, limit)
    :equal => none
  }
}

// The limit has at least `room` words above it.
fn count_up(start: Formula, stride: Word, limit: Formula, is_inclusive: Bool, room: Word) -> Trips {
  end = if is_inclusive and room > 0 { limit.plus(Formula.of_word(1)) } else { limit }
  cover(Formula.apply(:saturating_sub, end, start), stride, is_inclusive, room)
}

// The limit has at least `room` words below it.
fn count_down(
  start: Formula,
  stride: Word,
  limit: Formula,
  is_inclusive: Bool,
  room: Word,
) -> Trips {
  end = if is_inclusive and room > 0 { limit.minus(Formula.of_word(1)) } else { limit }
  cover(Formula.apply(:saturating_sub, start, end), stride, is_inclusive, room)
}

// The last stride overshoots the limit, and that ends the loop only if there's room for it.
fn cover(distance: Formula, stride: Word, is_inclusive: Bool, room: Word) -> Trips {
  require stride > 0

  is_exact = (if is_inclusive { stride } else { stride - 1 }) <= room
  rounded = distance.plus(Formula.of_word(if is_exact { stride - 1 } else { 0 }))
  Trips { count: Formula.apply(:div, rounded, Formula.of_word(stride)), is_exact }
}

// An odd step visits every word, so it always meets the limit. An even one may miss it.
fn count_until_equal(start: Formula, step: Word, limit: Formula) -> Trips {
  if step % 2 == 1 {
    return Trips { count: limit.minus(start).times(Formula.of_word(inverse(step))), is_exact: true }
  }

  (distance, stride) = if step < 0x8000 {
    (limit.minus(start), step)
  } else {
    (start.minus(limit), 0 -% step)
  }

  Trips { count: Formula.apply(:div, distance, Formula.of_word(stride)), is_exact: false }
}

// Newton's method. An odd number is its own inverse in the low 3 bits, and each round doubles that.
fn inverse(odd: Word) -> Word {
  var guess = odd
  for _ in 0..3 { guess = guess *% (2 -% odd *% guess) }
  guess
}

// Whether a pointer can take `most` steps without returning to a value that it has had. If it
// can't, a test against its final value might end the loop early.
pub fn never_repeats(step: Word, most: Word) -> Bool { most < 65_536 >> step.trailing_zeros() }
