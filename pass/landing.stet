// Finds the row of each length whose counter comes nearest to landing on its limit, by trying the
// values that the setup could start with. A count that isn't exact is of whole strides, so it
// leaves out a row's last iteration unless that stride ends just where the distance does.

import ../isa { Instruction, Word }
import ./bounds { Bounds }
import ./close_bounds
import ./formula { Atom, Formula }
import ./tracing { SetupInput }
import ./trips { Course }

const words = 0x1_0000

// Every combination of several inputs would take far too long. So each takes every value in turn,
// while all the others are held at one of these, until the tries run out. The first three let the
// varied input through unchanged: 0 in a sum or a `max`, 1 in a product, and 65,535 in a `min` or a
// mask. Going on up to 63 covers every shift, and every remainder of a stride of up to 64.
const held_values: List<Word> = [Word(0), 1, 0xffff] + List.filled_by(62, at => Word(at + 2))

// This keeps a search with several inputs to tens of milliseconds. One input never reaches it.
const max_tries = 8 * words

// A range of this many values is tried one by one. Bounding a range is slower than trying a value,
// so halving it further would save little.
const batch_size = 64

// Says for each length, up to the longest of these, whether it's one of them and has its last
// iteration left out. A length for which no row is found does, since that's what costs more.
pub fn uncounted(course: Course, lengths: Bounds, setup: [Instruction]) -> List<Bool> {
  proved require isa.use_only(setup, isa.max_registers)
  claim result.size <= words

  if course.goal == :meet or lengths.low > lengths.high { return [] }
  var survey = Survey {
    lengths,
    best: List<Landing?>.filled(Int(lengths.high) + 1, none),
    unsettled: Int(lengths.high) - lengths.low + 1,
  }

  // A counter that has to pass its limit always takes one more stride than is counted.
  if course.goal != :pass { survey.try_all(traced(course, setup)) }
  List.filled_by(
    survey.best.size,
    length => length >= lengths.low and not (survey.best[length]?.is_counted else false),
  )
}

// The same course, in terms of the setup's inputs.
fn traced(course: Course, setup: [Instruction]) -> Course {
  proved require isa.use_only(setup, isa.max_registers)

  after = tracing.in_inputs(setup)
  distance = course.distance.replaced(register => after[register])
  headroom = course.headroom.replaced(register => after[register])

  // An input that moves the start and the limit together, as the row's address does, can put them
  // wherever there's room.
  can_move = not inputs_of(distance).has_all(inputs_of(headroom))
  Course { ..course, distance, headroom: if can_move { Formula.of_word(0xffff) } else { headroom } }
}

// How one row ends. `wraps` is whether the setup's multiples have to wrap to give that row.
data Landing { wraps: Bool, is_counted: Bool }

// The higher wins. Under `reach_next`, whole strides are the furthest from landing.
fn Landing.rank(self, course: Course) -> (Bool, Bool) {
  (not @wraps, @is_counted == (course.goal == :reach))
}

// The best row so far for each length, and the number of lengths that could still get a better one.
type Survey { lengths: Bounds, best: List<Landing?>, unsettled: Size, tries_left: Size = max_tries }
  where best.size == Int(lengths.high) + 1

fn Survey.try_all(edit self, course: Course) {
  inputs = inputs_of(course.distance)
  if inputs.is_empty() {
    return @try_one(course, Inputs { varied: 0, value: 0, held: 0 })
  }

  // A single input leaves no others to hold.
  for held in held_values.first_items(if inputs.size == 1 { 1 } else { held_values.size }) {
    for varied in inputs {
      var known = List.filled(isa.max_registers, Bounds.exactly(held))
      @try_range(course, Inputs { varied, value: 0, held }, 0xffff, edit known)
    }
  }
}

// Tries the values from that of `first` to `last`, and skips whole ranges whose distances are too
// short or too long.
fn Survey.try_range(
  edit self,
  course: Course,
  first: Inputs,
  last: Word,
  edit known: List<Bounds>,
) {
  proved require first.value <= last and known.size == isa.max_registers
  decreases last - first.value
  claim known.size == isa.max_registers

  if @unsettled == 0 or @tries_left == 0 { return }
  @tries_left -= 1
  known[first.varied] = Bounds { low: first.value, high: last }
  Bounds { low, high } = close_bounds.of(course.distance, known)
  if course.length(high) < @lengths.low or course.length(low) > @lengths.high { return }

  if last - first.value < batch_size {
    for value in first.value..=last { @try_one(course, Inputs { ..first, value }) }
    @tries_left -= min(@tries_left, batch_size)
  } else {
    middle = first.value + (last - first.value) / 2
    @try_range(course, first, middle, edit known)
    @try_range(course, Inputs { ..first, value: middle + 1 }, last, edit known)
  }
}

fn Survey.try_one(edit self, course: Course, inputs: Inputs) {
  if @unsettled == 0 { return }
  (distance, wraps) = inputs.evaluate(course.distance)
  length = course.length(distance)
  if length < @lengths.low or length > @lengths.high { return }

  // A counter that wraps doesn't stop here, though it has got past its limit.
  travel = length * course.stride
  if travel > inputs.evaluate(course.headroom).0 { return }

  found = Landing { wraps, is_counted: travel == distance }
  if @best[length] is some(known) and known.rank(course) >= found.rank(course) { return }
  @best[length] = found
  if found.rank(course) == (true, true) { @unsettled -= 1 }
}

// The input that's `varied` has this value, and every other is `held`.
data Inputs { varied: SetupInput, value: Word, held: Word }

// A formula's value, and whether any of its multiples wrap.
// allow(deep-input): the analysis limits the size of formulas
fn Inputs.evaluate(self, value: Formula) -> (Word, Bool) {
  var sum = 0, wraps = false
  for term in value.terms {
    (factor, has_wrapped) = @evaluate_atom(term.atom)
    product = Int(i16.wrap(term.coefficient)) * factor
    sum += product
    wraps = wraps or has_wrapped or max(product.abs(), sum.abs()) >= words
    sum %= words
  }

  (Word.wrap(sum + value.constant), wraps)
}

fn Inputs.evaluate_atom(self, atom: Atom) -> (Word, Bool) {
  match atom {
    :register(input) => (if input == @varied { @value } else { @held }, false)
    :computed(op, left, right) => {
      ((a, a_wraps), (b, b_wraps)) = (@evaluate(left), @evaluate(right))
      (op.apply(a, b), a_wraps or b_wraps or (op == :mul and Int(a) * b >= words))
    }
  }
}

// allow(deep-input): the analysis limits the size of formulas
fn inputs_of(value: Formula) -> Set<SetupInput> {
  var found = Set<SetupInput>()
  for term in value.terms {
    match term.atom {
      :register(input) => _ = found.add(input)
      :computed(_, left, right) => found.add_all(inputs_of(left).union(inputs_of(right)))
    }
  }

  found
}
