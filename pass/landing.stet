// Finds the row of each length whose counter comes nearest to landing on its limit, by trying the
// values that the setup could start with. A count that isn't exact is of whole strides, so it
// leaves out a row's last iteration unless that stride ends just where the distance does.

import ../isa { Instruction, Word }
import ./bounds { Bounds }
import ./close_bounds
import ./formula { Atom, Formula, RealRegister }
import ./steady { Steady, Values }
import ./trips { Course }

const words = 0x1_0000

// Every combination of several inputs would take far too long. So each takes every value in turn,
// while all the others are held at one of these, until the tries run out.
const held_values: List<Word> = [Word(0), 1, 0xffff] + List.filled_by(62, at => Word(at + 2))
const max_tries = 8 * words

// Says for each length, up to the longest of these, whether it's one of them and has its last
// iteration left out. A length for which no row is found does, since that's what costs more.
pub fn uncounted(course: Course, lengths: Bounds, setup: [Instruction]) -> List<Bool> {
  proved require isa.use_only(setup, isa.max_registers)
  claim result.size <= words

  if course.goal == :meet or lengths.low > lengths.high { return [] }
  var search = Search {
    lengths,
    best: List<Landing?>.filled(Int(lengths.high) + 1, none),
    unsettled: Int(lengths.high) - lengths.low + 1,
  }

  // A counter that has to pass its limit always takes one more stride than is counted.
  if course.goal != :pass { search.try_all(course, run(setup)) }
  List.filled_by(
    search.best.size,
    length => length >= lengths.low and not (search.best[length]?.is_counted else false),
  )
}

// How one row ends. `wraps` is whether the setup's multiples have to wrap to give that row.
data Landing { wraps: Bool, is_counted: Bool }

// The higher wins. Under `reach_next`, whole strides are the furthest from landing.
fn Landing.rank(self, course: Course) -> (Bool, Bool) {
  (not @wraps, @is_counted == (course.goal == :reach))
}

// The best row so far for each length, and the number of lengths that could still get a better one.
type Search { lengths: Bounds, best: List<Landing?>, unsettled: Size, tries_left: Size = max_tries }
  where best.size == Int(lengths.high) + 1

fn Search.try_all(edit self, course: Course, after: Values) {
  distance = in_inputs(course.distance, after)
  inputs = inputs_of(distance)

  // An input that moves the start and the limit together, as the row's address does, can put them
  // wherever there's room.
  var headroom = in_inputs(course.headroom, after)
  if not inputs.has_all(inputs_of(headroom)) { headroom = Formula.of_word(0xffff) }

  traced = Course { ..course, distance, headroom }
  if inputs.is_empty() {
    return @try_one(traced, Inputs { swept: 0, value: 0, held: 0 })
  }

  for held in held_values.first_items(if inputs.size == 1 { 1 } else { held_values.size }) {
    for swept in inputs {
      var known = List.filled(isa.max_registers, Bounds.exactly(held))
      @try_range(traced, Inputs { swept, value: 0, held }, 0xffff, edit known)
    }
  }
}

// Tries the values from that of `first` to `last`, and skips whole ranges whose distances are too
// short or too long.
fn Search.try_range(
  edit self,
  course: Course,
  first: Inputs,
  last: Word,
  edit known: List<Bounds>,
) {
  proved require first.value <= last and known.size == isa.max_registers
  decreases last - first.value
  claim known.size == isa.max_registers

  if @unsettled == 0 or @tries_left == 0 { return }
  @tries_left -= 1
  known[first.swept] = Bounds { low: first.value, high: last }
  Bounds { low, high } = close_bounds.of(course.distance, known)
  if course.length(high) < @lengths.low or course.length(low) > @lengths.high { return }

  if last - first.value < 64 {
    for value in first.value..=last { @try_one(course, Inputs { ..first, value }) }
    @tries_left -= min(@tries_left, 64)
  } else {
    middle = first.value + (last - first.value) / 2
    @try_range(course, first, middle, edit known)
    @try_range(course, Inputs { ..first, value: middle + 1 }, last, edit known)
  }
}

fn Search.try_one(edit self, course: Course, inputs: Inputs) {
  if @unsettled == 0 { return }
  (distance, wraps) = inputs.evaluate(course.distance)
  length = course.length(distance)
  if length < @lengths.low or length > @lengths.high { return }

  // A counter that wraps doesn't stop here, though it has got past its limit.
  travel = length * course.stride
  if travel > inputs.evaluate(course.headroom).0 { return }

  found = Landing { wraps, is_counted: travel == distance }
  if @best[length] is some(known) and known.rank(course) >= found.rank(course) { return }
  @best[length] = found
  if found.rank(course) == (true, true) { @unsettled -= 1 }
}

// The input that's `swept` has this value, and every other is `held`.
data Inputs { swept: RealRegister, value: Word, held: Word }

// A formula's value, and whether any of its multiples wrap.
// allow(deep-input): the analysis limits the size of formulas
fn Inputs.evaluate(self, value: Formula) -> (Word, Bool) {
  var sum = 0, wraps = false
  for term in value.terms {
    (factor, has_wrapped) = @evaluate_atom(term.atom)
    product = Int(i16.wrap(term.coefficient)) * factor
    sum += product
    wraps = wraps or has_wrapped or max(product.abs(), sum.abs()) >= words
    sum %= words
  }

  (Word.wrap(sum + value.constant), wraps)
}

fn Inputs.evaluate_atom(self, atom: Atom) -> (Word, Bool) {
  match atom {
    :register(input) => (if input == @swept { @value } else { @held }, false)
    :computed(op, left, right) => {
      ((a, a_wraps), (b, b_wraps)) = (@evaluate(left), @evaluate(right))
      (op.apply(a, b), a_wraps or b_wraps or (op == :mul and Int(a) * b >= words))
    }
  }
}

// allow(deep-input): the analysis limits the size of formulas
fn inputs_of(value: Formula) -> Set<RealRegister> {
  var found = Set<RealRegister>()
  for term in value.terms {
    match term.atom {
      :register(input) => _ = found.add(input)
      :computed(_, left, right) => found.add_all(inputs_of(left).union(inputs_of(right)))
    }
  }

  found
}

// The value is in terms of the registers as the setup leaves them, each of which `after` has.
fn in_inputs(value: Formula, after: Values) -> Formula {
  var total = Formula.of_word(value.constant)
  for term in value.terms {
    total = total.plus_times(term.coefficient, match term.atom {
      :register(register) if after.registers.get(register) is some(some(held)) => held.start
      else => Formula.of_atom(term.atom)
    })
  }

  total
}

// What the registers hold after the setup, in terms of its inputs. Those are the registers that it
// starts with, and the results that have no formula, such as loads. Each of those borrows a
// register's number, from the top. If two inputs share one, they're only tried with equal values.
fn run(setup: [Instruction]) -> Values {
  proved require isa.use_only(setup, isa.max_registers)

  var values = Values {
    registers: List.filled_by(
      isa.max_registers,
      register => some(Steady.fixed(Formula.of_atom(:register(RealRegister(register))))),
    ),
  }

  var borrowed: RealRegister = 0
  for instruction in setup {
    values.advance(instruction)
    if instruction.written() is some(register) and values.registers[register] is none {
      borrowed = (borrowed - 1).floor_mod(isa.max_registers)
      input = Formula.of_atom(:register(borrowed))
      byte = Formula.apply(:bit_and, input, Formula.of_word(0xff))
      values.registers[register] =
        Steady.fixed(if instruction is :load(:byte, _, _) { byte } else { input })
    }
  }

  values
}
