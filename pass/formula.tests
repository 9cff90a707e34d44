import ./close_bounds
import ./wrapping

type Slot = Int where 0 <= it < 3

fn Formula.evaluate(self, registers: [Word]) -> Word {
  Word.wrap(
    @constant + @terms.sum(
      term => Int(term.coefficient) * match term.atom {
        :register(register) => registers[register]
        :computed(op, a, b) => op.apply(a.evaluate(registers), b.evaluate(registers))
      }
    )
  )
}

data Step { op: Op, to: Slot, left: Slot, right: Slot, constant: Word? }
type Steps = List<Step> where it.size <= 10

test "a formula has the value of the operations that built it" (start: [Word; 3], steps: Steps) {
  var values = start, formulas = List.filled_by(3, at => Formula.of_atom(:register(at)))
  limits = start.map(value => Bounds { low: value / 2, high: value })
  for step in steps {
    right = if step.constant is some(value) { Formula.of_word(value) } else { formulas[step.right] }
    formulas[step.to] = Formula.apply(step.op, formulas[step.left], right)
    values[step.to] = step.op.apply(values[step.left], step.constant else values[step.right])
    expect formulas[step.to].evaluate(start) == values[step.to]
    expect formulas[step.to].bounds(limits).has(values[step.to])
    for factor in [Word(1), minus_one, wrapping.inverse(3)] {
      expect close_bounds.of(formulas[step.to], limits, factor).has(factor *% values[step.to])
    }
  }
}

test "like terms cancel, even by wrapping around" {
  x = Formula.of_atom(:register(0))
  expect x.plus(Formula.of_word(1)).scaled(3).minus(x.scaled(3)).as_word() == 3
  expect x.scaled(256).scaled(256).is_zero()
}
