fn divisor_of(op: Op, constant: Word) -> Word? { split_by(op, constant)?.divisor }

test divisor_of {
  :shift_right, 3  => 8
  :shift_right, 17 => 2
  :div, 3          => 3
  :div, 0          => none
  :bit_and, 7      => 8
  :bit_and, 0xfffe => 2
  :bit_and, 0      => 1
  :bit_and, 0xffff => 1
  :bit_and, 6      => none
  :bit_or, 7       => none
}

fn counter(start: Word, step: Word) -> Steady {
  Steady { start: Formula.of_word(start), step: Formula.of_word(step) }
}

// The groups are numbered from 0 to `last`.
fn outcome(op: Op, start: Word, step: Word, constant: Word, last: Word) -> Steady? {
  index = Index { value: counter(0, 1), range: Bounds { low: 0, high: last } }
  apply(op, counter(start, step), counter(constant, 0), [index])
}

test outcome {
  :shift_right, 3, 6, 1, 10_922     => counter(1, 3)
  :shift_right, 3, 6, 1, 10_923     => none  // The last group wraps.
  :shift_right, 639, 0xfffe, 1, 319 => counter(319, 0xffff)
  :shift_right, 639, 0xfffe, 1, 320 => none
  :div, 4, 6, 3, 100                => counter(1, 2)
  :div, 4, 2, 3, 100                => none
  :bit_and, 13, 8, 7, 65_535        => counter(5, 0)
  :bit_and, 13, 8, 0xfffe, 65_535   => counter(12, 8)
  :bit_and, 13, 4, 7, 100           => none
}

test "a mask may come first, but a divisor may not" {
  expect as_split(:bit_and, counter(7, 0), counter(0, 1)) is some((Split { divisor: 8, .. }, _))
  expect as_split(:div, counter(7, 0), counter(0, 1)) is none
}
