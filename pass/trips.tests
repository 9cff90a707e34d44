import ./helpers { parse_checked }

fn trips_of(setup: Str, condition: Str, update: Str) -> Trips? {
  source = parse_checked("{setup}\nwhile {condition}\n{update}\nend", 8)
  registers = bounds.after_setup(source.setup, 8)
  find(source.condition, steady.at_top(source.body, registers), registers)
}

fn is_exact(setup: Str, condition: Str, update: Str) -> Bool? {
  trips_of(setup, condition, update)?.is_exact
}

test is_exact {
  "", "r0 < r1", "add r0, r0, 1"                   => true
  "", "r1 > r0", "add r0, r0, 1"                   => true
  "", "r0 <= r1", "add r0, r0, 1"                  => false
  "", "r0 < r1", "add r0, r0, 2"                   => false
  "min r1, r1, 65534", "r0 < r1", "add r0, r0, 2"  => true
  "min r1, r1, 65534", "r0 <= r1", "add r0, r0, 2" => false
  "", "r0 > 0", "sub r0, r0, 1"                    => true
  "", "r0 >= 0", "sub r0, r0, 1"                   => false
  "", "r0 != r1", "add r0, r0, 3"                  => true
  "", "r0 != r1", "add r0, r0, 4"                  => false
  "", "r0 < r1", "add r0, r0, r2"                  => none
  "", "r0 < r1", "add r0, r0, 1\nsub r1, r1, 1"    => none
  "", "r0 != 0", "ldb r0, [r1]"                    => none
}

test "the count agrees with running the counter, near both ends of the word" {
  set_time_limit(120s)
  edges: [Word] = [0, 1, 2, 7, 65_530, 65_534, 65_535]
  relation = each(Relation.all)
  step: Word = each(1, 2, 3, 4, 32_768, 65_532, 65_533, 65_535)
  for start in edges {
    for limit in edges {
      trips =
        count(Formula.of_word(start), step, relation, Formula.of_word(limit), []) else continue
      counted = trips.count.as_word() else panic("constants fold")
      var counter = start, ran = 0
      while ran <= counted and relation.holds(counter, limit) {
        counter = counter +% step
        ran += 1
      }

      expect if trips.is_exact { ran == counted } else { ran >= counted }
    }
  }
}

test never_repeats {
  3, 65_535      => true
  4, 16_383      => true
  4, 16_384      => false
  6, 32_767      => true
  65_534, 32_768 => false
  0, 1           => false
}

expect every half in 0..32_768 { Word(2 * half + 1) *% inverse(Word(2 * half + 1)) == 1 }
