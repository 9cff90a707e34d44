import ./analysis { analyze }
import ./helpers { parse_checked }

fn trips_of(setup: Str, condition: Str, update: Str) -> Trips? {
  source = parse_checked("{setup}\nwhile {condition}\n{update}\nend", 8)
  analyze(source, 8).trips
}

fn is_exact(setup: Str, condition: Str, update: Str) -> Bool? {
  trips_of(setup, condition, update)?.is_exact
}

test is_exact {
  "", "r0 < r1", "add r0, r0, 1"                   => true
  "", "r1 > r0", "add r0, r0, 1"                   => true
  "", "r0 <= r1", "add r0, r0, 1"                  => false
  "", "r0 < r1", "add r0, r0, 2"                   => false
  "min r1, r1, 65534", "r0 < r1", "add r0, r0, 2"  => true
  "min r1, r1, 65534", "r0 <= r1", "add r0, r0, 2" => false
  "", "r0 > 0", "sub r0, r0, 1"                    => true
  "", "r0 >= 0", "sub r0, r0, 1"                   => false
  "", "r0 != r1", "add r0, r0, 3"                  => true
  "", "r0 != r1", "add r0, r0, 4"                  => false
  "", "r0 < r1", "add r0, r0, r2"                  => none
  "", "r0 < r1", "add r0, r0, 1\nsub r1, r1, 1"    => none
  "", "r0 != 0", "ldb r0, [r1]"                    => none
}

fn furthest(setup: Str, condition: Str, step: Int) -> Word? {
  trips_of(setup, condition, "add r0, r0, {step}")?.sweep?.furthest
}

test furthest {
  "", "r0 < r1", 2                              => 65_534
  "min r1, r1, 99", "r1 >= r0", 1               => 99
  "", "r0 > 5", -3                              => 6
  "", "r0 != 0", -2                             => 2
  "", "r0 != -1", -1                            => 0
  "", "r0 != 0", -3                             => none
  "min r0, r0, 9\nmul r0, r0, 3", "r0 != 0", -3 => 3
  "", "r0 != r1", 1                             => none
  "", "r0 < r1", -1                             => none
}

test "the count agrees with running the counter, near both ends of the word" {
  set_time_limit(120s)
  edges: [Word] = [0, 1, 2, 7, 65_530, 65_534, 65_535]
  relation = each(Relation.all)
  step: Word = each(1, 2, 3, 4, 32_768, 65_532, 65_533, 65_535)
  for start in edges {
    for limit in edges {
      left = Steady { start: Formula.of_word(start), step: Formula.of_word(step) }
      right = Steady.fixed(Formula.of_word(limit))
      trips = Comparison { left, relation, right }.trips([], []) else continue
      counted = trips.count.as_word() else panic("constants fold")
      var counter = start, ran = 0
      while ran <= counted and relation.holds(counter, limit) {
        counter = counter +% step
        ran += 1
      }

      expect if trips.is_exact { ran == counted } else { ran >= counted }
    }
  }
}
