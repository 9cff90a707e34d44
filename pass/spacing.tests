import ./helpers { parse_checked }

// The step and the remainder of r1 - r2.
fn distance_after(setup: Str) -> (Int, Word) {
  source = parse_checked("{setup.replace(" / ", "\n")}\nwhile r2 < r1\nend", 8)
  distance = Formula.of_atom(:register(1)).minus(Formula.of_atom(:register(2)))
  Spacing { step, remainder } = after_setup(distance, 1000, source.setup)
  (step, remainder)
}

test distance_after {
  "mov r2, 0"                                      => (1, 0)
  "mov r2, 3 / shl r1, r1, 2"                      => (4, 1)
  "mov r2, 0 / or r1, r1, 11"                      => (4, 3)
  "mov r2, 1 / and r1, r1, -8"                     => (8, 7)
  "mov r2, 1 / add r1, r1, r1 / mul r1, r1, r5"    => (2, 1)
  "mov r2, 0 / shl r1, r1, 2 / xor r1, r1, 6"      => (4, 2)
  "mov r2, 0 / shl r1, r1, 2 / subs r1, r1, 1"     => (4, 3)
  "mov r2, 0 / shl r1, r1, 2 / shl r1, r1, r5"     => (4, 0)
  "mov r2, 1 / mul r1, r1, 6 / min r1, r1, 999"    => (3, 2)
  "add r1, r2, 31"                                 => (65_536, 31)
  "ldw r1, [r0] / ldw r2, [r0 + 2]"                => (1, 0)
  "ldw r2, [r0] / ldb r1, [r5] / mul r1, r1, 3 / add r1, r1, r2" => (3, 0)
  "mov r2, 1 / mov r5, 3 / mul r1, r1, r5"         => (3, 2)
  "mov r2, 39999 / mul r1, r1, 3"                  => (3, 0)
  "mov r2, 40000 / mul r1, r1, 3 / add r1, r1, r2" => (3, 0)
  "mov r1, 65535 / mul r2, r2, 3"                  => (3, 0)
}

test "the words that two spacings share are counted as a search would count them" {
  (a, b) = (each(1..=12), each(1..=12))
  for remainder in 0..a {
    shared = Spacing { step: a, remainder: Word(remainder) }.shared_with(Spacing { step: b })
    for low in 0..20 {
      var found = 0
      for high in low..150 {
        if high % a == remainder and high % b == 0 { found += 1 }
        expect (shared?.count(Word(low), Word(high)) else 0) == found
      }
    }
  }
}

test "spacings share nothing past the last word" {
  expect Spacing { step: 1000, remainder: 65 }.shared_with(Spacing { step: 1001 })?.count(0, 65_535)
    == 1
  expect Spacing { step: 1000, remainder: 66 }.shared_with(Spacing { step: 1001 }) is none
}
