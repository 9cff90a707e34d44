import ./helpers { parse_checked }

// The highest that r1 - r2 can be.
fn distance_after(setup: Str) -> Word {
  source = parse_checked("{setup} / while r2 < r1 / end", 8)
  highest(Formula.of_atom(:register(1)).minus(Formula.of_atom(:register(2))), source.setup)
}

test distance_after {
  "mov r2, 0"                                       => 65_535
  "min r1, r1, 99 / add r1, r1, r2"                 => 99
  "min r1, r1, 99 / add r1, r1, r2 / add r2, r2, 1" => 65_535
  "min r1, r1, 99 / max r1, r1, 4 / mov r2, 4"      => 95
  "min r1, r1, 99 / sub r2, r0, r1 / mov r1, r0"    => 99
  "min r1, r1, 99 / or r1, r1, 7 / mov r2, 7"       => 96
  "max r1, r1, 9 / and r1, r1, -4 / mov r2, 8"      => 65_524
  "max r1, r1, 9 / shr r1, r1, 1 / mov r2, 4"       => 32_763
  "min r2, r2, 99 / mov r1, 99"                     => 99
  "ldb r1, [r0] / ldw r2, [r0] / stb [r0], r1 / add r1, r1, r2" => 255
  "ldw r2, [r0] / add r1, r2, 5 / ldw r2, [r0]"     => 65_535
}

test "a value whose formula doubles with each instruction is traced only as far as it's small" {
  chain = "xor r3, r1, 5 / add r1, r1, r3 / ".repeat(100)
  expect distance_after("{chain}min r1, r1, 99 / add r1, r1, r2") == 99
}
