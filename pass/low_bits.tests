import ./helpers { parse_checked }

// The bits of r2 that are known, with the lowest on the right.
fn known_bits(setup: Str) -> Text {
  source = parse_checked("{setup}\nwhile r2 < r1\nend", 8)
  LowBits { count, example } = after_setup(source.setup, 8)[2]
  Int(example).to_radix(2, 16).last_bytes(count)
}

test known_bits {
  "mov r2, r7"                               => ""
  "and r2, r7, -8"                           => "000"
  "and r2, 0xffc, r7"                        => "00"
  "shr r3, r7, 1\nshl r3, r3, 1\nmov r2, r3" => "0"
  "mul r2, r7, 24\nsub r2, r2, 1"            => "111"
  "or r2, r7, 1\nmul r2, r2, 4"              => "100"
  "and r2, r7, -8\nshr r2, r2, 1"            => "00"
  "and r2, r7, -8\nshr r2, r2, r1"           => ""
  "and r2, r7, -8\nshl r2, r2, r1"           => "000"
  "and r2, r7, -8\nmin r2, r2, 636"          => "00"
  "and r2, r7, -8\nsubs r2, r2, 2"           => "0"
  "and r2, r7, -8\nadd r2, r2, r1"           => ""
  "and r2, r7, -8\nldb r2, [r2]"             => ""
}
