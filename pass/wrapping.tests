test never_repeats {
  3, 65_535      => true
  4, 16_383      => true
  4, 16_384      => false
  6, 32_767      => true
  65_534, 32_768 => false
  0, 1           => false
}

expect every half in 0..32_768 { Word(2 * half + 1) *% inverse(Word(2 * half + 1)) == 1 }
