// The arithmetic of steps that wrap around.

import ../isa { Word }

// Newton's method. An odd number is its own inverse in the low bits, and each round doubles those.
pub fn inverse(odd: Word) -> Word {
  require odd % 2 == 1
  claim odd *% result == 1

  prove (odd *% odd) % 4 == 1
  to_4_bits = refine(odd, odd)
  prove (odd *% to_4_bits) % 16 == 1
  to_8_bits = refine(odd, to_4_bits)
  prove (odd *% to_8_bits) % 256 == 1
  refine(odd, to_8_bits)
}

fn refine(odd: Word, guess: Word) -> Word {
  claim odd *% result == (odd *% guess) *% (2 -% odd *% guess)

  guess *% (2 -% odd *% guess)
}

// Whether a pointer can take `most` steps without returning to a value that it has had. If it
// can't, a test against its final value might end the loop early.
pub fn never_repeats(step: Word, most: Word) -> Bool {
  claim if result {
    every later: Word {
      every earlier: Word {
        if earlier < later <= most { step *% earlier != step *% later }
      }
    }
  }

  if step == 0 { return most == 0 }

  // An odd factor only reorders the words that are visited, so it's the power of two that matters.
  var odd = step, power = 1
  while odd % 2 == 0 {
    invariant odd * power == step and power >= 1

    odd /= 2
    power *= 2
  }

  spec undo = inverse(odd)
  prove every k: Word { (step *% k) *% undo == power * k % 65_536 }
  power * most <= 0xffff
}
