// How long a row each plan allows for.
//
// `Trips.most` says how long a row can be. A plan that relies on it can get a new exit test and
// more pointers, but those may take more registers or lines than they save. So the pass also makes
// plans that allow for longer rows, and the search takes whichever does better.

import ../behavior { Registers }
import ../isa { Word }
import ./analysis { Analysis }
import ./bounds { Bounds }
import ./groups { GroupSize }
import ./steady { Steady }
import ./trips { Trips }
import ./wrapping

// A plan has to be right for any count up to this.
pub type Allowance { pub readonly iterations: Word }

pub spec fn Allowance.covers(self, analysis: Analysis) -> Bool {
  every base: Registers {
    if analysis.trips is some(counted) and analysis.admits(base) {
      counted.count.value(base) <= @iterations
    }
  }
}

// The first is `Trips.most`. Any second is what the registers' own bounds give, without tracing.
pub fn Allowance.choices(analysis: Analysis) -> List<Allowance> {
  claim every allowance in result { allowance.covers(analysis) }

  counted = analysis.trips else return [Allowance { iterations: 0xffff }]
  least = Allowance { iterations: counted.most }
  cautious = Allowance { iterations: counted.count.bounds(analysis.after_setup).high }
  if cautious.iterations > least.iterations { [least, cautious] } else { [least] }
}

pub spec fn is_distinct(value: Steady, registers: Registers, last: Word) -> Bool {
  every later: Word {
    every earlier: Word {
      if earlier < later <= last { value.at(registers, earlier) != value.at(registers, later) }
    }
  }
}

// Whether this value is different at each iteration, so that it can tell when to stop.
pub fn Allowance.can_count_with(self, value: Steady) -> Bool {
  claim every registers: Registers {
    if result { is_distinct(value, registers, @iterations) }
  }

  value.step.as_word() is some(step) and wrapping.never_repeats(step, @iterations)
}

// The highest number that a whole group can have, counting from 0, or none if no row has one. The
// counter may run out of room before the allowance does.
pub fn Allowance.last_group(self, size: GroupSize, counted: Trips, known: [Bounds]) -> Word? {
  claim every base: Registers {
    if result is some(last)
        and bounds.hold(known, base)
        and counted.count.value(base) <= @iterations
        and counted.keeps_to_sweep(base) {
      counted.count.value(base) / size <= last + 1
    }
  }

  room = counted.sweep?.room(known) else 0xffff
  Word.of(min(@iterations, room) / size - 1)
}
