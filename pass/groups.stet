// Finds a loop's groups of pixels, and the work that each group needs. It reads the body, repeated
// once for each pixel of a group, as one iteration of a loop in which grouped values are steady.

import ../behavior { Count, Registers, State }
import ../isa { Instruction, Register, Word }
import ./allowance { Allowance }
import ./analysis { Analysis }
import ./bounds { Bounds }
import ./formula { Formula }
import ./low_bits { LowBits }
import ./residue { Residue }
import ./splitting { Divisor, Index, Linear }
import ./steady { Steady, Values }
import ./trips { Trips }
import ./work { Work }

part proofs/groups

const max_size = 32

pub type GroupSize = Word where 1 <= it <= max_size

// How a row is cut into groups. The first group begins at the row's first pixel, wherever that is.
pub data Grid { size: GroupSize, residues: List<Residue> }

pub spec fn Grid.holds(self, base: Registers) -> Bool {
  every residue in @residues { residue.holds(base, @size) }
}

// The work is for all the pixels of a group, and its values advance once for each group.
pub data Groups { grid: Grid, work: Frozen<Work> }

// The loop's own work, in which each pixel is a group.
pub fn Groups.single(analysis: Analysis) -> Groups {
  Groups { grid: Grid { size: 1, residues: [] }, work: analysis.work }
}

// Whether the work does what the loop does, for each whole group that the loop is sure to run.
pub spec fn Groups.stand_for(self, analysis: Analysis, entry: State) -> Bool {
  @grid.holds(entry.registers) and analysis.trips is some(counted) and every done: Count {
    if done.value * @grid.size <= counted.count.value(entry.registers) {
      @work.after(entry, done.value)
        .agrees(analysis.state(entry, done.value * @grid.size), @work.carried)
    }
  }
}

pub spec fn Groups.suit(self, analysis: Analysis) -> Bool {
  identical(@work.carried, analysis.work.carried)
    and (every register: Register {
      if work.needs(@work.actions, register) { @work.carried.has(register) }
    })
    and every start: State { @stand_for(analysis, start.run(analysis.source.setup)) }
}

// Returns none if the loop isn't counted, has no grouped value or never runs a whole group, or if
// the processor couldn't hold one.
pub fn find(analysis: Analysis, allowance: Allowance) -> Groups? {
  proved require analysis.is_sound() and allowance.covers(analysis)
  claim if result is some(found) { found.suit(analysis) }

  counted = try analysis.trips
  known = low_bits.after_setup(analysis.source.setup, analysis.after_setup.size)
  size = try size_for(analysis, known)
  accesses = analysis.source.body.count(line => line is :load(_, _, _) | :store(_, _, _))
  if accesses > isa.max_code_size / Int(size) { return none }

  grid = Grid {
    size,
    residues: analysis.counters.values().filter_map(value => Residue.of(value, known, size)),
  }

  top = try grid.at_top(analysis, counted, allowance)
  body = repeated(analysis.source.body, size)
  found = Groups { grid, work: Frozen.of(try work.carrying(analysis.work.carried, body, top)) }
  prove every start: State { found.stand_for(analysis, start.run(analysis.source.setup)) } by {
    entry = start.run(analysis.source.setup)
    prove found.grid.holds(entry.registers)
    prove every done: Count {
      identical(entry.repeat(body, done.value), analysis.state(entry, done.value * size))
    } by {
      repeats_multiply(entry, analysis.source.body, body, size, done.value)
    }

    prove every done: Count {
      if done.value * size <= counted.count.value(entry.registers) {
        top.hold_until(body, entry, done.value)
      }
    }
  }

  found
}

// The fewest pixels over which every grouped value advances by a fixed amount.
fn size_for(analysis: Analysis, known: [LowBits]) -> GroupSize? {
  var size: GroupSize? = none
  for action in analysis.work.actions {
    :compute(op, _, :steady(a), :steady(b)) = action else continue
    (split, number) = splitting.as_split(op, a, b) else continue
    step = number.signed_step() else continue
    if not has_known_remainder(number, split.divisor, analysis.counters, known) { continue }
    period = split.divisor / step.gcd(split.divisor)
    so_far = Int(size else 1)
    size = try GroupSize.of(so_far / so_far.gcd(period) * period)
  }

  size
}

// Whether the number starts at a constant, or follows a counter that has enough known bits.
fn has_known_remainder(
  number: Steady,
  divisor: Divisor,
  counters: Map<Register, Steady>,
  known: [LowBits],
) -> Bool {
  term = number.start.terms.first() else return true
  term.atom is :register(register)
    and counters.get(register) is some(counter)
    and Linear.between(counter, number) is not none
    and known.get(register) is some(LowBits { count, .. })
    and count > 0
    and Int(i16.wrap(term.coefficient)) * (1 << count) % divisor == 0
}

// The value at the first pixel of each group.
pub fn Grid.per_group(self, value: Steady) -> Steady {
  claim every base: Registers {
    every k: Word {
      if @holds(base) { result.at(base, k) == value.at(base, k *% @size) }
    }
  }

  var start = value.start
  for residue in @residues {
    invariant every base: Registers {
      if @holds(base) { start.value(base) == value.start.value(base) }
    }

    start = residue.restate(start)
  }

  Steady { start, step: value.step.scaled(@size) }
}

// The registers as each group finds them.
fn Grid.at_top(self, analysis: Analysis, counted: Trips, allowance: Allowance) -> Values? {
  proved require analysis.is_sound() and analysis.trips == counted and allowance.covers(analysis)
  claim if result is some(top) { top.registers.size == analysis.after_setup.size }
  claim every entry: State {
    every done: Count {
      if result is some(top)
          and analysis.is_true_of(entry)
          and @holds(entry.registers)
          and done.value < counted.count.value(entry.registers) / @size {
        top.describe(
          entry.registers,
          Word.wrap(done.value),
          analysis.state(entry, done.value * @size).registers,
        )
      }
    }
  }

  known = analysis.after_setup
  last = try allowance.last_group(@size, counted, known)
  from_zero = Index {
    value: Steady { start: Formula.of_word(0), step: Formula.of_word(1) },
    range: Bounds { low: 0, high: last },
  }

  each_pixel = steady.at_top(analysis.source.body, known)
  others = @residues.map(residue => residue.index(@size, last, known, counted.sweep))
  top = Values {
    registers: each_pixel.registers.map(value => some(@per_group(try value))),
    indexes: [from_zero] + others,
  }

  prove every entry: State {
    every done: Count {
      if analysis.is_true_of(entry)
          and @holds(entry.registers)
          and done.value < counted.count.value(entry.registers) / @size {
        top.describe(
          entry.registers,
          Word.wrap(done.value),
          analysis.state(entry, done.value * @size).registers,
        )
      }
    }
  } by {
    (base, group) = (entry.registers, Word.wrap(done.value))
    pixels = Count { value: done.value * @size }
    prove counted.sweep is not some(swept) or swept.holds(base, group * @size + @size - 1)
    prove every index in top.indexes { index.holds(base, group) }
    prove each_pixel.describe(
      base,
      Word.wrap(pixels.value),
      analysis.state(entry, pixels.value).registers,
    )
  }

  top
}

fn repeated(body: [Instruction], times: GroupSize) -> List<Instruction> {
  claim every state: State { identical(state.run(result), state.repeat(body, times)) }

  var all = List<Instruction>()
  for done in 0..times {
    invariant every state: State { identical(state.run(all), state.repeat(body, done)) }

    all.extend(body)
  }

  all
}
