// Finds a loop's groups of pixels, and the work that each group needs. It reads the body, repeated
// once for each pixel of a group, as one iteration of a loop in which grouped values are steady.

import ../behavior { Count, Registers, State }
import ../isa { Instruction, Register, Word }
import ./bounds { Bounds }
import ./formula { Formula }
import ./grouped { Index, Split }
import ./plan { Analysis }
import ./steady { Steady, Values }
import ./trips { Sweep, Trips }
import ./work { Work }

const max_size = 32

pub type GroupSize = Word where 1 <= it <= max_size

// The work is for all `size` pixels of a group, and its values advance once for each group.
pub data Groups { size: GroupSize, work: Frozen<Work> }

// Whether the work does what the loop does, for each whole group that the loop is sure to run.
pub spec fn Groups.stand_for(self, analysis: Analysis, entry: State) -> Bool {
  analysis.trips is some(counted) and every done: Count {
    if done.value * @size <= counted.count.value(entry.registers) {
      @work.after(entry, done.value)
        .agrees(analysis.state(entry, done.value * @size), @work.carried)
    }
  }
}

pub spec fn Groups.suit(self, analysis: Analysis) -> Bool {
  identical(@work.carried, analysis.work.carried)
    and (every register: Register {
      if work.needs(@work.actions, register) { @work.carried.has(register) }
    })
    and every start: State { @stand_for(analysis, start.run(analysis.source.setup)) }
}

// Returns none if the loop isn't counted, has no grouped value, or never runs a whole group.
pub fn find(analysis: Analysis) -> Groups? {
  proved require analysis.source.uses_only(analysis.after_setup.size)
  proved require analysis.after_setup.size <= isa.max_registers
  claim if result is some(found) { found.suit(analysis) }

  counted = try analysis.trips
  size = try size_for(analysis.work)
  top = try at_top(analysis, counted, size)
  body = repeated(analysis.source.body, size)
  Groups { size, work: Frozen.of(try work.carrying(analysis.work.carried, body, top)) }
}

// The fewest pixels over which every grouped value advances by a fixed amount.
fn size_for(pixel: Work) -> GroupSize? {
  var size: GroupSize? = none
  for action in pixel.actions {
    :compute(op, _, :steady(a), :steady(b)) = action else continue
    (split, number) = grouped.as_split(op, a, b) else continue
    step = number.signed_step() else continue
    if number.start.as_word() is none { continue }
    period = split.divisor / step.gcd(split.divisor)
    so_far = Int(size else 1)
    size = try GroupSize.of(so_far / so_far.gcd(period) * period)
  }

  size
}

// The registers as each group finds them.
fn at_top(analysis: Analysis, counted: Trips, size: GroupSize) -> Values? {
  last = try Word.of(longest_count(counted, analysis.after_setup) / size - 1)
  from_zero = Steady { start: Formula.of_word(0), step: Formula.of_word(1) }
  each_pixel = steady.at_top(analysis.source.body, analysis.after_setup)
  Values {
    registers: each_pixel.registers.map(value => value?.per_group(size)),
    indexes: [Index { value: from_zero, range: Bounds { low: 0, high: last } }],
  }
}

// The sweep can give a lower limit than the count's formula does, if that subtracts.
fn longest_count(counted: Trips, known: [Bounds]) -> Int {
  most = Int(counted.count.bounds(known).high)
  Sweep { counter, furthest } = counted.sweep else return most
  Bounds { low, high } = counter.start.bounds(known)
  match counter.signed_step() {
    some(step) if step > 0 => min(most, (Int(furthest) - low) / step + 1)
    some(step) if step < 0 => min(most, (Int(high) - furthest) / -step + 1)
    else => most
  }
}

fn repeated(body: [Instruction], times: GroupSize) -> List<Instruction> {
  claim every state: State { identical(state.run(result), state.repeat(body, times)) }

  var all = List<Instruction>()
  for _ in 0..times { all.extend(body) }
  all
}
