// What the pass learns about a loop: its counters, its work, and how many times it runs.

import ../behavior { Count, Registers, State }
import ../isa { Condition, Instruction, Loop, Register, RegisterCount, Word }
import ./bounds { Bounds }
import ./steady { Steady, Values }
import ./trips { Comparison, Trips }
import ./work { Work }

pub data Analysis {
  source: Loop,
  after_setup: List<Bounds>,
  counters: Map<Register, Steady>,
  work: Frozen<Work>,
  trips: Trips?,
}

// The registers that the loop's test or later code reads.
pub spec fn Analysis.is_observed(self, register: Register) -> Bool {
  @source.keep.has(register) or @source.condition.registers().has(register)
}

// The source's state after that many iterations.
pub spec fn Analysis.state(self, entry: State, done: Int) -> State {
  entry.repeat(@source.body, done)
}

// Each register that matters is a counter, is carried by the work, or keeps its value.
pub spec fn Analysis.explains(self, entry: State, done: Int) -> Bool {
  now = @state(entry, done).registers
  @work.after(entry, done).agrees(@state(entry, done), @work.carried) and every register: Register {
    if @counters.get(register) is some(value) {
      now.get(register) == value.at(entry.registers, Word.wrap(done))
    } else if @is_observed(register) and not @work.carried.has(register) {
      now.get(register) == entry.registers.get(register)
    } else {
      true
    }
  }
}

pub spec fn Analysis.is_counted_by(self, counted: Trips, entry: State) -> Bool {
  count = counted.count.value(entry.registers)
  (every done in 0..Int(count) { @state(entry, done).registers.meet(@source.condition) })
    and not (counted.is_exact and @state(entry, count).registers.meet(@source.condition))
    and counted.keeps_to_sweep(entry.registers)
}

// Whether the registers are within the bounds that the setup keeps them to.
pub spec fn Analysis.admits(self, base: Registers) -> Bool {
  bounds.hold(@after_setup, base)
    and (@trips is not some(counted) or counted.count.value(base) <= counted.most)
}

// Whether all that was learned is true of a run whose setup leaves this state.
pub spec fn Analysis.is_true_of(self, entry: State) -> Bool {
  @admits(entry.registers)
    and (every done: Count { @explains(entry, done.value) })
    and (@trips is not some(counted) or @is_counted_by(counted, entry))
}

pub spec fn Analysis.is_well_formed(self) -> Bool {
  (every register: Register {
    if @counters.has(register) or @work.carried.has(register) or @is_observed(register) {
      register < isa.max_registers and not (@counters.has(register) and @work.carried.has(register))
    }
  })
    and every register: Register {
      if work.needs(@work.actions, register) { @work.carried.has(register) }
    }
}

pub spec fn Analysis.is_sound(self) -> Bool {
  @is_well_formed()
    and @after_setup.size <= isa.max_registers
    and @source.uses_only(@after_setup.size)
    and every start: State { @is_true_of(start.run(@source.setup)) }
}

pub fn analyze(source: Loop, registers: RegisterCount) -> Analysis {
  proved require source.uses_only(registers)
  claim result.source == source and result.is_sound()

  after_setup = bounds.after_setup(source.setup, registers)
  top = steady.at_top(source.body, after_setup)
  counted = count_trips(source.condition, source.setup, top, after_setup)
  analysis = Analysis {
    source,
    after_setup,
    counters: top.counters(),
    work: Frozen.of(work.extract(source, top)),
    trips: counted,
  }

  prove every entry: State {
    if analysis.admits(entry.registers) { analysis.is_true_of(entry) }
  } by {
    prove top.describe(entry.registers, 0, entry.registers) by {
      first = Count { value: 0 }
      prove top.describe(
        entry.registers,
        Word.wrap(first.value),
        entry.repeat(source.body, first.value).registers,
      )
    }

    prove every done: Count { analysis.explains(entry, done.value) }
  }

  analysis
}

fn count_trips(condition: Condition, setup: [Instruction], top: Values, known: [Bounds]) -> Trips? {
  proved require isa.use_only(setup, isa.max_registers)
  proved require every register in condition.registers() { register < top.registers.size }
  claim every base: Registers {
    every k: Word {
      every now: Registers {
        if result is some(counted) and bounds.hold(known, base) and top.describe(base, k, now) {
          if k < counted.count.value(base) {
            now.meet(condition)
          } else {
            not (counted.is_exact and k == counted.count.value(base) and now.meet(condition))
          }
        }
      }
    }
  }

  claim every base: Registers {
    if result is some(counted)
        and bounds.hold(known, base)
        and counted.count.value(base) <= counted.most {
      counted.keeps_to_sweep(base)
    }
  }

  claim every start: State {
    base = start.run(setup).registers
    if result is some(counted) and bounds.hold(known, base) {
      counted.count.value(base) <= counted.most
    }
  }

  (left, right) = (try top.of(condition.left), try top.of(condition.right))
  Comparison { left, relation: condition.relation, right }.trips(setup, known)
}
