// The report of dropped counters agrees with what the new code steps.

import random
import ../assembly { parse }
import ../isa { Code, Line, Loop, Register, Word }
import ../machine { Machine }
import ../tighten { Limits, tighten }

const limits = Limits { registers: 16, size: 100, copies: 1 }

// A register that a loop steps, and the values that it goes through.
data Counter { register: Register, start: Word, step: Word }

// Its counters are r2 and up, and they often have the same values. Its only work is to store.
fn draw_loop(edit rng: random.Rng) -> Loop {
  var setup = "", stores = "", steps = "", keep = List<Register>()
  count = 1 + rng.below(5)
  for counter in 2..2 + count {
    if rng.chance(0.8) { setup.add("mov r{counter}, {rng.below(2)}\n") }
    if rng.chance(0.7) {
      stores.add("stb [r{counter} + {["0", "1", "r0"][rng.below(3)]}], 0\n")
    }

    if rng.chance(0.3) { keep.push(counter) }
    steps.add("add r{counter}, r{counter}, {1 + rng.below(2)}\n")
  }

  Loop { ..parse("{setup}while r{2 + rng.below(count)} < r1\n{stores}{steps}end"), keep }
}

// Reads them off code that has one loop, by running its setup.
fn counters_in(code: Code) -> List<Counter> {
  entry = code.lines.find_where(line => line is :branch(_, _)) else panic("there's a loop")
  var camera = Machine.new(limits.registers)
  for at in 0..limits.registers { camera.registers[at] = Word(100 * (at + 1) * (at + 1)) }
  _ = camera.run(Code { lines: code.lines[..entry] }, limits.size)
  code.lines[entry..].filter_map(line => {
    :run(:compute(:add, register, _, :constant(step))) = line else return none
    Counter { register, start: camera.registers[register], step }
  })
}

fn count_like(counter: Counter, all: [Counter]) -> Int {
  all.count(other => (other.start, other.step) == (counter.start, counter.step))
}

test "a counter is reported as dropped unless a register of its own has its values" (seed: u64) {
  var rng = random.new(seed)
  for _ in 0..10 {
    source = draw_loop(edit rng)
    tightened = tighten(source, limits)
    (before, after) = (counters_in(source.code()), counters_in(tightened.code))
    remaining = before.filter(counter => not tightened.dropped_counters.has(counter.register))
    expect remaining.size + tightened.dropped_counters.size == before.size
    for counter in before {
      expect count_like(counter, remaining)
        == min(count_like(counter, before), count_like(counter, after))
    }
  }
}
