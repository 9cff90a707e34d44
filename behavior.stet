// What a loop and a piece of code do when they run. The pass's claims are stated in these terms.

pub module

import ./isa { Address, Code, Condition, Instruction, Loop, Operand, Register, Width, Word }
import ./machine { Access }

// There's no limit on their number, so that code with virtual registers has a meaning too.
pub spec data Registers { values: SpecMap<Register, Word> }

pub spec fn Registers.get(self, register: Register) -> Word {
  opaque

  @values.get(register) else 0
}

pub spec fn Registers.set(self, register: Register, value: Word) -> Registers {
  opaque

  claim every other: Register {
    result.get(other) == if other == register { value } else { @get(other) }
  }

  Registers { values: @values.with_entry(register, value) }
}

pub spec fn Registers.value(self, operand: Operand) -> Word {
  match operand {
    :register(register) => @get(register)
    :constant(value) => value
  }
}

pub spec fn Registers.locate(self, address: Address) -> Word {
  @get(address.base) +% @value(address.offset)
}

pub spec fn Registers.meet(self, condition: Condition) -> Bool {
  condition.relation.holds(@value(condition.left), @value(condition.right))
}

// `accesses` has every load and store so far, in order.
pub spec data Memory { bytes: SpecMap<Word, u8>, accesses: List<Access> }

pub spec fn Memory.byte(self, at: Word) -> u8 { @bytes.get(at) else 0 }

pub spec fn Memory.value(self, width: Width, at: Word) -> Word {
  opaque

  Word.wrap(@byte(at) + if width == :word { 256 * @byte(at +% 1) } else { 0 })
}

pub spec fn Memory.load(self, width: Width, at: Word) -> Memory {
  opaque

  Memory { ..self, accesses: @accesses + [:load(width, at)] }
}

pub spec fn Memory.store(self, width: Width, at: Word, value: Word) -> Memory {
  opaque

  low = @bytes.with_entry(at, u8(value % 256))
  match width {
    :byte => Memory { bytes: low, accesses: @accesses + [:store(width, at, value % 256)] }
    :word => Memory {
      bytes: low.with_entry(at +% 1, u8(value / 256)),
      accesses: @accesses + [:store(width, at, value)],
    }
  }
}

pub spec data State { registers: Registers, memory: Memory }

pub spec fn State.set(self, register: Register, value: Word) -> State {
  State { ..self, registers: @registers.set(register, value) }
}

pub spec fn State.load(self, width: Width, to: Register, at: Word) -> State {
  State { registers: @registers.set(to, @memory.value(width, at)), memory: @memory.load(width, at) }
}

pub spec fn State.store(self, width: Width, at: Word, value: Word) -> State {
  State { ..self, memory: @memory.store(width, at, value) }
}

pub spec fn State.execute(self, instruction: Instruction) -> State {
  match instruction {
    :move(to, from) => @set(to, @registers.value(from))
    :compute(op, to, a, b) => @set(to, op.apply(@registers.value(a), @registers.value(b)))
    :load(width, to, from) => @load(width, to, @registers.locate(from))
    :store(width, to, from) => @store(width, @registers.locate(to), @registers.value(from))
  }
}

pub spec fn State.run(self, instructions: [Instruction]) -> State {
  last = instructions.last() else return self
  @run(instructions[..instructions.size - 1]).execute(last)
}

pub proof fn State.runs_in_turn(self, first: [Instruction], second: [Instruction]) {
  claim identical(@run(first + second), @run(first).run(second))

  if second.size > 0 {
    shorter = second[..second.size - 1]
    @runs_in_turn(first, shorter)
  }
}

// Runs the body that many times, whatever the loop's condition says.
pub spec fn State.repeat(self, body: [Instruction], times: Int) -> State {
  if times <= 0 { self } else { @repeat(body, times - 1).run(body) }
}

// A number of steps or iterations, with no upper limit.
pub spec data Count { value: Int } where value >= 0

// Whether the two have made the same accesses, and hold the same in memory and in these registers.
pub spec fn State.agrees(self, other: State, registers: Set<Register>) -> Bool {
  identical(@memory, other.memory) and every register: Register {
    if registers.has(register) { @registers.get(register) == other.registers.get(register) }
  }
}

// How far a run has got.
pub spec data Run { state: State, has_ended: Bool }

// Whether two runs have made the same accesses, and have either both ended, with the same values in
// the kept registers, or are both still going.
pub spec fn Run.matches(self, other: Run, keep: [Register]) -> Bool {
  identical(@state.memory, other.state.memory)
    and @has_ended == other.has_ended
    and (not @has_ended or every register in keep {
      @state.registers.get(register) == other.state.registers.get(register)
    })
}

// The loop after it has tried its condition that many times, and run its body each time it held.
pub spec fn run_loop(source: Loop, start: State, tests: Int) -> Run {
  if tests <= 0 {
    return Run { state: start.run(source.setup), has_ended: false }
  }

  before = run_loop(source, start, tests - 1)
  if before.has_ended or not before.state.registers.meet(source.condition) {
    Run { ..before, has_ended: true }
  } else {
    Run { ..before, state: before.state.run(source.body) }
  }
}

// A point in the run of a loop, and one in the run of what replaces it.
pub spec data Meeting { tests: Int, steps: Int }

// Code that's about to run the line `at`.
pub spec data Position { state: State, at: Int }

// Code that has ended stays where it is.
pub spec fn step(code: Code, position: Position) -> Position {
  Position { state, at } = position
  line = code.lines.get(at) else return position
  match line {
    :run(instruction) => Position { state: state.execute(instruction), at: at + 1 }
    :branch(condition, target) => Position {
      state,
      at: if state.registers.meet(condition) { target } else { at + 1 },
    }
  }
}

// Where the code is after that many instructions.
pub spec fn position_after(code: Code, start: State, steps: Int) -> Position {
  if steps <= 0 { return Position { state: start, at: 0 } }
  step(code, position_after(code, start, steps - 1))
}

pub spec fn run_code(code: Code, start: State, steps: Int) -> Run {
  Position { state, at } = position_after(code, start, steps)
  Run { state, has_ended: at >= code.lines.size }
}

// Whether the two runs match at some point where each has gone at least this far.
pub spec fn meet(code: Code, source: Loop, start: State, least: Int) -> Bool {
  any point: Meeting {
    point.tests >= least
      and point.steps >= least
      and run_code(code, start, point.steps)
        .matches(run_loop(source, start, point.tests), source.keep)
  }
}

// From any registers and memory, however far both have run, they match again later. A list of
// accesses only grows, so they make the same ones in the same order, and one ends if the other
// does.
pub spec fn does_the_same(code: Code, source: Loop) -> Bool {
  every start: State {
    every least: Count { meet(code, source, start, least.value) }
  }
}

// The main loop begins after the code's first branch, which is its test on the way in.
pub spec fn main_top(code: Code) -> Int {
  (code.lines.find_where(line => line is :branch(_, _)) else code.lines.size) + 1
}

// Whether the code begins that many trips round its main loop, one every `trip_size` instructions.
pub spec fn makes_trips(code: Code, start: State, trip_size: Int, trips: Int) -> Bool {
  every trip in 0..trips {
    position_after(code, start, main_top(code) + trip * trip_size).at == main_top(code)
  }
}

// Whether the main loop is `trip_size` lines long, and each trip round it makes the accesses of
// `copies` of the source's iterations.
pub spec fn has_pace(code: Code, source: Loop, trip_size: Int, copies: Int) -> Bool {
  trip_size >= 1
    and code.lines.get(main_top(code) + trip_size - 1) is some(:branch(_, target))
    and target == main_top(code)
    and every start: State {
      every trips: Count {
        if makes_trips(code, start, trip_size, trips.value) {
          source_run = run_loop(source, start, trips.value * copies)
          code_run = run_code(code, start, main_top(code) + trips.value * trip_size)
          not source_run.has_ended and identical(code_run.state.memory, source_run.state.memory)
        }
      }
    }
}
