// What a loop and a piece of code do when they run. The pass's claims are stated in these terms.

pub module

import ./isa { Address, Code, Condition, Instruction, Loop, Operand, Register, Width, Word }
import ./machine { Access }

// There's no limit on their number, so that code with virtual registers has a meaning too.
pub spec data Registers { values: SpecMap<Register, Word> }

pub spec fn Registers.get(self, register: Register) -> Word {
  opaque

  @values.get(register) else 0
}

pub spec fn Registers.set(self, register: Register, value: Word) -> Registers {
  opaque

  claim every other: Register {
    result.get(other) == if other == register { value } else { @get(other) }
  }

  Registers { values: @values.with_entry(register, value) }
}

pub spec fn Registers.value(self, operand: Operand) -> Word {
  match operand {
    :register(register) => @get(register)
    :constant(value) => value
  }
}

pub spec fn Registers.locate(self, address: Address) -> Word {
  @get(address.base) +% @value(address.offset)
}

pub spec fn Registers.meet(self, condition: Condition) -> Bool {
  condition.relation.holds(@value(condition.left), @value(condition.right))
}

// `accesses` has every load and store so far, in order.
pub spec data Memory { bytes: SpecMap<Word, u8>, accesses: List<Access> }

pub spec fn Memory.byte(self, at: Word) -> u8 { @bytes.get(at) else 0 }

pub spec fn Memory.value(self, width: Width, at: Word) -> Word {
  opaque

  Word.wrap(@byte(at) + if width == :word { 256 * @byte(at +% 1) } else { 0 })
}

pub spec fn Memory.load(self, width: Width, at: Word) -> Memory {
  opaque

  Memory { ..self, accesses: @accesses + [:load(width, at)] }
}

pub spec fn Memory.store(self, width: Width, at: Word, value: Word) -> Memory {
  opaque

  low = @bytes.with_entry(at, u8(value % 256))
  match width {
    :byte => Memory { bytes: low, accesses: @accesses + [:store(width, at, value % 256)] }
    :word => Memory {
      bytes: low.with_entry(at +% 1, u8(value / 256)),
      accesses: @accesses + [:store(width, at, value)],
    }
  }
}

pub spec data State { registers: Registers, memory: Memory }

pub spec fn State.set(self, register: Register, value: Word) -> State {
  State { ..self, registers: @registers.set(register, value) }
}

pub spec fn State.load(self, width: Width, to: Register, at: Word) -> State {
  State { registers: @registers.set(to, @memory.value(width, at)), memory: @memory.load(width, at) }
}

pub spec fn State.store(self, width: Width, at: Word, value: Word) -> State {
  State { ..self, memory: @memory.store(width, at, value) }
}

pub spec fn State.execute(self, instruction: Instruction) -> State {
  match instruction {
    :move(to, from) => @set(to, @registers.value(from))
    :compute(op, to, a, b) => @set(to, op.apply(@registers.value(a), @registers.value(b)))
    :load(width, to, from) => @load(width, to, @registers.locate(from))
    :store(width, to, from) => @store(width, @registers.locate(to), @registers.value(from))
  }
}

pub spec fn State.run(self, instructions: [Instruction]) -> State {
  last = instructions.last() else return self
  @run(instructions[..instructions.size - 1]).execute(last)
}

pub proof fn State.runs_in_turn(self, first: [Instruction], second: [Instruction]) {
  claim identical(@run(first + second), @run(first).run(second))

  if second.size > 0 {
    shorter = second[..second.size - 1]
    @runs_in_turn(first, shorter)
    prove (first + second)[..first.size + shorter.size] == first + shorter
  }
}

// Runs the body that many times, whatever the loop's condition says.
pub spec fn State.repeat(self, body: [Instruction], times: Int) -> State {
  if times <= 0 { self } else { @repeat(body, times - 1).run(body) }
}

// A number of steps or iterations, with no upper limit.
pub spec data Count { value: Int } where value >= 0

// Whether the two have made the same accesses, and hold the same in memory and in these registers.
pub spec fn State.agrees(self, other: State, registers: Set<Register>) -> Bool {
  identical(@memory, other.memory) and every register: Register {
    if registers.has(register) { @registers.get(register) == other.registers.get(register) }
  }
}

// How far a run has got.
pub spec data Run { state: State, has_ended: Bool }

// Whether two runs have made the same accesses, and have either both ended, with the same values in
// the kept registers, or are both still going.
pub spec fn Run.matches(self, other: Run, keep: [Register]) -> Bool {
  identical(@state.memory, other.state.memory)
    and @has_ended == other.has_ended
    and (not @has_ended or every register in keep {
      @state.registers.get(register) == other.state.registers.get(register)
    })
}

// The loop after it has tried its condition that many times, and run its body each time it held.
pub spec fn run_loop(source: Loop, start: State, tests: Int) -> Run {
  if tests <= 0 {
    return Run { state: start.run(source.setup), has_ended: false }
  }

  before = run_loop(source, start, tests - 1)
  if before.has_ended or not before.state.registers.meet(source.condition) {
    Run { ..before, has_ended: true }
  } else {
    Run { ..before, state: before.state.run(source.body) }
  }
}

// A point in the run of a loop, and one in the run of what replaces it.
pub spec data Meeting { tests: Int, steps: Int }
