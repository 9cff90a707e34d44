// A simulator of the processor, for trying code and counting its instructions.

pub module

import ./behavior { State }
import ./isa { Address, Code, Instruction, Operand, Register, RegisterCount, Width, Word }

pub const memory_size = 65_536

pub type Registers = List<Word> where 1 <= it.size <= isa.max_registers
pub type Memory = List<u8> where it.size == memory_size

pub data Machine { registers: Registers, memory: Memory }

// An access has its address, and a store also has the value that reached memory.
pub type Access = load(Width, Word) | store(Width, Word, Word)

pub type RunError = no_such_register(Register) | out_of_steps

pub RunError is Shown {
  fn text(self) -> Text {
    match self {
      :no_such_register(register) => "the machine has no r{register}"
      :out_of_steps => "the code hadn't ended after max_steps instructions"
    }
  }
}

// All of its registers and memory are zero.
pub fn Machine.new(registers: RegisterCount) -> Machine {
  Machine { registers: List.filled(registers, Word(0)), memory: List.filled(memory_size, u8(0)) }
}

// Whether the machine has this state's registers and memory.
pub spec fn Machine.is_in(self, state: State) -> Bool {
  (every register, value in @registers { state.registers.get(register) == value })
    and every at: Word { state.memory.byte(at) == @memory[at] }
}

// Returns the number of instructions that ran. A loop may never end, hence `max_steps`.
pub fn Machine.run(edit self, code: Code, max_steps: Size) -> Size fails RunError {
  @watch(code, max_steps, _ => {})
}

// Like `run`, and reports each load and store as it happens.
pub fn Machine.watch(edit self, code: Code, max_steps: Size, report: fn(Access)) -> Size
    fails RunError {
  // It runs code just as the pass's claims say that code runs.
  claim every start: State {
    if succeeds and (old self).is_in(start) {
      run = behavior.run_code(code, start, result)
      run.has_ended and @is_in(run.state)
    }
  }

  if code.missing_register(@registers.size) is some(register) { fail :no_such_register(register) }

  var at = 0, steps = 0
  while at < code.lines.size {
    decreases max_steps - steps
    invariant every start: State {
      position = behavior.position_after(code, start, steps)
      if (old self).is_in(start) { position.at == at and @is_in(position.state) }
    }

    if steps >= max_steps { fail :out_of_steps }
    steps += 1
    match code.lines[at] {
      :run(instruction) => {
        if @execute(instruction) is some(access) { report(access) }
        at += 1
      }
      :branch(condition, target) => {
        is_taken = condition.relation.holds(@value(condition.left), @value(condition.right))
        at = if is_taken { target } else { at + 1 }
      }
    }
  }

  steps
}

inline fn Machine.execute(edit self, instruction: Instruction) -> Access? {
  claim every state: State {
    if (old self).is_in(state) {
      after = state.execute(instruction)
      @is_in(after)
        and after.memory.accesses
          == state.memory.accesses + if result is some(access) { [access] } else { [] }
    }
  }

  match instruction {
    :move(to, from) => @registers[to] = @value(from)
    :compute(op, to, a, b) => @registers[to] = op.apply(@value(a), @value(b))
    :load(width, to, from) => {
      at = @locate(from)
      high = if width == :word { Word(@memory[at +% 1]) } else { 0 }
      @registers[to] = (high << 8) | Word(@memory[at])
      return :load(width, at)
    }
    :store(width, to, from) => {
      at = @locate(to)
      value = if width == :word { @value(from) } else { @value(from) & 0xff }
      @memory[at] = u8.wrap(value)
      if width == :word { @memory[at +% 1] = u8(value >> 8) }
      return :store(width, at, value)
    }
  }

  none
}

fn Machine.value(self, operand: Operand) -> Word {
  match operand {
    :register(register) => @registers[register]
    :constant(value) => value
  }
}

fn Machine.locate(self, address: Address) -> Word {
  @registers[address.base] +% @value(address.offset)
}
