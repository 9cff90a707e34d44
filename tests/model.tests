// A slow, plain meaning for a loop, which calls nothing in the package. New code is run on the
// package's simulator and compared with this.

import random
import ../isa { Code, Condition, Instruction, Loop, Op, Operand, Word }
import ../machine { Access, Machine, RunError }

const words = 65_536
const noise: List<u8> = noise_bytes()

fn noise_bytes() -> List<u8> {
  var rng = random.new(1)
  pattern = rng.bytes(1021)
  List.filled_by(words, at => pattern[at % 1021])
}

type Model { registers: List<Int>, memory: List<u8>, accesses: List<Access> = [] }

fn calculate(op: Op, a: Int, b: Int) -> Int {
  exact = match op {
    :add => a + b
    :sub => a - b
    :saturating_sub => if a > b { a - b } else { 0 }
    :mul => a * b
    :div => if b == 0 { -1 } else { a / b }
    :bit_and => a & b
    :bit_or => a | b
    :bit_xor => a ^ b
    :shift_left => a * Int(2).pow(b % 16)
    :shift_right => a / Int(2).pow(b % 16)
    :min => if a < b { a } else { b }
    :max => if a < b { b } else { a }
    :less => Int(a < b)
  }

  exact.floor_mod(words)
}

fn Model.get(self, operand: Operand) -> Int {
  match operand {
    :register(register) => @registers[register]
    :constant(value) => Int(value)
  }
}

fn Model.holds(self, condition: Condition) -> Bool {
  gap = @get(condition.left) - @get(condition.right)
  match condition.relation {
    :less => gap < 0
    :at_most => gap <= 0
    :greater => gap > 0
    :at_least => gap >= 0
    :equal => gap == 0
    :not_equal => gap != 0
  }
}

fn Model.run(edit self, instructions: [Instruction]) {
  for instruction in instructions {
    match instruction {
      :move(to, from) => @registers[to] = @get(from)
      :compute(op, to, a, b) => @registers[to] = calculate(op, @get(a), @get(b))
      :load(width, to, from) => {
        at = (@registers[from.base] + @get(from.offset)) % words
        @registers[to] = Int(@memory[at])
        if width == :word { @registers[to] += 256 * Int(@memory[(at + 1) % words]) }
        @accesses.push(:load(width, Word(at)))
      }
      :store(width, to, from) => {
        at = (@registers[to.base] + @get(to.offset)) % words
        value = @get(from) % (if width == :word { words } else { 256 })
        @memory[at] = u8(value % 256)
        if width == :word { @memory[(at + 1) % words] = u8(value / 256) }
        @accesses.push(:store(width, Word(at), Word(value)))
      }
    }
  }
}

pub type Verdict = same | other_accesses | other_registers | never_ends

// If the source hasn't ended after `max_iterations`, the code has to match it up to there.
pub fn compare(source: Loop, code: Code, registers: [Word], max_iterations: Size) -> Verdict {
  var model = Model { registers: registers.map(value => Int(value)), memory: noise }
  model.run(source.setup)
  for _ in 0..max_iterations {
    if not model.holds(source.condition) { break }
    model.run(source.body)
  }

  var processor = Machine { registers, memory: noise }, accesses = List<Access>(), has_ended = true
  max_steps = code.lines.size + max_iterations * (2 * source.body.size + 2)
  _ = processor.watch(code, max_steps, access => accesses.push(access)) catch :out_of_steps {
    has_ended = false
  }

  if model.holds(source.condition) {
    return if accesses.first_items(model.accesses.size) == model.accesses {
      :same
    } else {
      :other_accesses
    }
  }

  if not has_ended { return :never_ends }
  if accesses != model.accesses or processor.memory != model.memory { return :other_accesses }
  if source.keep.any(at => processor.registers[at] != model.registers[at]) {
    return :other_registers
  }

  :same
}

// Registers for one of the samples, with a row of this length.
pub fn row_registers(count: Size, length: Word) -> List<Word> {
  var registers = List.filled_by(count, at => Word.wrap(60_000 + 1_234 * at))
  registers[1] = length
  registers
}
