// A slow, plain meaning for a loop, which calls nothing in the package. New code is run on the
// package's simulator and compared with this.

import random
import ../isa { Code, Condition, Instruction, Loop, Op, Operand, Word }
import ../machine { Access, Machine, RunError }

const words = 65_536
const noise: List<u8> = noise_bytes()

fn noise_bytes() -> List<u8> {
  var rng = random.new(1)
  pattern = rng.bytes(1021)
  List.filled_by(words, at => pattern[at % 1021])
}

type Model {
  registers: List<Int>,
  memory: List<u8>,
  accesses: List<Access> = [],
  iterations: Size = 0,
}

fn calculate(op: Op, a: Int, b: Int) -> Int {
  exact = match op {
    :add => a + b
    :sub => a - b
    :saturating_sub => if a > b { a - b } else { 0 }
    :mul => a * b
    :div => if b == 0 { -1 } else { a / b }
    :bit_and => a & b
    :bit_or => a | b
    :bit_xor => a ^ b
    :shift_left => a * Int(2).pow(b % 16)
    :shift_right => a / Int(2).pow(b % 16)
    :min => if a < b { a } else { b }
    :max => if a < b { b } else { a }
    :less => Int(a < b)
  }

  exact.floor_mod(words)
}

fn Model.get(self, operand: Operand) -> Int {
  match operand {
    :register(register) => @registers[register]
    :constant(value) => Int(value)
  }
}

fn Model.holds(self, condition: Condition) -> Bool {
  gap = @get(condition.left) - @get(condition.right)
  match condition.relation {
    :less => gap < 0
    :at_most => gap <= 0
    :greater => gap > 0
    :at_least => gap >= 0
    :equal => gap == 0
    :not_equal => gap != 0
  }
}

fn Model.run(edit self, instructions: [Instruction]) {
  for instruction in instructions {
    match instruction {
      :move(to, from) => @registers[to] = @get(from)
      :compute(op, to, a, b) => @registers[to] = calculate(op, @get(a), @get(b))
      :load(width, to, from) => {
        at = (@registers[from.base] + @get(from.offset)) % words
        @registers[to] = Int(@memory[at])
        if width == :word { @registers[to] += 256 * Int(@memory[(at + 1) % words]) }
        @accesses.push(:load(width, Word(at)))
      }
      :store(width, to, from) => {
        at = (@registers[to.base] + @get(to.offset)) % words
        value = @get(from) % (if width == :word { words } else { 256 })
        @memory[at] = u8(value % 256)
        if width == :word { @memory[(at + 1) % words] = u8(value / 256) }
        @accesses.push(:store(width, Word(at), Word(value)))
      }
    }
  }
}

// Stops early if the loop ends.
fn Model.iterate(edit self, source: Loop, most: Size) {
  for _ in 0..most {
    if not @holds(source.condition) { break }
    @run(source.body)
    @iterations += 1
  }
}

pub type Verdict = same | other_accesses | other_registers | never_ends | ends_early

// What a comparison found. `ended` is none if the source was still running.
pub data Report { verdict: Verdict, ended: Cost? = none }
pub data Cost { iterations: Size, instructions: Size }

// If neither has ended after `max_iterations`, the code has to match the source up to there.
pub fn report(source: Loop, code: Code, registers: [Word], max_iterations: Size) -> Report {
  var model = Model { registers: registers.map(value => Int(value)), memory: noise }
  model.run(source.setup)
  model.iterate(source, max_iterations)

  var processor = Machine { registers, memory: noise }, accesses = List<Access>()
  max_steps = code.lines.size + max_iterations * (2 * source.body.size + 2)
  instructions = processor.watch(
    code,
    max_steps,
    access => accesses.push(access),
  ) catch :out_of_steps {
    if not model.holds(source.condition) { return Report { verdict: :never_ends } }
    is_same = accesses.first_items(model.accesses.size) == model.accesses
    return Report { verdict: if is_same { :same } else { :other_accesses } }
  }

  // Faster code may have ended further on, so the model catches up. Unrolled trips cover less than
  // a word's worth of iterations, and each other iteration takes an instruction.
  model.iterate(source, words + instructions)
  verdict: Verdict = if model.holds(source.condition) {
    :ends_early
  } else if accesses != model.accesses or processor.memory != model.memory {
    :other_accesses
  } else if source.keep.any(at => processor.registers[at] != model.registers[at]) {
    :other_registers
  } else {
    :same
  }

  Report { verdict, ended: Cost { iterations: model.iterations, instructions } }
}

pub fn compare(source: Loop, code: Code, registers: [Word], max_iterations: Size) -> Verdict {
  report(source, code, registers, max_iterations).verdict
}

// Registers for one of the samples, with a row of this length.
pub fn row_registers(count: Size, length: Word) -> List<Word> {
  var registers = List.filled_by(count, at => Word.wrap(60_000 + 1_234 * at))
  registers[1] = length
  registers
}
