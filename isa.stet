// The camera's processor: its instructions, what they compute and how they're written.

pub module

// Every register and address is an unsigned word, and arithmetic wraps around.
pub type Word = u16

// A register's number, so 3 is r3.
pub type Register = Size

pub const max_registers = 256
pub const max_code_size = 65_536

pub type RegisterCount = Int where 1 <= it <= max_registers
pub type CodeSize = Int where 0 <= it <= max_code_size

// Code is fetched in blocks. An aligned loop's first line has a number that's a multiple of this.
pub type LoopAlignment = Int where 1 <= it <= 16

pub type Operand = register(Register) | constant(Word)

pub table Op     | mnemonic: Str {
  add            | "add"
  sub            | "sub"
  saturating_sub | "subs"
  mul            | "mul"
  div            | "div"
  bit_and        | "and"
  bit_or         | "or"
  bit_xor        | "xor"
  shift_left     | "shl"
  shift_right    | "shr"
  min            | "min"
  max            | "max"
  less           | "less"
}

// No operation traps, so one can be moved out of a loop that might never run.
pub fn Op.apply(self, a: Word, b: Word) -> Word {
  claim never panics

  match self {
    :add => a +% b
    :sub => a -% b
    :saturating_sub => a.saturating_sub(b)
    :mul => a *% b
    :div => if b == 0 { 0xffff } else { a / b }
    :bit_and => a & b
    :bit_or => a | b
    :bit_xor => a ^ b
    :shift_left => a <<% (b & 15)
    :shift_right => a >> (b & 15)
    :min => min(a, b)
    :max => max(a, b)
    :less => if a < b { 1 } else { 0 }
  }
}

// A word in memory has its low byte first, and needn't be aligned.
pub table Width | suffix: Str {
  byte          | "b"
  word          | "w"
}

pub data Address { base: Register, offset: Operand = :constant(0) }

// The place that's written comes first.
pub type Instruction =
  | move(Register, Operand)
  | compute(Op, Register, Operand, Operand)
  | load(Width, Register, Address)
  | store(Width, Address, Operand)

pub table Relation | symbol: Str {
  less             | "<"
  at_most          | "<="
  greater          | ">"
  at_least         | ">="
  equal            | "=="
  not_equal        | "!="
}

pub fn Relation.holds(self, a: Word, b: Word) -> Bool {
  match self {
    :less => a < b
    :at_most => a <= b
    :greater => a > b
    :at_least => a >= b
    :equal => a == b
    :not_equal => a != b
  }
}

pub fn Relation.negated(self) -> Relation {
  claim every a: Word {
    every b: Word { result.holds(a, b) != @holds(a, b) }
  }

  match self {
    :less => :at_least
    :at_most => :greater
    :greater => :at_most
    :at_least => :less
    :equal => :not_equal
    :not_equal => :equal
  }
}

pub data Condition { left: Operand, relation: Relation, right: Operand }

// Runs `setup` once, and then `body` for as long as `condition` holds, which may be never.
pub data Loop {
  setup: List<Instruction>,
  condition: Condition,
  body: List<Instruction>,
  // The registers that later code reads. The pass may overwrite any other, even one that the loop
  // never mentions.
  keep: List<Register>,
}

// A branch goes to the line with that index if its condition holds.
pub type Line = run(Instruction) | branch(Condition, Size)

// What the processor runs. It starts at the first line, and ends when it goes past the last.
pub data Code { lines: List<Line> = [] }

// The loop as it stands, with nothing tightened.
pub fn Loop.code(self) -> Code {
  spec top = @setup.size + 1
  claim result.lines.size == top + @body.size + 1
  claim every at, instruction in @setup { result.lines[at] == :run(instruction) }
  claim every at in top..top + @body.size { result.lines[at] == :run(@body[at - top]) }
  claim result.lines[top - 1] is :branch(is_done, exit)
    and is_done == Condition { ..@condition, relation: @condition.relation.negated() }
    and exit == result.lines.size
  claim result.lines[top + @body.size] is :branch(again, target)
    and again == @condition
    and target == top

  var code = Code {}
  code.add_all(@setup)
  code.add_while(@condition, @body)
  code
}

pub fn Code.add_all(edit self, instructions: [Instruction]) {
  for instruction in instructions { @lines.push(:run(instruction)) }
}

// Tests once on the way in and then at the bottom, so that a trip costs one branch.
pub fn Code.add_while(edit self, condition: Condition, body: [Instruction]) {
  top = @lines.size + 1
  is_done = Condition { ..condition, relation: condition.relation.negated() }
  @lines.push(:branch(is_done, top + body.size + 1))
  @add_all(body)
  @lines.push(:branch(condition, top))
}

pub fn Operand.as_register(self) -> Register? {
  if self is :register(register) { register } else { none }
}

pub fn Condition.registers(self) -> List<Register> {
  [@left, @right].filter_map(operand => operand.as_register())
}

pub fn Instruction.written(self) -> Register? {
  match self {
    :move(to, _) | :compute(_, to, _, _) | :load(_, to, _) => to
    :store(_, _, _) => none
  }
}

// A line reads up to three registers.
pub fn Line.reads(self) -> [Register?; 3] {
  match self {
    :run(:move(_, from)) => [from.as_register(), none, none]
    :run(:compute(_, _, a, b)) => [a.as_register(), b.as_register(), none]
    :run(:load(_, _, at)) => [at.base, at.offset.as_register(), none]
    :run(:store(_, at, value)) => [at.base, at.offset.as_register(), value.as_register()]
    :branch(condition, _) => [condition.left.as_register(), condition.right.as_register(), none]
  }
}

pub fn Line.written(self) -> Register? {
  if self is :run(instruction) { instruction.written() } else { none }
}

// Every register that the line reads or writes.
pub fn Line.registers(self) -> [Register?; 4] {
  [a, b, c] = @reads()
  [a, b, c, @written()]
}

pub spec fn Code.uses_only(self, count: Int) -> Bool {
  every line in @lines {
    every named in line.registers() {
      if named is some(register) { register < count }
    }
  }
}

// Finds a register that the code names, and that a processor with `count` registers lacks.
pub fn Code.missing_register(self, count: RegisterCount) -> Register? {
  claim (result is none) == @uses_only(count)

  for line in @lines {
    for named in line.registers() {
      if named is some(register) and register >= count { return register }
    }
  }

  none
}

pub spec fn Operand.uses_only(self, count: Int) -> Bool {
  self is not :register(register) or register < count
}

pub spec fn Line.uses_only(self, count: Int) -> Bool {
  every named in @registers() {
    if named is some(register) { register < count }
  }
}

pub spec fn use_only(instructions: [Instruction], count: Int) -> Bool {
  every instruction in instructions { Line.run(instruction).uses_only(count) }
}

pub spec fn Loop.uses_only(self, count: Int) -> Bool {
  use_only(@setup, count)
    and use_only(@body, count)
    and every register in @condition.registers() + @keep { register < count }
}

pub fn Loop.missing_register(self, count: RegisterCount) -> Register? {
  claim (result is none) == @uses_only(count)

  @code().missing_register(count) else @keep.first_where(register => register >= count)
}

pub Operand is Shown {
  fn text(self) -> Text {
    match self {
      :register(register) => "r{register}"
      :constant(value) => "{value}"
    }
  }
}

pub Address is Shown {
  fn text(self) -> Text {
    match @offset {
      :constant(0) => "[r{@base}]"
      :constant(offset) if offset >= 0x8000 => "[r{@base} - {0 -% offset}]"
      else => "[r{@base} + {@offset}]"
    }
  }
}

pub Instruction is Shown {
  fn text(self) -> Text {
    match self {
      :move(to, from) => "mov r{to}, {from}"
      :compute(op, to, a, b) => "{op.mnemonic} r{to}, {a}, {b}"
      :load(width, to, at) => "ld{width.suffix} r{to}, {at}"
      :store(width, at, value) => "st{width.suffix} {at}, {value}"
    }
  }
}

pub Condition is Shown {
  fn text(self) -> Text { "{@left} {@relation.symbol} {@right}" }
}

pub Line is Shown {
  fn text(self) -> Text {
    match self {
      :run(instruction) => "{instruction}"
      :branch(condition, target) => "if {condition} goto {target}"
    }
  }
}

// A listing with numbered lines.
pub Code is Shown {
  fn text(self) -> Text {
    width = "{@lines.size - 1}".size
    List.filled_by(@lines.size, at => "{"{at}".pad_start(width)}: {@lines[at]}").join("\n")
  }
}
