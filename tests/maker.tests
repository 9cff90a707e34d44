// Makes random loops, which lean toward counters, addresses and values near wraparound.

import random
import ../isa {
  Address, Condition, Instruction, Loop, Op, Operand, Register, Relation, Width, Word,
}
import ../tighten { Limits }

// `names` has the registers that the current loop may use. The first is its counter, and the second
// is usually its limit.
pub data Maker { rng: random.Rng, names: List<Register> = [] }

pub fn Maker.new(seed: u64) -> Maker { Maker { rng: random.new(seed) } }

fn Maker.pick<T: Copy>(edit self, choices: [T]) -> T { choices[@rng.below(choices.size)] }

pub fn Maker.word(edit self) -> Word {
  match @rng.below(8) {
    0 => Word(@rng.below(65_536))
    1 => Word(65_535 - @rng.below(12))
    2 => Word(1 << @rng.below(16))
    3 => Word(4096 * @rng.below(16))
    else => Word(@rng.below(12))
  }
}

fn Maker.register(edit self) -> Register { @names[@rng.below(@names.size)] }

// The counter and its limit are seldom written.
fn Maker.target(edit self) -> Register {
  if @rng.chance(0.05) { @register() } else { @names[2 + @rng.below(@names.size - 2)] }
}

fn Maker.operand(edit self) -> Operand {
  match @rng.below(5) {
    0 => :register(@names[0])
    1 | 2 => :register(@register())
    else => :constant(@word())
  }
}

fn Maker.access(edit self, base: Register) -> Instruction {
  address = Address { base, offset: @operand() }
  width = @pick(Width.all)
  if @rng.chance(0.5) {
    :load(width, @target(), address)
  } else {
    :store(width, address, @operand())
  }
}

fn Maker.grouped_value(edit self, to: Register) -> List<Instruction> {
  bits = @rng.below(4)
  (op, constant) = @pick([
    (Op.shift_right, bits),
    (Op.div, bits),
    (:bit_and, (1 << bits) - 1),
    (:bit_and, -(1 << bits)),
  ])
  [
    :compute(@pick([Op.add, :mul]), to, :register(@names[0]), :constant(@word())),
    :compute(op, to, :register(@pick([to, @names[0]])), :constant(Word.wrap(constant))),
  ]
}

fn Maker.fragment(edit self) -> List<Instruction> {
  to = @target()
  match @rng.below(9) {
    0 => [:move(to, @operand())]
    1 => [:compute(@pick([Op.add, :sub]), to, :register(to), @operand())]
    2 => [:compute(@pick([Op.add, :sub, :mul]), to, @operand(), @operand())]
    3 => [:compute(@pick(Op.all), to, @operand(), @operand())]
    4 => [@access(@register())]
    5 => @grouped_value(to) + [@access(if @rng.chance(0.7) { to } else { @register() })]
    else => [
      :compute(@pick([Op.mul, :mul, :shift_left]), to, :register(@names[0]), @operand()),
      :compute(@pick([Op.add, :sub]), to, @operand(), :register(to)),
      @access(to),
    ]
  }
}

fn Maker.fragments(edit self, most: Size) -> List<Instruction> {
  var instructions = List<Instruction>()
  for _ in 0..@rng.below(most + 1) { instructions.append(@fragment()) }
  instructions
}

// With few registers, instructions often disturb each other's counters and temporaries. With many,
// they leave little room for pointers.
fn Maker.choose_names(edit self) {
  count = @pick([4, 7, 7, 7, 7, 16, 40])
  highest = if @rng.chance(0.1) { isa.max_registers } else { count }
  @names = List<Register>.filled_by(count, at => highest - 1 - at)
  @rng.shuffle(edit @names)
}

pub fn Maker.source(edit self) -> Loop {
  @choose_names()
  (counter, limit) = (@names[0], @names[1])
  var setup = @fragments(2)
  if @rng.chance(0.5) { setup.push(:move(counter, :constant(@word()))) }
  if @rng.chance(0.3) {
    setup.push(
      :compute(
        :bit_and,
        counter,
        :register(counter),
        :constant(@pick([Word(0xfffe), 0xfff8, 0xf8])),
      )
    )
  }

  if @rng.chance(0.5) {
    setup.push(
      :compute(@pick([Op.min, :max, :bit_and]), limit, :register(limit), :constant(@word()))
    )
  }

  step = if @rng.chance(0.8) { @pick([Word(1), 1, 1, 2, 3, 65_534, 65_535]) } else { @word() }
  var body = @fragments(max(7, @names.size))
  body.insert(
    @rng.below(body.size + 1),
    :compute(:add, counter, :register(counter), :constant(step)),
  )

  var left = Operand.register(counter)
  var right = if @rng.chance(0.8) { Operand.register(limit) } else { @operand() }
  if @rng.chance(0.2) { swap(edit left, edit right) }
  usual: Relation = if step < 0x8000 { :less } else { :greater }
  relation = if @rng.chance(0.4) { usual } else { @pick(Relation.all) }
  keep = List.filled_by(@rng.below(@names.size), _ => @register())
  Loop { setup, condition: Condition { left, relation, right }, body, keep }
}

// Limits that the latest loop fits as it stands.
pub fn Maker.limits(edit self, source: Loop) -> Limits {
  highest = @names.max() else panic("a loop has been made")
  Limits {
    registers: min(highest + 1 + @rng.below(12), isa.max_registers),
    size: source.setup.size + source.body.size + 2 + @rng.below(@pick([60, 60, 400])),
    copies: if @rng.chance(0.01) { 65_535 } else { @pick([1, 2, 3, 5, 32, 32, 32, 200]) },
  }
}
