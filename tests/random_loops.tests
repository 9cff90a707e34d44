// Random loops, which lean toward counters, addresses and values near wraparound.

import random
import ../isa {
  Address, Condition, Instruction, Loop, Op, Operand, Register, Relation, Width, Word,
}
import ../tighten { Limits, tighten }
import ./model

// With few registers, instructions often disturb each other's counters and temporaries.
const source_registers = 7

type Maker { rng: random.Rng }

fn Maker.pick<T: Copy>(edit self, choices: [T]) -> T { choices[@rng.below(choices.size)] }

fn Maker.word(edit self) -> Word {
  match @rng.below(8) {
    0 => Word(@rng.below(65_536))
    1 => Word(65_535 - @rng.below(12))
    2 => Word(1 << @rng.below(16))
    3 => Word(4096 * @rng.below(16))
    else => Word(@rng.below(12))
  }
}

fn Maker.register(edit self) -> Register { @rng.below(source_registers) }

// r0 is usually the counter and r1 its limit, so those are seldom written.
fn Maker.target(edit self) -> Register {
  if @rng.chance(0.05) { @register() } else { 2 + @rng.below(source_registers - 2) }
}

fn Maker.operand(edit self) -> Operand {
  match @rng.below(5) {
    0 => :register(0)
    1 | 2 => :register(@register())
    else => :constant(@word())
  }
}

fn Maker.access(edit self, base: Register) -> Instruction {
  address = Address { base, offset: @operand() }
  width = @pick(Width.all)
  if @rng.chance(0.5) {
    :load(width, @target(), address)
  } else {
    :store(width, address, @operand())
  }
}

fn Maker.fragment(edit self) -> List<Instruction> {
  to = @target()
  match @rng.below(8) {
    0 => [:move(to, @operand())]
    1 => [:compute(@pick([Op.add, :sub]), to, :register(to), @operand())]
    2 => [:compute(@pick([Op.add, :sub, :mul]), to, @operand(), @operand())]
    3 => [:compute(@pick(Op.all), to, @operand(), @operand())]
    4 => [@access(@register())]
    else => [
      :compute(@pick([Op.mul, :mul, :shift_left]), to, :register(0), @operand()),
      :compute(@pick([Op.add, :sub]), to, @operand(), :register(to)),
      @access(to),
    ]
  }
}

fn Maker.fragments(edit self, most: Size) -> List<Instruction> {
  var instructions = List<Instruction>()
  for _ in 0..@rng.below(most + 1) { instructions.append(@fragment()) }
  instructions
}

fn Maker.source(edit self) -> Loop {
  var setup = @fragments(2)
  if @rng.chance(0.5) { setup.push(:move(0, :constant(@word()))) }
  if @rng.chance(0.5) {
    setup.push(:compute(@pick([Op.min, :max, :bit_and]), 1, :register(1), :constant(@word())))
  }

  step = if @rng.chance(0.8) { @pick([Word(1), 1, 1, 2, 3, 65_534, 65_535]) } else { @word() }
  var body = @fragments(7)
  body.insert(@rng.below(body.size + 1), :compute(:add, 0, :register(0), :constant(step)))

  var left = Operand.register(0)
  var right = if @rng.chance(0.8) { Operand.register(1) } else { @operand() }
  if @rng.chance(0.2) { swap(edit left, edit right) }
  usual: Relation = if step < 0x8000 { :less } else { :greater }
  relation = if @rng.chance(0.4) { usual } else { @pick(Relation.all) }
  keep = List.filled_by(@rng.below(6), _ => @register())
  Loop { setup, condition: Condition { left, relation, right }, body, keep }
}

// Tightens a random loop under random limits, which it fits as it stands, and checks every rule.
fn Maker.try_one(edit self, runs: Size, max_iterations: Size) {
  source = @source()
  limits = Limits {
    registers: source_registers + @rng.below(12),
    size: source.setup.size + source.body.size + 2 + @rng.below(60),
  }

  tightened = tighten(source, limits)
  expect tightened.code.lines.size <= limits.size
  expect tightened.trip_size <= (source.body.size + 1) * tightened.copies
  for _ in 0..runs {
    var registers = List.filled_by(limits.registers, _ => @word())
    if @rng.chance(0.6) {
      registers[1] = Word.wrap(registers[0] + @rng.below(max_iterations) - 30)
    }

    verdict = model.compare(source, tightened.code, registers, max_iterations)
    if verdict != :same {
      panic(
        "{verdict} from {registers}, keeping {source.keep}:\n{source.code()}\n\n{tightened.code}"
      )
    }
  }
}

test "random loops touch the same addresses, and give the same results" (seed: u64) {
  set_time_limit(300s)
  var maker = Maker { rng: random.new(seed) }
  for _ in 0..30 { maker.try_one(6, 80) }
}

test "random loops are followed until every counter has come full circle" (seed: u64) {
  set_time_limit(300s)
  var maker = Maker { rng: random.new(seed) }
  maker.try_one(2, 70_000)
}
