// Random loops, which lean toward counters, addresses and values near wraparound.

import random
import ../isa {
  Address, Code, Condition, Instruction, Loop, Op, Operand, Register, Relation, Width, Word,
}
import ../tighten { Limits, RowLengths, Tightened, tighten }
import ./model { Cost }
import ./rows { first_line }

// `names` has the registers that the current loop may use. The first is its counter, and the second
// is usually its limit.
pub type Maker { rng: random.Rng, names: List<Register> = [] }

pub fn Maker.new(seed: u64) -> Maker { Maker { rng: random.new(seed) } }

fn Maker.pick<T: Copy>(edit self, choices: [T]) -> T { choices[@rng.below(choices.size)] }

pub fn Maker.word(edit self) -> Word {
  match @rng.below(8) {
    0 => Word(@rng.below(65_536))
    1 => Word(65_535 - @rng.below(12))
    2 => Word(1 << @rng.below(16))
    3 => Word(4096 * @rng.below(16))
    else => Word(@rng.below(12))
  }
}

fn Maker.register(edit self) -> Register { @names[@rng.below(@names.size)] }

// The counter and its limit are seldom written.
fn Maker.target(edit self) -> Register {
  if @rng.chance(0.05) { @register() } else { @names[2 + @rng.below(@names.size - 2)] }
}

fn Maker.operand(edit self) -> Operand {
  match @rng.below(5) {
    0 => :register(@names[0])
    1 | 2 => :register(@register())
    else => :constant(@word())
  }
}

fn Maker.access(edit self, base: Register) -> Instruction {
  address = Address { base, offset: @operand() }
  width = @pick(Width.all)
  if @rng.chance(0.5) {
    :load(width, @target(), address)
  } else {
    :store(width, address, @operand())
  }
}

fn Maker.grouped_value(edit self, to: Register) -> List<Instruction> {
  bits = @rng.below(4)
  (op, constant) = @pick([
    (Op.shift_right, bits),
    (Op.div, bits),
    (:bit_and, (1 << bits) - 1),
    (:bit_and, -(1 << bits)),
  ])
  [
    :compute(@pick([Op.add, :mul]), to, :register(@names[0]), :constant(@word())),
    :compute(op, to, :register(@pick([to, @names[0]])), :constant(Word.wrap(constant))),
  ]
}

fn Maker.fragment(edit self) -> List<Instruction> {
  to = @target()
  match @rng.below(9) {
    0 => [:move(to, @operand())]
    1 => [:compute(@pick([Op.add, :sub]), to, :register(to), @operand())]
    2 => [:compute(@pick([Op.add, :sub, :mul]), to, @operand(), @operand())]
    3 => [:compute(@pick(Op.all), to, @operand(), @operand())]
    4 => [@access(@register())]
    5 => @grouped_value(to) + [@access(if @rng.chance(0.7) { to } else { @register() })]
    else => [
      :compute(@pick([Op.mul, :mul, :shift_left]), to, :register(@names[0]), @operand()),
      :compute(@pick([Op.add, :sub]), to, @operand(), :register(to)),
      @access(to),
    ]
  }
}

fn Maker.fragments(edit self, most: Size) -> List<Instruction> {
  var instructions = List<Instruction>()
  for _ in 0..@rng.below(most + 1) { instructions.append(@fragment()) }
  instructions
}

// With few registers, instructions often disturb each other's counters and temporaries. With many,
// they leave little room for pointers.
fn Maker.choose_names(edit self) {
  count = @pick([4, 7, 7, 7, 7, 16, 40])
  highest = if @rng.chance(0.1) { isa.max_registers } else { count }
  @names = List<Register>.filled_by(count, at => highest - 1 - at)
  @rng.shuffle(edit @names)
}

pub fn Maker.source(edit self) -> Loop {
  @choose_names()
  (counter, limit) = (@names[0], @names[1])
  var setup = @fragments(2)
  if @rng.chance(0.5) { setup.push(:move(counter, :constant(@word()))) }
  if @rng.chance(0.3) {
    setup.push(
      :compute(
        :bit_and,
        counter,
        :register(counter),
        :constant(@pick([Word(0xfffe), 0xfff8, 0xf8])),
      )
    )
  }

  if @rng.chance(0.5) {
    setup.push(
      :compute(@pick([Op.min, :max, :bit_and]), limit, :register(limit), :constant(@word()))
    )
  }

  step = if @rng.chance(0.8) { @pick([Word(1), 1, 1, 2, 3, 65_534, 65_535]) } else { @word() }
  var body = @fragments(max(7, @names.size))
  body.insert(
    @rng.below(body.size + 1),
    :compute(:add, counter, :register(counter), :constant(step)),
  )

  var left = Operand.register(counter)
  var right = if @rng.chance(0.8) { Operand.register(limit) } else { @operand() }
  if @rng.chance(0.2) { swap(edit left, edit right) }
  usual: Relation = if step < 0x8000 { :less } else { :greater }
  relation = if @rng.chance(0.4) { usual } else { @pick(Relation.all) }
  keep = List.filled_by(@rng.below(@names.size), _ => @register())
  Loop { setup, condition: Condition { left, relation, right }, body, keep }
}

// Limits that the latest loop fits as it stands.
pub fn Maker.limits(edit self, source: Loop) -> Limits {
  highest = @names.max() else panic("a loop has been made")
  Limits {
    registers: min(highest + 1 + @rng.below(12), isa.max_registers),
    size: source.setup.size + source.body.size + 2 + @rng.below(@pick([60, 60, 400])),
    copies: if @rng.chance(0.01) { 65_535 } else { @pick([1, 2, 3, 5, 32, 32, 32, 200]) },
  }
}

// The lines of each loop in the code, with its branch.
fn loops_in(code: Code) -> List<List<isa.Line>> {
  var found = List<List<isa.Line>>()
  for at, line in code.lines {
    if line is :branch(_, top) and top <= at { found.push(copy code.lines[top..at + 1]) }
  }

  found
}

fn is_access(instruction: Instruction) -> Bool { instruction is :load(_, _, _) | :store(_, _, _) }

// What a run should cost, if the main loop does `copies` pixels on each trip that it can.
fn expected_instructions(tightened: Tightened, iterations: Size) -> Int {
  sizes = loops_in(tightened.code).map(lines => lines.size)
  tail = sizes.get(1) else 0
  tightened.code.lines.size
    - sizes.sum()
    + iterations / tightened.copies * tightened.trip_size
    + iterations % tightened.copies * tail
}

fn check_shape(source: Loop, limits: Limits, tightened: Tightened) {
  expect tightened.code.lines.size <= limits.size
  expect 1 <= tightened.copies <= limits.copies

  trip = loops_in(tightened.code)[0]
  expect trip.size == tightened.trip_size
  expect trip.count(line => line is :run(instruction) and is_access(instruction))
    == source.body.count(is_access) * tightened.copies
}

// The simulator has just the registers in the limits, and refuses code that names any other.
fn Maker.check_run(edit self, source: Loop, limits: Limits, tightened: Tightened, longest: Size) {
  var registers = List.filled_by(limits.registers, _ => @word())
  if @rng.chance(0.6) {
    registers[@names[1]] = Word.wrap(registers[@names[0]] + @rng.below(longest) - 30)
  }

  model.Report { verdict, ended } = model.report(source, tightened.code, registers, longest)
  if verdict != :same {
    panic("{verdict} from {registers}, keeping {source.keep}:\n{source.code()}\n\n{tightened.code}")
  }

  // A counter that wraps leaves all that comes afterward to the tail.
  if ended is some(Cost { iterations, instructions })
      and tightened.exit_test != :counter_might_wrap {
    expect instructions == expected_instructions(tightened, iterations)
  }
}

// Tightens a random loop under random limits, which it fits as it stands, and checks every rule.
fn Maker.try_one(edit self, runs: Size, longest: Size) {
  source = @source()
  limits = @limits(source)
  tightened = tighten(source, limits)
  check_shape(source, limits, tightened)
  expect tightened.trip_size <= (source.body.size + 1) * tightened.copies
  for _ in 0..runs { @check_run(source, limits, tightened, longest) }
}

test "random loops touch the same addresses, and give the same results" (seed: u64) {
  set_time_limit(300s)
  var maker = Maker.new(seed)
  for _ in 0..30 { maker.try_one(6, 80) }
}

test "random loops are followed until every counter has come full circle" (seed: u64) {
  set_time_limit(300s)
  var maker = Maker.new(seed)
  for _ in 0..3 { maker.try_one(2, 70_000) }
}

test "a loop that's over the size limit is accepted if it fits once it's tightened" (seed: u64) {
  set_time_limit(300s)
  var maker = Maker.new(seed)
  for _ in 0..30 {
    source = maker.source()
    roomy = maker.limits(source)
    size = tighten(source, Limits { ..roomy, copies: 1 }).code.lines.size
    if size >= source.code().lines.size { continue }

    limits = Limits { ..roomy, size }
    tightened = tighten(source, limits)
    check_shape(source, limits, tightened)
    for _ in 0..3 { maker.check_run(source, limits, tightened, 80) }
  }
}

test "random loops keep every rule, whatever lengths they're given" (seed: u64) {
  set_time_limit(300s)
  var maker = Maker.new(seed)
  for _ in 0..5 {
    source = maker.source()
    limits = maker.limits(source)
    (a, b) = (maker.word(), maker.word())
    tightened = tighten(source, limits, RowLengths(min(a, b), max(a, b)))
    check_shape(source, limits, tightened)
    expect tightened.trip_size <= (source.body.size + 1) * tightened.copies
    for _ in 0..3 { maker.check_run(source, limits, tightened, 80) }
  }
}

test "random loops keep every rule, whatever alignment they're given" (seed: u64) {
  set_time_limit(300s)
  var maker = Maker.new(seed)
  for _ in 0..5 {
    source = maker.source()
    alignment = 1 + maker.rng.below(16)
    limits = Limits { ..maker.limits(source), alignment }
    (a, b) = (maker.word(), maker.word())
    lengths = if maker.rng.chance(0.3) { some(RowLengths(min(a, b), max(a, b))) } else { none }
    tightened = tighten(source, limits, lengths)
    check_shape(source, limits, tightened)
    expect tightened.trip_size <= (source.body.size + 1) * tightened.copies
    if first_line(tightened.code) % alignment != 0 {
      expect tightened.code == source.code()
      has_room = (source.setup.size + 1).round_up(alignment) + source.body.size < limits.size
      expect lengths is not none or not has_room
    }

    for _ in 0..3 { maker.check_run(source, limits, tightened, 80) }
  }
}
