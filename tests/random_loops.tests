// Random loops keep every rule, under any limits, lengths and alignment.

import ../isa { Code, Instruction, Loop, Word }
import ../tighten { Limits, RowLengths, Tightened, tighten }
import ./maker { Maker }
import ./model { Cost }
import ./rows { first_line }

// The lines of each loop in the code, with its branch.
fn loops_in(code: Code) -> List<List<isa.Line>> {
  var found = List<List<isa.Line>>()
  for at, line in code.lines {
    if line is :branch(_, top) and top <= at { found.push(copy code.lines[top..at + 1]) }
  }

  found
}

fn is_access(instruction: Instruction) -> Bool { instruction is :load(_, _, _) | :store(_, _, _) }

// What a run should cost, if the main loop does `copies` pixels on each trip that it can.
fn expected_instructions(tightened: Tightened, iterations: Size) -> Int {
  sizes = loops_in(tightened.code).map(lines => lines.size)
  tail = sizes.get(1) else 0
  tightened.code.lines.size
    - sizes.sum()
    + iterations / tightened.copies * tightened.trip_size
    + iterations % tightened.copies * tail
}

fn check_shape(source: Loop, limits: Limits, tightened: Tightened) {
  expect tightened.code.lines.size <= limits.size
  expect 1 <= tightened.copies <= limits.copies

  trip = loops_in(tightened.code)[0]
  expect trip.size == tightened.trip_size
  expect trip.count(line => line is :run(instruction) and is_access(instruction))
    == source.body.count(is_access) * tightened.copies
}

// The simulator has just the registers in the limits, and refuses code that names any other.
fn Maker.check_run(edit self, source: Loop, limits: Limits, tightened: Tightened, longest: Size) {
  var registers = List.filled_by(limits.registers, _ => @word())
  if @rng.chance(0.6) {
    registers[@names[1]] = Word.wrap(registers[@names[0]] + @rng.below(longest) - 30)
  }

  model.Report { verdict, ended } = model.report(source, tightened.code, registers, longest)
  if verdict != :same {
    panic("{verdict} from {registers}, keeping {source.keep}:\n{source.code()}\n\n{tightened.code}")
  }

  // A counter that wraps leaves all that comes afterward to the tail.
  if ended is some(Cost { iterations, instructions })
      and tightened.exit_test != :counter_might_wrap {
    expect instructions == expected_instructions(tightened, iterations)
  }
}

// Tightens a random loop under random limits, which it fits as it stands, and checks every rule.
fn Maker.try_one(edit self, runs: Size, longest: Size) {
  source = @source()
  limits = @limits(source)
  tightened = tighten(source, limits)
  check_shape(source, limits, tightened)
  expect tightened.trip_size <= (source.body.size + 1) * tightened.copies
  for _ in 0..runs { @check_run(source, limits, tightened, longest) }
}

test "random loops touch the same addresses, and give the same results" (seed: u64) {
  set_time_limit(300s)
  var maker = Maker.new(seed)
  for _ in 0..30 { maker.try_one(6, 80) }
}

test "random loops are followed until every counter has come full circle" (seed: u64) {
  set_time_limit(300s)
  var maker = Maker.new(seed)
  for _ in 0..3 { maker.try_one(2, 70_000) }
}

test "a loop that's over the size limit is accepted if it fits once it's tightened" (seed: u64) {
  set_time_limit(300s)
  var maker = Maker.new(seed)
  for _ in 0..30 {
    source = maker.source()
    roomy = maker.limits(source)
    size = tighten(source, Limits { ..roomy, copies: 1 }).code.lines.size
    if size >= source.code().lines.size { continue }

    limits = Limits { ..roomy, size }
    tightened = tighten(source, limits)
    check_shape(source, limits, tightened)
    for _ in 0..3 { maker.check_run(source, limits, tightened, 80) }
  }
}

test "random loops keep every rule, whatever lengths they're given" (seed: u64) {
  set_time_limit(300s)
  var maker = Maker.new(seed)
  for _ in 0..5 {
    source = maker.source()
    limits = maker.limits(source)
    (a, b) = (maker.word(), maker.word())
    tightened = tighten(source, limits, RowLengths(min(a, b), max(a, b)))
    check_shape(source, limits, tightened)
    expect tightened.trip_size <= (source.body.size + 1) * tightened.copies
    for _ in 0..3 { maker.check_run(source, limits, tightened, 80) }
  }
}

test "random loops keep every rule, whatever alignment they're given" (seed: u64) {
  set_time_limit(300s)
  var maker = Maker.new(seed)
  for _ in 0..5 {
    source = maker.source()
    alignment = 1 + maker.rng.below(16)
    limits = Limits { ..maker.limits(source), alignment }
    (a, b) = (maker.word(), maker.word())
    lengths = if maker.rng.chance(0.3) { some(RowLengths(min(a, b), max(a, b))) } else { none }
    tightened = tighten(source, limits, lengths)
    check_shape(source, limits, tightened)
    expect tightened.trip_size <= (source.body.size + 1) * tightened.copies
    if first_line(tightened.code) % alignment != 0 {
      expect tightened.code == source.code()
      has_room = (source.setup.size + 1).round_up(alignment) + source.body.size < limits.size
      expect lengths is not none or not has_room
    }

    for _ in 0..3 { maker.check_run(source, limits, tightened, 80) }
  }
}
