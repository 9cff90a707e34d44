// Writes the new loop that a plan describes, with virtual registers.

import ../behavior { Count, Meeting, Registers, State, run_loop }
import ../isa { Address, Condition, Instruction, Operand, Register, Word }
import ./analysis { Analysis }
import ./draft { Draft, While, first_virtual }
import ./formula { Formula }
import ./plan { Driver, LoopPlan, Plan }
import ./pointers { Pointers }
import ./setup { Setup }
import ./steady { Steady }
import ./trips { Copies }
import ./work { Action, Input, Place, Turn, Work }

part proofs/trip, proofs/grouped_trip, proofs/rewrite

// With groups or more than one copy, the main loop does as many whole trips as are certain to be
// needed, and a tail with a single copy does the rest.
pub fn write(analysis: Analysis, chosen: Plan, copies: Copies) -> Draft {
  require copies == 1 or chosen.driver is not none
  require copies % chosen.group_size() == 0
  proved require analysis.is_well_formed() and plan.allows(analysis, chosen)
  proved require every start: State { analysis.is_true_of(start.run(analysis.source.setup)) }
  claim result.replaces(analysis.source, copies)

  var writer = Writer.new(analysis, chosen.each_pixel.pointers), loops = List<While>()
  var exit_test = analysis.source.condition, needs_tail = true
  spec var main = writer
  if chosen.driver is some(Driver { pointer, trips }) {
    if chosen.exit_test == :rewritten { exit_test = writer.is_short_of(pointer, trips.count) }
    if copies > 1 or chosen.each_group is not none {
      unrolled = trips.rounded_down(copies)
      does_every_pixel = copies == 1 and trips.is_exact
      condition = if does_every_pixel { exit_test } else { writer.is_short_of(pointer, unrolled) }
      if chosen.each_group is some(each_group) {
        var inner = writer.for_groups(each_group)
        loops.push(While { condition, body: inner.trip(copies / chosen.group_size()) })
        inner.return_to(edit writer)
        spec main = inner
      } else {
        loops.push(While { condition, body: writer.trip(copies) })
        spec main = writer
      }

      prove main.serves(chosen) and writer.hosts(main)
      needs_tail = not (trips.is_exact and unrolled == trips.count)
    }
  }

  spec before_tail = writer
  if needs_tail {
    loops.push(While { condition: exit_test, body: writer.trip(1) })
  }

  added = writer.finish_setup(chosen.final_values)
  spec extra = added
  written = Draft { setup: analysis.source.setup + added, loops, keep: analysis.source.keep }

  spec job = Job { analysis, chosen, copies, writer, main, added: extra, written }
  prove writer.has_finished(before_tail)
  prove if job.is_unrolled() { writer.hosts(main) }
  prove if job.is_unrolled() { main.advances(written.loops[0].body, job.groups_per_trip()) }
  prove every entry: State { job.is_exit_test(exit_test, entry) }
  prove every entry: State {
    if job.is_unrolled() { job.is_main_test(written.loops[0].condition, entry) }
  }

  prove if needs_tail {
    writer.advances(written.loops[written.loops.size - 1].body, 1)
  }

  // Together, those say that each loop has the right test and the right body.
  prove every entry: State { job.has_loops(entry) }

  proof job.is_right()
  written
}

type Writer {
  work: read Work,
  pointers: read Pointers,
  pointer_registers: List<Register>,
  setup: Setup,
  // The trip that's being written, and the copy of the body that it has reached.
  body: List<Instruction> = [],
  copy_index: Word = 0,
  // Where the current copy of the body has the source's temporaries, and its steady operands.
  temporaries: Map<Register, Register> = Map(),
  operands: Map<Address, Register> = Map(),
}
  claim plan.has_routes(@work, @pointers)
  claim every register: Register {
    if work.needs(@work.actions, register) { @work.carried.has(register) }
  }

  claim @pointers.routes_are_right() and @pointer_registers.size == @pointers.all.size
  claim every register: Register {
    if @work.carried.has(register) {
      register < first_virtual and @setup.overwritten.has(register)
    }
  }

  // Each pointer has a register to itself.
  claim every index, register in @pointer_registers {
    not @work.carried.has(register)
      and (every earlier in 0..index { @pointer_registers[earlier] != register })
      and if @pointers.all[index].counter is some(counter) {
        register == counter and register < first_virtual and @setup.overwritten.has(register)
      } else {
        @setup.lent.has(register)
      }
  }

  claim every _, register in @temporaries { @is_temporary(register) }
  claim every sum, register in @operands {
    @is_temporary(register) and every start: State {
      @now(start).registers.get(register) == start.registers.locate(sum)
    }
  }

  claim every start: State {
    every register: Register {
      if not @work.carried.has(register) and not @is_temporary(register) {
        @now(start).registers.get(register) == start.registers.get(register)
      }
    }
  }

fn Writer.new(analysis: Analysis, shared: Pointers) -> Writer {
  proved require analysis.is_well_formed() and plan.has_counters(analysis, shared.all)
  proved require shared.routes_are_right() and plan.has_routes(analysis.work, shared)
  claim result.body.is_empty() and result.temporaries.is_empty()
  claim identical(result.work, analysis.work) and identical(result.pointers, shared)
  claim every register: Register {
    result.setup.overwritten.has(register)
      == (analysis.counters.has(register) or analysis.work.carried.has(register))
  }

  var ahead = Setup.new(analysis.counters.keys() + analysis.work.carried.keys())
  var pointer_registers = List<Register>()
  for at, pointer in shared.all {
    invariant pointer_registers.size == at
    invariant ahead.overwritten == analysis.counters.keys() + analysis.work.carried.keys()
    invariant every index, register in pointer_registers {
      (every earlier in 0..index { pointer_registers[earlier] != register })
        and if shared.all[index].counter is some(counter) {
          register == counter
        } else {
          ahead.lent.has(register)
        }
    }

    pointer_registers.push(pointer.counter else ahead.fresh_register())
  }

  Writer { work: analysis.work, pointers: shared, pointer_registers, setup: ahead }
}

// The pointers start late, so that each can take over the register that it starts from. The
// counters are overwritten last, once nothing needs their first values.
fn Writer.finish_setup(edit self, final_values: Map<Register, Formula>) -> List<Instruction> {
  proved require every counter, _ in final_values {
    counter < first_virtual and @setup.overwritten.has(counter)
  }

  claim @has_finished(old self)
  claim every entry: State { @sets_up(entry, entry.run(result), final_values) }

  moves = @final_moves(final_values)
  spec ready = self
  for index, pointer in @pointers.all {
    invariant @has_finished(ready)
    invariant every entry: State { @has_started(entry, index) }

    if pointer.counter is not none { continue }
    @start_pointer(index)
  }

  prove every entry: State {
    @sets_up(entry, entry.run(@setup.instructions + moves), final_values)
  } by {
    entry.runs_in_turn(@setup.instructions, moves)
    prove ready.assigns(moves, final_values, entry, @setup.outcome(entry))
  }

  @setup.instructions + moves
}

fn Writer.start_pointer(edit self, index: Size) {
  proved require index < @pointers.all.size and @pointers.all[index].counter is none
  claim @has_finished(old self)
  claim every entry: State {
    if (old self).has_started(entry, index) { @has_started(entry, index + 1) }
  }

  claim @setup.next_virtual >= old @setup.next_virtual
  claim every register in 0..old @setup.next_virtual {
    @setup.lent.has(register) == (old @setup).lent.has(register) and every entry: State {
      @setup.outcome(entry).registers.get(register)
        == if register == @pointer_registers[index] {
          @pointers.all[index].value.start.value(entry.registers)
        } else {
          (old @setup).outcome(entry).registers.get(register)
        }
    }
  }

  start = @setup.operand(@pointers.all[index].value.start)
  @setup.start(@pointer_registers[index], start)
}

fn Writer.final_moves(edit self, final_values: Map<Register, Formula>) -> List<Instruction> {
  proved require every counter, _ in final_values {
    counter < first_virtual and @setup.overwritten.has(counter)
  }

  claim @continues(old self)
  claim every entry: State {
    every now: State { @assigns(result, final_values, entry, now) }
  }

  var moves = List<Instruction>()
  for counter, value in final_values {
    invariant @continues(old self)
    invariant every entry: State {
      every now: State {
        if @holds_setup(entry, now) {
          identical(now.run(moves).memory, now.memory) and every register: Register {
            now.run(moves).registers.get(register)
              == if final_values.get(register) is some(last) and not _rest.has(register) {
                last.value(entry.registers)
              } else {
                now.registers.get(register)
              }
          }
        }
      }
    }

    moves.push(:move(counter, @setup.operand(value)))
  }

  moves
}

// A condition that holds until a pointer has advanced by that many iterations.
fn Writer.is_short_of(edit self, pointer: Size, iterations: Formula) -> Condition {
  proved require pointer < @pointers.all.size
  claim @continues(old self) and @body == old @body and identical(@temporaries, old @temporaries)
  claim every entry: State {
    @stops_at(result, pointer, entry, iterations.value(entry.registers))
  }

  end = @setup.operand(@pointers.all[pointer].value.after(iterations))
  Condition { left: :register(@pointer_registers[pointer]), relation: :not_equal, right: end }
}

// That many copies of the work, followed by one step of each pointer.
fn Writer.trip(edit self, copies: Copies) -> List<Instruction> {
  proved require @body.is_empty() and @temporaries.is_empty()
  claim @continues(old self) and @body.is_empty() and @temporaries.is_empty()
  claim @advances(result, copies)

  for index in 0..copies {
    invariant every trip: Trip {
      if @is_ready(trip) { @tracks(trip, @work.after(trip.entry, trip.done + index)) }
    }

    spec earlier = self
    @add_copy(Word(index))
    prove every trip: Trip {
      if @is_ready(trip) {
        @tracks(trip, @work.after(trip.entry, trip.done + index + 1))
      }
    } by {
      prove earlier.is_ready(trip)
      prove identical(@turn(trip), work.turn(trip.entry, trip.done + index))
    }
  }

  spec worked = self
  @temporaries.clear()
  @operands.clear()
  copied = replace(edit @body, [])
  steps = @step_pointers(copies)
  prove every trip: Trip {
    if @is_ready(trip) { @arrives(trip, trip.start.run(copied + steps), copies) }
  } by {
    prove worked.is_ready(trip)
    middle = trip.start.run(copied)
    prove @can_begin(Trip { ..trip, start: middle })
    trip.start.runs_in_turn(copied, steps)
  }

  prove every start: State { @spares(start, start.run(copied + steps)) } by {
    start.runs_in_turn(copied, steps)
  }

  copied + steps
}

// A writer whose iterations are groups, and whose setup goes on from this one's.
fn Writer.for_groups(self, each_group: LoopPlan) -> Writer {
  from each_group
  proved require each_group.builds_on(@work, @pointers.all)
  claim result.body.is_empty() and result.temporaries.is_empty() and result.branches_from(self)
  claim identical(result.work, each_group.groups.work)
    and identical(result.pointers, each_group.pointers)

  var ahead = @setup, pointer_registers = @pointer_registers
  for at in @pointers.all.size..each_group.pointers.all.size {
    invariant pointer_registers.size == at and ahead.extends(@setup)
    invariant every index, register in pointer_registers {
      (every earlier in 0..index { pointer_registers[earlier] != register })
        and if index < @pointer_registers.size {
          register == @pointer_registers[index]
        } else {
          ahead.lent.has(register) and register >= @setup.next_virtual
        }
    }

    pointer_registers.push(ahead.fresh_register())
  }

  Writer {
    work: each_group.groups.work,
    pointers: each_group.pointers,
    pointer_registers,
    setup: ahead,
  }
}

// Starts the pointers that this writer has and `outer` doesn't, and then hands the setup back.
fn Writer.return_to(edit self, edit outer: Writer) {
  proved require @branches_from(outer) and outer.body.is_empty() and outer.temporaries.is_empty()
  claim @has_finished(old self) and outer.hosts(self)
  claim outer.continues(old outer) and outer.body.is_empty() and outer.temporaries.is_empty()

  for index in outer.pointers.all.size..@pointers.all.size {
    invariant @has_finished(old self) and @branches_from(outer)
    invariant every entry: State {
      every earlier in outer.pointers.all.size..index {
        @setup.outcome(entry).registers.get(@pointer_registers[earlier])
          == @pointers.all[earlier].value.start.value(entry.registers)
      }
    }

    @start_pointer(index)
  }

  outer.setup = @setup
}

fn Writer.step_pointers(edit self, copies: Copies) -> List<Instruction> {
  claim @continues(old self) and @body == old @body and identical(@temporaries, old @temporaries)
  claim every start: State { moves_only(@pointer_registers, start, start.run(result)) }
  claim every trip: Trip {
    if @can_begin(trip) {
      @points_to(trip.entry, trip.done + copies, trip.start.run(result), @pointer_registers.size)
    }
  }

  var steps = List<Instruction>()
  for index, pointer in @pointers.all {
    invariant @continues(old self)
      and @body == old @body
      and identical(@temporaries, old @temporaries)
    invariant every start: State {
      moves_only(@pointer_registers[..index], start, start.run(steps))
    }

    invariant every trip: Trip {
      if @can_begin(trip) {
        @points_to(trip.entry, trip.done + copies, trip.start.run(steps), index)
      }
    }

    spec earlier = self
    spec stepped = steps
    register = @pointer_registers[index]
    step = @setup.operand(pointer.value.step.scaled(copies))
    steps.push(:compute(:add, register, :register(register), step))
    prove every trip: Trip {
      if @can_begin(trip) {
        @points_to(trip.entry, trip.done + copies, trip.start.run(steps), index + 1)
      }
    } by {
      prove earlier.can_begin(trip)
      now = trip.start.run(stepped).registers
      prove now.get(register) == pointer.value.at(trip.entry.registers, trip.first())
      prove step is not :register(held) or not @pointer_registers.has(held)
      prove now.value(step) == trip.start.registers.value(step)
      prove now.value(step) == @setup.outcome(trip.entry).registers.value(step)
      prove now.value(step) == pointer.value.step.value(trip.entry.registers) *% copies
      pointer.value.advances(trip.entry.registers, trip.done, copies)
    }
  }

  steps
}

fn Writer.add_copy(edit self, index: Word) {
  claim @continues(old self) and @copy_index == index
  claim every trip: Trip {
    every reached: State {
      if @can_begin(trip) and (old self).tracks(trip, reached) {
        @tracks(trip, @turn(trip).run(@work.actions, reached))
      }
    }
  }

  @copy_index = index
  @operands.clear()
  for at, action in @work.actions {
    invariant every trip: Trip {
      every reached: State {
        if @can_begin(trip) and (old self).tracks(trip, reached) {
          @tracks(trip, @turn(trip).run(@work.actions[..at], reached))
        }
      }
    }

    invariant every register: Register {
      if work.writes(@work.actions[..at], register) { @has_source(register) }
    }

    prove every register: Register {
      if action.reads(register) { @has_source(register) }
    } by {
      work.still_needs(@work.actions, at + 1, register)
    }

    prove every value: Steady {
      if action.has_value(value) { @has_route(value) }
    }

    @add_action(action)
  }
}

// The inputs are looked up before the target is renamed, since an action may read what it writes.
fn Writer.add_action(edit self, action: Action) {
  proved require @can_perform(action)
  claim every register: Register {
    if (old self).has_source(register) or action.written() == register { @has_source(register) }
  }

  claim @continues(old self) and @copy_index == old @copy_index
  claim every trip: Trip {
    every reached: State {
      if @can_begin(trip) and (old self).tracks(trip, reached) {
        @tracks(trip, @turn(trip).perform(action, reached))
      }
    }
  }

  instruction = @instruction(action)
  prove every trip: Trip {
    every reached: State {
      if @can_begin(trip) and (old self).tracks(trip, reached) { @tracks(trip, reached) }
    }
  }

  @add_renamed(instruction)
}

// The result still writes the source's register.
fn Writer.instruction(edit self, action: Action) -> Instruction {
  proved require @can_perform(action)
  claim @prepares(old self) and result.written() == action.written()
  claim every trip: Trip {
    every reached: State {
      if @can_begin(trip) and @tracks(trip, reached) {
        same_effect(
          @now(trip.start).execute(result),
          @turn(trip).perform(action, reached),
          action.written(),
        )
      }
    }
  }

  match action {
    :move(to, :steady(value)) if not value.is_fixed() => {
      sum = @route(value)
      :compute(:add, to, :register(sum.base), sum.offset)
    }
    :move(to, from) => :move(to, @operand(from))
    :compute(op, to, a, b) => :compute(op, to, @operand(a), @operand(b))
    :load(width, to, from) => :load(width, to, @address(from))
    :store(width, to, from) => :store(width, @address(to), @operand(from))
  }
}

// A target that isn't carried gets a new register each time that it's written.
fn Writer.add_renamed(edit self, instruction: Instruction) {
  claim every register: Register {
    if (old self).has_source(register) or instruction.written() == register {
      @has_source(register)
    }
  }

  claim @continues(old self) and @copy_index == old @copy_index
  claim every trip: Trip {
    every before: State {
      every after: State {
        if (old self).tracks(trip, before)
            and same_effect(
              (old self).now(trip.start).execute(instruction),
              after,
              instruction.written(),
            )
            and differ_only_in(instruction.written(), before, after) {
          @tracks(trip, after)
        }
      }
    }
  }

  renamed: Instruction = match instruction {
    :move(to, from) => :move(@target(to), from)
    :compute(op, to, a, b) => :compute(op, @target(to), a, b)
    :load(width, to, from) => :load(width, @target(to), from)
    :store(_, _, _) => instruction
  }

  @body.push(renamed)
}

fn Writer.target(edit self, register: Register) -> Register {
  if @work.carried.has(register) { return register }
  renamed = @setup.fresh_register()
  @temporaries[register] = renamed
  renamed
}

fn Writer.source(self, register: Register) -> Register {
  proved require @has_source(register)

  if @work.carried.has(register) { register } else { @temporaries[register] }
}

fn Writer.operand(edit self, input: Input) -> Operand {
  proved require @can_read(input)
  claim @prepares(old self) and @has_issued(result)
  claim every trip: Trip {
    every reached: State {
      if @can_begin(trip) and @tracks(trip, reached) {
        @now(trip.start).registers.value(result) == @turn(trip).input(input, reached.registers)
      }
    }
  }

  match input {
    :varying(register) => :register(@source(register))
    :steady(value) if value.is_fixed() => @setup.operand(value.start)
    :steady(value) => :register(@add_up(@route(value)))
  }
}

// A register that holds a pointer plus an offset.
fn Writer.add_up(edit self, sum: Address) -> Register {
  proved require @pointer_registers.has(sum.base) and @setup.is_fixed(sum.offset)
  claim @prepares(old self) and @has_issued(:register(result))
  claim every start: State {
    @now(start).registers.get(result) == start.registers.locate(sum)
  }

  if sum.offset == :constant(0) { return sum.base }
  if @operands.get(sum) is some(known) { return known }
  register = @setup.fresh_register()
  @body.push(:compute(:add, register, :register(sum.base), sum.offset))
  @operands[sum] = register
  register
}

fn Writer.address(edit self, place: Place) -> Address {
  proved require @can_reach(place)
  claim @prepares(old self) and @has_issued(:register(result.base)) and @has_issued(result.offset)
  claim every trip: Trip {
    every reached: State {
      if @can_begin(trip) and @tracks(trip, reached) {
        @now(trip.start).registers.locate(result) == @turn(trip).place(place, reached.registers)
      }
    }
  }

  match place {
    :indexed(index, offset) => Address { base: @source(index), offset: @operand(offset) }
    :steady(value) if value.is_fixed() => Address {
      base: @setup.register(Formula { ..value.start, constant: 0 }),
      offset: :constant(value.start.constant),
    }
    :steady(value) => @route(value)
  }
}

// An advancing value, as a pointer and an offset.
fn Writer.route(edit self, value: Steady) -> Address {
  proved require @pointers.routes.has(value)
  claim @prepares(old self)
  claim @pointer_registers.has(result.base) and @setup.is_fixed(result.offset)
  claim every trip: Trip {
    if @can_begin(trip) {
      trip.start.registers.locate(result)
        == value.at(trip.entry.registers, trip.first() +% @copy_index)
    }
  }

  route = @pointers.routes[value]
  offset = route.offset.plus_times(@copy_index, value.step)
  Address { base: @pointer_registers[route.pointer], offset: @setup.operand(offset) }
}
