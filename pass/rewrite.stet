// Writes the new loop that a plan describes, with virtual registers.

import ../isa { Address, Condition, Instruction, Operand, Register, Word }
import ./draft { Draft, While }
import ./formula { Formula }
import ./plan { Analysis, Driver, Plan }
import ./pointers { Pointers }
import ./setup { Setup }
import ./steady { Steady }
import ./trips { Copies }
import ./work { Action, Input, Place, Work }

// With more than one copy, the main loop does as many whole trips as are certain to be needed, and
// a tail with a single copy does the rest.
pub fn write(analysis: Analysis, chosen: Plan, copies: Copies) -> Draft {
  require copies == 1 or chosen.driver is not none

  var writer = Writer.new(analysis, chosen.pointers), loops = List<While>()
  var exit_test = analysis.source.condition, needs_tail = true
  if chosen.driver is some(Driver { pointer, trips, .. }) {
    if chosen.exit_test == :rewritten { exit_test = writer.is_short_of(pointer, trips.count) }
    if copies > 1 {
      unrolled = trips.rounded_down(copies)
      loops.push(While {
        condition: writer.is_short_of(pointer, unrolled),
        body: writer.trip(copies),
      })

      needs_tail = not (trips.is_exact and unrolled == trips.count)
    }
  }

  if needs_tail {
    loops.push(While { condition: exit_test, body: writer.trip(1) })
  }

  added = writer.finish_setup(chosen.final_values)
  Draft { setup: analysis.source.setup + added, loops, keep: analysis.source.keep }
}

type Writer {
  work: read Work,
  pointers: read Pointers,
  pointer_registers: List<Register>,
  setup: Setup,
  // The trip that's being written, and the copy of the body that it has reached.
  body: List<Instruction> = [],
  copy_index: Word = 0,
  // Where the current copy of the body has the source's temporaries, and its steady operands.
  temporaries: Map<Register, Register> = Map(),
  operands: Map<Address, Register> = Map(),
}
  claim @pointer_registers.size == @pointers.all.size
  claim every index, register in @pointer_registers {
    if @pointers.all[index].counter is some(counter) {
      register == counter
    } else {
      @setup.lent.has(register)
    }
  }

fn Writer.new(analysis: Analysis, shared: Pointers) -> Writer {
  var ahead = Setup.new(analysis.counters.keys() + analysis.work.carried.keys())
  var pointer_registers = List<Register>()
  for at, pointer in shared.all {
    invariant pointer_registers.size == at
    invariant every index, register in pointer_registers {
      if shared.all[index].counter is some(counter) {
        register == counter
      } else {
        ahead.lent.has(register)
      }
    }

    pointer_registers.push(pointer.counter else ahead.fresh_register())
  }

  Writer { work: analysis.work, pointers: shared, pointer_registers, setup: ahead }
}

// The pointers start late, so that each can take over the register that it starts from. The
// counters are overwritten last, once nothing needs their first values.
fn Writer.finish_setup(edit self, final_values: Map<Register, Formula>) -> List<Instruction> {
  finals = final_values.map((counter, value) => (counter, @setup.operand(value)))
  for index, pointer in @pointers.all {
    if pointer.counter is not none { continue }
    start = @setup.operand(pointer.value.start)
    @setup.start(@pointer_registers[index], start)
  }

  @setup.instructions + finals.map(((counter, value)) => Instruction.move(counter, value))
}

// A condition that holds until a pointer has advanced by that many iterations.
fn Writer.is_short_of(edit self, pointer: Size, iterations: Formula) -> Condition {
  end = @setup.operand(@pointers.all[pointer].value.after(iterations))
  Condition { left: :register(@pointer_registers[pointer]), relation: :not_equal, right: end }
}

// That many copies of the work, followed by one step of each pointer.
fn Writer.trip(edit self, copies: Copies) -> List<Instruction> {
  for index in 0..copies {
    @copy_index = Word(index)
    @operands.clear()
    for action in @work.actions {
      instruction = @instruction(action)
      @body.push(instruction)
    }
  }

  for index, pointer in @pointers.all {
    register = @pointer_registers[index]
    step = @setup.operand(pointer.value.step.scaled(copies))
    @body.push(:compute(:add, register, :register(register), step))
  }

  replace(edit @body, [])
}

// The inputs are looked up before the target is renamed, since an action may read what it writes.
fn Writer.instruction(edit self, action: Action) -> Instruction {
  match action {
    :move(to, :steady(value)) if not value.is_fixed() => {
      sum = @route(value)
      :compute(:add, @target(to), :register(sum.base), sum.offset)
    }
    :move(to, from) => {
      value = @operand(from)
      :move(@target(to), value)
    }
    :compute(op, to, a, b) => {
      (left, right) = (@operand(a), @operand(b))
      :compute(op, @target(to), left, right)
    }
    :load(width, to, from) => {
      address = @address(from)
      :load(width, @target(to), address)
    }
    :store(width, to, from) => :store(width, @address(to), @operand(from))
  }
}

fn Writer.target(edit self, register: Register) -> Register {
  if @work.carried.has(register) { return register }
  renamed = @setup.fresh_register()
  @temporaries[register] = renamed
  renamed
}

fn Writer.source(self, register: Register) -> Register {
  if @work.carried.has(register) { register } else { @temporaries[register] }
}

fn Writer.operand(edit self, input: Input) -> Operand {
  match input {
    :varying(register) => :register(@source(register))
    :steady(value) if value.is_fixed() => @setup.operand(value.start)
    :steady(value) => :register(@add_up(@route(value)))
  }
}

// A register that holds a pointer plus an offset.
fn Writer.add_up(edit self, sum: Address) -> Register {
  if sum.offset == :constant(0) { return sum.base }
  if @operands.get(sum) is some(known) { return known }
  register = @setup.fresh_register()
  @body.push(:compute(:add, register, :register(sum.base), sum.offset))
  @operands[sum] = register
  register
}

fn Writer.address(edit self, place: Place) -> Address {
  match place {
    :indexed(index, offset) => Address { base: @source(index), offset: @operand(offset) }
    :steady(value) if value.is_fixed() => Address {
      base: @setup.register(Formula { ..value.start, constant: 0 }),
      offset: :constant(value.start.constant),
    }
    :steady(value) => @route(value)
  }
}

// An advancing value, as a pointer and an offset.
fn Writer.route(edit self, value: Steady) -> Address {
  route = @pointers.routes[value]
  offset = route.offset.plus_times(@copy_index, value.step)
  Address { base: @pointer_registers[route.pointer], offset: @setup.operand(offset) }
}
