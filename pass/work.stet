// Strips a loop's body down to the work that each pixel needs: its loads and stores, in their
// order, and the arithmetic on what was loaded. Steady values become operands, so the instructions
// that computed them drop out.

import ../behavior { Count, Registers, State }
import ../isa { Address, Instruction, Line, Loop, Op, Operand, Register, Width, Word }
import ./steady { Steady, Values }

part proofs/work

pub type Input = steady(Steady) | varying(Register)

// An indexed place, such as an entry in a lookup table, depends on a register that isn't steady.
pub type Place = steady(Steady) | indexed(Register, Input)

pub type Action =
  | move(Register, Input)
  | compute(Op, Register, Input, Input)
  | load(Width, Register, Place)
  | store(Width, Place, Input)

pub data Work {
  actions: List<Action>,
  // The registers, such as a running total, whose values aren't steady and outlive an iteration.
  carried: Set<Register>,
}

// One iteration of a loop whose setup left `base` in the registers.
pub spec data Turn { base: Registers, index: Word }

pub spec fn Turn.input(self, input: Input, now: Registers) -> Word {
  match input {
    :steady(value) => value.at(@base, @index)
    :varying(register) => now.get(register)
  }
}

pub spec fn Turn.place(self, place: Place, now: Registers) -> Word {
  match place {
    :steady(value) => value.at(@base, @index)
    :indexed(index, offset) => now.get(index) +% @input(offset, now)
  }
}

pub spec fn Turn.perform(self, action: Action, state: State) -> State {
  now = state.registers
  match action {
    :move(to, from) => state.set(to, @input(from, now))
    :compute(op, to, a, b) => state.set(to, op.apply(@input(a, now), @input(b, now)))
    :load(width, to, from) => state.load(width, to, @place(from, now))
    :store(width, to, from) => state.store(width, @place(to, now), @input(from, now))
  }
}

pub spec fn Turn.run(self, actions: [Action], state: State) -> State {
  last = actions.last() else return state
  @perform(last, @run(actions[..actions.size - 1], state))
}

pub spec fn turn(entry: State, done: Int) -> Turn {
  Turn { base: entry.registers, index: Word.wrap(done) }
}

// The state after that many iterations of the work alone, which steps no counter.
pub spec fn Work.after(self, entry: State, done: Int) -> State {
  if done <= 0 { entry } else { turn(entry, done - 1).run(@actions, @after(entry, done - 1)) }
}

// Whether the work does all that the body does, apart from the registers that aren't carried.
pub spec fn Work.stands_for(self, body: [Instruction], entry: State) -> Bool {
  every done: Count {
    @after(entry, done.value).agrees(entry.repeat(body, done.value), @carried)
  }
}

pub fn extract(source: Loop, top: Values) -> Work {
  proved require source.uses_only(top.registers.size)
  claim every entry: State {
    if top.hold_at_top(source.body, entry) { result.stands_for(source.body, entry) }
  }

  claim every register: Register {
    if result.carried.has(register) { top.is_varying(register) }
  }

  claim every register: Register {
    if source.keep.has(register) or source.condition.registers().has(register) {
      result.carried.has(register) == top.is_varying(register)
    }
  }

  claim every register: Register {
    if needs(result.actions, register) { result.carried.has(register) }
  }

  actions = actions_for(source.body, top)
  read_later = source.keep + source.condition.registers()
  var carried = Set.of(read_later.filter(register => top.registers[register] is none))

  // What one iteration reads on entry, the one before has to leave, which may take more actions.
  loop {
    decreases missing(carried, top.registers.size)

    (needed, read_on_entry) = prune(actions, carried)
    if carried.has_all(read_on_entry) {
      work = Work { actions: needed, carried }
      prove every entry: State {
        if top.hold_at_top(source.body, entry) { work.stands_for(source.body, entry) }
      } by {
        prove every done: Count {
          work.after(entry, done.value).agrees(entry.repeat(source.body, done.value), work.carried)
        } by {
          keeps_pace(work, actions, source.body, top, entry, done.value)
        }
      }

      return work
    }

    spec before = carried
    carried.add_all(read_on_entry)
    proof fewer_are_missing(before, carried, top.registers.size)
  }
}

// The work that carries just these registers, or none if an iteration would need others.
pub fn carrying(carried: Set<Register>, body: [Instruction], top: Values) -> Work? {
  proved require isa.use_only(body, top.registers.size)
  claim if result is some(work) {
    identical(work.carried, carried) and every register: Register {
      if needs(work.actions, register) { carried.has(register) }
    }
  }

  claim every entry: State {
    every done: Count {
      if result is some(work) and top.hold_until(body, entry, done.value) {
        work.after(entry, done.value).agrees(entry.repeat(body, done.value), carried)
      }
    }
  }

  actions = actions_for(body, top)
  (needed, read_on_entry) = prune(actions, carried)
  if not carried.has_all(read_on_entry) { return none }
  work = Work { actions: needed, carried }
  prove every entry: State {
    every done: Count {
      if top.hold_until(body, entry, done.value) {
        work.after(entry, done.value).agrees(entry.repeat(body, done.value), carried)
      }
    }
  } by {
    keeps_pace(work, actions, body, top, entry, done.value)
  }

  work
}

fn actions_for(body: [Instruction], top: Values) -> List<Action> {
  proved require isa.use_only(body, top.registers.size)
  claim translates(result, body, top)
  claim every register: Register {
    if needs(result, register) { top.is_varying(register) }
  }

  var values = top, actions = List<Action>()
  for at, instruction in body {
    // The actions so far do exactly what the instructions so far do.
    invariant translates(actions, body[..at], top)
    invariant every each_turn: Turn {
      every state: State {
        if top.describe(each_turn.base, each_turn.index, state.registers) {
          values.describe(each_turn.base, each_turn.index, state.run(body[..at]).registers)
        }
      }
    }

    invariant every register: Register {
      (if needs(actions, register) { top.is_varying(register) })
        and (if values.is_varying(register) {
          top.is_varying(register) or writes(actions, register)
        })
    }

    actions.push(action_for(instruction, values))
    values.advance(instruction)
  }

  actions
}

pub spec fn Action.written(self) -> Register? {
  match self {
    :move(to, _) | :compute(_, to, _, _) | :load(_, to, _) => to
    :store(_, _, _) => none
  }
}

pub spec fn Place.reads(self, register: Register) -> Bool {
  self is :indexed(index, offset) and (index == register or offset.reads(register))
}

pub spec fn Input.reads(self, register: Register) -> Bool {
  self is :varying(found) and found == register
}

pub spec fn Action.reads(self, register: Register) -> Bool {
  match self {
    :move(_, from) => from.reads(register)
    :compute(_, _, a, b) => a.reads(register) or b.reads(register)
    :load(_, _, from) => from.reads(register)
    :store(_, to, from) => to.reads(register) or from.reads(register)
  }
}

pub spec fn Input.is_value(self, value: Steady) -> Bool {
  self is :steady(found) and found == value
}

pub spec fn Place.has_value(self, value: Steady) -> Bool {
  match self {
    :steady(found) => found == value
    :indexed(_, offset) => offset.is_value(value)
  }
}

pub spec fn Action.has_value(self, value: Steady) -> Bool {
  match self {
    :move(_, from) => from.is_value(value)
    :compute(_, _, a, b) => a.is_value(value) or b.is_value(value)
    :load(_, _, from) => from.has_value(value)
    :store(_, to, from) => to.has_value(value) or from.is_value(value)
  }
}

pub spec fn Work.has_value(self, value: Steady) -> Bool {
  any action in @actions { action.has_value(value) }
}

pub spec fn writes(actions: [Action], register: Register) -> Bool {
  last = actions.last() else return false
  writes(actions[..actions.size - 1], register) or last.written() == register
}

// Whether the actions read the register before they write it.
pub spec fn needs(actions: [Action], register: Register) -> Bool {
  last = actions.last() else return false
  earlier = actions[..actions.size - 1]
  needs(earlier, register) or (last.reads(register) and not writes(earlier, register))
}

fn action_for(instruction: Instruction, values: Values) -> Action {
  proved require Line.run(instruction).uses_only(values.registers.size)
  claim result.written() == instruction.written()
  claim every register: Register {
    if result.reads(register) { values.is_varying(register) }
  }

  claim every each_turn: Turn {
    every state: State {
      if values.describe(each_turn.base, each_turn.index, state.registers) {
        identical(each_turn.perform(result, state), state.execute(instruction))
      }
    }
  }

  match instruction {
    :move(to, from) => :move(to, input_for(from, values))
    :compute(op, to, a, b) if values.of_operation(op, a, b) is some(value) =>
      :move(to, :steady(value))
    :compute(op, to, a, b) => :compute(op, to, input_for(a, values), input_for(b, values))
    :load(width, to, from) => :load(width, to, place_for(from, values))
    :store(width, to, from) => :store(width, place_for(to, values), input_for(from, values))
  }
}

fn input_for(operand: Operand, values: Values) -> Input {
  proved require operand.uses_only(values.registers.size)

  if values.of(operand) is some(value) { return :steady(value) }
  :varying(operand.as_register() else panic("a constant is steady"))
}

fn place_for(address: Address, values: Values) -> Place {
  proved require address.base < values.registers.size
    and address.offset.uses_only(values.registers.size)

  match (input_for(:register(address.base), values), input_for(address.offset, values)) {
    (:steady(base), :steady(offset)) => :steady(base.plus(offset))
    (:varying(index), other) | (other, :varying(index)) => :indexed(index, other)
  }
}

// Returns the actions that touch memory or lead to a wanted register, and the registers that they
// read before writing. Even a load whose value is unused stays, since it touches an address.
fn prune(actions: [Action], wanted: Set<Register>) -> (List<Action>, Set<Register>) {
  claim suffices(result.0, result.1, actions, wanted)
  claim every register: Register {
    (if needs(result.0, register) { result.1.has(register) })
      and (if result.1.has(register) { wanted.has(register) or needs(actions, register) })
  }

  var live = wanted, needed = List<Action>()
  for at, action in reverse actions {
    invariant suffices(needed.reversed(), live, actions[at..], wanted)
    invariant every register: Register {
      (if needs(needed.reversed(), register) { live.has(register) })
        and (if live.has(register) { wanted.has(register) or needs(actions[at..], register) })
    }

    prove actions[at..] == [action] + actions[at + 1..]
    proof first_runs_first(action, actions[at + 1..])
    proof first_runs_first(action, needed.reversed())
    prove (needed + [action]).reversed() == [action] + needed.reversed()
    match action {
      :move(to, _) | :compute(_, to, _, _) => if not live.swap_remove(to) { continue }
      :load(_, to, _) => _ = live.swap_remove(to)
      :store(_, _, _) => {}
    }

    add_reads(edit live, action)
    needed.push(action)
  }

  needed.reverse()
  (needed, live)
}

fn add_reads(edit live: Set<Register>, action: Action) {
  claim every register: Register {
    live.has(register) == ((old live).has(register) or action.reads(register))
  }

  for input in action.inputs() {
    if input is :varying(register) { live.add(register) }
  }
}

// All that an action reads, apart from a steady address.
fn Action.inputs(self) -> List<Input> {
  match self {
    :move(_, from) | :store(_, :steady(_), from) => [from]
    :compute(_, _, a, b) => [a, b]
    :load(_, _, :steady(_)) => []
    :load(_, _, :indexed(index, offset)) => [:varying(index), offset]
    :store(_, :indexed(index, offset), from) => [:varying(index), offset, from]
  }
}

// The values that need a stepping register. Operands come before addresses, since an offset from
// that register costs an operand an instruction, and an address nothing.
pub fn Work.advancing(self) -> List<Steady> {
  claim every value: Steady {
    if @has_value(value) and not value.is_fixed() { result.has(value) }
  }

  var operands = List<Steady>(), addresses = List<Steady>()
  for index, action in @actions {
    invariant every value: Steady {
      every earlier in 0..index {
        if @actions[earlier].has_value(value) { operands.has(value) or addresses.has(value) }
      }
    }

    add_steady(edit operands, action.inputs())
    if action is :load(_, _, :steady(at)) | :store(_, :steady(at), _) { addresses.push(at) }
  }

  (operands + addresses).filter(value => not value.is_fixed())
}

fn add_steady(edit values: List<Steady>, inputs: [Input]) {
  claim every value: Steady {
    if (old values).has(value) or inputs.has(:steady(value)) { values.has(value) }
  }

  for input in inputs {
    if input is :steady(value) { values.push(value) }
  }
}
