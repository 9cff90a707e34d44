// Strips a loop's body down to the work that each pixel needs: its loads and stores, in their
// order, and the arithmetic on what was loaded. Steady values become operands, so the instructions
// that computed them drop out.

import ../isa { Address, Instruction, Loop, Op, Operand, Register, Width }
import ./steady { Steady, Values }

pub type Input = steady(Steady) | varying(Register)

// An indexed place, such as an entry in a lookup table, depends on a register that isn't steady.
pub type Place = steady(Steady) | indexed(Register, Input)

pub type Action =
  | move(Register, Input)
  | compute(Op, Register, Input, Input)
  | load(Width, Register, Place)
  | store(Width, Place, Input)

pub data Work {
  actions: List<Action>,
  // The registers, such as a running total, whose values aren't steady and outlive an iteration.
  carried: Set<Register>,
}

pub fn extract(source: Loop, top: Values) -> Work {
  var values = top, actions = List<Action>()
  for instruction in source.body {
    actions.push(action_for(instruction, values))
    values.advance(instruction)
  }

  read_later = source.keep + source.condition.registers()
  var carried = Set.of(read_later.filter(register => top.registers[register] is none))

  // What one iteration reads on entry, the one before has to leave, which may take more actions.
  loop {
    (needed, read_on_entry) = prune(actions, carried)
    if carried.has_all(read_on_entry) { return Work { actions: needed, carried } }
    carried.add_all(read_on_entry)
  }
}

fn action_for(instruction: Instruction, values: Values) -> Action {
  match instruction {
    :move(to, from) => :move(to, input_for(from, values))
    :compute(op, to, a, b) if values.of_operation(op, a, b) is some(value) =>
      :move(to, :steady(value))
    :compute(op, to, a, b) => :compute(op, to, input_for(a, values), input_for(b, values))
    :load(width, to, from) => :load(width, to, place_for(from, values))
    :store(width, to, from) => :store(width, place_for(to, values), input_for(from, values))
  }
}

fn input_for(operand: Operand, values: Values) -> Input {
  if values.of(operand) is some(value) { return :steady(value) }
  :varying(operand.as_register() else panic("a constant is steady"))
}

fn place_for(address: Address, values: Values) -> Place {
  match (input_for(:register(address.base), values), input_for(address.offset, values)) {
    (:steady(base), :steady(offset)) => :steady(base.plus(offset))
    (:varying(index), other) | (other, :varying(index)) => :indexed(index, other)
  }
}

// Returns the actions that touch memory or lead to a wanted register, and the registers that they
// read before writing. Even a load whose value is unused stays, since it touches an address.
fn prune(actions: [Action], wanted: Set<Register>) -> (List<Action>, Set<Register>) {
  var live = wanted, needed = List<Action>()
  for action in reverse actions {
    match action {
      :move(to, _) | :compute(_, to, _, _) => if not live.swap_remove(to) { continue }
      :load(_, to, _) => _ = live.swap_remove(to)
      :store(_, _, _) => {}
    }

    for input in action.inputs() {
      if input is :varying(register) { live.add(register) }
    }

    needed.push(action)
  }

  needed.reverse()
  (needed, live)
}

// All that an action reads, apart from a steady address.
fn Action.inputs(self) -> List<Input> {
  match self {
    :move(_, from) | :store(_, :steady(_), from) => [from]
    :compute(_, _, a, b) => [a, b]
    :load(_, _, :steady(_)) => []
    :load(_, _, :indexed(index, offset)) => [:varying(index), offset]
    :store(_, :indexed(index, offset), from) => [:varying(index), offset, from]
  }
}

// The values that need a stepping register. Operands come before addresses, since an offset from
// that register costs an operand an instruction, and an address nothing.
pub fn Work.advancing(self) -> List<Steady> {
  var operands = List<Steady>(), addresses = List<Steady>()
  for action in @actions {
    for input in action.inputs() {
      if input is :steady(value) { operands.push(value) }
    }

    if action is :load(_, _, :steady(at)) | :store(_, :steady(at), _) { addresses.push(at) }
  }

  (operands + addresses).filter(value => not value.is_fixed())
}
