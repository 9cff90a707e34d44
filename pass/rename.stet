// Moves each of a draft's registers to the real one that was chosen as its home, and checks that no
// value is overwritten there while it's still needed. So the choice of homes needs no proof.

import ../behavior { Count, State }
import ../isa { Address, Condition, Instruction, Line, Operand, Register, RegisterCount }
import ./draft { Draft, While }

part proofs/rename

// Which of the draft's registers has its value in each real register, at some point in the code.
data Tenants { homes: [Register], of_home: List<Register?> }

// Returns none if the homes would lose a value, or one of them isn't below `count`.
pub fn rename(written: Draft, homes: [Register], count: RegisterCount) -> Draft? {
  claim if result is some(renamed) { renamed.mirrors(written) and renamed.uses_only(count) }

  var tenants = Tenants { homes, of_home: List.filled_by(count, register => some(register)) }
  spec first = tenants
  setup = try tenants.instructions(written.setup)

  // What's sure to be in place at each loop's test, and then after the last.
  spec var stages: [Tenants] = []
  var loops = List<While>()
  for at, each_loop in written.loops {
    invariant loops.size == at
      and stages.size == at
      and tenants.of_home.size == count
      and tenants.homes == homes

    // Each loop starts with no more in place than the one before it kept.
    invariant is_chain(stages + [tenants])

    loops.push(try tenants.each_trip(each_loop))
    spec stages = stages + [tenants]
  }

  if not written.keep.all(register => tenants.home(register) == register) { return none }
  renamed = Draft { setup, loops, keep: written.keep }
  proof renaming_mirrors(written, renamed, first, stages + [tenants])
  renamed
}

// Returns none if the register's value may no longer be there.
fn Tenants.home(self, register: Register) -> Register? {
  home = try @homes.get(register)
  if (try @of_home.get(home)) == register { home } else { none }
}

fn Tenants.move_in(edit self, register: Register) -> Register? {
  home = try @homes.get(register)
  if home >= @of_home.size { return none }
  @of_home[home] = register
  home
}

// Renames a loop, and keeps just the tenants that every trip leaves in place.
fn Tenants.each_trip(edit self, source: While) -> While? {
  claim @homes == old @homes and @of_home.size == old @of_home.size
  claim (old self).covers(self)
  claim if result is some(renamed) {
    @repeats(source, renamed) and renamed.uses_only(@of_home.size)
  }

  for instruction in source.body {
    register = instruction.written() else continue
    home = try @homes.get(register)
    if (try @of_home.get(home)) != register { @of_home[home] = none }
  }

  (left, right) = (try @operand(source.condition.left), try @operand(source.condition.right))
  var after = copy self
  body = try after.instructions(source.body)
  if not after.includes(self) { return none }
  While { condition: Condition { ..source.condition, left, right }, body }
}

fn Tenants.includes(self, other: Tenants) -> Bool {
  proved require @homes == other.homes and @of_home.size == other.of_home.size
  claim if result { @covers(other) }

  every home, tenant in other.of_home { tenant is none or @of_home[home] == tenant }
}

// Leaves out the moves that renaming makes pointless.
fn Tenants.instructions(edit self, source: [Instruction]) -> List<Instruction>? {
  claim @homes == old @homes and @of_home.size == old @of_home.size
  claim if result is some(renamed) {
    (old self).leads_to(self, source, renamed) and isa.use_only(renamed, @of_home.size)
  }

  var renamed = List<Instruction>()
  for at, instruction in source {
    invariant (old self).leads_to(self, source[..at], renamed)
      and isa.use_only(renamed, @of_home.size)

    next = try @instruction(instruction)
    if not (next is :move(to, :register(from)) and to == from) { renamed.push(next) }
  }

  renamed
}

// The operands are looked up before the target moves in, since it may take one's place.
fn Tenants.instruction(edit self, source: Instruction) -> Instruction? {
  claim @homes == old @homes and @of_home.size == old @of_home.size
  claim if result is some(renamed) { Line.run(renamed).uses_only(@of_home.size) }
  claim every before: State {
    every real: State {
      if result is some(renamed) and (old self).are_in(before, real) {
        @are_in(before.execute(source), real.execute(renamed))
      }
    }
  }

  match source {
    :move(to, from) => {
      value = try @operand(from)
      :move(try @move_in(to), value)
    }
    :compute(op, to, a, b) => {
      (left, right) = (try @operand(a), try @operand(b))
      :compute(op, try @move_in(to), left, right)
    }
    :load(width, to, from) => {
      address = try @address(from)
      :load(width, try @move_in(to), address)
    }
    :store(width, to, from) => :store(width, try @address(to), try @operand(from))
  }
}

fn Tenants.address(self, source: Address) -> Address? {
  Address { base: try @home(source.base), offset: try @operand(source.offset) }
}

fn Tenants.operand(self, source: Operand) -> Operand? {
  if source is :register(register) { :register(try @home(register)) } else { source }
}
