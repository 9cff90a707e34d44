// Why a renamed draft does what the draft did.

part of rename

spec fn Tenants.holds(self, register: Register) -> Bool {
  register < @homes.size
    and @homes[register] < @of_home.size
    and @of_home[@homes[register]] == register
}

// Whether `real` is the renamed code's state, when the draft's is `source`.
spec fn Tenants.are_in(self, source: State, real: State) -> Bool {
  identical(source.memory, real.memory) and every register: Register {
    if @holds(register) {
      real.registers.get(@homes[register]) == source.registers.get(register)
    }
  }
}

spec fn Tenants.covers(self, other: Tenants) -> Bool {
  @homes == other.homes and every register: Register {
    if other.holds(register) { @holds(register) }
  }
}

spec fn Tenants.leads_to(
  self,
  after: Tenants,
  source: [Instruction],
  renamed: [Instruction],
) -> Bool {
  every before: State {
    every real: State {
      if @are_in(before, real) { after.are_in(before.run(source), real.run(renamed)) }
    }
  }
}

// Whether the renamed loop has the same test, and each trip leaves these tenants in place.
spec fn Tenants.repeats(self, source: While, renamed: While) -> Bool {
  @leads_to(self, source.body, renamed.body) and every before: State {
    every real: State {
      if @are_in(before, real) {
        before.registers.meet(source.condition) == real.registers.meet(renamed.condition)
      }
    }
  }
}

spec fn is_chain(stages: [Tenants]) -> Bool {
  every index in 1..stages.size { stages[index - 1].covers(stages[index]) }
}

spec fn is_renaming(written: Draft, renamed: Draft, first: Tenants, stages: [Tenants]) -> Bool {
  renamed.loops.size == written.loops.size
    and stages.size == written.loops.size + 1
    and is_chain(stages)
    and (every start: State { first.are_in(start, start) })
    and first.leads_to(stages[0], written.setup, renamed.setup)
    and every index, each_loop in written.loops {
      stages[index].repeats(each_loop, renamed.loops[index])
    }
}

proof fn stays_renamed(
  written: Draft,
  renamed: Draft,
  first: Tenants,
  stages: [Tenants],
  start: State,
  steps: Int,
) {
  require is_renaming(written, renamed, first, stages)

  spec source = written.after(start, steps)
  claim renamed.after(start, steps).finished == source.finished
  claim stages[source.finished].are_in(source.state, renamed.after(start, steps).state)

  if steps > 0 {
    stays_renamed(written, renamed, first, stages, start, steps - 1)
  }
}

proof fn renaming_mirrors(written: Draft, renamed: Draft, first: Tenants, stages: [Tenants]) {
  require is_renaming(written, renamed, first, stages) and renamed.keep == written.keep
  require every register in written.keep {
    stages[stages.size - 1].holds(register) and stages[stages.size - 1].homes[register] == register
  }

  claim renamed.mirrors(written)

  prove every start: State {
    every steps: Count {
      renamed.after(start, steps.value).finished == written.after(start, steps.value).finished
        and renamed.run(start, steps.value).matches(written.run(start, steps.value), written.keep)
    }
  } by {
    stays_renamed(written, renamed, first, stages, start, steps.value)
  }
}
