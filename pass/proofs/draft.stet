// Why a draft still does the same when its setup is pruned, or given filler.

part of draft

spec fn reads_only(line: Line, live: Set<Register>) -> Bool {
  every named in line.reads() {
    if named is some(register) { live.has(register) }
  }
}

spec fn While.reads_only(self, live: Set<Register>) -> Bool {
  reads_only(:branch(@condition, 0), live)
    and every instruction in @body { reads_only(:run(instruction), live) }
}

proof fn first_runs_first(first: Instruction, rest: [Instruction]) {
  claim every state: State {
    identical(state.run([first] + rest), state.execute(first).run(rest))
  }
}

proof fn still_agree(a: State, b: State, body: [Instruction], live: Set<Register>) {
  require a.agrees(b, live) and every instruction in body { reads_only(:run(instruction), live) }
  claim a.run(body).agrees(b.run(body), live)

  if body.size > 0 { still_agree(a, b, body[..body.size - 1], live) }
}

proof fn Draft.stays_in_step(self, other: Draft, live: Set<Register>, start: State, steps: Int) {
  require @loops == other.loops and every each_loop in @loops { each_loop.reads_only(live) }
  require start.run(@setup).agrees(start.run(other.setup), live)
  claim @after(start, steps).finished == other.after(start, steps).finished
  claim @after(start, steps).state.agrees(other.after(start, steps).state, live)

  if steps > 0 {
    @stays_in_step(other, live, start, steps - 1)
    before = @after(start, steps - 1)
    if @loops.get(before.finished) is some(current) {
      still_agree(before.state, other.after(start, steps - 1).state, current.body, live)
    }
  }
}

spec fn are_alike(a: State, b: State) -> Bool {
  identical(a.memory, b.memory)
    and every register: Register { a.registers.get(register) == b.registers.get(register) }
}

proof fn filler_does_nothing(start: State, setup: [Instruction], filled: [Instruction]) {
  require setup.is_prefix_of(filled)
  require every at in setup.size..filled.size { filled[at] == filler }
  claim are_alike(start.run(filled), start.run(setup))

  if filled.size > setup.size { filler_does_nothing(start, setup, filled[..filled.size - 1]) }
}

proof fn still_alike(a: State, b: State, body: [Instruction]) {
  require are_alike(a, b)
  claim are_alike(a.run(body), b.run(body))

  if body.size > 0 { still_alike(a, b, body[..body.size - 1]) }
}

proof fn Draft.stays_alike(self, other: Draft, start: State, steps: Int) {
  require @loops == other.loops and are_alike(start.run(@setup), start.run(other.setup))
  claim @after(start, steps).finished == other.after(start, steps).finished
  claim are_alike(@after(start, steps).state, other.after(start, steps).state)

  if steps > 0 {
    @stays_alike(other, start, steps - 1)
    before = @after(start, steps - 1)
    if @loops.get(before.finished) is some(current) {
      still_alike(before.state, other.after(start, steps - 1).state, current.body)
    }
  }
}
