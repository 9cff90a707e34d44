// The terms in which the writer says what a trip does, as far as it has been written.

part of rewrite

// A trip that begins in the state `start`, when `done` iterations have been run since the source's
// setup left `entry`.
spec data Trip { entry: State, done: Int, start: State } where done >= 0

spec fn Trip.first(self) -> Word { Word.wrap(@done) }

// The state at the end of what has been written, for a trip that begins at `start`.
spec fn Writer.now(self, start: State) -> State { start.run(@body) }

spec fn Writer.turn(self, trip: Trip) -> Turn {
  Turn { base: trip.entry.registers, index: trip.first() +% @copy_index }
}

spec fn Writer.is_temporary(self, register: Register) -> Bool {
  @setup.lent.has(register) and not @pointer_registers.has(register)
}

spec fn Writer.holds_setup(self, entry: State, now: State) -> Bool {
  every register: Register {
    if @setup.is_fixed(:register(register)) {
      now.registers.get(register) == @setup.outcome(entry).registers.get(register)
    }
  }
}

// Whether the trip finds the setup's values in place, and each pointer at its first iteration.
spec fn Writer.can_begin(self, trip: Trip) -> Bool {
  (every register: Register {
    if @setup.is_fixed(:register(register)) {
      trip.start.registers.get(register) == @setup.outcome(trip.entry).registers.get(register)
    }
  })
    and every index, register in @pointer_registers {
      trip.start.registers.get(register)
        == @pointers.all[index].value.at(trip.entry.registers, trip.first())
    }
}

// Whether what has been written brings the trip to the state that the work has reached.
spec fn Writer.tracks(self, trip: Trip, reached: State) -> Bool {
  @now(trip.start).agrees(reached, @work.carried) and every register, renamed in @temporaries {
    @work.carried.has(register)
      or @now(trip.start).registers.get(renamed) == reached.registers.get(register)
  }
}

// Whether it's writing the same loop, and the setup has only grown.
spec fn Writer.continues(self, earlier: Writer) -> Bool {
  identical(@work, earlier.work)
    and identical(@pointers, earlier.pointers)
    and @pointer_registers == earlier.pointer_registers
    and @setup.extends(earlier.setup)
}

// Whether all that has been written since then only fills new registers.
spec fn Writer.prepares(self, earlier: Writer) -> Bool {
  @continues(earlier)
    and @copy_index == earlier.copy_index
    and identical(@temporaries, earlier.temporaries)
    and every start: State {
      identical(@now(start).memory, earlier.now(start).memory)
        and every register in 0..earlier.setup.next_virtual {
          @now(start).registers.get(register) == earlier.now(start).registers.get(register)
        }
    }
}

spec fn Writer.has_source(self, register: Register) -> Bool {
  @work.carried.has(register) or @temporaries.has(register)
}

spec fn Writer.has_route(self, value: Steady) -> Bool {
  value.is_fixed() or @pointers.routes.has(value)
}

spec fn Writer.can_read(self, input: Input) -> Bool {
  match input {
    :varying(register) => @has_source(register)
    :steady(value) => @has_route(value)
  }
}

spec fn Writer.can_reach(self, place: Place) -> Bool {
  match place {
    :indexed(index, offset) => @has_source(index) and @can_read(offset)
    :steady(value) => @has_route(value)
  }
}

spec fn Writer.can_perform(self, action: Action) -> Bool {
  match action {
    :move(_, from) => @can_read(from)
    :compute(_, _, a, b) => @can_read(a) and @can_read(b)
    :load(_, _, from) => @can_reach(from)
    :store(_, to, from) => @can_reach(to) and @can_read(from)
  }
}

spec fn Writer.has_issued(self, operand: Operand) -> Bool {
  operand is not :register(register) or register < @setup.next_virtual
}

spec fn moves_only(registers: [Register], before: State, after: State) -> Bool {
  identical(before.memory, after.memory) and every register: Register {
    registers.has(register) or after.registers.get(register) == before.registers.get(register)
  }
}

// Whether the first `count` pointers are where they belong after `done` iterations.
spec fn Writer.points_to(self, entry: State, done: Int, now: State, count: Int) -> Bool {
  every index, register in @pointer_registers {
    index >= count
      or now.registers.get(register)
        == @pointers.all[index].value.at(entry.registers, Word.wrap(done))
  }
}

spec fn Writer.is_ready(self, trip: Trip) -> Bool {
  @can_begin(trip) and trip.start.agrees(@work.after(trip.entry, trip.done), @work.carried)
}

// Whether `end` is that many iterations on from where the trip began.
spec fn Writer.arrives(self, trip: Trip, end: State, copies: Int) -> Bool {
  @points_to(trip.entry, trip.done + copies, end, @pointer_registers.size)
    and end.agrees(@work.after(trip.entry, trip.done + copies), @work.carried)
}

// Whether nothing has changed but the registers that the loops are meant to write.
spec fn Writer.spares(self, before: State, after: State) -> Bool {
  every register: Register {
    @work.carried.has(register)
      or @setup.lent.has(register)
      or @pointer_registers.has(register)
      or after.registers.get(register) == before.registers.get(register)
  }
}

// Whether each run of this body does that many iterations of the work.
spec fn Writer.advances(self, body: [Instruction], copies: Int) -> Bool {
  (every start: State { @spares(start, start.run(body)) }) and every trip: Trip {
    if @is_ready(trip) { @arrives(trip, trip.start.run(body), copies) }
  }
}

// Whether two states have the same memory, and the same value in the register, if there is one.
spec fn same_effect(a: State, b: State, written: Register?) -> Bool {
  identical(a.memory, b.memory)
    and (written is not some(register) or a.registers.get(register) == b.registers.get(register))
}

spec fn differ_only_in(written: Register?, a: State, b: State) -> Bool {
  every register: Register {
    written == register or a.registers.get(register) == b.registers.get(register)
  }
}
