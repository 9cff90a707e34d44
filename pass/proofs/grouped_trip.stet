// Why a trip that's written group by group leaves things as the tail expects them.

part of rewrite

// Whether `inner` has this writer's pointers and perhaps more, and what it writes can rely on this
// writer's setup.
spec fn Writer.hosts(self, inner: Writer) -> Bool {
  identical(inner.work.carried, @work.carried)
    and @shares_pointers(inner)
    and (every register: Register {
      (if inner.setup.lent.has(register) { @setup.lent.has(register) })
        and if inner.setup.is_fixed(:register(register)) {
          @setup.is_fixed(:register(register)) and every entry: State {
            @setup.outcome(entry).registers.get(register)
              == inner.setup.outcome(entry).registers.get(register)
          }
        }
    })
    and every index, register in inner.pointer_registers {
      if index >= @pointer_registers.size {
        @is_temporary(register) and every entry: State {
          @setup.outcome(entry).registers.get(register)
            == inner.pointers.all[index].value.start.value(entry.registers)
        }
      }
    }
}

// Whether this writer only adds to `outer`'s setup, and has new registers for its other pointers.
spec fn Writer.branches_from(self, outer: Writer) -> Bool {
  identical(@work.carried, outer.work.carried)
    and outer.shares_pointers(self)
    and @setup.extends(outer.setup)
    and every index, register in @pointer_registers {
      if index >= outer.pointer_registers.size {
        @pointers.all[index].counter is none and register >= outer.setup.next_virtual
      }
    }
}

spec fn Writer.shares_pointers(self, inner: Writer) -> Bool {
  @pointer_registers.size <= inner.pointer_registers.size
    and every index, register in @pointer_registers { inner.pointer_registers[index] == register }
}

// Whether this is the writer of the plan's main loop.
spec fn Writer.serves(self, chosen: Plan) -> Bool {
  identical(@work, chosen.main_loop().groups.work)
    and identical(@pointers, chosen.main_loop().pointers)
}

// Whether the main writer's iteration `group` is where the tail's writer has done `done`.
spec fn Job.is_level(self, entry: State, group: Int, done: Int) -> Bool {
  @main.work.after(entry, group).agrees(@writer.work.after(entry, done), @writer.work.carried)
    and @writer.pointers.all.size <= @main.pointers.all.size
    and every index, pointer in @writer.pointers.all {
      @main.pointers.all[index].value.at(entry.registers, Word.wrap(group))
        == pointer.value.at(entry.registers, Word.wrap(done))
    }
}

spec fn Job.is_at_group(self, entry: State, group: Int, now: State) -> Bool {
  @main.points_to(entry, group, now, @main.pointer_registers.size)
}

proof fn Job.groups_are_level(self, start: State, group: Int, done: Int) {
  require @is_assembled() and @analysis.is_true_of(@entry(start)) and @main.serves(@chosen)
  require group >= 0 and done == group * @chosen.group_size() and done <= @count(@entry(start))
  claim @is_level(@entry(start), group, done)

  entry = @entry(start)
  if @chosen.each_group is some(each_group) {
    (groups, pixels) = (Count { value: group }, Count { value: done })
    prove @analysis.explains(entry, pixels.value)
    prove each_group.groups.stand_for(@analysis, entry)
    prove each_group.groups.work.after(entry, groups.value)
      .agrees(@analysis.state(entry, done), @writer.work.carried)
    prove Word.wrap(group) *% @chosen.group_size() == Word.wrap(done)
  }
}

proof fn Job.groups_begin(self, start: State) {
  require @suits(@entry(start)) and @writer.hosts(@main) and @is_level(@entry(start), 0, 0)
  claim @is_at_group(@entry(start), 0, start.run(@written.setup))

  @begins(start)
  start.runs_in_turn(@analysis.source.setup, @added)
}

proof fn Job.groups_go_round(
  self,
  entry: State,
  group: Int,
  done: Int,
  now: State,
  body: [Instruction],
) {
  require @is_assembled() and @writer.hosts(@main) and @main.advances(body, @groups_per_trip())
  require group >= 0 and @is_at(entry, done, now) and @is_at_group(entry, group, now)
  require @is_level(entry, group, done)
    and @is_level(entry, group + @groups_per_trip(), done + @copies)
  claim @is_at(entry, done + @copies, now.run(body))
  claim @is_at_group(entry, group + @groups_per_trip(), now.run(body))

  trip = Trip { entry, done: group, start: now }
  prove @main.is_ready(trip)
  prove @main.arrives(trip, now.run(body), @groups_per_trip())
  prove @main.spares(now, now.run(body))
  prove @writer.spares(now, now.run(body))
  prove @writer.holds_setup(entry, now.run(body))
  prove @writer.points_to(entry, done + @copies, now.run(body), @writer.pointer_registers.size)
}
