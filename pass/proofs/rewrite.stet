// Why the loops that are written, one after the other, do what the source's loop does.

part of rewrite

// Like `continues`, but the pointers may have been given their first values since.
spec fn Writer.has_finished(self, earlier: Writer) -> Bool {
  identical(@work, earlier.work)
    and identical(@pointers, earlier.pointers)
    and @pointer_registers == earlier.pointer_registers
    and @setup.overwritten == earlier.setup.overwritten
    and every register: Register {
      (if earlier.setup.lent.has(register) { @setup.lent.has(register) })
        and (if earlier.setup.is_fixed(:register(register)) {
          @setup.is_fixed(:register(register))
        })
        and if earlier.setup.is_fixed(:register(register)) or earlier.is_temporary(register) {
          every entry: State {
            @setup.outcome(entry).registers.get(register)
              == earlier.setup.outcome(entry).registers.get(register)
          }
        }
    }
}

// Whether the setup starts the first `count` pointers, apart from those that are counters.
spec fn Writer.has_started(self, entry: State, count: Int) -> Bool {
  every index, register in @pointer_registers {
    if index < count and @pointers.all[index].counter is none {
      @setup.outcome(entry).registers.get(register)
        == @pointers.all[index].value.start.value(entry.registers)
    }
  }
}

spec fn has_final_values(
  before: State,
  after: State,
  final_values: Map<Register, Formula>,
  entry: State,
) -> Bool {
  identical(after.memory, before.memory) and every register: Register {
    after.registers.get(register)
      == if final_values.get(register) is some(last) {
        last.value(entry.registers)
      } else {
        before.registers.get(register)
      }
  }
}

spec fn Writer.assigns(
  self,
  moves: [Instruction],
  final_values: Map<Register, Formula>,
  entry: State,
  now: State,
) -> Bool {
  if @holds_setup(entry, now) { has_final_values(now, now.run(moves), final_values, entry) }
}

// Whether `first` is the state that the loops need to begin in.
spec fn Writer.sets_up(
  self,
  entry: State,
  first: State,
  final_values: Map<Register, Formula>,
) -> Bool {
  @has_started(entry, @pointers.all.size)
    and has_final_values(@setup.outcome(entry), first, final_values, entry)
}

// Whether the condition compares the pointer with its value after that many iterations.
spec fn Writer.stops_at(
  self,
  condition: Condition,
  pointer: Size,
  entry: State,
  done: Int,
) -> Bool {
  pointer < @pointer_registers.size
    and condition.left == :register(@pointer_registers[pointer])
    and condition.relation == :not_equal
    and @setup.is_fixed(condition.right)
    and @setup.outcome(entry).registers.value(condition.right)
      == @pointers.all[pointer].value.at(entry.registers, Word.wrap(done))
}

// All that went into a draft. `added` is what follows the source's own setup. `main` wrote the
// unrolled trips, and is an earlier state of `writer` unless they're in groups.
spec data Job {
  analysis: Analysis,
  chosen: Plan,
  copies: Copies,
  writer: Writer,
  main: Writer,
  added: List<Instruction>,
  written: Draft,
}

spec fn Job.entry(self, start: State) -> State { start.run(@analysis.source.setup) }

// The iterations that the loop is sure to run.
spec fn Job.count(self, entry: State) -> Int {
  claim 0 <= result <= 0xffff

  if @chosen.driver is some(driver) { driver.trips.count.value(entry.registers) } else { 0 }
}

spec fn Job.is_unrolled(self) -> Bool { @copies > 1 or @chosen.each_group is not none }

spec fn Job.groups_per_trip(self) -> Int { @copies / @chosen.group_size() }

// The iterations that are done ahead of the last loop with a single copy.
spec fn Job.unrolled(self, entry: State) -> Int {
  claim 0 <= result <= @count(entry) and result == result / @copies * @copies

  if @is_unrolled() { @count(entry) - @count(entry) % @copies } else { 0 }
}

spec fn Job.is_main(self, main: While, entry: State) -> Bool {
  @writer.hosts(@main)
    and @main.serves(@chosen)
    and @main.advances(main.body, @groups_per_trip())
    and @is_main_test(main.condition, entry)
}

spec fn Job.is_main_test(self, condition: Condition, entry: State) -> Bool {
  @chosen.driver is some(driver)
    and if @copies == 1 and driver.trips.is_exact {
      @is_exit_test(condition, entry)
    } else {
      @writer.stops_at(condition, driver.pointer, entry, @unrolled(entry))
    }
}

spec fn Job.is_tail(self, tail: While, entry: State) -> Bool {
  @writer.advances(tail.body, 1) and @is_exit_test(tail.condition, entry)
}

spec fn Job.is_exit_test(self, condition: Condition, entry: State) -> Bool {
  if @chosen.exit_test == :rewritten {
    @chosen.driver is some(driver)
      and @writer.stops_at(condition, driver.pointer, entry, @count(entry))
  } else {
    condition == @analysis.source.condition
  }
}

spec fn Job.has_loops(self, entry: State) -> Bool {
  loops = @written.loops
  if not @is_unrolled() {
    loops.size == 1 and @is_tail(loops[0], entry)
  } else if loops.size == 1 {
    @is_main(loops[0], entry)
      and @unrolled(entry) == @count(entry)
      and @chosen.driver is some(driver)
      and driver.trips.is_exact
  } else {
    loops.size == 2 and @is_main(loops[0], entry) and @is_tail(loops[1], entry)
  }
}

spec fn Job.is_assembled(self) -> Bool {
  @analysis.is_well_formed()
    and plan.allows(@analysis, @chosen)
    and @copies % @chosen.group_size() == 0
    and identical(@writer.work, @analysis.work)
    and identical(@writer.pointers, @chosen.each_pixel.pointers)
    and @written.setup == @analysis.source.setup + @added
    and @written.keep == @analysis.source.keep
    and every register: Register {
      @writer.setup.overwritten.has(register)
        == (@analysis.counters.has(register) or @analysis.work.carried.has(register))
    }
}

spec fn Job.suits(self, entry: State) -> Bool {
  @is_assembled()
    and @analysis.is_true_of(entry)
    and @has_loops(entry)
    and @writer.sets_up(entry, entry.run(@added), @chosen.final_values)
}

// Whether `now` is the new code's state when the source has done that many iterations.
spec fn Job.is_at(self, entry: State, done: Int, now: State) -> Bool {
  done >= 0
    and @writer.is_ready(Trip { entry, done, start: now })
    and every counter, last in @chosen.final_values {
      now.registers.get(counter) == last.value(entry.registers)
    }
}

// Whether the source's condition holds the first `tests` times.
spec fn Job.lasts(self, entry: State, tests: Int) -> Bool {
  every done in 0..tests {
    @analysis.state(entry, done).registers.meet(@analysis.source.condition)
  }
}

proof fn Job.begins(self, start: State) {
  require @suits(@entry(start))
  claim @is_at(@entry(start), 0, start.run(@written.setup))

  entry = @entry(start)
  start.runs_in_turn(@analysis.source.setup, @added)
  first = Count { value: 0 }
  prove @analysis.explains(entry, first.value)
  prove @writer.holds_setup(entry, entry.run(@added))
  prove @writer.can_begin(Trip { entry, done: 0, start: entry.run(@added) })
}

proof fn Job.goes_round(
  self,
  entry: State,
  done: Int,
  now: State,
  body: [Instruction],
  copies: Int,
) {
  require @is_assembled()
    and copies >= 1
    and @writer.advances(body, copies)
    and @is_at(entry, done, now)
  claim @is_at(entry, done + copies, now.run(body))

  prove @writer.arrives(Trip { entry, done, start: now }, now.run(body), copies)
  prove @writer.spares(now, now.run(body))
  prove @writer.holds_setup(entry, now.run(body))
}

// A register that the source's test or later code reads has its value, unless it's a counter that
// isn't stepped.
proof fn Job.has_value(self, entry: State, done: Int, now: State) {
  require @suits(entry) and @is_at(entry, done, now)
  claim identical(now.memory, @analysis.state(entry, done).memory)
  claim every register: Register {
    if @analysis.is_observed(register)
        and (not @analysis.counters.has(register)
          or plan.is_stepped(@chosen.each_pixel.pointers.all, register)) {
      now.registers.get(register) == @analysis.state(entry, done).registers.get(register)
    }
  }

  count = Count { value: done }
  prove @analysis.explains(entry, count.value)
}

proof fn Job.stops_in_time(
  self,
  entry: State,
  done: Int,
  now: State,
  condition: Condition,
  last: Int,
) {
  require @suits(entry) and @is_at(entry, done, now) and done <= last <= @count(entry)
  require @chosen.driver is some(driver)
    and @writer.stops_at(condition, driver.pointer, entry, last)
  claim now.registers.meet(condition) == (done < last)
}

proof fn Job.tests_alike(self, entry: State, done: Int, now: State, condition: Condition) {
  require @suits(entry)
    and @is_at(entry, done, now)
    and @lasts(entry, done)
    and @is_exit_test(condition, entry)
  claim now.registers.meet(condition)
    == @analysis.state(entry, done).registers.meet(@analysis.source.condition)

  if @chosen.exit_test == :rewritten {
    prove done <= @count(entry)
    @stops_in_time(entry, done, now, condition, @count(entry))
  } else {
    @has_value(entry, done, now)
  }
}

proof fn Job.ends_alike(self, entry: State, done: Int, now: State) {
  require @suits(entry) and @is_at(entry, done, now) and @lasts(entry, done)
  require not @analysis.state(entry, done).registers.meet(@analysis.source.condition)
  claim every register in @analysis.source.keep {
    now.registers.get(register) == @analysis.state(entry, done).registers.get(register)
  }

  @has_value(entry, done, now)
  count = Count { value: done }
  prove @analysis.explains(entry, count.value)
  prove if @analysis.trips is some(counted) and counted.is_exact {
    done == counted.count.value(entry.registers)
  }
}

proof fn Job.source_lasts(self, start: State, tests: Int) {
  require tests >= 0
  claim run_loop(@analysis.source, start, tests).has_ended != @lasts(@entry(start), tests)
  claim if @lasts(@entry(start), tests) {
    identical(run_loop(@analysis.source, start, tests).state, @analysis.state(@entry(start), tests))
  }

  if tests > 0 { @source_lasts(start, tests - 1) }
}

proof fn Job.main_stops(self, entry: State, done: Int, now: State) {
  require @suits(entry) and @is_unrolled() and @is_at(entry, done, now) and done <= @unrolled(entry)
  claim now.registers.meet(@written.loops[0].condition) == (done < @unrolled(entry))

  if @copies == 1 and @chosen.driver is some(driver) and driver.trips.is_exact {
    @tests_alike(entry, done, now, @written.loops[0].condition)
  } else {
    @stops_in_time(entry, done, now, @written.loops[0].condition, @unrolled(entry))
  }
}

proof fn Job.main_runs(self, start: State, trips: Int) {
  require @suits(@entry(start)) and 0 <= trips and trips * @copies <= @unrolled(@entry(start))
  claim @written.after(start, trips).finished == 0
  claim @is_at(@entry(start), trips * @copies, @written.after(start, trips).state)
  claim if @is_unrolled() {
    @is_at_group(@entry(start), trips * @groups_per_trip(), @written.after(start, trips).state)
  }

  entry = @entry(start)
  if @is_unrolled() {
    @groups_are_level(start, trips * @groups_per_trip(), trips * @copies)
  }

  if trips == 0 {
    @begins(start)
    if @is_unrolled() { @groups_begin(start) }
  } else {
    @main_runs(start, trips - 1)
    (done, now) = ((trips - 1) * @copies, @written.after(start, trips - 1).state)
    group = (trips - 1) * @groups_per_trip()
    @main_stops(entry, done, now)
    @groups_go_round(entry, group, done, now, @written.loops[0].body)
  }
}

// The step at which the unrolled trips are over.
spec fn Job.handover(self, entry: State) -> Int {
  claim result >= 0

  if @is_unrolled() { @unrolled(entry) / @copies + 1 } else { 0 }
}

proof fn Job.main_ends(self, start: State) {
  require @suits(@entry(start))
  claim @written.after(start, @handover(@entry(start))).finished
    == if @is_unrolled() { 1 } else { 0 }
  claim @is_at(
    @entry(start),
    @unrolled(@entry(start)),
    @written.after(start, @handover(@entry(start))).state,
  )
  claim @lasts(@entry(start), @unrolled(@entry(start)))

  entry = @entry(start)
  trips = @unrolled(entry) / @copies
  @main_runs(start, trips)
  if @is_unrolled() {
    @main_stops(entry, @unrolled(entry), @written.after(start, trips).state)
  }
}

spec fn Job.match_at(self, start: State, tests: Int, steps: Int) -> Bool {
  @written.run(start, steps)
    .matches(run_loop(@analysis.source, start, tests), @analysis.source.keep)
}

spec fn Job.has_tail(self) -> Bool { not @is_unrolled() or @written.loops.size == 2 }

proof fn Job.tail_runs(self, start: State, more: Int) {
  require @suits(@entry(start)) and @has_tail() and more >= 0

  spec done = @unrolled(@entry(start)) + more
  spec steps = @handover(@entry(start)) + more
  claim @match_at(start, done, steps)
  claim if @lasts(@entry(start), done) {
    @written.after(start, steps).finished == @written.loops.size - 1
      and @is_at(@entry(start), done, @written.after(start, steps).state)
  }

  entry = @entry(start)
  @source_lasts(start, done)
  if more == 0 {
    @main_ends(start)
    @has_value(entry, done, @written.after(start, steps).state)
  } else {
    @tail_runs(start, more - 1)
    @source_lasts(start, done - 1)
    if @lasts(entry, done - 1) {
      (tail, now) =
        (@written.loops[@written.loops.size - 1], @written.after(start, steps - 1).state)
      @tests_alike(entry, done - 1, now, tail.condition)
      if now.registers.meet(tail.condition) {
        @goes_round(entry, done - 1, now, tail.body, 1)
        @has_value(entry, done, now.run(tail.body))
      } else {
        @ends_alike(entry, done - 1, now)
      }
    }
  }
}

proof fn Job.ends_without_tail(self, start: State, more: Int) {
  require @suits(@entry(start)) and not @has_tail() and more >= 0

  spec done = @unrolled(@entry(start))
  spec steps = @handover(@entry(start)) + more
  claim @match_at(start, done + 1 + more, steps) and @written.after(start, steps).finished == 1

  if more == 0 {
    @main_ends(start)
    @source_lasts(start, done)
    @has_value(@entry(start), done, @written.after(start, steps).state)
    @ends_alike(@entry(start), done, @written.after(start, steps).state)
  } else {
    @ends_without_tail(start, more - 1)
  }
}

proof fn Job.meets(self, start: State, least: Int) {
  require @suits(@entry(start)) and least >= 0
  claim @written.meets(@analysis.source, start, least)

  entry = @entry(start)
  if @has_tail() { @tail_runs(start, least) } else { @ends_without_tail(start, least) }
  point = Meeting {
    tests: @unrolled(entry) + least + if @has_tail() { 0 } else { 1 },
    steps: @handover(entry) + least,
  }

  @written.meets_at(@analysis.source, start, least, point)
}

proof fn Job.keeps_pace(self, start: State, trips: Int) {
  require @suits(@entry(start)) and trips >= 0
  claim @written.keeps_pace(@analysis.source, @copies, start, trips)

  entry = @entry(start)
  if not @is_unrolled() {
    @tail_runs(start, trips)
  } else if trips < @handover(entry) {
    @main_runs(start, trips)
    @source_lasts(start, trips * @copies)
    @has_value(entry, trips * @copies, @written.after(start, trips).state)
  } else {
    @main_ends(start)
    @written.never_goes_back(start, @handover(entry), trips)
  }
}

proof fn Job.is_right(self) {
  require @is_assembled() and @written.loops.size >= 1
  require every start: State { @analysis.is_true_of(@entry(start)) }
  require every entry: State { @has_loops(entry) }
  require every entry: State {
    @writer.sets_up(entry, entry.run(@added), @chosen.final_values)
  }

  claim @written.replaces(@analysis.source, @copies)

  prove every start: State {
    every count: Count {
      @written.meets(@analysis.source, start, count.value)
        and @written.keeps_pace(@analysis.source, @copies, start, count.value)
    }
  } by {
    @meets(start, count.value)
    @keeps_pace(start, count.value)
  }
}
