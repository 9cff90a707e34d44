// What the pass learns about a loop, and what it decides before it writes any code.

import ../behavior { Count, Registers, State }
import ../isa { Condition, Instruction, Loop, Register, RegisterCount, Word }
import ./bounds { Bounds }
import ./formula { Formula }
import ./groups { Grid, GroupSize, Groups }
import ./pointers { Pointer, Pointers, Sharing }
import ./steady { Steady, Values }
import ./trips { Comparison, Trips }
import ./work { Work }
import ./wrapping

pub data Analysis {
  source: Loop,
  after_setup: List<Bounds>,
  counters: Map<Register, Steady>,
  work: Work,
  trips: Trips?,
}

// The registers that the loop's test or later code reads.
pub spec fn Analysis.is_observed(self, register: Register) -> Bool {
  @source.keep.has(register) or @source.condition.registers().has(register)
}

// The source's state after that many iterations.
pub spec fn Analysis.state(self, entry: State, done: Int) -> State {
  entry.repeat(@source.body, done)
}

// Each register that matters is a counter, is carried by the work, or keeps its value.
pub spec fn Analysis.explains(self, entry: State, done: Int) -> Bool {
  now = @state(entry, done).registers
  @work.after(entry, done).agrees(@state(entry, done), @work.carried) and every register: Register {
    if @counters.get(register) is some(value) {
      now.get(register) == value.at(entry.registers, Word.wrap(done))
    } else if @is_observed(register) and not @work.carried.has(register) {
      now.get(register) == entry.registers.get(register)
    } else {
      true
    }
  }
}

pub spec fn Analysis.is_counted_by(self, counted: Trips, entry: State) -> Bool {
  count = counted.count.value(entry.registers)
  (every done in 0..Int(count) { @state(entry, done).registers.meet(@source.condition) })
    and not (counted.is_exact and @state(entry, count).registers.meet(@source.condition))
    and counted.keeps_to_sweep(entry.registers)
}

// Whether the registers are within the bounds that the setup keeps them to.
pub spec fn Analysis.admits(self, base: Registers) -> Bool {
  bounds.hold(@after_setup, base)
    and (@trips is not some(counted) or counted.count.value(base) <= counted.most)
}

// Whether all that was learned is true of a run whose setup leaves this state.
pub spec fn Analysis.is_true_of(self, entry: State) -> Bool {
  @admits(entry.registers)
    and (every done: Count { @explains(entry, done.value) })
    and (@trips is not some(counted) or @is_counted_by(counted, entry))
}

pub spec fn Analysis.is_well_formed(self) -> Bool {
  (every register: Register {
    if @counters.has(register) or @work.carried.has(register) or @is_observed(register) {
      register < isa.max_registers and not (@counters.has(register) and @work.carried.has(register))
    }
  })
    and every register: Register {
      if work.needs(@work.actions, register) { @work.carried.has(register) }
    }
}

pub spec fn Analysis.is_sound(self) -> Bool {
  @is_well_formed()
    and @after_setup.size <= isa.max_registers
    and @source.uses_only(@after_setup.size)
    and every start: State { @is_true_of(start.run(@source.setup)) }
}

pub fn analyze(source: Loop, registers: RegisterCount) -> Analysis {
  proved require source.uses_only(registers)
  claim result.source == source and result.is_sound()

  after_setup = bounds.after_setup(source.setup, registers)
  top = steady.at_top(source.body, after_setup)
  counted = count_trips(source.condition, source.setup, top, after_setup)
  analysis = Analysis {
    source,
    after_setup,
    counters: top.counters(),
    work: work.extract(source, top),
    trips: counted,
  }

  prove every entry: State {
    if analysis.admits(entry.registers) { analysis.is_true_of(entry) }
  } by {
    prove top.describe(entry.registers, 0, entry.registers) by {
      first = Count { value: 0 }
      prove top.describe(
        entry.registers,
        Word.wrap(first.value),
        entry.repeat(source.body, first.value).registers,
      )
    }

    prove every done: Count { analysis.explains(entry, done.value) }
  }

  analysis
}

fn count_trips(condition: Condition, setup: [Instruction], top: Values, known: [Bounds]) -> Trips? {
  proved require isa.use_only(setup, isa.max_registers)
  proved require every register in condition.registers() { register < top.registers.size }
  claim every base: Registers {
    every k: Word {
      every now: Registers {
        if result is some(counted) and bounds.hold(known, base) and top.describe(base, k, now) {
          if k < counted.count.value(base) {
            now.meet(condition)
          } else {
            not (counted.is_exact and k == counted.count.value(base) and now.meet(condition))
          }
        }
      }
    }
  }

  claim every base: Registers {
    if result is some(counted)
        and bounds.hold(known, base)
        and counted.count.value(base) <= counted.most {
      counted.keeps_to_sweep(base)
    }
  }

  claim every start: State {
    base = start.run(setup).registers
    if result is some(counted) and bounds.hold(known, base) {
      counted.count.value(base) <= counted.most
    }
  }

  (left, right) = (try top.of(condition.left), try top.of(condition.right))
  Comparison { left, relation: condition.relation, right }.trips(setup, known)
}

pub table ExitTest    | description: Str {
  rewritten           | "rewritten to compare a pointer with its final value"
  not_counted         | "kept, since the iterations can't be counted ahead of time"
  counter_might_wrap  | "kept, since the counter might step over its limit and wrap around"
  pointers_might_wrap | "kept, since no pointer is sure not to come full circle"
  loop_unchanged      | "kept with the rest of the loop, since nothing better fits the limits"
}

pub spec fn is_distinct(value: Steady, registers: Registers, last: Word) -> Bool {
  every later: Word {
    every earlier: Word {
      if earlier < later <= last { value.at(registers, earlier) != value.at(registers, later) }
    }
  }
}

// Whether this value is different at each iteration up to `most`, so that it can tell when to stop.
fn can_count_with(value: Steady, most: Word) -> Bool {
  claim every registers: Registers {
    if result { is_distinct(value, registers, most) }
  }

  value.step.as_word() is some(step) and wrapping.never_repeats(step, most)
}

fn Analysis.exit_test(self, advancing: [Steady], most: Word) -> ExitTest {
  counted = @trips else return :not_counted
  if not counted.is_exact { return :counter_might_wrap }
  if advancing.any(value => can_count_with(value, most)) {
    :rewritten
  } else {
    :pointers_might_wrap
  }
}

// The pointer that new exit tests compare, and the iterations that it counts.
pub data Driver { pointer: Size, trips: Trips }

pub data Plan {
  pointers: Pointers,
  exit_test: ExitTest,
  driver: Driver?,
  // The counters that later code reads, and that are given their final values without being
  // stepped.
  final_values: Map<Register, Formula>,
  // With this, the main loop does whole groups. Otherwise it repeats what the tail does.
  grouping: Grouping? = none,
}

// These pointers advance from group to group. The first of them are the plan's own, so that the
// tail finds those where the main loop leaves them.
pub data Grouping { groups: Groups, pointers: Pointers }

// The main loop's copies are a multiple of this.
pub fn Plan.group_size(self) -> GroupSize { @grouping?.groups.grid.size else 1 }

pub spec fn is_stepped(all: [Pointer], counter: Register) -> Bool {
  any pointer in all { pointer.counter == counter }
}

// Whether the loop's own test is kept, and reads this counter.
pub spec fn Analysis.tests(self, exit_test: ExitTest, counter: Register) -> Bool {
  exit_test != :rewritten and @source.condition.registers().has(counter)
}

// A pointer that's a counter has that counter's values, and is the only one in its register.
pub spec fn Analysis.has_counters(self, all: [Pointer]) -> Bool {
  every at, pointer in all {
    if pointer.counter is some(counter) {
      @counters.get(counter) == pointer.value
        and every earlier in 0..at { all[earlier].counter != counter }
    }
  }
}

// Whether this is a counter's value when the loop ends.
pub spec fn Analysis.ends_with(self, counter: Register, last: Formula) -> Bool {
  @counters.get(counter) is some(value)
    and @trips is some(counted)
    and counted.is_exact
    and every base: Registers {
      last.value(base) == value.at(base, counted.count.value(base))
    }
}

// No counter that's read is lost: it's either stepped, or given its final value.
pub spec fn Analysis.provides(self, chosen: Plan) -> Bool {
  @has_counters(chosen.pointers.all)
    and (every counter, last in chosen.final_values {
      @ends_with(counter, last) and not is_stepped(chosen.pointers.all, counter)
    })
    and every counter: Register {
      if @counters.has(counter) and not is_stepped(chosen.pointers.all, counter) {
        not @tests(chosen.exit_test, counter)
          and (chosen.final_values.has(counter) or not @source.keep.has(counter))
      }
    }
}

// Whether the driver can tell when each of the counted iterations has been reached.
pub spec fn Analysis.can_drive(self, driver: Driver, all: [Pointer]) -> Bool {
  @trips == driver.trips and driver.pointer < all.size and every base: Registers {
    if @admits(base) {
      is_distinct(all[driver.pointer].value, base, driver.trips.count.value(base))
    }
  }
}

pub spec fn has_routes(stripped: Work, shared: Pointers) -> Bool {
  every value: Steady {
    if stripped.has_value(value) { value.is_fixed() or shared.routes.has(value) }
  }
}

// Whether this is the same pointer, read once for each group.
pub spec fn follows(in_groups: Pointer, pointer: Pointer, grid: Grid) -> Bool {
  in_groups.counter == pointer.counter and every base: Registers {
    every k: Word {
      if grid.holds(base) {
        in_groups.value.at(base, k) == pointer.value.at(base, k *% grid.size)
      }
    }
  }
}

pub spec fn Grouping.builds_on(self, each_pixel: Work, own: [Pointer]) -> Bool {
  identical(@groups.work.carried, each_pixel.carried)
    and (every register: Register {
      if work.needs(@groups.work.actions, register) { each_pixel.carried.has(register) }
    })
    and @pointers.routes_are_right()
    and has_routes(@groups.work, @pointers)
    and own.size <= @pointers.all.size
    and every at, pointer in @pointers.all {
      if at < own.size { follows(pointer, own[at], @groups.grid) } else { pointer.counter is none }
    }
}

// All that the new loop needs of a plan.
pub spec fn Analysis.allows(self, chosen: Plan) -> Bool {
  @provides(chosen)
    and chosen.pointers.routes_are_right()
    and has_routes(@work, chosen.pointers)
    and (if chosen.grouping is some(grouping) {
      chosen.driver is not none
        and grouping.groups.suit(self)
        and grouping.builds_on(@work, chosen.pointers.all)
    })
    and if chosen.driver is some(driver) {
      @can_drive(driver, chosen.pointers.all)
        and (driver.trips.is_exact or chosen.exit_test != :rewritten)
    } else {
      chosen.exit_test != :rewritten
    }
}

pub spec fn Analysis.counts_at_most(self, most: Word) -> Bool {
  every base: Registers {
    if @trips is some(counted) and @admits(base) { counted.count.value(base) <= most }
  }
}

// What a plan may rely on. A lower limit allows new exit tests and more pointers, but those can
// take more registers or lines than they save. So the limit from before tracing is tried too.
fn Analysis.count_limits(self) -> List<Word> {
  claim every most in result { @counts_at_most(most) }

  counted = @trips else return [0xffff]
  untraced = counted.count.bounds(@after_setup).high
  if untraced > counted.most { [counted.most, untraced] } else { [counted.most] }
}

// The plans without groups.
pub fn Analysis.plans(self, register_count: RegisterCount) -> List<Plan> {
  claim every chosen in result { @allows(chosen) }

  var plans = List<Plan>()
  for most in @count_limits() {
    for sharing in Sharing.all {
      plans.push_unique(@plan(sharing, most, register_count) else continue)
    }
  }

  plans
}

// The main loop may do best with one kind of sharing, and its tail with another.
pub fn Analysis.grouped_plans(self, register_count: RegisterCount) -> List<Plan> {
  proved require @is_sound()
  claim every chosen in result { @allows(chosen) }

  var plans = List<Plan>()
  for most in @count_limits() {
    found = groups.find(self, most) else break
    for tail in @plans(register_count) {
      for sharing in Sharing.all {
        plans.push_unique(tail.in_groups(found, sharing, register_count) else continue)
      }
    }
  }

  plans
}

// The plan allows for a count of up to `most`. Returns none if the pointers alone would need too
// many registers.
fn Analysis.plan(self, sharing: Sharing, most: Word, register_count: RegisterCount) -> Plan? {
  proved require @counts_at_most(most)

  // A test on the driver can't stop early, whichever of the counted iterations it's set to stop at.
  claim every registers: Registers {
    if result is some(chosen) and chosen.driver is some(driver) and @admits(registers) {
      is_distinct(
        chosen.pointers.all[driver.pointer].value,
        registers,
        driver.trips.count.value(registers),
      )
    }
  }

  // The loop's own test is given up only if the loop surely ends when it's counted out.
  claim if result is some(chosen) and chosen.driver is some(driver) {
    @trips == driver.trips and (driver.trips.is_exact or chosen.exit_test != :rewritten)
  }

  claim if result is some(chosen) { @allows(chosen) }

  advancing = @work.advancing()
  exit_test = @exit_test(advancing, most)

  var required = List<Pointer>(), final_values = Map<Register, Formula>()
  for counter, value in @counters {
    invariant @has_counters(required)
    invariant every other: Register {
      if _rest.has(other) {
        not is_stepped(required, other) and not final_values.has(other)
      }
    }

    invariant every other, last in final_values {
      @ends_with(other, last) and not is_stepped(required, other)
    }

    invariant every other: Register {
      if @counters.has(other) and not _rest.has(other) and not is_stepped(required, other) {
        not @tests(exit_test, other) and (final_values.has(other) or not @source.keep.has(other))
      }
    }

    is_tested = exit_test != :rewritten and @source.condition.registers().has(counter)
    if not is_tested and not @source.keep.has(counter) { continue }
    if not is_tested and @trips is some(counted) and counted.is_exact {
      final_values[counter] = value.after(counted.count)
    } else {
      required.push(Pointer { value, counter })
    }
  }

  shared = try pointers.share(required, advancing, sharing, register_count)
  Plan { driver: @driver(shared, most), pointers: shared, exit_test, final_values }
}

// A main loop with a tail does only the counted iterations, so those have to cover the row.
fn Analysis.driver(self, shared: Pointers, most: Word) -> Driver? {
  counted = try @trips
  if counted.ends_by_wrapping() { return none }
  pointer = try shared.all.find_where(known => can_count_with(known.value, most))
  Driver { pointer, trips: counted }
}

// Returns none if the plan can't be unrolled, or the pointers would need too many registers.
pub fn Plan.in_groups(
  self,
  found: Groups,
  sharing: Sharing,
  register_count: RegisterCount,
) -> Plan? {
  claim every analysis: Analysis {
    if result is some(chosen) and analysis.allows(self) and found.suit(analysis) {
      analysis.allows(chosen)
    }
  }

  if @driver is none { return none }
  required =
    @pointers.all.map(pointer => Pointer { ..pointer, value: found.grid.per_group(pointer.value) })
  shared = try pointers.share(required, found.work.advancing(), sharing, register_count)
  Plan { ..self, grouping: Grouping { groups: found, pointers: shared } }
}

// A counter stays if it's a pointer itself, or a new pointer has its values. Each new pointer
// stands for one counter at most.
pub fn Analysis.dropped_counters(self, chosen: Plan) -> List<Register> {
  var unused = chosen.grouping?.pointers.all else chosen.pointers.all
  var dropped = List<Register>()
  for counter, each_pixel in @counters {
    value = chosen.grouping?.groups.grid.per_group(each_pixel) else each_pixel
    if unused.has(Pointer { value, counter }) { continue }
    if unused.find(Pointer { value, counter: none }) is some(at) {
      _ = unused.remove(at)
    } else {
      dropped.push(counter)
    }
  }

  dropped
}
