// What the pass learns about a loop, and what it decides before it writes any code.

import ../behavior { Registers }
import ../isa { Condition, Loop, Register, RegisterCount, Word }
import ./bounds { Bounds }
import ./formula { Formula }
import ./pointers { Pointer, Pointers, Sharing }
import ./steady { Steady, Values }
import ./trips { Comparison, Trips }
import ./work { Work }
import ./wrapping

pub data Analysis {
  source: Loop,
  after_setup: List<Bounds>,
  counters: Map<Register, Steady>,
  work: Work,
  trips: Trips?,
}

pub fn analyze(source: Loop, registers: RegisterCount) -> Analysis {
  after_setup = bounds.after_setup(source.setup, registers)
  top = steady.at_top(source.body, after_setup)
  counted = count_trips(source.condition, top, after_setup)
  Analysis {
    source,
    after_setup,
    counters: top.counters(),
    work: work.extract(source, top),
    trips: counted,
  }
}

fn count_trips(condition: Condition, top: Values, known: [Bounds]) -> Trips? {
  (left, right) = (try top.of(condition.left), try top.of(condition.right))
  Comparison { left, relation: condition.relation, right }.trips(known)
}

pub table ExitTest    | description: Str {
  rewritten           | "rewritten to compare a pointer with its final value"
  not_counted         | "kept, since the iterations can't be counted ahead of time"
  counter_might_wrap  | "kept, since the counter might step over its limit and wrap around"
  pointers_might_wrap | "kept, since no pointer is sure not to come full circle"
  loop_unchanged      | "kept with the rest of the loop, since nothing better fits the limits"
}

pub spec fn is_distinct(value: Steady, registers: Registers, last: Word) -> Bool {
  every later: Word {
    every earlier: Word {
      if earlier < later <= last { value.at(registers, earlier) != value.at(registers, later) }
    }
  }
}

// Whether this value is different at each of the counted iterations, so that it can tell when to
// stop.
fn Analysis.can_count_with(self, value: Steady) -> Bool {
  claim every registers: Registers {
    if result and @trips is some(counted) and bounds.hold(@after_setup, registers) {
      is_distinct(value, registers, counted.count.value(registers))
    }
  }

  @trips is some(counted)
    and value.step.as_word() is some(step)
    and wrapping.never_repeats(step, counted.count.bounds(@after_setup).high)
}

fn Analysis.exit_test(self, advancing: [Steady]) -> ExitTest {
  counted = @trips else return :not_counted
  if not counted.is_exact { return :counter_might_wrap }
  if advancing.any(value => @can_count_with(value)) { :rewritten } else { :pointers_might_wrap }
}

// The pointer that new exit tests compare, and the iterations that it counts, which are never more
// than `most`.
pub data Driver { pointer: Size, trips: Trips, most: Word }

pub data Plan {
  pointers: Pointers,
  exit_test: ExitTest,
  driver: Driver?,
  // The counters that later code reads, and that are given their final values without being
  // stepped.
  final_values: Map<Register, Formula>,
}

// Returns none if the pointers alone would need too many registers.
pub fn Analysis.plan(self, sharing: Sharing, register_count: RegisterCount) -> Plan? {
  // A test on the driver can't stop early, whichever of the counted iterations it's set to stop at.
  claim every registers: Registers {
    if result is some(chosen)
        and chosen.driver is some(driver)
        and bounds.hold(@after_setup, registers) {
      is_distinct(
        chosen.pointers.all[driver.pointer].value,
        registers,
        driver.trips.count.value(registers),
      )
    }
  }

  // The loop's own test is given up only if the loop surely ends when it's counted out.
  claim if result is some(chosen) and chosen.driver is some(driver) {
    @trips == driver.trips and (driver.trips.is_exact or chosen.exit_test != :rewritten)
  }

  advancing = @work.advancing()
  exit_test = @exit_test(advancing)

  var required = List<Pointer>(), final_values = Map<Register, Formula>()
  for counter, value in @counters {
    is_tested = exit_test != :rewritten and @source.condition.registers().has(counter)
    if not is_tested and not @source.keep.has(counter) { continue }
    if not is_tested and @trips is some(counted) and counted.is_exact {
      final_values[counter] = value.after(counted.count)
    } else {
      required.push(Pointer { value, counter })
    }
  }

  shared = try pointers.share(required, advancing, sharing, register_count)
  Plan { driver: @driver(shared), pointers: shared, exit_test, final_values }
}

fn Analysis.driver(self, shared: Pointers) -> Driver? {
  pointer = try shared.all.find_where(known => @can_count_with(known.value))
  counted = try @trips
  Driver { pointer, trips: counted, most: counted.count.bounds(@after_setup).high }
}

pub fn Analysis.dropped_counters(self, chosen: Plan) -> List<Register> {
  @counters.filter_map((counter, value) => {
    if chosen.pointers.all.any(pointer => pointer.value == value) { none } else { counter }
  })
}
