// What the pass decides about a loop before it writes any code.

import ../behavior { Registers }
import ../isa { Register, RegisterCount, Word }
import ./allowance { Allowance, is_distinct }
import ./analysis { Analysis }
import ./formula { Formula }
import ./groups { Grid, GroupSize, Groups }
import ./pointers { Pointer, Pointers, Sharing }
import ./steady { Steady }
import ./trips { Trips }
import ./work { Work }

part plan_rules

pub table ExitTest    | description: Str {
  rewritten           | "rewritten to compare a pointer with its final value"
  not_counted         | "kept, since the iterations can't be counted ahead of time"
  counter_might_wrap  | "kept, since the counter might step over its limit and wrap around"
  pointers_might_wrap | "kept, since no pointer is sure not to come full circle"
  loop_unchanged      | "kept with the rest of the loop, since nothing better fits the limits"
}

fn exit_test_for(analysis: Analysis, advancing: [Steady], allowance: Allowance) -> ExitTest {
  counted = analysis.trips else return :not_counted
  if not counted.is_exact { return :counter_might_wrap }
  if advancing.any(value => allowance.can_count_with(value)) {
    :rewritten
  } else {
    :pointers_might_wrap
  }
}

// The pointer that new exit tests compare, and the iterations that it counts.
pub data Driver { pointer: Size, trips: Trips }

// One loop of the new code: its work, and the pointers that advance from one group to the next.
pub data LoopPlan { pointers: Pointers, groups: Groups }

pub data Plan {
  // The tail does this. So does the main loop, unless there are groups.
  each_pixel: LoopPlan,
  // Its first pointers are those of `each_pixel`, so that the tail finds them where the main loop
  // leaves them.
  each_group: LoopPlan? = none,
  exit_test: ExitTest,
  driver: Driver?,
  // The counters that later code reads, and that are given their final values without being
  // stepped.
  final_values: Map<Register, Formula>,
}

pub fn Plan.main_loop(self) -> read LoopPlan {
  if @each_group is some(in_groups) { in_groups } else { @each_pixel }
}

// The main loop's copies are a multiple of this.
pub fn Plan.group_size(self) -> GroupSize { @main_loop().groups.grid.size }

// The plans without groups.
pub fn ungrouped(analysis: Analysis, register_count: RegisterCount) -> List<Plan> {
  claim every chosen in result { allows(analysis, chosen) }

  var plans = List<Plan>()
  for allowance in Allowance.choices(analysis) {
    for sharing in Sharing.all {
      plans.push_unique(plan_for(analysis, sharing, allowance, register_count) else continue)
    }
  }

  plans
}

// The main loop may do best with one kind of sharing, and its tail with another.
pub fn grouped(analysis: Analysis, register_count: RegisterCount) -> List<Plan> {
  proved require analysis.is_sound()
  claim every chosen in result { allows(analysis, chosen) }

  var plans = List<Plan>()
  for allowance in Allowance.choices(analysis) {
    found = groups.find(analysis, allowance) else break
    for tail in ungrouped(analysis, register_count) {
      for sharing in Sharing.all {
        plans.push_unique(tail.in_groups(found, sharing, register_count) else continue)
      }
    }
  }

  plans
}

// Returns none if the pointers alone would need too many registers.
fn plan_for(
  analysis: Analysis,
  sharing: Sharing,
  allowance: Allowance,
  register_count: RegisterCount,
) -> Plan? {
  proved require allowance.covers(analysis)
  claim if result is some(chosen) { allows(analysis, chosen) }

  advancing = analysis.work.advancing()
  exit_test = exit_test_for(analysis, advancing, allowance)

  var required = List<Pointer>(), final_values = Map<Register, Formula>()
  for counter, value in analysis.counters {
    invariant has_counters(analysis, required)
    invariant every other: Register {
      if _rest.has(other) {
        not is_stepped(required, other) and not final_values.has(other)
      }
    }

    invariant every other, last in final_values {
      ends_with(analysis, other, last) and not is_stepped(required, other)
    }

    invariant every other: Register {
      if analysis.counters.has(other) and not _rest.has(other) and not is_stepped(required, other) {
        not is_tested(analysis, exit_test, other)
          and (final_values.has(other) or not analysis.source.keep.has(other))
      }
    }

    is_compared = exit_test != :rewritten and analysis.source.condition.registers().has(counter)
    if not is_compared and not analysis.source.keep.has(counter) { continue }
    if not is_compared and analysis.trips is some(counted) and counted.is_exact {
      final_values[counter] = value.after(counted.count)
    } else {
      required.push(Pointer { value, counter })
    }
  }

  shared = try pointers.share(required, advancing, sharing, register_count)
  Plan {
    driver: driver_for(analysis, shared, allowance),
    each_pixel: LoopPlan { pointers: shared, groups: Groups.single(analysis) },
    exit_test,
    final_values,
  }
}

// A main loop with a tail does only the counted iterations, so those have to cover the row.
fn driver_for(analysis: Analysis, shared: Pointers, allowance: Allowance) -> Driver? {
  counted = try analysis.trips
  if counted.ends_by_wrapping() { return none }
  pointer = try shared.all.find_where(known => allowance.can_count_with(known.value))
  Driver { pointer, trips: counted }
}

// Returns none if the plan can't be unrolled, or the pointers would need too many registers.
pub fn Plan.in_groups(
  self,
  found: Groups,
  sharing: Sharing,
  register_count: RegisterCount,
) -> Plan? {
  claim every analysis: Analysis {
    if result is some(chosen) and allows(analysis, self) and found.suit(analysis) {
      allows(analysis, chosen)
    }
  }

  if @driver is none { return none }
  required = @each_pixel.pointers.all.map(pointer => Pointer {
    ..pointer,
    value: found.grid.per_group(pointer.value),
  })

  shared = try pointers.share(required, found.work.advancing(), sharing, register_count)
  Plan { ..self, each_group: LoopPlan { pointers: shared, groups: found } }
}
