// What makes a plan right for a loop. Each plan is proved to meet these, and rewrite.stet needs
// nothing else of it.

part of plan

pub spec fn is_stepped(all: [Pointer], counter: Register) -> Bool {
  any pointer in all { pointer.counter == counter }
}

// Whether the loop's own test is kept, and reads this counter.
pub spec fn is_tested(analysis: Analysis, exit_test: ExitTest, counter: Register) -> Bool {
  exit_test != :rewritten and analysis.source.condition.registers().has(counter)
}

// A pointer that's a counter has that counter's values, and is the only one in its register.
pub spec fn has_counters(analysis: Analysis, all: [Pointer]) -> Bool {
  every at, pointer in all {
    if pointer.counter is some(counter) {
      analysis.counters.get(counter) == pointer.value
        and every earlier in 0..at { all[earlier].counter != counter }
    }
  }
}

// Whether this is a counter's value when the loop ends.
pub spec fn ends_with(analysis: Analysis, counter: Register, last: Formula) -> Bool {
  analysis.counters.get(counter) is some(value)
    and analysis.trips is some(counted)
    and counted.is_exact
    and every base: Registers {
      last.value(base) == value.at(base, counted.count.value(base))
    }
}

// No counter that's read is lost: it's either stepped, or given its final value.
pub spec fn provides(analysis: Analysis, chosen: Plan) -> Bool {
  has_counters(analysis, chosen.each_pixel.pointers.all)
    and (every counter, last in chosen.final_values {
      ends_with(analysis, counter, last) and not is_stepped(chosen.each_pixel.pointers.all, counter)
    })
    and every counter: Register {
      if analysis.counters.has(counter)
          and not is_stepped(chosen.each_pixel.pointers.all, counter) {
        not is_tested(analysis, chosen.exit_test, counter)
          and (chosen.final_values.has(counter) or not analysis.source.keep.has(counter))
      }
    }
}

// Whether the driver can tell when each of the counted iterations has been reached.
pub spec fn can_drive(analysis: Analysis, driver: Driver, all: [Pointer]) -> Bool {
  analysis.trips == driver.trips and driver.pointer < all.size and every base: Registers {
    if analysis.admits(base) {
      is_distinct(all[driver.pointer].value, base, driver.trips.count.value(base))
    }
  }
}

pub spec fn has_routes(stripped: Work, shared: Pointers) -> Bool {
  every value: Steady {
    if stripped.has_value(value) { value.is_fixed() or shared.routes.has(value) }
  }
}

// Whether this is the same pointer, read once for each group.
pub spec fn follows(in_groups: Pointer, pointer: Pointer, grid: Grid) -> Bool {
  in_groups.counter == pointer.counter and every base: Registers {
    every k: Word {
      if grid.holds(base) {
        in_groups.value.at(base, k) == pointer.value.at(base, k *% grid.size)
      }
    }
  }
}

pub spec fn LoopPlan.builds_on(self, each_pixel: Work, own: [Pointer]) -> Bool {
  identical(@groups.work.carried, each_pixel.carried)
    and (every register: Register {
      if work.needs(@groups.work.actions, register) { each_pixel.carried.has(register) }
    })
    and @pointers.routes_are_right()
    and has_routes(@groups.work, @pointers)
    and own.size <= @pointers.all.size
    and every at, pointer in @pointers.all {
      if at < own.size { follows(pointer, own[at], @groups.grid) } else { pointer.counter is none }
    }
}

// All that the new loop needs of a plan.
pub spec fn allows(analysis: Analysis, chosen: Plan) -> Bool {
  provides(analysis, chosen)
    and identical(chosen.each_pixel.groups, Groups.single(analysis))
    and chosen.each_pixel.pointers.routes_are_right()
    and has_routes(analysis.work, chosen.each_pixel.pointers)
    and (if chosen.each_group is some(each_group) {
      chosen.driver is not none
        and each_group.groups.suit(analysis)
        and each_group.builds_on(analysis.work, chosen.each_pixel.pointers.all)
    })
    and if chosen.driver is some(driver) {
      can_drive(analysis, driver, chosen.each_pixel.pointers.all)
        and (driver.trips.is_exact or chosen.exit_test != :rewritten)
    } else {
      chosen.exit_test != :rewritten
    }
}
