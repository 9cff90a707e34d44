// Decides which advancing values share a stepping pointer.

import ../behavior { Registers }
import ../isa { Register, RegisterCount }
import ./formula { Formula }
import ./steady { Steady }

// None of these is always best, so the pass tries each.
pub type Sharing =
  // Values share a pointer if they're a constant apart. A constant offset needs no register.
  | neighbors
  // All values with the same step share a pointer, which starts at the first of them.
  | same_step
  // As above, but the pointer starts at zero, so the offsets are the base registers themselves.
  | from_zero

// A pointer may be one of the loop's own counters, which then stays in its register.
pub data Pointer { value: Steady, counter: Register? = none }

// A value that's always `offset` from the pointer with this index.
pub data Route { pointer: Size, offset: Formula }

pub data Pointers { all: List<Pointer>, routes: Map<Steady, Route> }

pub spec fn Route.leads_to(self, value: Steady, all: [Pointer]) -> Bool {
  @pointer < all.size
    and (value.step.as_word() is none or all[@pointer].value.step.as_word() == value.step.as_word())
    and every base: Registers {
      all[@pointer].value.step.value(base) == value.step.value(base)
        and all[@pointer].value.start.value(base) +% @offset.value(base) == value.start.value(base)
    }
}

pub spec fn Pointers.routes_are_right(self) -> Bool {
  every value, route in @routes { route.leads_to(value, @all) }
}

// Gives each value a route, adding to the `required` pointers where none of them will do. Returns
// none if that takes more pointers than there are registers.
pub fn share(
  take required: List<Pointer>,
  values: [Steady],
  sharing: Sharing,
  registers: RegisterCount,
) -> Pointers? {
  claim if result is some(shared) {
    shared.routes_are_right() and every value in values { shared.routes.has(value) }
  }

  claim if result is some(shared) { adds_to(old required, shared.all) }

  var all = required, routes = Map<Steady, Route>()
  for at, value in values {
    invariant adds_to(old required, all)
    invariant every known, route in routes { route.leads_to(known, all) }
    invariant every known in values[..at] { routes.has(known) }

    pointer = all.find_where(known => can_share(known.value, value, sharing)) else all.size
    if pointer == all.size {
      if all.size >= registers { return none }
      start = if sharing == :from_zero { Formula.of_word(0) } else { value.start }
      all.push(Pointer { value: Steady { ..value, start } })
    }

    routes[value] = Route { pointer, offset: value.start.minus(all[pointer].value.start) }
  }

  Pointers { all, routes }
}

// Whether `all` is the required pointers, followed by some that aren't the loop's own counters.
pub spec fn adds_to(required: [Pointer], all: [Pointer]) -> Bool {
  required.size <= all.size and every at, pointer in all {
    if at < required.size { pointer == required[at] } else { pointer.counter is none }
  }
}

fn can_share(a: Steady, b: Steady, sharing: Sharing) -> Bool {
  claim if result and b.step.as_word() is some(step) { a.step.as_word() == step }
  claim every base: Registers {
    if result { a.step.value(base) == b.step.value(base) }
  }

  a.step.minus(b.step).is_zero()
    and (sharing != :neighbors or a.start.minus(b.start).as_word() is not none)
}
