// Decides which advancing values share a stepping pointer.

import ../isa { Register, RegisterCount }
import ./formula { Formula }
import ./steady { Steady }

// None of these is always best, so the pass tries each.
pub type Sharing =
  // Values share a pointer if they're a constant apart. A constant offset needs no register.
  | neighbors
  // All values with the same step share a pointer, which starts at the first of them.
  | same_step
  // As above, but the pointer starts at zero, so the offsets are the base registers themselves.
  | from_zero

// A pointer may be one of the loop's own counters, which then stays in its register.
pub data Pointer { value: Steady, counter: Register? = none }

// A value that's always `offset` from the pointer with this index.
pub data Route { pointer: Size, offset: Formula }

pub data Pointers { all: List<Pointer>, routes: Map<Steady, Route> }

// Gives each value a route, adding to the `required` pointers where none of them will do. Returns
// none if that takes more pointers than there are registers.
pub fn share(
  take required: List<Pointer>,
  values: [Steady],
  sharing: Sharing,
  registers: RegisterCount,
) -> Pointers? {
  var all = required, routes = Map<Steady, Route>()
  for value in values {
    pointer = all.find_where(known => can_share(known.value, value, sharing)) else all.size
    if pointer == all.size {
      if all.size >= registers { return none }
      start = if sharing == :from_zero { Formula.of_word(0) } else { value.start }
      all.push(Pointer { value: Steady { ..value, start } })
    }

    routes[value] = Route { pointer, offset: value.start.minus(all[pointer].value.start) }
  }

  Pointers { all, routes }
}

fn can_share(a: Steady, b: Steady, sharing: Sharing) -> Bool {
  a.step.minus(b.step).is_zero()
    and (sharing != :neighbors or a.start.minus(b.start).as_word() is not none)
}
