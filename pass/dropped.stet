// Works out which of a loop's counters the new code no longer steps, for the report.

import ../isa { Register }
import ./analysis { Analysis }
import ./plan { Plan }
import ./pointers { Pointer }

// A counter stays if it's a pointer itself, or a new pointer has its values. Each new pointer
// stands for one counter at most.
pub fn counters(analysis: Analysis, chosen: Plan) -> List<Register> {
  main = chosen.main_loop()
  var unused = copy main.pointers.all
  var dropped = List<Register>()
  for counter, each_pixel in analysis.counters {
    value = main.groups.grid.per_group(each_pixel)
    if unused.has(Pointer { value, counter }) { continue }
    if unused.find(Pointer { value, counter: none }) is some(at) {
      _ = unused.remove(at)
    } else {
      dropped.push(counter)
    }
  }

  dropped
}
