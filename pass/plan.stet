// What the pass learns about a loop, and what it decides before it writes any code.

import ../isa { Loop, Register, RegisterCount }
import ./bounds
import ./pointers { Pointer, Pointers, Sharing }
import ./steady { Steady }
import ./work { Work }

pub data Analysis { source: Loop, counters: Map<Register, Steady>, work: Work }

pub fn analyze(source: Loop, registers: RegisterCount) -> Analysis {
  known = bounds.after_setup(source.setup, registers)
  top = steady.at_top(source.body, known)
  Analysis { source, counters: top.counters(), work: work.extract(source, top) }
}

pub data Plan { pointers: Pointers }

// Returns none if the pointers alone would need too many registers.
pub fn Analysis.plan(self, sharing: Sharing, registers: RegisterCount) -> Plan? {
  needed = @source.condition.registers() + @source.keep
  required = @counters.filter_map((counter, value) => {
    if needed.has(counter) { Pointer { value, counter } } else { none }
  })

  Plan { pointers: try pointers.share(required, @work.advancing(), sharing, registers) }
}

pub fn Analysis.dropped_counters(self, chosen: Plan) -> List<Register> {
  @counters.filter_map((counter, value) => {
    if chosen.pointers.all.any(pointer => pointer.value == value) { none } else { counter }
  })
}
