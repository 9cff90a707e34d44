// Why the actions do what the body does, even when those that nothing reads are left out.

part of work

// How many of the first `count` registers aren't in the set.
spec fn missing(registers: Set<Register>, count: Size) -> Int {
  claim result >= 0

  if count == 0 {
    0
  } else {
    missing(registers, count - 1) + if registers.has(count - 1) { 0 } else { 1 }
  }
}

proof fn fewer_are_missing(before: Set<Register>, after: Set<Register>, count: Size) {
  require every register: Register { after.has(register) or not before.has(register) }
  claim missing(after, count) <= missing(before, count)
  claim every register: Register {
    if register < count and after.has(register) and not before.has(register) {
      missing(after, count) < missing(before, count)
    }
  }

  if count > 0 { fewer_are_missing(before, after, count - 1) }
}

spec fn translates(actions: [Action], body: [Instruction], top: Values) -> Bool {
  every each_turn: Turn {
    every state: State {
      if top.describe(each_turn.base, each_turn.index, state.registers) {
        identical(each_turn.run(actions, state), state.run(body))
      }
    }
  }
}

// Whether `needed` gives the `wanted` registers what `actions` does, from the `live` ones alone.
spec fn suffices(
  needed: [Action],
  live: Set<Register>,
  actions: [Action],
  wanted: Set<Register>,
) -> Bool {
  every each_turn: Turn {
    every a: State {
      every b: State {
        if a.agrees(b, live) {
          each_turn.run(needed, a).agrees(each_turn.run(actions, b), wanted)
        }
      }
    }
  }
}

proof fn keeps_pace(
  work: Work,
  actions: [Action],
  body: [Instruction],
  top: Values,
  entry: State,
  done: Int,
) {
  require done >= 0 and top.hold_until(body, entry, done) and translates(actions, body, top)
  require suffices(work.actions, work.carried, actions, work.carried)
  claim work.after(entry, done).agrees(entry.repeat(body, done), work.carried)

  if done > 0 { keeps_pace(work, actions, body, top, entry, done - 1) }
}

pub proof fn still_needs(actions: [Action], count: Int, register: Register) {
  require 0 <= count <= actions.size
  claim if needs(actions[..count], register) { needs(actions, register) }

  if count < actions.size { still_needs(actions[..actions.size - 1], count, register) }
}

proof fn first_runs_first(first: Action, rest: [Action]) {
  claim every each_turn: Turn {
    every state: State {
      identical(
        each_turn.run([first] + rest, state),
        each_turn.run(rest, each_turn.perform(first, state)),
      )
    }
  }

  claim every register: Register {
    writes([first] + rest, register) == (first.written() == register or writes(rest, register))
  }

  claim every register: Register {
    needs([first] + rest, register)
      == (first.reads(register) or (first.written() != register and needs(rest, register)))
  }

  if rest.size > 0 { first_runs_first(first, rest[..rest.size - 1]) }
}
