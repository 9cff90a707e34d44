// Why a draft's loops do the same when they're laid out as lines and branches.

import ../../behavior { Count, Meeting, Position, State, position_after, run_code, run_loop }
import ../../isa { Code, Condition, Instruction, Line, Loop }
import ../draft { Draft, While }

// The line that has this loop's test on the way in, or else the end of the code.
pub spec fn entry_of(written: Draft, index: Int) -> Int {
  claim result >= written.setup.size

  if index <= 0 or index > written.loops.size { return written.setup.size }
  entry_of(written, index - 1) + written.loops[index - 1].body.size + 2
}

pub spec fn has_instructions(code: Code, first: Int, instructions: [Instruction]) -> Bool {
  0 <= first
    and first + instructions.size <= code.lines.size
    and every at in first..first + instructions.size {
      code.lines[at] == :run(instructions[at - first])
    }
}

pub spec fn has_while(code: Code, entry: Int, each_loop: While) -> Bool {
  While { condition, body } = each_loop
  bottom = entry + 1 + body.size
  0 <= entry
    and bottom < code.lines.size
    and has_instructions(code, entry + 1, body)
    and code.lines[entry] is :branch(is_done, exit)
    and is_done == Condition { ..condition, relation: condition.relation.negated() }
    and exit == bottom + 1
    and code.lines[bottom] is :branch(again, top)
    and again == condition
    and top == entry + 1
}

pub spec fn lays_out(code: Code, written: Draft) -> Bool {
  has_instructions(code, 0, written.setup)
    and code.lines.size == entry_of(written, written.loops.size)
    and every index, each_loop in written.loops {
      has_while(code, entry_of(written, index), each_loop)
    }
}

// The instructions that the code runs, while the draft takes that many steps.
spec fn cost(written: Draft, start: State, steps: Int) -> Int {
  claim result >= steps and result >= 0

  if steps <= 0 { return written.setup.size }
  before = written.after(start, steps - 1)
  extra = if written.loops.get(before.finished) is some(current)
      and before.state.registers.meet(current.condition) {
    current.body.size
  } else {
    0
  }

  cost(written, start, steps - 1) + 1 + extra
}

// Whether this line is one of the loop's two tests, or the end of the code if there's no such loop.
spec fn is_test_of(written: Draft, index: Int, at: Int) -> Bool {
  at == entry_of(written, index)
    or (index < written.loops.size and at == entry_of(written, index + 1) - 1)
}

proof fn runs_straight(code: Code, start: State, steps: Int, instructions: [Instruction]) {
  spec from = position_after(code, start, steps)

  require steps >= 0 and has_instructions(code, from.at, instructions)

  claim position_after(code, start, steps + instructions.size).at == from.at + instructions.size
  claim identical(
    position_after(code, start, steps + instructions.size).state,
    from.state.run(instructions),
  )

  if instructions.size > 0 {
    runs_straight(code, start, steps, instructions[..instructions.size - 1])
  }
}

proof fn follows(code: Code, written: Draft, start: State, steps: Int) {
  require lays_out(code, written) and steps >= 0

  spec position = position_after(code, start, cost(written, start, steps))
  claim identical(position.state, written.after(start, steps).state)
  claim is_test_of(written, written.after(start, steps).finished, position.at)

  if steps == 0 {
    runs_straight(code, start, 0, written.setup)
  } else {
    follows(code, written, start, steps - 1)
    (before, spent) = (written.after(start, steps - 1), cost(written, start, steps - 1))
    if written.loops.get(before.finished) is some(current) {
      if before.state.registers.meet(current.condition) {
        runs_straight(code, start, spent + 1, current.body)
      }
    }
  }
}

proof fn runs_alike(code: Code, written: Draft, start: State, steps: Int) {
  require lays_out(code, written) and steps >= 0
  claim identical(run_code(code, start, cost(written, start, steps)), written.run(start, steps))

  follows(code, written, start, steps)
}

proof fn meets_at(code: Code, source: Loop, start: State, least: Int, point: Meeting) {
  claim if point.tests >= least
      and point.steps >= least
      and run_code(code, start, point.steps)
        .matches(run_loop(source, start, point.tests), source.keep) {
    behavior.meet(code, source, start, least)
  }
}

proof fn meets_too(code: Code, written: Draft, source: Loop, start: State, least: Int) {
  require lays_out(code, written) and least >= 0 and written.meets(source, start, least)
  claim behavior.meet(code, source, start, least)

  prove every point: Meeting {
    if point.tests >= least
        and point.steps >= least
        and written.run(start, point.steps)
          .matches(run_loop(source, start, point.tests), source.keep) {
      behavior.meet(code, source, start, least)
    }
  } by {
    runs_alike(code, written, start, point.steps)
    meets_at(code, source, start, least, Meeting {
      ..point,
      steps: cost(written, start, point.steps),
    })
  }
}

proof fn stays_in_main(code: Code, written: Draft, start: State, trips: Int) {
  require lays_out(code, written) and written.loops.size >= 1 and trips >= 0

  spec trip_size = written.loops[0].body.size + 1

  require behavior.makes_trips(code, start, trip_size, trips)

  claim written.after(start, trips).finished == 0
  claim cost(written, start, trips) == written.setup.size + trips * trip_size

  if trips > 0 {
    stays_in_main(code, written, start, trips - 1)
    follows(code, written, start, trips - 1)
    prove position_after(code, start, behavior.main_top(code) + (trips - 1) * trip_size).at
      == behavior.main_top(code)
  }
}

pub proof fn code_replaces(code: Code, written: Draft, source: Loop, copies: Int) {
  require lays_out(code, written) and written.replaces(source, copies)
  claim behavior.does_the_same(code, source)
  claim behavior.has_pace(code, source, written.loops[0].body.size + 1, copies)
  claim behavior.main_top(code) == written.setup.size + 1

  prove every start: State {
    every least: Count { behavior.meet(code, source, start, least.value) }
  } by {
    meets_too(code, written, source, start, least.value)
  }

  trip_size = written.loops[0].body.size + 1
  prove every start: State {
    every trips: Count {
      if behavior.makes_trips(code, start, trip_size, trips.value) {
        source_run = run_loop(source, start, trips.value * copies)
        code_run = run_code(code, start, behavior.main_top(code) + trips.value * trip_size)
        not source_run.has_ended and identical(code_run.state.memory, source_run.state.memory)
      }
    }
  } by {
    stays_in_main(code, written, start, trips.value)
    follows(code, written, start, trips.value)
  }
}

// The draft that has the loop as it stands.
pub spec fn unchanged(source: Loop) -> Draft {
  Draft {
    setup: source.setup,
    loops: [While { condition: source.condition, body: source.body }],
    keep: source.keep,
  }
}

proof fn unchanged_runs_alike(source: Loop, start: State, steps: Int) {
  claim identical(unchanged(source).run(start, steps), run_loop(source, start, steps))

  if steps > 0 { unchanged_runs_alike(source, start, steps - 1) }
}

pub proof fn plain_replaces(source: Loop) {
  claim unchanged(source).replaces(source, 1)

  written = unchanged(source)
  prove every start: State {
    every count: Count {
      written.meets(source, start, count.value)
        and written.keeps_pace(source, 1, start, count.value)
    }
  } by {
    unchanged_runs_alike(source, start, count.value)
    written.meets_at(source, start, count.value, Meeting { tests: count.value, steps: count.value })
  }
}
