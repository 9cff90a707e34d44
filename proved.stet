// What the pass's claims about its code come to, in the words of the rules.

import ./behavior { Count, Meeting, Position, State, does_the_same, run_code, run_loop, step }
import ./isa { Code, Instruction, Loop, Register }
import ./machine { Access }

spec fn code_accesses(code: Code, start: State, steps: Int) -> [Access] {
  run_code(code, start, steps).state.memory.accesses
}

spec fn loop_accesses(source: Loop, start: State, tests: Int) -> [Access] {
  run_loop(source, start, tests).state.memory.accesses
}

// However far the code has run, it has made no access that the loop doesn't, and none out of turn.
pub proof fn adds_no_access(code: Code, source: Loop, start: State, steps: Count) {
  require does_the_same(code, source)
  claim any point: Meeting {
    code_accesses(code, start, steps.value).is_prefix_of(loop_accesses(source, start, point.tests))
  }

  meets_later(code, source, start, steps)
}

// However far the loop has run, the code goes on to make all of those accesses, in that order.
pub proof fn misses_no_access(code: Code, source: Loop, start: State, tests: Count) {
  require does_the_same(code, source)
  claim any point: Meeting {
    loop_accesses(source, start, tests.value).is_prefix_of(code_accesses(code, start, point.steps))
  }

  meets_later(code, source, start, tests)
}

// If the loop ends, so does the code, with the same accesses, memory and kept registers.
pub proof fn ends_with_the_loop(code: Code, source: Loop, start: State, tests: Count) {
  require does_the_same(code, source) and run_loop(source, start, tests.value).has_ended
  claim any point: Meeting {
    run_code(code, start, point.steps).matches(run_loop(source, start, tests.value), source.keep)
  }

  meets_later(code, source, start, tests)
}

// The code ends only if the loop does, so a loop that never ends still never ends.
pub proof fn never_ends_alone(code: Code, source: Loop, start: State, steps: Count) {
  require does_the_same(code, source) and run_code(code, start, steps.value).has_ended
  claim any point: Meeting { run_loop(source, start, point.tests).has_ended }

  meets_later(code, source, start, steps)
}

// Code that `uses_only` so many registers neither depends on any other nor changes one.
pub proof fn needs_no_other_register(code: Code, count: Size, a: Position, b: Position) {
  require code.uses_only(count) and look_alike(a, b, count)
  claim look_alike(step(code, a), step(code, b), count)
  claim every register: Register {
    register < count
      or step(code, a).state.registers.get(register) == a.state.registers.get(register)
  }
}

spec fn look_alike(a: Position, b: Position, count: Size) -> Bool {
  a.at == b.at and identical(a.state.memory, b.state.memory) and every register in 0..count {
    a.state.registers.get(register) == b.state.registers.get(register)
  }
}

proof fn meets_later(code: Code, source: Loop, start: State, now: Count) {
  require does_the_same(code, source)
  claim behavior.meet(code, source, start, now.value)
  claim every point: Meeting {
    if point.tests >= now.value and point.steps >= now.value {
      follows(run_code(code, start, now.value), run_code(code, start, point.steps))
        and follows(run_loop(source, start, now.value), run_loop(source, start, point.tests))
    }
  } by {
    code_goes_on(code, start, now.value, point.steps)
    loop_goes_on(source, start, now.value, point.tests)
  }
}

// A run only adds to its accesses, and changes nothing once it has ended.
spec fn follows(earlier: behavior.Run, later: behavior.Run) -> Bool {
  earlier.state.memory.accesses.is_prefix_of(later.state.memory.accesses)
    and (not earlier.has_ended or identical(earlier, later))
}

proof fn code_goes_on(code: Code, start: State, earlier: Int, later: Int) {
  require 0 <= earlier <= later
  claim follows(run_code(code, start, earlier), run_code(code, start, later))

  if earlier < later { code_goes_on(code, start, earlier, later - 1) }
}

proof fn loop_goes_on(source: Loop, start: State, earlier: Int, later: Int) {
  require 0 <= earlier <= later
  claim follows(run_loop(source, start, earlier), run_loop(source, start, later))

  if earlier < later {
    loop_goes_on(source, start, earlier, later - 1)
    body_goes_on(run_loop(source, start, later - 1).state, source.body)
  }
}

proof fn body_goes_on(state: State, body: [Instruction]) {
  claim state.memory.accesses.is_prefix_of(state.run(body).memory.accesses)

  if body.size > 0 { body_goes_on(state, body[..body.size - 1]) }
}
