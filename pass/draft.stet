// New code that may use any number of virtual registers, and its fitting into the real ones.

import ../behavior { Count, Meeting, Run, State, run_loop }
import ../isa {
  Address, Code, Condition, Instruction, Line, Loop, LoopAlignment, Operand, Register,
  RegisterCount,
}
import ./proofs/layout
import ./rename

part proofs/draft

// Registers from this number up are virtual.
pub const first_virtual = isa.max_registers

pub data While { condition: Condition, body: List<Instruction> }

// The loops run one after the other. A virtual register that's first written in a loop mustn't
// carry a value from one trip to the next, or out of the loop.
pub data Draft { setup: List<Instruction>, loops: List<While>, keep: List<Register> }

// A run of a draft, in which this many loops have ended.
pub spec data Progress { state: State, finished: Int }

// Each step tries a loop's condition, and then either runs its body or moves on to the next loop.
pub spec fn Draft.after(self, start: State, steps: Int) -> Progress {
  claim 0 <= result.finished <= @loops.size

  if steps <= 0 { return Progress { state: start.run(@setup), finished: 0 } }
  before = @after(start, steps - 1)
  current = @loops.get(before.finished) else return before
  if before.state.registers.meet(current.condition) {
    Progress { ..before, state: before.state.run(current.body) }
  } else {
    Progress { ..before, finished: before.finished + 1 }
  }
}

pub spec fn Draft.run(self, start: State, steps: Int) -> Run {
  Progress { state, finished } = @after(start, steps)
  Run { state, has_ended: finished == @loops.size }
}

// Whether the two runs match at some point where each has gone at least this far.
pub spec fn Draft.meets(self, source: Loop, start: State, least: Int) -> Bool {
  any point: Meeting {
    point.tests >= least
      and point.steps >= least
      and @run(start, point.steps).matches(run_loop(source, start, point.tests), source.keep)
  }
}

pub proof fn Draft.meets_at(self, source: Loop, start: State, least: Int, point: Meeting) {
  require point.tests >= least and point.steps >= least
  require @run(start, point.steps).matches(run_loop(source, start, point.tests), source.keep)
  claim @meets(source, start, least)
}

pub proof fn Draft.never_goes_back(self, start: State, earlier: Int, later: Int) {
  require 0 <= earlier <= later
  claim @after(start, earlier).finished <= @after(start, later).finished

  if earlier < later { @never_goes_back(start, earlier, later - 1) }
}

// Whether that many trips round the first loop do `copies` of the source's iterations each.
pub spec fn Draft.keeps_pace(self, source: Loop, copies: Int, start: State, trips: Int) -> Bool {
  @after(start, trips).finished > 0
    or @run(start, trips).matches(run_loop(source, start, trips * copies), source.keep)
}

pub spec fn Draft.replaces(self, source: Loop, copies: Int) -> Bool {
  @loops.size >= 1 and @keep == source.keep and every start: State {
    every count: Count {
      @meets(source, start, count.value) and @keeps_pace(source, copies, start, count.value)
    }
  }
}

// Whether the two take the same path, step for step, and end with the same kept registers.
pub spec fn Draft.mirrors(self, other: Draft) -> Bool {
  @keep == other.keep and @loops.size == other.loops.size and every start: State {
    every steps: Count {
      @after(start, steps.value).finished == other.after(start, steps.value).finished
        and @run(start, steps.value).matches(other.run(start, steps.value), @keep)
    }
  }
}

pub proof fn Draft.also_replaces(self, other: Draft, source: Loop, copies: Int) {
  require @mirrors(other) and other.replaces(source, copies)
  claim @replaces(source, copies)
}

// Removes the setup's arithmetic that nothing reads, such as the start of a counter that was
// dropped.
pub fn Draft.prune_setup(edit self) {
  claim @mirrors(old self)

  live = @read_after_setup()
  @setup = prune(@setup, live)
  prove every start: State {
    every steps: Count {
      @after(start, steps.value).finished == (old self).after(start, steps.value).finished
        and @after(start, steps.value).state
          .agrees((old self).after(start, steps.value).state, live)
    }
  } by {
    @stays_in_step(old self, live, start, steps.value)
  }
}

fn Draft.read_after_setup(self) -> Set<Register> {
  claim every register in @keep { result.has(register) }
  claim every each_loop in @loops { each_loop.reads_only(result) }

  var live = Set.of(@keep)
  for each_loop in @loops {
    spec before = live
    for at, instruction in each_loop.body {
      invariant every register: Register {
        if before.has(register) { live.has(register) }
      }

      invariant every earlier in each_loop.body[..at] { reads_only(:run(earlier), live) }

      add_reads(edit live, :run(instruction))
    }

    add_reads(edit live, :branch(each_loop.condition, 0))
  }

  live
}

// Returns the instructions that touch memory or lead to a wanted register.
fn prune(instructions: [Instruction], wanted: Set<Register>) -> List<Instruction> {
  claim every start: State { start.run(result).agrees(start.run(instructions), wanted) }

  var live = wanted, needed = List<Instruction>()
  for at, instruction in reverse instructions {
    invariant every a: State {
      every b: State {
        if a.agrees(b, live) {
          a.run(needed.reversed()).agrees(b.run(instructions[at..]), wanted)
        }
      }
    }

    prove instructions[at..] == [instruction] + instructions[at + 1..]
    prove (needed + [instruction]).reversed() == [instruction] + needed.reversed()
    proof first_runs_first(instruction, instructions[at + 1..])
    proof first_runs_first(instruction, needed.reversed())
    is_read = instruction.written() is some(register) and live.swap_remove(register)
    if is_read or instruction is :load(_, _, _) | :store(_, _, _) {
      add_reads(edit live, :run(instruction))
      needed.push(instruction)
    }
  }

  needed.reversed()
}

fn add_reads(edit live: Set<Register>, line: Line) {
  claim reads_only(line, live)
  claim every register: Register {
    if (old live).has(register) { live.has(register) }
  }

  for named in line.reads() {
    if named is some(register) { live.add(register) }
  }
}

pub spec fn While.uses_only(self, count: Int) -> Bool {
  Line.branch(@condition, 0).uses_only(count) and isa.use_only(@body, count)
}

pub spec fn Draft.uses_only(self, count: Int) -> Bool {
  isa.use_only(@setup, count) and every each_loop in @loops { each_loop.uses_only(count) }
}

// The same draft in real registers. Returns none if `count` of them aren't enough.
pub fn Draft.allocate(self, count: RegisterCount) -> Draft? {
  proved require every register in @keep { register < first_virtual }
  claim if result is some(fitted) { fitted.mirrors(self) and fitted.uses_only(count) }

  rename.rename(self, try find_homes(@code(), @keep, count), count)
}

// It changes nothing, and every processor has r0.
const filler = Instruction.move(0, :register(0))

// Ends the setup with the least filler that aligns the first loop, which begins after its test on
// the way in. This has to come after allocation, which would remove the filler.
pub fn Draft.align(edit self, alignment: LoopAlignment) {
  claim @mirrors(old self) and @loops == old @loops
  claim (@setup.size + 1) % alignment == 0 and @setup.size < old @setup.size + alignment
  claim (old @setup).is_prefix_of(@setup)
  claim every at in old @setup.size..@setup.size { @setup[at] == filler }
  claim every count: RegisterCount {
    if (old self).uses_only(count) { @uses_only(count) }
  }

  top = @setup.size + 1
  @setup.grow_by(top.round_up(alignment) - top, filler)
  prove every start: State {
    every steps: Count {
      @after(start, steps.value).finished == (old self).after(start, steps.value).finished
        and are_alike(@after(start, steps.value).state, (old self).after(start, steps.value).state)
    }
  } by {
    filler_does_nothing(start, old @setup, @setup)
    @stays_alike(old self, start, steps.value)
  }
}

pub fn Draft.code(self) -> Code {
  claim layout.lays_out(result, self)
  claim every count: RegisterCount {
    if @uses_only(count) { result.uses_only(count) }
  }

  var code = Code {}
  code.add_all(@setup)
  for index, each_loop in @loops {
    invariant layout.has_instructions(code, 0, @setup)
      and code.lines.size == layout.entry_of(self, index)
    invariant every earlier in 0..index {
      layout.has_while(code, layout.entry_of(self, earlier), @loops[earlier])
    }

    invariant every count: RegisterCount {
      if @uses_only(count) { code.uses_only(count) }
    }

    code.add_while(each_loop.condition, each_loop.body)
  }

  code
}

// The lines over which a register holds a value that matters.
data Span { first: Int, last: Int }

// A real register may come with a value, so its span starts before the code.
fn find_spans(code: Code, keep: [Register]) -> List<Span?> {
  proved require every register in keep { register < first_virtual }
  claim result.size >= first_virtual and code.uses_only(result.size)

  var spans = List<Span?>.filled(first_virtual, Span { first: -1, last: -1 })
  for at, line in code.lines {
    for named in line.registers() {
      register = named else continue
      spans.grow_to(register + 1, none)
      spans[register] = Span { first: spans[register]?.first else at, last: at }
    }

    // What a loop uses from before it has to last until its final branch.
    if line is :branch(_, top) and top <= at {
      for edit entry in spans {
        if edit entry is some(span) and span.first < top <= span.last { span.last = at }
      }
    }
  }

  for register in keep { spans[register] = Span { first: -1, last: code.lines.size } }
  spans
}

// A linear scan, which returns the real register for each register in the code.
fn find_homes(code: Code, keep: [Register], count: RegisterCount) -> List<Register>? {
  proved require every register in keep { register < first_virtual }

  last_uses = find_spans(code, keep).map(span => span?.last else -1)
  var busy_until = copy last_uses[..count]
  var homes = List<Register>.filled_by(last_uses.size, register => register)
  for at, line in code.lines {
    register = line.written() else continue
    if homes[register] < first_virtual { continue }

    // A move needs no instruction if its target can take over its source's register.
    home = if line is :run(:move(_, :register(from)))
        and busy_until.get(homes[from]) is some(until)
        and until <= at {
      homes[from]
    } else {
      try busy_until.find_where(last => last <= at)
    }

    homes[register] = home
    busy_until[home] = last_uses[register]
  }

  homes
}
