// A loop pass for the grading camera's processor. It replaces index multiplications with stepping
// pointers, rewrites the exit test and unrolls the body.

pub module

import ./behavior { State }
import ./isa { Code, CodeSize, Loop, LoopAlignment, Register, RegisterCount, Word }
import ./pass/analysis { Analysis, analyze }
import ./pass/bounds { Bounds }
import ./pass/cost { Rows }
import ./pass/draft { Draft, While }
import ./pass/dropped
import ./pass/groups { GroupSize }
import ./pass/plan { Plan }
import ./pass/proofs/layout
import ./pass/rewrite
import ./pass/setup
import ./pass/trips { Copies }

pub data Limits {
  // The code may use the registers below this number.
  registers: RegisterCount,
  // This counts every instruction, including the setup, its filler and the tail.
  size: CodeSize,
  // Without this, a generous size would make a trip longer than a row, leaving it all to the tail.
  copies: CopyCount = usual_copies,
  // The setup ends with filler, so that the main loop begins at a multiple of this.
  alignment: LoopAlignment = 1,
}

const usual_copies = 32

pub type CopyCount = Int where 1 <= it <= 65_535

// The rows that the caller expects. A row's length is the number of times that the loop runs its
// body. They're advice, so a row of any other length is handled just as correctly.
pub type RowLengths { pub readonly shortest: Word, pub readonly longest: Word }
  where shortest <= longest

pub data ShortestAboveLongest { shortest: Word, longest: Word }

pub ShortestAboveLongest is Shown {
  fn text(self) -> Text {
    "the shortest row, {@shortest}, is above the longest, {@longest}"
  }
}

pub fn RowLengths.new(shortest: Word, longest: Word) -> RowLengths fails ShortestAboveLongest {
  claim fails == (shortest > longest)
  claim if succeeds { result.shortest == shortest and result.longest == longest }

  if shortest > longest { fail ShortestAboveLongest { shortest, longest } }
  RowLengths { shortest, longest }
}

fn RowLengths.rows(self, analysis: Analysis) -> Rows {
  proved require isa.use_only(analysis.source.setup, isa.max_registers)

  Rows.new(analysis, Bounds { low: @shortest, high: @longest })
}

pub spec fn fits(code: Code, limits: Limits) -> Bool {
  code.lines.size <= limits.size and code.uses_only(limits.registers)
}

// What became of the exit test. Each case has a `description`.
pub type ExitTest = plan.ExitTest

pub data Tightened {
  code: Code,
  // One trip round the main loop does `copies` pixels in `trip_size` instructions, with its branch.
  copies: Size,
  trip_size: Size,
  // The counters that are no longer stepped. One that stays may have moved to another register.
  dropped_counters: List<Register>,
  exit_test: ExitTest,
}

pub type TightenError = no_such_register(Register) | too_large

pub TightenError is Shown {
  fn text(self) -> Text {
    match self {
      :no_such_register(register) => "the loop names r{register}, which is past the register count"
      :too_large => "the loop is over the size limit, even when it's tightened"
    }
  }
}

// Returns the code with the fewest instructions per pixel that it finds within the limits. Given
// lengths, it returns the code that runs the fewest in all, on one row of each length. Either way,
// that's the loop as it stands if nothing better fits. The code is aligned, unless that would mean
// refusing a loop that fits, or doing worse than it.
pub fn tighten(source: Loop, limits: Limits, lengths: RowLengths? = none) -> Tightened
    fails TightenError {
  claim terminates
  claim never panics except ["deep recursion", "deep values", setup.register_after]
  claim if succeeds { behavior.does_the_same(result.code, source) }
  claim if succeeds {
    fits(result.code, limits) and 1 <= result.copies <= limits.copies
  }

  claim if succeeds {
    behavior.has_pace(result.code, source, result.trip_size, result.copies)
  }

  // A loop that fits as it stands is never refused, and never gets more instructions per pixel.
  claim if fits(source.code(), limits)
      and source.keep.all(register => register < limits.registers) {
    succeeds and result.trip_size <= (source.body.size + 1) * result.copies
  }

  // Given lengths, its code costs no more than it does, by the pass's own estimate.
  claim if succeeds and fits(source.code(), limits) and lengths is some(expected) {
    rows = expected.rows(analyze(source, limits.registers))
    result.cost(rows) <= rows.cost(source.code(), 1)
  }

  // The main loop is aligned, or else the code is the loop as it stands. With no lengths, that's
  // only if its filler wouldn't fit.
  claim if succeeds and behavior.main_top(result.code) % limits.alignment != 0 {
    result.is_plain(source) and (lengths is not none or not has_room_to_align(source, limits))
  }

  // Groups never make the answer worse.
  claim if source.uses_only(limits.registers) {
    analysis = analyze(source, limits.registers)
    rows = lengths?.rows(analysis)
    aligned = without_groups(analysis, limits, rows)
    if or_unaligned(aligned, source, limits, rows) is some(ungrouped) {
      succeeds and result.is_no_worse(ungrouped, rows)
    }
  }

  if source.missing_register(limits.registers) is some(register) {
    fail :no_such_register(register)
  }

  prove if fits(source.code(), limits) { has_room_for(source, limits) }
  analysis = analyze(source, limits.registers)
  rows = lengths?.rows(analysis)
  ungrouped = without_groups(analysis, limits, rows)
  aligned = best_of(analysis, plan.grouped(analysis, limits.registers), limits, rows, ungrouped)
  answer = or_unaligned(aligned, source, limits, rows) else fail :too_large
  prove if has_room_for(source, limits) and lengths is some(expected) {
    answer.cost(expected.rows(analysis)) <= expected.rows(analysis).cost(source.code(), 1)
  }

  // Without groups, the answer would be either `ungrouped` or the loop with no filler.
  prove if ungrouped is some(earlier) { answer.is_no_worse(earlier, rows) }
  prove if or_unaligned(ungrouped, source, limits, rows) is some(earlier) and ungrouped != earlier {
    answer.is_no_worse(earlier, rows)
  }

  answer
}

fn without_groups(analysis: Analysis, limits: Limits, rows: Rows?) -> Tightened? {
  spec source = analysis.source

  proved require analysis.is_sound() and source.uses_only(limits.registers)
  claim is_acceptable(result, source, limits)

  unchanged = as_it_stands(analysis.source, limits)
  best_of(analysis, plan.ungrouped(analysis, limits.registers), limits, rows, unchanged)
}

// A loop that fits is never refused, and never made to cost more. If filler would do either, the
// loop comes back without any.
fn or_unaligned(aligned: Tightened?, source: Loop, limits: Limits, rows: Rows?) -> Tightened? {
  proved require source.uses_only(limits.registers) and is_acceptable(aligned, source, limits)
  claim if has_room_for(source, limits) {
    result is some(answer)
      and if rows is some(expected) { answer.cost(expected) <= expected.cost(source.code(), 1) }
  } else {
    result == aligned
  }

  claim if aligned is some(found) { result is some(answer) and answer.is_no_worse(found, rows) }
  claim if result is some(answer) and aligned != answer {
    answer.is_plain(source) and answer.code == source.code()
  }

  plain = as_it_stands(source, Limits { ..limits, alignment: 1 }) else return aligned
  found = aligned else return plain
  if rows is some(expected) and found.cost(expected) > plain.cost(expected) { plain } else { found }
}

// Whether the loop fits as it stands, with no filler.
fn has_room_for(source: Loop, limits: Limits) -> Bool {
  source.setup.size + source.body.size + 2 <= limits.size
}

spec fn has_room_to_align(source: Loop, limits: Limits) -> Bool {
  top = (source.setup.size / limits.alignment + 1) * limits.alignment
  top + source.body.size + 1 <= limits.size
}

fn as_it_stands(source: Loop, limits: Limits) -> Tightened? {
  proved require source.uses_only(limits.registers)
  claim is_acceptable(result, source, limits)
    and (result is not none) == has_room_to_align(source, limits)
  claim if result is some(found) and limits.alignment == 1 {
    found.is_plain(source) and found.code == source.code()
  }

  Loop { setup, condition, body, keep } = source
  var plain = Draft { setup, loops: [While { condition, body }], keep }
  plain.align(limits.alignment)
  code = plain.code()
  if code.lines.size > limits.size { return none }
  proof layout.plain_replaces(source)
  proof plain.also_replaces(layout.unchanged(source), source, 1)
  proof layout.code_replaces(code, plain, source, 1)
  Tightened {
    code,
    copies: 1,
    trip_size: source.body.size + 1,
    dropped_counters: [],
    exit_test: :loop_unchanged,
  }
}

// Returns `known` unless one of the plans gives something better.
fn best_of(
  analysis: Analysis,
  plans: [Plan],
  limits: Limits,
  rows: Rows?,
  known: Tightened?,
) -> Tightened? {
  proved require analysis.is_sound() and every chosen in plans { plan.allows(analysis, chosen) }
  proved require is_acceptable(known, analysis.source, limits)
  claim is_acceptable(result, analysis.source, limits)
  claim if known is some(earlier) { result is some(found) and found.is_no_worse(earlier, rows) }

  if rows is some(expected) { return cheapest(analysis, plans, limits, expected, known) }
  must_keep_up = has_room_for(analysis.source, limits)
  var best = known
  for chosen in plans {
    candidate = unroll(analysis, chosen, limits) else continue

    // There may be no leader to beat, if the loop fits and its filler doesn't.
    if must_keep_up and not candidate.keeps_up_with(analysis.source) { continue }
    if best is some(leader) and not candidate.beats(leader) { continue }

    // The leader keeps up with `known`, so whatever beats it does too.
    proof if best is some(leader) and known is some(earlier) {
      no_slower(candidate, leader, earlier.trip_size, earlier.copies)
    }

    best = candidate
  }

  best
}

// A loop that fits with its filler has to get an aligned answer. If it fits without, any answer has
// to keep up with it.
spec fn is_acceptable(answer: Tightened?, source: Loop, limits: Limits) -> Bool {
  found = answer else return not has_room_to_align(source, limits)
  found.is_right(source, limits)
    and (found.keeps_up_with(source) or not has_room_for(source, limits))
}

// By cost if there are rows, and otherwise by instructions per pixel.
spec fn Tightened.is_no_worse(self, other: Tightened, rows: Rows?) -> Bool {
  if rows is some(expected) {
    @cost(expected) <= other.cost(expected)
  } else {
    @trip_size * other.copies <= other.trip_size * @copies
  }
}

// Whether this is the loop as it stands, with no filler.
spec fn Tightened.is_plain(self, source: Loop) -> Bool {
  layout.lays_out(@code, layout.unchanged(source))
    and @exit_test == :loop_unchanged
    and @copies == 1
    and @trip_size == source.body.size + 1
}

spec fn Tightened.is_right(self, source: Loop, limits: Limits) -> Bool {
  behavior.does_the_same(@code, source)
    and behavior.has_pace(@code, source, @trip_size, @copies)
    and behavior.main_top(@code) % limits.alignment == 0
    and fits(@code, limits)
    and 1 <= @copies <= limits.copies
}

pub fn Tightened.instructions_per_pixel(self) -> F64 { F64(@trip_size) / F64(@copies) }

// Whether the main loop's first line, which follows the first branch, is at a multiple of this.
pub fn Tightened.is_aligned(self, alignment: LoopAlignment) -> Bool {
  claim result == (behavior.main_top(@code) % alignment == 0)

  entry = @code.lines.find_where(line => line is :branch(_, _)) else @code.lines.size
  (entry + 1) % alignment == 0
}

// The one with fewer instructions per pixel wins, or else the shorter one.
fn Tightened.beats(self, other: Tightened) -> Bool {
  (@trip_size * other.copies, @code.lines.size) < (other.trip_size * @copies, other.code.lines.size)
}

proof fn no_slower(winner: Tightened, loser: Tightened, trip_size: Int, copies: Size) {
  require loser.copies >= 1 and winner.trip_size * loser.copies <= loser.trip_size * winner.copies
  claim if loser.trip_size * copies <= trip_size * loser.copies {
    winner.trip_size * copies <= trip_size * winner.copies
  }
}

fn cheapest(
  analysis: Analysis,
  plans: [Plan],
  limits: Limits,
  rows: Rows,
  known: Tightened?,
) -> Tightened? {
  proved require analysis.is_sound() and every chosen in plans { plan.allows(analysis, chosen) }
  proved require is_acceptable(known, analysis.source, limits)
  claim is_acceptable(result, analysis.source, limits)
  claim if known is some(earlier) { result is some(found) and found.is_no_worse(earlier, rows) }

  must_keep_up = has_room_for(analysis.source, limits)
  var best = known
  for chosen in plans {
    var most = most_copies(chosen, limits)
    if most > usual_copies {
      most = max(unroll(analysis, chosen, limits)?.copies else 0, usual_copies)
    }

    for copies in copies_to_try(rows, most, chosen.group_size()) {
      candidate = attempt(analysis, chosen, copies, limits) else continue

      // A shorter setup can pay for a slower trip on short rows, but longer ones may come.
      if must_keep_up and not candidate.keeps_up_with(analysis.source) { continue }
      if best is some(leader) and leader.rank(rows) <= candidate.rank(rows) { continue }
      best = candidate
    }
  }

  best
}

// That's every whole number of groups up to the usual cap. Writing each of thousands would be too
// slow, so above it, it's the most, and one number for each halving of that.
fn copies_to_try(rows: Rows, most: CopyCount, size: GroupSize) -> List<Copies> {
  claim every copies in result { copies <= most and copies % size == 0 }

  usual = usual_copies / size
  var tried = List<Copies>(), high = most / size
  for count in 1..=min(high, usual) { tried.push(Copies(count * size)) }
  if high > usual { tried.push(Copies(high * size)) }
  while high > usual {
    low = max(high / 2, usual)
    tried.push_unique(rows.best_divisor(Copies(low + 1), Copies(high), size) * size)
    high = low
  }

  tried
}

fn Tightened.keeps_up_with(self, source: Loop) -> Bool {
  @trip_size <= i128(source.body.size + 1) * @copies
}

fn Tightened.cost(self, rows: Rows) -> Int {
  require @code.lines.size <= isa.max_code_size and 1 <= @copies <= 65_535

  rows.cost(@code, Copies(@copies))
}

// The lowest wins.
inline fn Tightened.rank(self, rows: Rows) -> (Int, Size, Size) {
  (@cost(rows), @code.lines.size, @copies)
}

// Only a counted loop is unrolled, and no further than it can run or the processor could hold.
fn most_copies(chosen: Plan, limits: Limits) -> CopyCount {
  longest_run = Int(chosen.driver?.trips.most else 1)
  actions = chosen.main_loop().groups.work.actions.size
  room = isa.max_code_size / max(actions, 1) * chosen.group_size()
  min(limits.copies, max(min(longest_run, room), 1))
}

// Finds the most copies that fit. Trying each of thousands would be too slow, so it starts with a
// binary search. That begins at the top, which often fits.
fn unroll(analysis: Analysis, chosen: Plan, limits: Limits) -> Tightened? {
  proved require analysis.is_well_formed() and plan.allows(analysis, chosen)
  proved require every start: State { analysis.is_true_of(start.run(analysis.source.setup)) }
  claim if result is some(found) { found.is_right(analysis.source, limits) }

  // The search counts groups, which are single pixels unless the plan has larger ones.
  size = chosen.group_size()
  most = most_copies(chosen, limits) / size
  var low = 1, high = most
  var best: Tightened? = none, count = high
  while low <= high {
    decreases high - low + 1
    invariant low > high or low <= count <= high

    if attempt(analysis, chosen, Copies(count * size), limits) is some(candidate) {
      best = candidate
      low = count + 1
    } else {
      high = count - 1
    }

    count = (low + high) / 2
  }

  // More copies can fit where fewer didn't. They need no tail if they divide a known length. And if
  // a tail might fit, their last trip may end at a value that's in a register. It can't if a single
  // copy without groups didn't.
  length = chosen.driver?.trips.known_count()
  for more_groups in low..=most {
    more = more_groups * size
    tail_might_fit = best is not none or chosen.each_group is not none
    needs_tail = length is not some(pixels) or pixels % more != 0
    if needs_tail and (not tail_might_fit or more > usual_copies) { continue }
    if attempt(analysis, chosen, Copies(more), limits) is some(candidate) {
      best = candidate
    } else if more > usual_copies {
      break
    }
  }

  best
}

// Returns none if the code would break a limit.
fn attempt(analysis: Analysis, chosen: Plan, copies: Copies, limits: Limits) -> Tightened? {
  require copies <= limits.copies and (copies == 1 or chosen.driver is not none)
  require copies % chosen.group_size() == 0
  proved require analysis.is_well_formed() and plan.allows(analysis, chosen)
  proved require every start: State { analysis.is_true_of(start.run(analysis.source.setup)) }
  claim if result is some(found) { found.is_right(analysis.source, limits) }

  var written = rewrite.write(analysis, chosen, copies)
  spec whole = written
  written.prune_setup()
  var fitted = try written.allocate(limits.registers)
  spec allocated = fitted
  fitted.align(limits.alignment)
  code = fitted.code()
  if code.lines.size > limits.size { return none }

  // Pruning keeps what the written draft does.
  proof written.also_replaces(whole, analysis.source, copies)

  // So do allocation and filler, and then so does the layout.
  proof allocated.also_replaces(written, analysis.source, copies)
  proof fitted.also_replaces(allocated, analysis.source, copies)
  proof layout.code_replaces(code, fitted, analysis.source, copies)
  Tightened {
    code,
    copies,
    trip_size: fitted.loops[0].body.size + 1,
    dropped_counters: dropped.counters(analysis, chosen),
    exit_test: chosen.exit_test,
  }
}
