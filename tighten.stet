// A loop pass for the grading camera's processor. It replaces index multiplications with stepping
// pointers, rewrites the exit test and unrolls the body.

pub module

import ./behavior { State }
import ./isa { Code, CodeSize, Loop, LoopAlignment, Register, RegisterCount, Word }
import ./pass/analysis { Analysis, analyze }
import ./pass/bounds { Bounds }
import ./pass/cost { Rows }
import ./pass/draft { Draft, While }
import ./pass/dropped
import ./pass/groups { GroupSize }
import ./pass/plan { Plan }
import ./pass/proofs/layout
import ./pass/rewrite
import ./pass/setup
import ./pass/trips { Copies }

part search, forms

pub data Limits {
  // The code may use the registers below this number.
  registers: RegisterCount,
  // This counts every instruction, including the setup, its filler and the tail.
  size: CodeSize,
  // Without this, a generous size would make a trip longer than a row, leaving it all to the tail.
  copies: CopyCount = usual_copies,
  // The setup ends with filler, so that the main loop begins at a multiple of this.
  alignment: LoopAlignment = 1,
}

const usual_copies = 32

pub type CopyCount = Int where 1 <= it <= 65_535

// The rows that the caller expects. A row's length is the number of times that the loop runs its
// body. They're advice, so a row of any other length is handled just as correctly.
pub type RowLengths { pub readonly shortest: Word, pub readonly longest: Word }
  where shortest <= longest

pub data ShortestAboveLongest { shortest: Word, longest: Word }

pub ShortestAboveLongest is Shown {
  fn text(self) -> Text {
    "the shortest row, {@shortest}, is above the longest, {@longest}"
  }
}

pub fn RowLengths.new(shortest: Word, longest: Word) -> RowLengths fails ShortestAboveLongest {
  claim fails == (shortest > longest)
  claim if succeeds { result.shortest == shortest and result.longest == longest }

  if shortest > longest { fail ShortestAboveLongest { shortest, longest } }
  RowLengths { shortest, longest }
}

pub spec fn fits(code: Code, limits: Limits) -> Bool {
  code.lines.size <= limits.size and code.uses_only(limits.registers)
}

// What became of the exit test. Each case has a `description`.
pub type ExitTest = plan.ExitTest

pub data Tightened {
  code: Code,
  // One trip round the main loop does `copies` pixels in `trip_size` instructions, with its branch.
  copies: Size,
  trip_size: Size,
  // The counters that are no longer stepped. One that stays may have moved to another register.
  dropped_counters: List<Register>,
  exit_test: ExitTest,
}

pub type TightenError = no_such_register(Register) | too_large

pub TightenError is Shown {
  fn text(self) -> Text {
    match self {
      :no_such_register(register) => "the loop names r{register}, which is past the register count"
      :too_large => "the loop is over the size limit, even when it's tightened"
    }
  }
}

// Returns the code with the fewest instructions per pixel that it finds within the limits. Given
// lengths, it returns the code that runs the fewest in all, on one row of each length. Either way,
// that's the loop as it stands if nothing better fits. The code is aligned, unless that would mean
// refusing a loop that fits, or doing worse than it.
pub fn tighten(source: Loop, limits: Limits, lengths: RowLengths? = none) -> Tightened
    fails TightenError {
  claim terminates
  claim never panics except ["deep recursion", "deep values", setup.register_after]
  claim if succeeds { behavior.does_the_same(result.code, source) }
  claim if succeeds {
    fits(result.code, limits) and 1 <= result.copies <= limits.copies
  }

  claim if succeeds {
    behavior.has_pace(result.code, source, result.trip_size, result.copies)
  }

  // A loop that fits as it stands is never refused, and never gets more instructions per pixel.
  claim if fits(source.code(), limits)
      and source.keep.all(register => register < limits.registers) {
    succeeds and result.trip_size <= (source.body.size + 1) * result.copies
  }

  // Given lengths, its code costs no more than it does, by the pass's own estimate.
  claim if succeeds and fits(source.code(), limits) and lengths is some(expected) {
    rows = expected.rows(analyze(source, limits.registers))
    result.cost(rows) <= rows.cost(source.code(), 1)
  }

  // The main loop is aligned, or else the code is the loop as it stands. With no lengths, that's
  // only if its filler wouldn't fit.
  claim if succeeds and behavior.main_top(result.code) % limits.alignment != 0 {
    result.is_plain(source) and (lengths is not none or not has_room_to_align(source, limits))
  }

  // Groups never make the answer worse.
  claim if source.uses_only(limits.registers) {
    analysis = analyze(source, limits.registers)
    rows = lengths?.rows(analysis)
    aligned = without_groups(analysis, limits, rows)
    if or_unaligned(aligned, source, limits, rows) is some(ungrouped) {
      succeeds and result.is_no_worse(ungrouped, rows)
    }
  }

  if source.missing_register(limits.registers) is some(register) {
    fail :no_such_register(register)
  }

  prove if fits(source.code(), limits) { has_room_for(source, limits) }
  analysis = analyze(source, limits.registers)
  rows = lengths?.rows(analysis)
  ungrouped = without_groups(analysis, limits, rows)
  aligned = best_of(analysis, plan.grouped(analysis, limits.registers), limits, rows, ungrouped)
  answer = or_unaligned(aligned, source, limits, rows) else fail :too_large
  prove if has_room_for(source, limits) and lengths is some(expected) {
    answer.cost(expected.rows(analysis)) <= expected.rows(analysis).cost(source.code(), 1)
  }

  // Without groups, the answer would be either `ungrouped` or the loop with no filler.
  prove if ungrouped is some(earlier) { answer.is_no_worse(earlier, rows) }
  prove if or_unaligned(ungrouped, source, limits, rows) is some(earlier) and ungrouped != earlier {
    answer.is_no_worse(earlier, rows)
  }

  answer
}

spec fn has_room_to_align(source: Loop, limits: Limits) -> Bool {
  top = (source.setup.size / limits.alignment + 1) * limits.alignment
  top + source.body.size + 1 <= limits.size
}

// By cost if there are rows, and otherwise by instructions per pixel.
spec fn Tightened.is_no_worse(self, other: Tightened, rows: Rows?) -> Bool {
  if rows is some(expected) {
    @cost(expected) <= other.cost(expected)
  } else {
    @trip_size * other.copies <= other.trip_size * @copies
  }
}

// Whether this is the loop as it stands, with no filler.
spec fn Tightened.is_plain(self, source: Loop) -> Bool {
  layout.lays_out(@code, layout.unchanged(source))
    and @exit_test == :loop_unchanged
    and @copies == 1
    and @trip_size == source.body.size + 1
}

pub fn Tightened.instructions_per_pixel(self) -> F64 { F64(@trip_size) / F64(@copies) }

// Whether the main loop's first line, which follows the first branch, is at a multiple of this.
pub fn Tightened.is_aligned(self, alignment: LoopAlignment) -> Bool {
  claim result == (behavior.main_top(@code) % alignment == 0)

  entry = @code.lines.find_where(line => line is :branch(_, _)) else @code.lines.size
  (entry + 1) % alignment == 0
}
