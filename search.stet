// Chooses the best of the forms that the plans give, and the loop as it stands.

part of tighten

fn RowLengths.rows(self, analysis: Analysis) -> Rows {
  proved require isa.use_only(analysis.source.setup, isa.max_registers)

  Rows.new(analysis, Bounds { low: @shortest, high: @longest })
}

fn without_groups(analysis: Analysis, limits: Limits, rows: Rows?) -> Tightened? {
  spec source = analysis.source

  proved require analysis.is_sound() and source.uses_only(limits.registers)
  claim is_acceptable(result, source, limits)

  unchanged = as_it_stands(analysis.source, limits)
  best_of(analysis, plan.ungrouped(analysis, limits.registers), limits, rows, unchanged)
}

// A loop that fits is never refused, and never made to cost more. If filler would do either, the
// loop comes back without any.
fn or_unaligned(aligned: Tightened?, source: Loop, limits: Limits, rows: Rows?) -> Tightened? {
  proved require source.uses_only(limits.registers) and is_acceptable(aligned, source, limits)
  claim if has_room_for(source, limits) {
    result is some(answer)
      and if rows is some(expected) { answer.cost(expected) <= expected.cost(source.code(), 1) }
  } else {
    result == aligned
  }

  claim if aligned is some(found) { result is some(answer) and answer.is_no_worse(found, rows) }
  claim if result is some(answer) and aligned != answer {
    answer.is_plain(source) and answer.code == source.code()
  }

  plain = as_it_stands(source, Limits { ..limits, alignment: 1 }) else return aligned
  found = aligned else return plain
  if rows is some(expected) and found.cost(expected) > plain.cost(expected) { plain } else { found }
}

// Whether the loop fits as it stands, with no filler.
fn has_room_for(source: Loop, limits: Limits) -> Bool {
  source.setup.size + source.body.size + 2 <= limits.size
}

// Returns `known` unless one of the plans gives something better.
fn best_of(
  analysis: Analysis,
  plans: [Plan],
  limits: Limits,
  rows: Rows?,
  known: Tightened?,
) -> Tightened? {
  proved require analysis.is_sound() and every chosen in plans { plan.allows(analysis, chosen) }
  proved require is_acceptable(known, analysis.source, limits)
  claim is_acceptable(result, analysis.source, limits)
  claim if known is some(earlier) { result is some(found) and found.is_no_worse(earlier, rows) }

  source = analysis.source
  var best = known
  for chosen in plans {
    if rows is some(expected) {
      most = most_to_try(analysis, chosen, limits)
      for copies in copies_to_try(expected, most, chosen.group_size()) {
        best = better_of(best, attempt(analysis, chosen, copies, limits), source, limits, rows)
      }
    } else {
      // With no rows to go by, a plan is judged by its longest trip.
      best = better_of(best, unroll(analysis, chosen, limits), source, limits, rows)
    }
  }

  best
}

// The best so far wins a tie.
fn better_of(
  take best: Tightened?,
  take form: Tightened?,
  source: Loop,
  limits: Limits,
  rows: Rows?,
) -> Tightened? {
  proved require is_acceptable(best, source, limits)
  proved require form is not some(candidate) or candidate.is_right(source, limits)
  claim is_acceptable(result, source, limits)
  claim every earlier: Tightened {
    if old best is some(leader)
        and earlier.is_right(source, limits)
        and leader.is_no_worse(earlier, rows) {
      result is some(found) and found.is_no_worse(earlier, rows)
    }
  }

  candidate = form else return best

  // A shorter setup can pay for a slower trip on short rows, but longer ones may come. And there
  // may be no leader to beat, if the loop fits and its filler doesn't.
  if has_room_for(source, limits) and not candidate.keeps_up_with(source) { return best }
  if best is some(leader) and not candidate.beats(leader, rows) { return best }
  candidate
}

// A loop that fits with its filler has to get an aligned answer. If it fits without, any answer has
// to keep up with it.
spec fn is_acceptable(answer: Tightened?, source: Loop, limits: Limits) -> Bool {
  found = answer else return not has_room_to_align(source, limits)
  found.is_right(source, limits)
    and (found.keeps_up_with(source) or not has_room_for(source, limits))
}

// Given rows, the cheaper one wins, then the shorter, and then the one with fewer copies. Otherwise
// it's the one with fewer instructions per pixel, and then the shorter.
fn Tightened.beats(self, other: Tightened, rows: Rows?) -> Bool {
  (size, other_size) = (@code.lines.size, other.code.lines.size)
  if rows is some(expected) {
    (@cost(expected), size, @copies) < (other.cost(expected), other_size, other.copies)
  } else {
    (@trip_size * other.copies, size) < (other.trip_size * @copies, other_size)
  }
}

fn Tightened.keeps_up_with(self, source: Loop) -> Bool {
  @trip_size <= i128(source.body.size + 1) * @copies
}

fn Tightened.cost(self, rows: Rows) -> Int {
  require @code.lines.size <= isa.max_code_size and 1 <= @copies <= 65_535

  rows.cost(@code, Copies(@copies))
}
