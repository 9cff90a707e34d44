// Writes a loop's forms, and finds how many copies to try. A form is code that's within the limits,
// with its report.

part of tighten

spec fn Tightened.is_right(self, source: Loop, limits: Limits) -> Bool {
  behavior.does_the_same(@code, source)
    and behavior.has_pace(@code, source, @trip_size, @copies)
    and behavior.main_top(@code) % limits.alignment == 0
    and fits(@code, limits)
    and 1 <= @copies <= limits.copies
}

fn as_it_stands(source: Loop, limits: Limits) -> Tightened? {
  proved require source.uses_only(limits.registers)
  claim is_acceptable(result, source, limits)
    and (result is not none) == has_room_to_align(source, limits)
  claim if result is some(found) and limits.alignment == 1 {
    found.is_plain(source) and found.code == source.code()
  }

  Loop { setup, condition, body, keep } = source
  var plain = Draft { setup, loops: [While { condition, body }], keep }
  plain.align(limits.alignment)
  code = plain.code()
  if code.lines.size > limits.size { return none }
  proof layout.plain_replaces(source)
  proof plain.also_replaces(layout.unchanged(source), source, 1)
  proof layout.code_replaces(code, plain, source, 1)
  Tightened {
    code,
    copies: 1,
    trip_size: source.body.size + 1,
    dropped_counters: [],
    exit_test: :loop_unchanged,
  }
}

// Returns none if the code would break a limit.
fn attempt(analysis: Analysis, chosen: Plan, copies: Copies, limits: Limits) -> Tightened? {
  require copies <= limits.copies and (copies == 1 or chosen.driver is not none)
  require copies % chosen.group_size() == 0
  proved require analysis.is_well_formed() and plan.allows(analysis, chosen)
  proved require every start: State { analysis.is_true_of(start.run(analysis.source.setup)) }
  claim if result is some(found) { found.is_right(analysis.source, limits) }

  var written = rewrite.write(analysis, chosen, copies)
  spec whole = written
  written.prune_setup()
  var fitted = try written.allocate(limits.registers)
  spec allocated = fitted
  fitted.align(limits.alignment)
  code = fitted.code()
  if code.lines.size > limits.size { return none }

  // Pruning keeps what the written draft does.
  proof written.also_replaces(whole, analysis.source, copies)

  // So do allocation and filler, and then so does the layout.
  proof allocated.also_replaces(written, analysis.source, copies)
  proof fitted.also_replaces(allocated, analysis.source, copies)
  proof layout.code_replaces(code, fitted, analysis.source, copies)
  Tightened {
    code,
    copies,
    trip_size: fitted.loops[0].body.size + 1,
    dropped_counters: dropped.counters(analysis, chosen),
    exit_test: chosen.exit_test,
  }
}

// Only a counted loop is unrolled, and no further than it can run or the processor could hold. The
// actions include moves that allocation may remove, so a huge body can get fewer copies than fit.
fn most_copies(chosen: Plan, limits: Limits) -> CopyCount {
  longest_run = Int(chosen.driver?.trips.most else 1)
  actions = chosen.main_loop().groups.work.actions.size
  room = isa.max_code_size / max(actions, 1) * chosen.group_size()
  min(limits.copies, max(min(longest_run, room), 1))
}

// Finds the most copies that fit. More copies nearly always take more room, so a binary search gets
// close, and leaves only the few larger numbers that could still fit.
fn unroll(analysis: Analysis, chosen: Plan, limits: Limits) -> Tightened? {
  proved require analysis.is_well_formed() and plan.allows(analysis, chosen)
  proved require every start: State { analysis.is_true_of(start.run(analysis.source.setup)) }
  claim if result is some(found) { found.is_right(analysis.source, limits) }

  size = chosen.group_size()
  var best = bisect(analysis, chosen, limits)
  for count in (best?.copies else 0) / size + 1..=most_copies(chosen, limits) / size {
    copies = Copies(count * size)
    if not might_fit_anyway(chosen, copies, has_fitted: best is not none) { continue }
    if attempt(analysis, chosen, copies, limits) is some(candidate) {
      best = candidate
    } else if copies > usual_copies {
      // Each of these is slow to write, so the first that doesn't fit ends the search.
      break
    }
  }

  best
}

// A binary search on the number of groups. It begins at the top, which often fits.
fn bisect(analysis: Analysis, chosen: Plan, limits: Limits) -> Tightened? {
  proved require analysis.is_well_formed() and plan.allows(analysis, chosen)
  proved require every start: State { analysis.is_true_of(start.run(analysis.source.setup)) }
  claim if result is some(found) { found.is_right(analysis.source, limits) }

  size = chosen.group_size()
  var low = 1, high = most_copies(chosen, limits) / size
  var best: Tightened? = none, count = high
  while low <= high {
    decreases high - low + 1
    invariant low > high or low <= count <= high

    if attempt(analysis, chosen, Copies(count * size), limits) is some(candidate) {
      best = candidate
      low = count + 1
    } else {
      high = count - 1
    }

    count = (low + high) / 2
  }

  best
}

// Whether this many copies could fit where fewer didn't. `has_fitted` is whether any number has.
fn might_fit_anyway(chosen: Plan, copies: Copies, has_fitted: Bool) -> Bool {
  // They need no tail if they divide a known length.
  if chosen.driver?.trips.known_count() is some(length) and length % copies == 0 { return true }

  // Their last trip may end at a value that's already in a register. That's no help unless a tail
  // fits, and it can't if a single copy without groups didn't.
  copies <= usual_copies and (has_fitted or chosen.each_group is not none)
}

// Given rows, each number up to the usual cap is tried anyway, so only a higher cap needs a search.
fn most_to_try(analysis: Analysis, chosen: Plan, limits: Limits) -> CopyCount {
  proved require analysis.is_sound() and plan.allows(analysis, chosen)

  most = most_copies(chosen, limits)
  if most <= usual_copies { return most }
  max(unroll(analysis, chosen, limits)?.copies else 0, usual_copies)
}

// That's every whole number of groups up to the usual cap. Writing each of thousands would be too
// slow, so above it, it's the most, and one number for each halving of that.
fn copies_to_try(rows: Rows, most: CopyCount, size: GroupSize) -> List<Copies> {
  claim every copies in result { copies <= most and copies % size == 0 }

  usual = usual_copies / size
  var tried = List<Copies>(), high = most / size
  for count in 1..=min(high, usual) { tried.push(Copies(count * size)) }
  if high > usual { tried.push(Copies(high * size)) }
  while high > usual {
    low = max(high / 2, usual)
    tried.push_unique(rows.best_divisor(Copies(low + 1), Copies(high), size) * size)
    high = low
  }

  tried
}
