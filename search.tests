// The search's answer is compared with a list of every form.

import random
import ./tests/maker { Maker }
import ./tests/trials { Trial }

// Puts in one line of filler at a time, and renumbers every branch.
fn aligned_by_hand(code: Code, alignment: LoopAlignment) -> Code {
  var lines = code.lines
  loop {
    entry = lines.find_where(line => line is :branch(_, _)) else panic("the code has a loop")
    if (entry + 1) % alignment == 0 { return Code { lines } }
    lines = lines.map(line => if line is :branch(test, to) { :branch(test, to + 1) } else { line })
    lines.insert(entry, :run(:move(0, :register(0))))
  }
}

// The loop as it stands, and every form that keeps up with it, if they fit once they're aligned.
// `most` gives the most copies to list for a plan.
fn every_form(
  source: Loop,
  limits: Limits,
  most: fn(Plan, Limits) -> CopyCount,
) -> List<Tightened> {
  if source.missing_register(limits.registers) is not none { panic("the loop fits its limits") }
  unaligned = Limits { ..limits, alignment: 1 }
  analysis = analyze(source, limits.registers)
  var forms: List<Tightened> = [as_it_stands(source, unaligned) else panic("the loop fits")]
  for chosen in plan.ungrouped(analysis, limits.registers)
      + plan.grouped(analysis, limits.registers) {
    for copies in 1..=most(chosen, limits) {
      if copies % chosen.group_size() != 0 { continue }
      forms.push(attempt(analysis, chosen, Copies(copies), unaligned) else continue)
    }
  }

  forms
    .map(form => Tightened { ..form, code: aligned_by_hand(form.code, limits.alignment) })
    .filter(form => form.code.lines.size <= limits.size)
    .filter(form => form.trip_size <= (source.body.size + 1) * form.copies)
}

// Unlike `most_copies`, this goes past the longest row.
fn up_to_cap(chosen: Plan, limits: Limits) -> CopyCount {
  if chosen.driver is none { 1 } else { limits.copies }
}

// The lowest should win.
fn Trial.rank(self, form: Tightened) -> (Int, Size, Size) {
  (@cost(form.code), form.code.lines.size, form.copies)
}

test "lengths get the cheapest form, then the shortest, then the one with fewest copies" (
  seed: u64,
) {
  set_time_limit(120s)
  var rng = random.new(seed)
  for _ in 0..3 {
    trial = Trial.draw(edit rng)
    Trial { source, limits, lengths, .. } = trial
    ranks = every_form(source, limits, up_to_cap).map(form => trial.rank(form))
    expect ranks.min() == trial.rank(tighten(source, limits, lengths))
  }
}

test "groups never make a loop run more instructions" (seed: u64) {
  set_time_limit(120s)
  var rng = random.new(seed)
  trial = Trial.draw(edit rng)
  Trial { source, limits, lengths, .. } = trial
  analysis = analyze(source, limits.registers)
  ungrouped = without_groups(analysis, limits, lengths.rows(analysis)) else panic("the loop fits")
  expect trial.cost(tighten(source, limits, lengths).code) <= trial.cost(ungrouped.code)
}

test "lengths get the cheapest form with its filler, unless the loop is cheaper with none" (
  seed: u64,
) {
  set_time_limit(120s)
  var rng = random.new(seed)
  trial = Trial.draw(edit rng)
  limits = Limits { ..trial.limits, alignment: 2 + rng.below(15) }
  plain = trial.source.code()
  best = every_form(trial.source, limits, most_copies)
    .filter(form => trial.cost(form.code) <= trial.cost(plain))
    .min_by(form => trial.rank(form))
  expect tighten(trial.source, limits, trial.lengths).code == (best?.code else plain)
}

test "with no lengths, a loop is left unaligned only if no aligned form fits" (seed: u64) {
  set_time_limit(120s)
  var maker = Maker.new(seed), rng = random.new(seed)
  for _ in 0..5 {
    source = maker.source()
    limits = Limits {
      registers: maker.limits(source).registers,
      size: source.code().lines.size + rng.below(16),
      alignment: 2 + rng.below(15),
    }

    forms = every_form(source, limits, most_copies)
    found = tighten(source, limits)
    expect if forms.is_empty() { found.code == source.code() } else { forms.has(found) }
  }
}
