// Works out how many instructions some code runs on one row of each length in a range. The sums
// have closed forms, so that a wide range takes little longer than a single length.

import ../isa { Code, Word }
import ./analysis { Analysis }
import ./bounds { Bounds }
import ./landing
import ./trips { Copies, Course, Stride }

part proofs/cost

// One row of each length. An unrolled loop does the whole trips in the loop's count, and leaves the
// rest of the row to its tail. So the other fields say what the count is for each length.
pub type Rows {
  lengths: Bounds,
  // A row's count starts again from 0 each time that its strides add up to a full circle.
  stride: Stride = 1,
  // For each length, whether the count leaves out its last iteration.
  uncounted: List<Bool> = [],
} where uncounted.size <= 0x1_0000

// Leaves out the lengths that are too short or too long for the loop. If that's all of them, it
// takes the nearest that isn't.
pub fn Rows.new(analysis: Analysis, expected: Bounds) -> Rows {
  proved require isa.use_only(analysis.source.setup, isa.max_registers)

  counted = analysis.trips else return Rows { lengths: expected }
  count = Bounds { low: counted.count.bounds(analysis.after_setup).low, high: counted.most }
  course = counted.course else return Rows { lengths: nearest(expected, count) }
  possible = Bounds { ..count, high: longest_judged(analysis, course, count.high, expected.low) }
  lengths = nearest(expected, possible)

  // No count is below its bounds, and a row that wraps is taken to land on its limit.
  in_doubt = Bounds {
    low: max(lengths.low, count.low.saturating_add(1)),
    high: min(lengths.high, lap_of(course.stride)),
  }

  Rows {
    lengths,
    stride: course.stride,
    uncounted: landing.uncounted(course, in_doubt, analysis.source.setup),
  }
}

fn nearest(expected: Bounds, possible: Bounds) -> Bounds {
  Bounds {
    low: min(max(expected.low, possible.low), possible.high),
    high: min(max(expected.high, possible.low), possible.high),
  }
}

// The most strides that a counter can take without wrapping.
fn lap_of(stride: Stride) -> Word { 0xffff / stride }

// The longest length to include in the cost. A count that isn't exact can leave out a row's last
// iteration, and whole laps. Rows that wrap count if they follow on from those that don't, or if no
// others are expected. If there's a gap before them, the loop has only a few of their lengths.
fn longest_judged(analysis: Analysis, course: Course, most_counted: Word, shortest: Word) -> Word {
  lap = lap_of(course.stride)
  unwrapped = if course.goal == :meet or most_counted >= lap {
    most_counted
  } else {
    most_counted + 1
  }

  // A counter that comes back to its start never stops.
  wrapped = Word(0xffff / Int(course.stride).gcd(0x1_0000))
  has_known_start = analysis.source.condition.registers()
    .any(register => { analysis.counters.get(register)?.start.as_word() is not none })

  // From a known start, a counter that moves toward its limit is stopped by nearly any limit on its
  // first lap.
  has_gap = unwrapped < lap or (has_known_start and lap > 1 and course.goal != :meet)
  if wrapped > lap and (shortest > lap or not has_gap) { wrapped } else { unwrapped }
}

// The code has a main loop with that many copies, and may have a tail with one. Its other lines run
// once for each row.
pub fn Rows.cost(self, code: Code, copies: Copies) -> Int {
  require code.lines.size <= isa.max_code_size

  (trip_size, tail_size) = loop_sizes(code)
  Bounds { low, high } = @lengths
  rows = Int(high) - low + 1
  pixels = (Int(low) + high) * rows / 2

  // A single copy with no tail does the whole row, whatever the count is.
  main_trips = if copies == 1 and tail_size == 0 { pixels } else { @main_trips(copies) }
  rows * (code.lines.size - trip_size - tail_size)
    + main_trips * trip_size
    + (pixels - main_trips * copies) * tail_size
}

// The number of groups in this range that leaves the fewest pixels to the tail. Of several, it's
// the largest, which makes the fewest trips.
pub fn Rows.best_divisor(self, fewest: Copies, most: Copies, size: Copies) -> Copies {
  require Int(most) * size <= 0xffff
  claim result <= most

  var best = most
  for count in reverse fewest..most {
    if @main_trips(count * size) * count > @main_trips(best * size) * best { best = count }
  }

  best
}

// The lines in the main loop and in the tail, each with its branch.
fn loop_sizes(code: Code) -> (Size, Size) {
  claim result.0 <= code.lines.size and result.1 <= code.lines.size

  var trip_size = 0, tail_size = 0
  for at, line in code.lines {
    if line is :branch(_, top) and top <= at {
      if trip_size == 0 { trip_size = at + 1 - top } else { tail_size = at + 1 - top }
    }
  }

  (trip_size, tail_size)
}

// The trips round a main loop with that many copies, in all the rows together.
fn Rows.main_trips(self, copies: Copies) -> Int {
  // This is just to rule out overflow.
  claim -(1 << 34) <= result * copies <= 1 << 34

  Bounds { low, high } = @lengths
  proof laps_add_up(Int(high) + 1, @stride, copies)
  proof laps_add_up(low, @stride, copies)
  trips_in_laps(Int(high) + 1, @stride, copies)
    - trips_in_laps(low, @stride, copies)
    - @lost_trips(copies)
}

// A row loses a trip if the copies divide its length, but its last iteration isn't counted.
fn Rows.lost_trips(self, copies: Copies) -> Int {
  claim 0 <= result <= 0x1_0000

  var lost = 0
  for length in Int(@lengths.low).round_up(copies)..@uncounted.size by copies {
    if @uncounted[length] { lost += 1 }
  }

  lost
}

// One past a length.
type End = Int where 0 <= it <= 0x1_0000

// The whole trips in one row of each length below `end`, if each is counted in full.
fn trips_below(end: End, copies: Copies) -> Int {
  claim 0 <= result <= 1 << 32

  most = end / copies
  copies * (most * (most - 1) / 2) + most * (end % copies)
}

// The same, if the count starts again after each lap. A finished lap has each count that's below
// `lap`, and some have `lap` itself.
fn trips_in_laps(end: End, stride: Stride, copies: Copies) -> Int {
  lap = Int(lap_of(stride))
  (laps, rest) = (end * stride / 0x1_0000, end * stride % 0x1_0000 / stride)
  longer_laps = end - rest - laps * lap
  laps * trips_below(lap, copies) + longer_laps * (lap / copies) + trips_below(rest, copies)
}
