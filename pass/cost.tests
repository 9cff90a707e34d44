import random
import ../machine { Machine }
import ../tests/maker { Maker }
import ../tests/model { Cost }
import ../tighten { Limits, tighten }
import ./analysis { analyze }
import ./helpers { parse_checked }

// A loop whose counter is r2. It runs n times if r1 starts as `base + scale * n`.
data Family { head: Text, step: Int, scale: Int, base: Int = 0, shortest: Word = 0, longest: Word }

const families: List<Family> = [
  // The count is exact.
  Family { head: "mov r2, 0\nwhile r2 < r1", step: 1, scale: 1, longest: 65_535 },
  Family { head: "mov r2, 0\nwhile r2 != r1", step: 3, scale: 3, longest: 65_535 },
  Family { head: "mov r2, 0\nmin r1, r1, 900\nwhile r2 < r1", step: 3, scale: 3, longest: 300 },
  Family { head: "mov r2, 0\nwhile r2 < 60", step: 1, scale: 0, shortest: 60, longest: 60 },
  // There's no count.
  Family { head: "mov r2, 0\nwhile r2 < r1\nsub r1, r1, 1", step: 1, scale: 2, longest: 32_767 },
  // The counter might step over its limit, but lands on it.
  Family { head: "mov r2, 0\nwhile r2 < r1", step: 2, scale: 2, longest: 32_767 },
  Family { head: "mov r2, 0\nwhile r1 > r2", step: 640, scale: 640, longest: 102 },
  Family { head: "mov r2, 1\nwhile r2 <= r1", step: 1, scale: 1, longest: 65_534 },
  Family { head: "mov r2, 900\nwhile r2 >= r1", step: -3, scale: -3, base: 903, longest: 300 },
  Family { head: "mov r2, r1\nwhile r2 != 0", step: -4, scale: 4, longest: 16_383 },
  // The longer rows wrap.
  Family { head: "mov r2, 0\nwhile r2 != r1", step: 6, scale: 6, longest: 32_767 },
  Family { head: "mov r2, 0\nwhile r2 != r1", step: 1920, scale: 1920, longest: 511 },
  Family { head: "mov r2, r1\nwhile r2 > 0", step: -999, scale: 999, longest: 65_535 },
  Family { head: "mov r2, r1\nwhile r2 < 65535", step: -1, scale: 1, base: -1, longest: 65_535 },
  // The setup keeps the counter from landing on its limit.
  Family { head: "mov r2, 3\nshl r1, r1, 2\nwhile r2 < r1", step: 4, scale: 1, longest: 16_383 },
  Family { head: "mov r2, 1\nmul r1, r1, 3\nwhile r2 < r1", step: 3, scale: 1, longest: 21_844 },
  Family { head: "shl r2, r1, 1\nwhile r2 >= 1", step: -2, scale: 1, longest: 32_767 },
  Family { head: "add r1, r2, 31\nwhile r2 < r1", step: 2, scale: 0, shortest: 16, longest: 16 },
  // The limit can't be as far away as the counter's last stop.
  Family {
    head: "mov r2, 96\nmax r1, r1, 1\nwhile r2 > r1",
    step: -3,
    scale: -3,
    base: 96,
    longest: 32,
  },
]

// The second has groups of two pixels if the step is odd, and of one if it's even.
const bodies: List<Text> = ["stb [r2], 0", "and r3, r2, 1\nstb [r2], r3"]

fn Family.source(self, body: Str) -> isa.Loop {
  parse_checked("{@head}\n{body}\nadd r2, r2, {@step}\nend", 8)
}

fn Family.simulate_row(self, code: Code, length: Int) -> Int {
  var camera = Machine.new(8)
  camera.registers[1] = Word.wrap(@base + @scale * length)
  var stores = 0
  instructions =
    camera.watch(code, 1_000_000, access => if access is :store(:byte, _, _) { stores += 1 })
  expect stores == length
  instructions
}

fn Family.check(self, body: Str, lengths: Bounds, cap: Int) {
  source = @source(body)
  tightened = tighten(source, Limits { registers: 8, size: 256, copies: cap })
  var simulated = 0
  for length in lengths.low..=lengths.high { simulated += @simulate_row(tightened.code, length) }
  rows = Rows.new(analyze(source, 8), lengths)
  expect (@head, rows.cost(tightened.code, Copies(tightened.copies))) == (@head, simulated)
}

test "the cost of the shortest and the longest rows is what the simulator counts" {
  set_time_limit(120s)
  family = each(families)
  Family { shortest, longest, .. } = family
  cap = each(1, 2, 3, 16)
  body = each(bodies)
  family.check(body, Bounds { low: shortest, high: min(shortest + 70, longest) }, cap)
  family.check(body, Bounds.exactly(longest), cap)
}

test "the cost of any range is what the simulator counts" (seed: u64) {
  set_time_limit(120s)
  var rng = random.new(seed)
  for family in families {
    span = Int(family.longest) - family.shortest + 1
    low = family.shortest + rng.below(if rng.chance(0.05) { span } else { min(span, 200) })
    high = min(low + rng.below(8), family.longest)
    cap = 1 + rng.below(1 + rng.below(40))
    for body in bodies {
      family.check(body, Bounds { low: Word(low), high: Word(high) }, cap)
    }
  }
}

fn lengths_judged(head: Str, step: Int, low: Word, high: Word) -> (Word, Word) {
  source = parse_checked("{head}\nadd r2, r2, {step}\nend", 8)
  judged = Rows.new(analyze(source, 8), Bounds { low, high }).lengths
  (judged.low, judged.high)
}

test lengths_judged {
  "min r1, r1, 40\nwhile r2 < r1", 1, 10, 900   => (10, 40)
  "min r1, r1, 40\nwhile r2 < r1", 1, 100, 900  => (40, 40)
  "mov r2, 0\nwhile r2 < 640", 1, 0, 31         => (640, 640)
  "mov r2, 0\nwhile r2 != 60", 6, 0, 65_535     => (10, 10)
  "while r2 < r1", 2, 0, 65_535                 => (0, 32_767)
  "while r2 < r1", 3, 0, 65_535                 => (0, 65_535)
  "mov r2, 0\nwhile r2 < r1", 3, 0, 65_535      => (0, 21_845)
  "mov r2, 1\nwhile r2 < r1", 3, 43_690, 43_690 => (43_690, 43_690)
  "mov r2, 639\nwhile r2 < r1", -1, 0, 900      => (0, 900)
}

test "a random loop's row costs what's worked out, once it's known whether it lands" (seed: u64) {
  set_time_limit(300s)
  var maker = Maker.new(seed)
  for _ in 0..5 {
    source = maker.source()
    limits = maker.limits(source)
    tightened = tighten(source, limits)
    registers = List.filled_by(limits.registers, _ => maker.word())
    Cost { iterations, instructions } =
      model.report(source, tightened.code, registers, 70_000).ended else continue
    length = Word.of(iterations) else continue
    analysis = analyze(source, limits.registers)
    rows = Rows.new(analysis, Bounds.exactly(length))
    expect rows.lengths == Bounds.exactly(length)

    // A drawn row may overshoot its limit, and so not be the one that the pass goes by.
    var readings: List<Rows> = [rows]
    if analysis.trips is some(counted) and counted.course?.goal is some(:reach | :reach_next) {
      readings = [
        Rows { ..rows, uncounted: List.filled(rows.uncounted.size, true) },
        Rows { ..rows, uncounted: List.filled_by(rows.uncounted.size, at => at > counted.most) },
      ]
    }

    expect readings
      .map(reading => reading.cost(tightened.code, Copies(tightened.copies)))
      .has(instructions)
  }
}
