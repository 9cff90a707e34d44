import ../assembly { parse }
import ../tests/maker { Maker }
import ./analysis { analyze }
import ./plan
import ./rewrite
import ./trips { Copies }

fn draft_of(text: Str) -> Draft {
  isa.Loop { setup, condition, body, keep } = parse(text)
  Draft { setup, loops: [While { condition, body }], keep }
}

const sum_row = """
  mov r256, r0
  add r257, r0, r1
  mov r258, r256
  while r258 != r257
    ldb r259, [r258 + r3]
    add r2, r2, r259
    add r258, r258, 1
  end keep r2
  """

test "registers are reused, but not one that the next trip reads" {
  expect draft_of(sum_row).allocate(5)?.code().text() == """
    0: mov r4, r0
    1: add r0, r0, r1
    2: if r4 == r0 goto 7
    3: ldb r1, [r4 + r3]
    4: add r2, r2, r1
    5: add r4, r4, 1
    6: if r4 != r0 goto 3
    """
}

expect draft_of(sum_row).allocate(4) is none
expect draft_of(sum_row + ", r1").allocate(5) is none

test "the setup loses unread arithmetic, and keeps its loads" {
  var draft = draft_of("mov r0, 1\nmov r1, 2\nmov r2, 3\nldb r3, [r2]\nwhile r4 < r5\nend keep r1")
  draft.prune_setup()
  expect draft.setup.map(instruction => instruction.written()) == [1, 2, 3]
}

test "filler goes at the end of the setup, and the branches follow their lines" {
  var draft = draft_of("mov r1, 9\nwhile r2 < r1\nadd r2, r2, 1\nend")
  draft.align(4)
  expect draft.code().text() == """
    0: mov r1, 9
    1: mov r0, r0
    2: mov r0, r0
    3: if r2 >= r1 goto 6
    4: add r2, r2, 1
    5: if r2 < r1 goto 4
    """
}

fn filler_after(setup_size: Size, alignment: LoopAlignment) -> Int {
  var draft = draft_of("{"mov r1, 9\n".repeat(setup_size)}while r2 < r1\nend")
  draft.align(alignment)
  draft.setup.size - setup_size
}

test filler_after {
  0, 1   => 0
  7, 1   => 0
  0, 16  => 15
  15, 16 => 0
  16, 16 => 15
  8, 3   => 0
  9, 3   => 2
}

// Whether the check accepts these homes for r256 to r259.
fn accepts(text: Str, virtual_homes: [Register]) -> Bool {
  homes = List<Register>.filled_by(first_virtual, register => register) + virtual_homes
  rename.rename(draft_of(text), homes, 6) is not none
}

test accepts {
  sum_row, [4, 0, 4, 1]          => true
  sum_row, [4, 1, 4, 0]          => true
  sum_row, [4, 0, 4, 3]          => false  // The next trip reads r3.
  sum_row, [4, 0, 4, 0]          => false  // The test reads r257.
  sum_row, [1, 0, 4, 5]          => false  // The setup has yet to read r1.
  sum_row, [4, 0, 4, 6]          => false  // There's no r6.
  sum_row, [4, 0, 4]             => false
  sum_row + ", r1", [4, 0, 4, 1] => false
}

// A refusal would only show as slower code, so no other test would be sure to notice it.
test "the check accepts all the homes that are found for random loops" (seed: u64) {
  set_time_limit(120s)
  var maker = Maker.new(seed)
  for _ in 0..10 {
    source = maker.source()
    count = maker.limits(source).registers
    if source.missing_register(count) is not none { panic("the loop fits its limits") }
    analysis = analyze(source, count)
    for chosen in plan.ungrouped(analysis, count) + plan.grouped(analysis, count) {
      for groups in 1..=if chosen.driver is none { 1 } else { 3 } {
        var written = rewrite.write(analysis, chosen, Copies(groups * chosen.group_size()))
        written.prune_setup()
        homes = find_homes(written.code(), written.keep, count) else continue
        expect rename.rename(written, homes, count) is not none
      }
    }
  }
}
