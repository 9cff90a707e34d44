import ./analysis { analyze }
import ./helpers { parse_checked }

// The body leaves a value in r3, which is then stored. A slash parts the lines.
fn groups_of(setup: Str, body: Str, step: Int) -> Groups? {
  text = "{setup} / while r2 != r1 / {body} / stw [r0], r3 / add r2, r2, {step} / end"
  analysis = analyze(parse_checked(text, 8), 8)
  find(analysis, Allowance.choices(analysis)[0])
}

fn size_of(body: Str, step: Int) -> Word? { groups_of("mov r2, 5", body, step)?.grid.size }

test size_of {
  "shr r3, r2, 3", 1                                   => 8
  "shr r3, r2, 3", -6                                  => 4
  "shr r3, r2, 1", 2                                   => 1
  "div r3, r2, 6", -3                                  => 2
  "mul r3, r2, 10 / add r3, r3, 1 / and r3, -8, r3", 1 => 4
  "and r3, r2, 1 / div r4, r2, 3 / add r3, r3, r4", 1  => 6
  "and r3, r2, 1 / div r4, r2, 3", 1                   => 2  // Nothing reads r4.
  "and r3, r2, 31", 1                                  => 32
  "div r3, r2, 33", 1                                  => none
  "and r3, r2, 5", 1                                   => none
  "shr r3, r2, r4", 1                                  => none
  "add r3, r2, r4 / shr r3, r3, 1", 1                  => none
  "mul r3, r2, r4 / shr r3, r3, 1", 1                  => none
  "ldb r3, [r2] / shr r3, r3, 1", 1                    => none
}

// The step of what each pixel of a group stores, or none if the group has more to do than store.
fn steps_of(setup: Str, body: Str, step: Int) -> List<Word>? {
  var steps = List<Word>()
  for action in (try groups_of(setup, body, step)).work.actions {
    :store(_, _, :steady(value)) = action else return none
    steps.push(try value.step.as_word())
  }

  steps
}

const three_halves = "mul r3, r2, 3 / shr r3, r3, 1"

test steps_of {
  "mov r2, 0", "shr r3, r2, 1", 1                                   => [1, 1]
  "mov r2, 9", "and r3, r2, 3 / shl r3, 1, r3", -1                  => [0, 0, 0, 0]
  "mov r2, 0", "div r3, r2, 3 / mul r3, r3, 3 / sub r3, r2, r3", 1  => [0, 0, 0]
  "mov r2, 0 / min r1, r1, 21846", three_halves, 1                  => [3, 3]
  "mov r2, 0 / min r1, r1, 21848", three_halves, 1                  => none
  "mov r2, 0 / min r1, r1, 1", three_halves, 1                      => none
  "mov r2, 4 / max r1, r1, 4", "shr r3, r2, 1", 1                   => [1, 1]
  "mov r2, 640 / min r1, r1, 640", "shr r3, r2, 1", -1              => [0xffff, 0xffff]
  "mov r2, 640 / min r1, r1, 641", "shr r3, r2, 1", -1              => none
  "and r2, r7, -2", "and r3, r2, 1", 1                              => [0, 0]
  "and r2, r7, -2", "and r3, r2, 3", 1                              => none
  "and r2, r7, -2", "shl r3, r2, 1 / and r3, r3, -4", 1             => [4, 4]
  "and r2, r7, -2", "shr r3, r2, 1", 1                              => none
  "and r2, r7, 254 / max r1, r1, 254", "shr r3, r2, 1", 1           => [1, 1]
  "mov r2, 0 / and r4, r7, -2", "add r3, r2, r4 / and r3, r3, 1", 1 => none
  "mov r2, r7", "and r3, r2, 1", 1                                  => none
}
