import ./helpers { parse_checked }
import ./bounds

fn work_of(text: Str) -> Work {
  source = parse_checked(text, 8)
  extract(source, steady.at_top(source.body, bounds.after_setup(source.setup, 8)))
}

test "address arithmetic drops out, and an unused load stays" {
  work = work_of("""
    while r2 < r1
      mul r3, r2, 3
      add r3, r3, r0
      ldb r4, [r3]
      ldb r5, [r3 + 1]
      add r6, r6, r5
      add r7, r7, r5  ; Nobody reads this total.
      add r2, r2, 1
    end keep r6
    """)

  expect work.actions is [:load(_, 4, :steady(_)), :load(_, 5, :steady(_)), :compute(:add, 6, _, _)]
  expect work.carried.keys() == [6]
  expect work.advancing().map(value => value.step.as_word()) == [3, 3]
}

test "a value that's read two iterations later is carried" {
  work = work_of("""
    while r2 < r1
      stb [r2], r5
      mov r5, r4
      mov r4, r2
      add r2, r2, 1
    end
    """)

  expect work.actions.size == 3
  expect work.carried.keys().sorted() == [4, 5]
}
