import ./analysis { analyze }
import ./helpers { parse_checked }

// The lengths from 1 to 12 whose rows are counted in full.
fn counted(setup: Str, condition: Str, step: Int) -> List<Int> {
  text = "{setup} / while {condition} / add r2, r2, {step} / end"
  source = parse_checked(text, 8)
  course = analyze(source, 8).trips?.course else panic("the count isn't exact")
  left_out = uncounted(course, Bounds { low: 1, high: 12 }, source.setup)
  List.filled_by(12, at => at + 1).filter(length => not left_out[length])
}

const all: List<Int> = [1, 2, 3, 4, 5, 6, 7, 8, 9, 10, 11, 12]
const even: List<Int> = [2, 4, 6, 8, 10, 12]
const thirds: List<Int> = [3, 6, 9, 12]

fn counted_up(setup: Str, step: Int) -> List<Int> { counted(setup, "r2 < r1", step) }

test counted_up {
  "mov r2, 0", 3                                      => all
  "mov r2, 3 / shl r1, r1, 2", 3                      => [3, 7, 11]
  "mov r2, 0 / or r1, r1, 11", 3                      => [5, 9]
  "mov r2, 1 / and r1, r1, -8", 9                     => [7]
  "mov r2, 0 / shl r1, r1, 2 / xor r1, r1, 6", 3      => [2, 6, 10]
  "mov r2, 0 / shl r1, r1, 2 / subs r1, r1, 1", 3     => [1, 5, 9]
  "mov r2, 0 / mul r1, r1, r1", 4                     => [1, 4, 9]
  "mov r2, 1 / shl r1, r1, 1 / max r1, r1, 11", 2     => [5]
  "mov r2, 3 / shl r1, r1, 2 / min r1, r1, 31 / add r1, r1, r0 / add r2, r2, r0", 4 => [7]
  "add r1, r2, 30", 3                                 => [10]
  "add r1, r2, 31", 3                                 => []
  // A row whose multiples wrap counts only if its length has no other.
  "mov r2, 1 / mov r5, 3 / mul r1, r1, r5", 3         => []
  "mov r2, 1 / shl r3, r1, 1 / add r1, r1, r3", 3     => []
  "mov r2, 1 / mul r1, r1, 6 / max r1, r1, 3", 2      => [1]
  "mov r2, 39999 / mul r1, r1, 3", 3                  => all
  "mov r2, 40000 / mul r1, r1, 3", 3                  => []
  "mov r2, 40000 / mul r1, r1, 3 / add r1, r1, r2", 3 => all
  "mov r2, 0 / mul r1, r1, 7", 3                      => [1, 2, 4, 6, 7, 8, 9, 11]
  "mov r1, 65535 / mul r2, r2, 3", 3                  => all
  // These have several inputs.
  "mov r2, 1 / add r1, r1, r1 / mul r1, r1, r5", 3    => [1, 3, 5, 7, 9, 11]
  "mov r2, 0 / shl r1, r1, 2 / shl r1, r1, r5", 2     => even
  "mov r2, 0 / min r1, r1, r5 / shl r1, r1, 1", 2     => all
  "or r2, r7, 1 / shl r1, r1, 1 / max r1, r1, 1", 2   => []
  "and r2, r7, 14 / shl r1, r1, 4 / add r1, r1, r0 / add r2, r2, r0", 2 => all
  // Only wrapping gives lengths of 1, 4, 7 and 10.
  "mul r2, r7, 3 / mul r1, r1, 6", 2                  => [1, 3, 4, 6, 7, 9, 10, 12]
  "ldw r1, [r0] / ldw r2, [r0 + 2]", 4                => all
  "ldw r2, [r0] / ldb r1, [r5] / mul r1, r1, 3 / add r1, r1, r2", 2 => thirds
}

fn counted_down(setup: Str, limit: Int, step: Int) -> List<Int> {
  counted(setup, "r2 >= {limit}", -step)
}

test counted_down {
  "mov r2, r1", 1, 2                    => all
  "mov r2, r1", 1, 4                    => all
  "mov r2, r1", 2, 3                    => []
  "mul r2, r1, 3 / add r2, r2, 1", 2, 3 => all
  "shl r2, r1, 1", 2, 3                 => [1, 3, 5, 7, 9, 11]
  "mov r2, r1", 0, 2                    => []
}
