# tighten
A loop pass for a grading camera's invented processor. It replaces index multiplications with stepping pointers, lets related addresses share one, drops counters that are no longer needed, and unrolls the body as far as the registers and the size limit allow, with a tail for leftover pixels. The new code touches the same addresses in the same order, for every row length.

## Using it
Add the package with `stet add PATH/TO/THIS/FOLDER packhouse/tighten`.

```stet
import packhouse/tighten { Limits }
import packhouse/tighten/assembly

fn main() {
  // Adds up the green bytes of the r1 RGB pixels at r0.
  source = assembly.parse("""
    mov r2, 0
    mov r4, 0
    while r2 < r1
      mul r3, r2, 3
      add r3, r3, r0
      ldb r3, [r3 + 1]
      add r4, r4, r3
      add r2, r2, 1
    end keep r4
    """)

  tightened = tighten.tighten(source, Limits { registers: 8, size: 33 })
  Console.print("{tightened.code}")
  Console.print("{tightened.instructions_per_pixel()}")  // 2.25, down from 6
}
```

**List every register that later code reads after `keep`.** The pass may overwrite any other, even one that the loop doesn't mention.

| Module | What it has |
|-|-|
| tighten | The pass. Its result has the code, the number of copies, the counters that were dropped, and what became of the exit test and why. `Limits.copies` caps unrolling, at 32 unless you set it. |
| isa | `Loop`, `Instruction` and `Code`, for a compiler to build and read directly |
| assembly | `parse`, which reads a `Loop` from text |
| machine | A simulator, which counts instructions and reports each access |

demo/main.stet runs a loop before and after on the simulator. Its row of 640 pixels goes from 6,403 instructions to 2,888. The setup grows by a few instructions, so a very short row can cost a little more.

## The processor
Registers (up to 256) and addresses are unsigned 16-bit words that wrap. Below, `a` and `b` are registers or constants, such as `r3`, `255`, `0xff` or `-1`. A `;` starts a comment.

| Line | Meaning |
|-|-|
| `mov r, a` | Copies a value |
| `add r, a, b` | Also `sub`, `mul`, `and`, `or`, `xor`, `min` and `max`. `subs` subtracts but stops at 0, `div` gives 65,535 for a divisor of 0, `shl` and `shr` use the low 4 bits of `b`, and `less` gives 1 or 0. |
| `ldb r, [r + a]`, `stb [r + a], b` | Loads or stores a byte. `ldw` and `stw` take a word, low byte first. An address can also be `[r]` or `[r - 3]`. |
| `while a < b` … `end` | The loop, whose body has no branches. Also `<=`, `>`, `>=`, `==` and `!=`. The lines above it are its setup. |

## The exit test
A pointer that steps by 4 is back where it began after 16,384 pixels, so comparing it with its final value could end a long row early. The test is rewritten only if some pointer can't come full circle, and the counter can't step over its limit and wrap. A pointer whose step is an odd constant always qualifies. For an even one, bound the length in the setup, as with `min r1, r1, 4096`. Otherwise the counter and its test stay, at one more instruction per trip, and the loop is still unrolled.

## What's proved, and what isn't
Proved, for calls that return:
- The code is never longer than the size limit.
- A loop that fits the limits is never refused, and its reported instructions per pixel never go up. That the report matches the code is only tested.
- The algebra on addresses agrees with the processor's wrapping arithmetic, and so do the bounds found for each operation's result.
- Given a counter's start, step and limit, the loop runs at least as often as counted, and exactly that often if its test is to be rewritten. The pointer that's chosen for a new test never repeats a value in that time. Finding the counters in a body, and writing the test's instructions, are only tested.

Checked on every call: the code uses only registers below the count.

Only tested: that the whole new loop touches the same addresses in the same order, stores the same values and leaves the kept registers the same, and that the pass finds the savings and doesn't panic. Sample and random loops are compared with an independent model, and slow/every_length.stet runs three loops at all 65,536 row lengths.
