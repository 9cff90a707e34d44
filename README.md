# tighten
A loop pass for a grading camera's invented processor. It replaces index multiplications with stepping pointers, lets related addresses share one, drops counters that are no longer needed, and unrolls the body as far as the registers and the size limit allow, with a tail for leftover pixels. Where pixels come in groups, as in YUYV or packed rows, its pointers step from group to group. The new code touches the same addresses in the same order, for every row length.

## Using it
Add the package with `stet add PATH/TO/THIS/FOLDER packhouse/tighten`.

```stet
import packhouse/tighten { Limits }
import packhouse/tighten/assembly

fn main() {
  // Adds up the green bytes of the r1 RGB pixels at r0.
  source = assembly.parse("""
    mov r2, 0
    mov r4, 0
    while r2 < r1
      mul r3, r2, 3
      add r3, r3, r0
      ldb r3, [r3 + 1]
      add r4, r4, r3
      add r2, r2, 1
    end keep r4
    """)

  tightened = tighten.tighten(source, Limits { registers: 8, size: 33 })
  Console.print("{tightened.code}")
  Console.print("{tightened.instructions_per_pixel()}")  // 2.25, down from 6
}
```

**List every register that later code reads after `keep`.** The pass may overwrite any other, even one that the loop doesn't mention.

| Module | What it has |
|-|-|
| tighten | The pass. Its result has the code, the number of copies, the counters that were dropped, and what became of the exit test and why. `Limits.copies` caps unrolling, at 32 unless you set it. A cap in the tens of thousands may be slow: 15 s and 1.6 GB for a stride that sums 30 registers. |
| isa | `Loop`, `Instruction` and `Code`, for a compiler to build and read directly |
| assembly | `parse`, which reads a `Loop` from text |
| machine | A simulator, which counts instructions and reports each access |
| behavior | What it means for a loop or code to run. Only claims use it. |

demo/main.stet runs a loop before and after on the simulator. Its row of 640 pixels goes from 6,403 instructions to 2,888. A short row can cost more than before. The setup grows, by an instruction or more for each copy if the stride is in a register. And leftover pixels go to the tail, which may step more pointers than the original had counters. For short rows, give their lengths.

## Row lengths
Import `RowLengths` beside `Limits`, and give the shortest and the longest row that you expect, each from 0 to 65,535:

```stet
tightened = tighten.tighten(source, limits, RowLengths(20, 120))
```

`RowLengths` fails with `ShortestAboveLongest` if they're the wrong way round. The lengths are advice. A row outside them is handled just as correctly, and lengths that the loop can't have are no error.

A row's length is the number of times that the loop runs its body. Where two rows of one length can cost differently, as under `<` with a step of 2, the pass takes the one whose counter lands exactly on its limit without wrapping, or else comes nearest. The other may still be slower than it was.

The cost of some code is all the instructions that it runs, with setup, filler, branches and tail, on one row of each length from the shortest to the longest. The pass returns the cheapest of the loop as it stands and the forms that it can write. It tries every number of copies up to 32, in groups too where that's a whole number of them, and some above that if the cap allows. A tie goes to the shorter code, and then to fewer copies. That can take several times as long as with no lengths, but a wide range usually takes little longer than a single length.

So if the loop fits the limits and can have those lengths, the code costs no more than the loop does. Nor, with a cap of 32 or less, does it cost more than the code for no lengths, with the same alignment, at that cap or a lower one.

The pass finds the row of each length by trying every value of the *input* that sets the distance from the counter's start to its limit, whatever arithmetic the setup does on it. An input is a register that the setup starts with, or a value that it loads. A row's address that's added to both ends isn't one. There are three exceptions to the promises, and none applies if the counter can't step over its limit and wrap, or is tested by `!=`:
- **The distance depends on several inputs.** The pass then varies one at a time, with the others held at 65,535 or at a small value, for up to about half a million tries. It may miss the row that lands and go by another, or if it finds none, suppose that the last pixel goes to the tail. That search can add tens of milliseconds.
- **The setup hides a value,** by storing it and loading it back, or in a formula of more than 64 terms. The pass takes it for an input, which could be anything.
- **A length needs the counter to step over its limit and go round again.** The pass supposes that it lands in the end.

## Aligning the main loop
A loop that begins partway through a block of code can need an extra fetch on every trip. Set `Limits.alignment` to a number from 1 to 16, with row lengths or without. It's 1 unless you set it, which adds nothing.

```stet
tightened = tighten.tighten(source, Limits { registers: 16, size: 256, alignment: 4 })
```

The main loop's first line, which its closing branch goes back to, then has a number that's a multiple of the alignment. The tail isn't aligned. The setup ends with as few lines of `mov r0, r0` as that takes, even if your loop comes back as it stands. This one is still reported as `:loop_unchanged`:

```
0: ldb r3, [r0]
1: mov r0, r0
2: mov r0, r0
3: if r3 == 0 goto 7
4: add r0, r0, 1
5: ldb r3, [r0]
6: if r3 != 0 goto 4
```

The pass chooses among its forms as usual, taking each with its filler. Filler counts toward the size limit and toward the cost of a row, so you may get fewer copies or another form. It doesn't count toward `trip_size` or the instructions per pixel.

**A loop that fits the limits comes back as it stands, unaligned, in two cases.** `tightened.is_aligned(4)` tells you whether the main loop is aligned to 4.

| When | What you can do |
|-|-|
| It has no room for its filler, and no aligned form fits that takes as few instructions per pixel | Allow a size of at least its lines plus the alignment, less one. |
| You give lengths, and every aligned form would cost more than your loop does. That happens on very short rows, and to a loop with nothing to gain, like the one above. | Give no lengths. |

A loop that's over the size limit is refused unless some form fits with its filler.

## Pixels in groups
A *grouped value* is a counter, perhaps times a constant and plus a constant, that the body does one of these to:
- shifts it right by a constant, as in `shr r3, r2, 1`
- divides it by a constant above 0
- masks it by a constant that keeps only its lowest bits or clears only those, such as 7 or -2

A *group* is the fewest pixels over which each of them advances by a fixed amount, so halves and thirds together make groups of six. The pass can write a main loop of whole groups, as many as the limits and the cap allow. There, an address that's made from grouped values gets a stepping pointer, and arithmetic on a pixel's place in its group becomes a constant. Every load and store stays. A row may start or end in the middle of a group, and leftover pixels go to the tail.

This loop counts the set bits of a mask. It goes from 9 instructions per pixel to 4.09, with 16 registers and a size of 256:

```
mov r2, 0
while r2 < r1
  shr r3, r2, 3
  ldb r3, [r0 + r3]
  and r5, r2, 7
  sub r5, 7, r5
  shr r3, r3, r5
  and r3, r3, 1
  add r4, r4, r3
  add r2, r2, 1
end keep r4
```

A loop gains if all of these hold:

| It needs | What you can do |
|-|-|
| To be one that can be unrolled | Test a counter that has a constant step against a fixed limit. It has to move toward the limit, so count down under `r2 != -1`, and not past 0 under `r2 < r1`. |
| A constant step, up or down, and a known start for each counter in a grouped value | Start it at a constant, as with `mov r2, 0`. For shifts and masks, it's enough to clear the bits that they shift out or split off: `and r2, r7, -2` for pairs, and `and r2, r7, -8` or `shl r2, r7, 3` for eights. You may add a constant afterward. |
| A number that can't wrap during the row, if it's shifted or divided. One that's masked may wrap. | Under `r2 < r1` or `r2 > r1`, the counter itself needs nothing. For a multiple such as `3 * r2`, or a counter that isn't the tested one, bound the length, as with `min r1, r1, 4096`. Under `!=`, also keep the start from being past the limit, as with `mov r2, 4` and `max r1, r1, 4`, and keep the two a whole number of steps apart. Counting down to a constant under `!=`, it's enough to bound the length. If a counter isn't the tested one and doesn't start at a constant, bound its start too, as with `and r3, r7, 4094`. |
| A group of at most 32 pixels, which fits the limits | Set the cap to at least one group, and leave room for a group and the tail. |

Groups compete with the other forms, with row lengths or without, and are used only if they're better. If they don't fit, you get the answer without them. A loop with grouped values can take a few times as long to tighten.

## The processor
Registers (up to 256) and addresses are unsigned 16-bit words that wrap. Below, `a` and `b` are registers or constants, such as `r3`, `255`, `0xff` or `-1`. A `;` starts a comment.

| Line | Meaning |
|-|-|
| `mov r, a` | Copies a value |
| `add r, a, b` | Also `sub`, `mul`, `and`, `or`, `xor`, `min` and `max`. `subs` subtracts but stops at 0, `div` gives 65,535 for a divisor of 0, `shl` and `shr` use the low 4 bits of `b`, and `less` gives 1 or 0. |
| `ldb r, [r + a]`, `stb [r + a], b` | Loads or stores a byte. `ldw` and `stw` take a word, low byte first. An address can also be `[r]` or `[r - 3]`. |
| `while a < b` … `end` | The loop, whose body has no branches. Also `<=`, `>`, `>=`, `==` and `!=`. The lines above it are its setup. |

## The exit test
A pointer that steps by 4 is back where it began after 16,384 pixels, so comparing it with its final value could end a long row early. The test is rewritten only if some pointer can't come full circle, and the counter can't step over its limit and wrap. A pointer whose step is an odd constant always qualifies. For an even one, bound the length in the setup, as with `min r1, r1, 4096`. Otherwise the counter and its test stay, at one more instruction per trip, and the loop is still unrolled, unless its counter moves away from its limit and so ends the loop by wrapping.

Once the length is bounded, the setup may scale it or add it to an address, and the counter may go either way. Under `!=`, also keep the start from being past the limit, as with `mov r2, 4` and `max r1, r1, 4`. A new test can take more registers and lines of setup, so under tight limits or for short rows, such a loop may be faster with its own. It then keeps that, and reports `:pointers_might_wrap`.

## What's proved, and what isn't
Proved of `tighten`, for every loop, all limits, any alignment and any row lengths, and for whatever the registers and memory hold when the code starts:
- The code makes the same loads and stores as the loop, at the same addresses, with the same values and in the same order. That covers every row length, including zero, every exit test that's rewritten, and every main loop of whole groups.
- The code ends if the loop does, with the same memory and the same values in the kept registers. If the loop never ends, nor does the code.
- The code, with its filler, is within the size limit and the register count, and `copies` is within its cap.
- A loop that fits the limits is never refused, and its main loop takes no more instructions per pixel than the original. Each trip round that loop runs `trip_size` instructions, and makes the accesses of `copies` pixels.
- The main loop is aligned, unless your loop comes back as it stands and is reported as unchanged. With no lengths, it's always aligned if your loop and its filler fit the size limit.
- With no lengths, groups never add to the instructions per pixel.
- With lengths, the code's estimated cost is no more than it would be without groups, and no more than your loop's, if that fits the limits.
- The pass always finishes, and doesn't panic unless it runs out of memory or stack, or numbers 2^56 virtual registers.

The claims are at the top of `tighten`, and proved.stet spells out what they mean for accesses, endings and registers.

Where the proof stops:
- **A whole row isn't proved to be faster, even with lengths.** The cost in the proof is the pass's own estimate. That it matches what really runs is only tested, and it can be wrong in the three cases under "Row lengths".
- It takes behavior.stet and the operations in isa.stet as the processor's definition. When the simulator finishes a run, its registers and memory are proved to be the ones that they give. Its count of instructions, the accesses that it reports, and its match with the description above are only tested.
- The search that gives each value a register isn't proved right. Its answer is checked on every call, by a check that's proved to catch a lost value or a register past the count. If that failed, the pass would return other code, or refuse a loop that's over the size limit. Tests look for such a failure in random loops.
- It sets no limit on the pass's time, memory or stack. The scripts in test/ run loops and setups of the largest size, and a test tries the deepest formulas.
- It starts from a `Loop`, so `assembly.parse` and the printed listings are only tested.

The proof doesn't say that the pass saves anything. These are only tested:
- It unrolls as far as the limits allow, and stays in the main loop for every whole trip.
- The main loop does all of a row's pixels but at most one trip's worth, unless the counter steps over its limit and goes round again. The proved pace is only about the trips that do run.
- A bounded row gets its exit test rewritten.
- The loops described under "Pixels in groups" gain from them.
- Given lengths, it chooses the cheapest form, so that the code costs no more than the code for none.
- It accepts a loop that fits only once it's tightened.
- It aligns the main loop in all but the two cases under "Aligning the main loop", with no more filler than that takes.
- `exit_test` and `dropped_counters` describe the code.

Sample and random loops are also compared with the independent model. The random ones vary all three limits, the alignment and the lengths, some are followed for 70,000 iterations, and the instructions that they run are counted. slow/every_length.stet runs three loops at all 65,536 row lengths.
