# tighten
This package speeds up the small loops that a grading camera runs over each row of pixels. It's a pass for the camera's compiler, which works out every address with a multiply. The pass replaces those multiplications with stepping pointers, drops the counters that are no longer needed, and rewrites the exit test. It then repeats the body as often as your registers and size limit allow, with a tail for leftover pixels.

The new code is proved to touch the same addresses in the same order as your loop, for every row length.

- [Tightening a loop](#tightening-a-loop)
- [Writing a loop](#writing-a-loop)
- [Getting better code](#getting-better-code)
- [Limits of the pass](#limits-of-the-pass)
- [What's proved, and what's only tested](#whats-proved-and-whats-only-tested)

## Tightening a loop
Add the package to your project with `stet add PATH/TO/THIS/FOLDER packhouse/tighten`. This program then prints the new code, and says that it takes 2.25 instructions per pixel, where the loop took 6.

```stet
import packhouse/tighten { Limits }
import packhouse/tighten/assembly

fn main() {
  // Adds up the green bytes of the r1 RGB pixels at r0.
  source = assembly.parse("""
    mov r2, 0
    mov r4, 0
    while r2 < r1
      mul r3, r2, 3
      add r3, r3, r0
      ldb r3, [r3 + 1]
      add r4, r4, r3
      add r2, r2, 1
    end keep r4
    """)

  tightened = tighten.tighten(source, Limits { registers: 8, size: 33 })
  Console.print("{tightened.code}")
  Console.print("{tightened.instructions_per_pixel()} instructions per pixel")
}
```

**List every register that later code reads after `keep`.** The pass may overwrite any other, even one that the loop doesn't mention.

The new code has a setup, a *main loop* and usually a *tail*. Each *trip* round the main loop runs several *copies* of your body, and the tail does the remaining pixels one at a time. If nothing better fits, your loop comes back as it stands.

| Field of `Limits` | What it sets |
|-|-|
| `registers` | The code may use the registers below this number, which is at most 256. |
| `size` | The code may have this many lines, up to 65,536. |
| `copies` | This is the *cap* on the copies in a trip. It's 32 unless you set it. |
| `alignment` | The main loop begins at a multiple of this. It's 1 unless you set it. |

| Field of the result | What it tells you |
|-|-|
| `code` | This is the new code. |
| `copies`, `trip_size` | One trip does `copies` pixels in `trip_size` instructions. |
| `dropped_counters` | These registers were counters, and are no longer stepped. |
| `exit_test` | It says whether the test was rewritten, and if not, why. Its `description` puts that in words. |

`tighten` fails with `:no_such_register` if the loop names a register past the count. It fails with `:too_large` if the loop is over the size limit, even once it's tightened and aligned.

A compiler can skip the text, and build a `Loop` and read the `Code` with the types in the module `isa`. The module `machine` is a simulator, which counts instructions and reports each access. To see it run a loop before and after, use `stet run demo/main.stet` in this folder. There, a row of 640 pixels goes from 6,403 instructions to 2,888.

## Writing a loop
Registers and addresses are unsigned 16-bit words that wrap. Below, `a` and `b` are registers or constants, such as `r3`, `255`, `0xff` or `-1`. A `;` starts a comment.

| Line | Meaning |
|-|-|
| `mov r, a` | It copies a value. |
| `add r, a, b` | It adds, and `sub`, `mul`, `and`, `or`, `xor`, `min` and `max` are written the same way. So are `subs`, which subtracts but stops at 0, `div`, which gives 65,535 for a divisor of 0, `shl` and `shr`, which use the low 4 bits of `b`, and `less`, which gives 1 or 0. |
| `ldb r, [r + a]`, `stb [r + a], b` | They load and store a byte. `ldw` and `stw` take a word, low byte first. An address can also be `[r]` or `[r - 3]`. |
| `while a < b` … `end` | This is the loop, whose body has no branches. It may also test `<=`, `>`, `>=`, `==` or `!=`. The lines above it are its setup. |

## Getting better code
None of this section is needed for the code to be right.

### Bound the row, to get a new exit test
A rewritten test compares a pointer with its final value, which saves stepping the counter. But a pointer that steps by 4 is back where it began after 16,384 pixels, and could end a long row early. So the test is rewritten only if some pointer can't come full circle, and the counter can't step over its limit and wrap. Otherwise the counter and its test stay, at one more instruction per trip, and the loop can still be unrolled.

A pointer whose step is an odd constant always qualifies. For an even step, bound the length in the setup, as with `min r1, r1, 4096`. The setup may then scale the length or add it to an address, and the counter may go either way. Under `!=`, also keep the start from being past the limit, as with `mov r2, 4` and `max r1, r1, 4`.

### Give row lengths, if your rows are short
By default the pass aims for the fewest instructions per pixel, which suits long rows. To have it count everything, import `RowLengths` beside `Limits`, and give the shortest and the longest row that you expect:

```stet
tightened = tighten.tighten(source, Limits { registers: 8, size: 33 }, RowLengths(20, 120))
```

A row's *length* is the number of times that the loop runs its body, from 0 to 65,535. `RowLengths` fails with `ShortestAboveLongest` if the two are the wrong way round. Lengths are advice, so a row outside them is handled just as correctly, and lengths that the loop can't have are no error.

The *cost* of some code is all the instructions that it runs, on one row of each of those lengths. Where two rows of one length can cost differently, as under `<` with a step of 2, the pass takes the one whose counter lands exactly on its limit without wrapping, or else comes nearest.

The pass returns the cheapest of your loop and the forms that it can write. It tries every number of copies up to 32, and some above that if the cap allows. A tie goes to the shorter code, and then to fewer copies. So if your loop fits the limits and can have those lengths, you get two promises, with [three exceptions](#when-you-give-lengths):
- The code costs no more than your loop does.
- With a cap of 32 or less, it costs no more than the code for no lengths, with the same alignment, at that cap or a lower one.

### Align the main loop
A loop that begins partway through a block of code can need an extra fetch on every trip. To avoid that, set an alignment from 1 to 16, with row lengths or without:

```stet
tightened = tighten.tighten(source, Limits { registers: 16, size: 256, alignment: 4 })
```

The main loop's first line, which its closing branch goes back to, then has a number that's a multiple of the alignment. The tail isn't aligned. The setup ends with as few lines of the *filler* `mov r0, r0` as that takes, even if your loop comes back as it stands. This one is still reported as `:loop_unchanged`:

```
0: ldb r3, [r0]
1: mov r0, r0
2: mov r0, r0
3: if r3 == 0 goto 7
4: add r0, r0, 1
5: ldb r3, [r0]
6: if r3 != 0 goto 4
```

Filler counts toward the size limit and the cost, so you may get fewer copies or another form. It doesn't count toward `trip_size` or the instructions per pixel. There are [two cases](#when-you-give-an-alignment) in which the code isn't aligned, and `tightened.is_aligned(4)` tells you whether it is.

### Let the pass see groups of pixels
Pixels often come in groups, as in YUYV or packed rows. A *grouped value* is a counter, perhaps times a constant and plus a constant, that the body does one of these to:
- It shifts it right by a constant, as in `shr r3, r2, 1`.
- It divides it by a constant above 0.
- It masks it by a constant that keeps only its lowest bits or clears only those, such as 7 or -2.

A *group* is the fewest pixels over which every grouped value advances by a fixed amount, so halves and thirds together make groups of six. In a main loop of whole groups, an address that's made from grouped values gets a stepping pointer, and arithmetic on a pixel's place in its group becomes a constant. A row may still start or end in the middle of a group. The pass uses groups only if they fit and are better than its other forms.

This loop counts the set bits of a mask. It goes from 9 instructions per pixel to 4.09, with 16 registers and a size of 256:

```
mov r2, 0
while r2 < r1
  shr r3, r2, 3
  ldb r3, [r0 + r3]
  and r5, r2, 7
  sub r5, 7, r5
  shr r3, r3, r5
  and r3, r3, 1
  add r4, r4, r3
  add r2, r2, 1
end keep r4
```

A loop gains from groups if all four of these hold:
1. **It can be unrolled.** Test a counter that has a constant step against a fixed limit, and have it move toward that limit. So count down under `r2 != -1`, and not past 0 under `r2 < r1`.
2. **Each counter in a grouped value has a constant step and a known start.** Start it at a constant, as with `mov r2, 0`. For shifts and masks, it's enough to clear the bits that they shift out or split off, as with `and r2, r7, -2` for pairs, and `and r2, r7, -8` or `shl r2, r7, 3` for eights. You may add a constant afterward.
3. **A number that's shifted or divided can't wrap during the row.** One that's masked may wrap.
   - Under `r2 < r1` or `r2 > r1`, the counter itself needs nothing.
   - For a multiple such as `3 * r2`, or a counter that isn't the tested one, bound the length, as with `min r1, r1, 4096`.
   - Under `!=`, also keep the start from being past the limit, and keep the two a whole number of steps apart. If you count down to a constant, it's enough to bound the length.
   - If a counter isn't the tested one and doesn't start at a constant, bound its start too, as with `and r3, r7, 4094`.
4. **A group has at most 32 pixels, and fits the limits.** Set the cap to at least one group, and leave room for a group and the tail.

## Limits of the pass
These affect how fast the code or the pass is, and whether the code is aligned. None makes the code wrong.

### With any loop
- **With no lengths, a short row can get slower.** The setup grows, by an instruction or more for each copy if the stride is in a register. Leftover pixels go to the tail, which may step more pointers than your loop had counters.
- **Not every loop is unrolled.** It has to test a counter that has a constant step against a fixed limit, and mustn't end by moving away from that limit and wrapping. Other loops still get stepping pointers.
- **A bounded row can keep its own exit test.** A new test can take more registers and lines of setup, so under tight limits or for short rows, the old one may be faster. The pass then reports `:pointers_might_wrap`.
- **A loop that comes back as it stands keeps arithmetic that nothing reads.**
- **`xor r2, r2, r2` doesn't count as starting at a constant,** so that counter gets no groups. Write `mov r2, 0`.
- **A group of more than 32 pixels loses the smaller groups too.** A loop that shifts its counter by 1 and by 6 gets none.
- **A body of thousands of lines can get fewer copies than would fit,** if many of those lines are moves. That costs very little speed.
- **The pass itself can be slow.** Lengths and grouped values can each make it take several times as long, though a wide range takes little longer than one length. With a cap in the tens of thousands, a stride that sums 30 registers has taken 15 to 24 s and 1.6 GB. A body that fills the processor with long chains of arithmetic has taken 40 s.

### When you give lengths
A row of just the length that you gave can still get slower, if its counter steps over its limit while another row of that length lands on it. With a step of 2 and a length of 32, one loop runs 73 instructions for a limit of 64, and 166 for 63. It ran 130 for both before.

The pass finds the row of each length by trying every value of the *input* that sets the distance from the counter's start to its limit, whatever arithmetic the setup does on it. An input is a register that the setup starts with, or a value that it loads. A row's address that's added to both ends isn't one. That leaves three exceptions to the promises on cost. None applies if the counter can't step over its limit and wrap, or is tested by `!=`.
- **The distance depends on several inputs.** The pass then varies one at a time, with the others held at 65,535 or at a small value, for up to about half a million tries. It may miss the row that lands and go by another, or if it finds none, suppose that the last pixel goes to the tail. That search can add tens of milliseconds.
- **The setup hides a value,** by storing it and loading it back, or in a formula of more than 64 terms. The pass takes it for an input, which could be anything.
- **A length needs the counter to step over its limit and go round again.** The pass supposes that it lands in the end.

### When you give an alignment
In two cases, a loop that fits the limits comes back as it stands, with no failure. It's then neither aligned nor tightened, even if it would have been tightened with no alignment.
- **It has no room for its filler, and no aligned form fits that takes as few instructions per pixel.** To avoid this, allow a size of at least its lines plus the alignment, less one.
- **You give lengths, and every aligned form would cost more than your loop does.** Cost counts the filler and not the fetches that it saves, so this happens on very short rows, and on rows of any length if the loop has nothing to gain. To avoid it, give no lengths.

## What's proved, and what's only tested
### Proved
These hold of `tighten` for every loop, all limits, any alignment and any row lengths, and whatever the registers and memory hold when the code starts:
- The code makes the same loads and stores as the loop, at the same addresses, with the same values and in the same order. That covers every row length, including zero, every exit test that's rewritten, and every main loop of whole groups.
- The code ends if the loop does, with the same memory and the same values in the kept registers. If the loop never ends, nor does the code.
- The code, with its filler, is within the size limit and the register count, and `copies` is within its cap.
- A loop that fits the limits is never refused, and its main loop takes no more instructions per pixel than the original. Each trip round that loop runs `trip_size` instructions, and makes the accesses of `copies` pixels.
- The main loop is aligned, unless your loop comes back as it stands and is reported as unchanged. With no lengths, it's always aligned if your loop and its filler fit the size limit.
- With no lengths, groups never add to the instructions per pixel.
- With lengths, the pass's own estimate of the code's cost is no more than it would be without groups, and no more than your loop's, if that fits the limits.
- The pass always finishes, and doesn't panic unless it runs out of memory or stack, or numbers 2^56 virtual registers.

The claims are at the top of the function `tighten`, and proved.stet spells out what they mean for accesses, endings and registers. They take behavior.stet and the operations in isa.stet as the processor's definition. When the simulator finishes a run, its registers and memory are proved to be the ones that those give.

### Checked on every call
The search that gives each value a register isn't proved right. Its answer goes through a check that's proved to catch a lost value or a register past the count. If that failed, the pass would return other code, or refuse a loop that's over the size limit. Tests look for such a failure in random loops.

### Only tested
**The proof doesn't say that the pass saves anything, or that a whole row is faster.** These are only tested:
- The pass unrolls as far as the limits allow, except in a huge body, and the code stays in the main loop for every whole trip.
- The main loop does all of a row's pixels but at most one trip's worth, unless the counter steps over its limit and goes round again. The proved pace is only about the trips that do run.
- A bounded row gets its exit test rewritten, and a loop that meets the four conditions for groups gains from them.
- The estimate of cost matches what really runs, apart from the three exceptions. Given lengths, the pass chooses the cheapest form, and so keeps both promises.
- The pass accepts a loop that fits only once it's tightened.
- It aligns the main loop in all but the two cases, with no more filler than that takes.
- `exit_test` and `dropped_counters` describe the code.
- The pass's time, memory and stack are enough for loops and setups of the largest size, which the scripts in test/ run, and for the deepest formulas.
- `assembly.parse` and the printed listings are right. The proof starts from a `Loop`.
- The simulator counts instructions and reports accesses correctly, and the processor is as "Writing a loop" describes it.

Sample and random loops are also compared with an independent model, tests/model.tests. The random ones vary the limits, the alignment and the lengths, and some are followed for 70,000 iterations. slow/every_length.stet runs three loops at all 65,536 row lengths.
