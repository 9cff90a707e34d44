# Reviews
Each review describes the commit that it names. The bugs below have since been fixed, except the second review's fourth, and the owner has settled the questions. NOTES.md has the rules.

## 2027-01-08, of a1169b5
Two bugs, both in the choice of code for given row lengths. No returned code made a wrong access or left a wrong value.

A slash parts the lines of a loop. The limits are 16 registers, a size of 256 and the usual cap, unless others are given. Counts are of instructions run.

### Bugs
**1. Given lengths, the code can cost more than my loop, after a setup that NOTES.md calls regular.** Each of these has `RowLengths(32, 32)`, and is run with r1 = 32:

- a: `shl r1, r1, 1 / max r1, r1, 1 / mov r2, 1 / while r2 < r1 / ldb r3, [r0 + r2] / add r4, r4, r3 / add r2, r2, 2 / end keep r4`
- b: `shl r1, r1, 2 / min r1, r1, 4095 / add r1, r1, r0 / add r2, r0, 3 / while r2 < r1 / stb [r2], 255 / add r2, r2, 4 / end`
- c: `shl r1, r1, 2 / sub r1, r1, 1 / and r1, r1, -2 / mov r2, 0 / while r2 < r1 / ldb r3, [r0 + r2] / add r4, r4, r3 / add r2, r2, 4 / end keep r4`

| Loop | As it stands | With no lengths, at a cap of 31 | What the pass returns |
|-|-|-|-|
| a | 132 | 81 | 171 |
| b | 101 | 47 | 107 |
| c | 133 | 79 | 169 |

Rule 7 allows no more than the first count, and rule 8 no more than the second. Their exception doesn't apply, since "sums, multiples, left shifts, masks of the lowest bits, `min` and `max` are regular". Nor is there a better row to judge by: of all 65,536 values of r1, each that gives 32 pixels gives these counts. The pass returns 32 copies, and the whole row then runs in the tail. Without its `max`, loop a gets 31 copies and runs 80. Lengths of 16 and of 24 break both rules too, and 64 and 640 break rule 8.

**2. Given lengths, a count down to `>= 1` costs more than with none.** The loop is `mov r2, r1 / while r2 >= 1 / ldb r3, [r0 + r2] / add r4, r4, r3 / sub r2, r2, 2 / end keep r4`, with `RowLengths(640, 640)` and r1 = 1280. It never ends for an odd r1, so that's its only row of 640. Rule 8 allows at most the 1,348 that the code for no lengths runs. The pass returns 29 copies, which run 1,360. With a length of 32 it's 78 against 75. Drawn loops with steps of 3 and 4, or with `>= 2`, did the same.

### For the owner to decide
README.md or NOTES.md names each of these gaps. Green and scan are the loops in TICKET.md.
- **Asking for an alignment can lose both the alignment and the tightening, with no failure.** Green with a size of 19, aligned to 16, comes back as it stands and unaligned, and runs 3,842 on a row of 640. With no alignment it runs 1,928. Lengths of 0 to 3 do the same at a size of 256 (3,842 against 2,564). Should an unaligned answer be the best unaligned form?
- **Giving lengths turns alignment off for a loop with nothing to gain, however long its rows.** Scan, aligned to 4 with lengths 640 to 640, stays unaligned to save two lines of filler, though 640 trips may each need an extra fetch. The ticket says "My loop is aligned too when it comes back as it stands". This is the second open question in NOTES.md.
- **A row of just the length that I gave can get slower, if its counter passes the limit.** `mov r2, 0 / while r2 < r1 / ldb r3, [r0 + r2] / add r4, r4, r3 / add r2, r2, 2 / end keep r4`, with lengths 32 to 32 and r1 = 63, goes from 130 to 166.

Two other named gaps are as described, and were settled before: a squared limit (103 to 132 for 25 pixels), and short rows with no lengths (188 to 254 for 31).

### What was tried
All of it went through a separate caller, with a simulator written for this review.
- About 15,000 drawn loops with lengths, counting up and down under five relations, with regular setups and any alignment. Each was compared with the loop, and with the code for no lengths at every cap. About one in 600 broke rule 7 or 8, in the ways above.
- About 5,000 drawn loops at tight and roomy limits. The accesses, stored values and kept registers matched, on rows of 0 to 65,535. `is_aligned` and the filler were right. No lower cap, size or register count gave an aligned answer where the higher one didn't, or a clearly faster one.
- About 25,000 loops that README.md says gain from groups. All did.
- Nine loops at the largest limits, with lengths and without, among them a setup of 60,000 lines. None took over 1.4 s.
- Odd text for the parser, empty bodies, a single register, and a size of 0.

## 2027-01-08, of 6a5e732
Four more bugs, all in how much the pass saves, and none needs row lengths. Only the first makes a loop slower. No returned code made a wrong access or left a wrong value. The two bugs above are still open. The notation and limits are as above.

### Bugs
**1. A loop that ends by wrapping can get a main loop that never runs, and so be slower at every length, though it's reported as faster.** Both of these count down past 0, have a grouped value, and are run with r1 = 640:

- a: `mov r5, 0 / sub r2, r1, 1 / while r2 < r1 / ldb r3, [r2 + r5] / shr r4, r5, 1 / mul r4, r4, 3 / add r4, r4, r6 / stb [r4 + 1], r3 / add r5, r5, 2 / sub r2, r2, 1 / end`
- b: `shl r1, r1, 1 / sub r2, r1, 2 / while r2 < r1 / shr r3, r2, 1 / mul r3, r3, 3 / ldb r3, [r0 + r3] / add r4, r4, r3 / sub r2, r2, 2 / end keep r4`

| Loop | Per pixel as it stands | Per pixel as reported | Per pixel as run | The row, before and after | Lines, before and after |
|-|-|-|-|-|-|
| a | 8 | 7 | 9 | 5,123 to 5,769 | 11 to 25 |
| b | 6 | 5 | 6 | 3,843 to 3,851 | 9 to 22 |

None of the 65,536 values of r1 enters either main loop, so every pixel goes to the tail. It's no matter of short rows: a's row of 6,400 goes from 51,203 to 57,609. SPEC.md asks for fewer instructions per pixel, and `instructions_per_pixel()` should describe the loop that does the pixels. Rules 5 and 10 are met only by code that's never run. The right answer is a single loop that's no slower than mine, which is what lengths of 640 to 640 get. An alignment goes to the unused loop too: aligned to 8, b gets six lines of filler, and the loop that runs begins at line 22. Of about 4,000 drawn loops that end by wrapping, a quarter got a main loop that a row of 640 never entered. Of those, 540 ran more instructions than the original, and 24 ran over 3% more.

**2. Loops that README.md says gain from groups don't, and take nearly twice the instructions.** Both read packed pixels, and bound the row with `min r1, r1, 4096`, so the number that's shifted is never above 12,288:

- c: `min r1, r1, 4096 / mul r1, r1, 3 / mov r2, 0 / while r2 != r1 / shr r3, r2, 1 / ldb r3, [r0 + r3] / add r4, r4, r3 / add r2, r2, 3 / end keep r4`
- d: `min r1, r1, 4096 / add r1, r1, r6 / mov r2, 0 / while r6 < r1 / mul r3, r2, 3 / shr r3, r3, 1 / ldb r3, [r0 + r3] / stb [r6], r3 / add r6, r6, 1 / add r2, r2, 1 / end`

They meet all four needs under "A loop gains if all of these hold", and c also follows its advice for `!=` to the letter. So each should get whole groups, at about 2.1 per pixel. Loop c gets 4.03, and runs 2,588 when r1 is 640. With `<` for `!=` it runs 1,351. Loop d gets 4.06 and runs 2,609, and is no better under `!=`. If it tests r2 against the length, in place of the pointer against its end, it runs 1,368.

**3. Bounding the length doesn't always get the exit test rewritten.** For a pointer with an even step, README.md says to "bound the length in the setup, as with `min r1, r1, 4096`". No value of r1 gives either of these more than 4,096 pixels:

- e: `min r1, r1, 4096 / max r1, r1, 4 / mov r2, 4 / while r2 != r1 / shl r3, r2, 2 / stb [r0 + r3], 255 / add r2, r2, 1 / end`
- f: `min r1, r1, 4096 / sub r2, r1, 1 / while r2 != -1 / shl r3, r2, 2 / stb [r0 + r3], 255 / sub r2, r2, 1 / end`

So the test should be rewritten and r2 dropped, as they are for e under `<`. Both keep r2 and report `:pointers_might_wrap`, though e's setup is the one that README.md gives for `!=`. That costs one instruction in each trip and in each leftover pixel: 787 against 743 for e when r1 is 640. At a cap of 1, both come back unchanged, at 4 per pixel where e under `<` takes 3.

**4. A long body with moves gets fewer copies than fit.** The size is 65,536. The loop is `mov r2, 0 / while r2 < r1`, then `ldb r3, [r2 + N] / mov r5, r3 / add r4, r4, r5` for each N from 0 to 899, and then `add r2, r2, 1 / end keep r4`. NOTES.md says that unrolling "finds the most copies that fit, up to 32". The pass removes the moves, and 32 copies fit in 59,409 lines, which is what it returns if I remove them first. It returns 24. The loss in speed is negligible.

### For the owner to decide
- **Should a loop that comes back as it stands lose its dead arithmetic?** NOTES.md says both that arithmetic that nothing reads is removed, and that the loop comes back as it was if nothing better fits. `mov r3, 1 / while r3 != 0 / mul r9, r2, 3 / ldb r3, [r2 + r8] / add r2, r2, 1 / add r8, r8, 3 / end keep r2, r8` keeps its `mul`, at 5 per pixel where 4 would do.
- **Does `xor r2, r2, r2` start a counter "at a constant"?** Many compilers clear a register that way, and the pass doesn't count it. With that start, `while r2 < r1 / shr r3, r2, 3 / ldb r3, [r0 + r3] / add r4, r4, r3 / add r2, r2, 1 / end keep r4` gets no groups, and takes 4.03 per pixel.

One named gap was settled before, and is as described: a group above 32 loses the smaller groups too. A loop that shifts its counter by 1 and by 6 takes 5.03 per pixel, against 2.12 for 1 and 5.

### What was tried
It went through a separate project that added the package as README.md says, with a new simulator.
- About 3,900 drawn loops, each also with its registers renamed, its operands swapped, a dead grouped value added, its kept registers listed twice, and the size cut to just what its code takes. Two got slightly different trips, by renaming or swapping at 11 registers, which no rule forbids. None was wrongly refused, and none left more than a trip's pixels to the tail.
- About 3,800 drawn loops with lengths and rows that land on their limits, about half with grouped values. They had `!=`, pointers as counters, constant limits, kept counters, lengths up to 65,535 and caps up to 200. None broke rule 7 or 8.
- Thirty ways of writing a grouped loop, by hand, which found bug 2.
- `Machine.run` and `Machine.watch` on 3,000 drawn loops, with every operation, both widths and addresses that wrap. Their counts, their accesses and the edge of `max_steps` were right.
- A cap of 65,535, with strides in registers, groups and lengths. Ordinary loops took under 1.5 s. README.md's slow case took 24 s and 1.6 GB, and neither groups nor lengths made it much worse.
- README.md's first example and the demo, which print what it says.
