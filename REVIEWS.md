# Reviews

## 2027-01-08, of a1169b5
Two bugs, both in the choice of code for given row lengths. No returned code made a wrong access or left a wrong value.

A slash parts the lines of a loop. The limits are 16 registers, a size of 256 and the usual cap, unless others are given. Counts are of instructions run.

### Bugs
**1. Given lengths, the code can cost more than my loop, after a setup that NOTES.md calls regular.** Each of these has `RowLengths(32, 32)`, and is run with r1 = 32:

- a: `shl r1, r1, 1 / max r1, r1, 1 / mov r2, 1 / while r2 < r1 / ldb r3, [r0 + r2] / add r4, r4, r3 / add r2, r2, 2 / end keep r4`
- b: `shl r1, r1, 2 / min r1, r1, 4095 / add r1, r1, r0 / add r2, r0, 3 / while r2 < r1 / stb [r2], 255 / add r2, r2, 4 / end`
- c: `shl r1, r1, 2 / sub r1, r1, 1 / and r1, r1, -2 / mov r2, 0 / while r2 < r1 / ldb r3, [r0 + r2] / add r4, r4, r3 / add r2, r2, 4 / end keep r4`

| Loop | As it stands | With no lengths, at a cap of 31 | What the pass returns |
|-|-|-|-|
| a | 132 | 81 | 171 |
| b | 101 | 47 | 107 |
| c | 133 | 79 | 169 |

Rule 7 allows no more than the first count, and rule 8 no more than the second. Their exception doesn't apply, since "sums, multiples, left shifts, masks of the lowest bits, `min` and `max` are regular". Nor is there a better row to judge by: of all 65,536 values of r1, each that gives 32 pixels gives these counts. The pass returns 32 copies, and the whole row then runs in the tail. Without its `max`, loop a gets 31 copies and runs 80. Lengths of 16 and of 24 break both rules too, and 64 and 640 break rule 8.

**2. Given lengths, a count down to `>= 1` costs more than with none.** The loop is `mov r2, r1 / while r2 >= 1 / ldb r3, [r0 + r2] / add r4, r4, r3 / sub r2, r2, 2 / end keep r4`, with `RowLengths(640, 640)` and r1 = 1280. It never ends for an odd r1, so that's its only row of 640. Rule 8 allows at most the 1,348 that the code for no lengths runs. The pass returns 29 copies, which run 1,360. With a length of 32 it's 78 against 75. Drawn loops with steps of 3 and 4, or with `>= 2`, did the same.

### For the owner to decide
README.md or NOTES.md names each of these gaps. Green and scan are the loops in TICKET.md.
- **Asking for an alignment can lose both the alignment and the tightening, with no failure.** Green with a size of 19, aligned to 16, comes back as it stands and unaligned, and runs 3,842 on a row of 640. With no alignment it runs 1,928. Lengths of 0 to 3 do the same at a size of 256 (3,842 against 2,564). Should an unaligned answer be the best unaligned form?
- **Giving lengths turns alignment off for a loop with nothing to gain, however long its rows.** Scan, aligned to 4 with lengths 640 to 640, stays unaligned to save two lines of filler, though 640 trips may each need an extra fetch. The ticket says "My loop is aligned too when it comes back as it stands". This is the second open question in NOTES.md.
- **A row of just the length that I gave can get slower, if its counter passes the limit.** `mov r2, 0 / while r2 < r1 / ldb r3, [r0 + r2] / add r4, r4, r3 / add r2, r2, 2 / end keep r4`, with lengths 32 to 32 and r1 = 63, goes from 130 to 166.

Two other named gaps are as described, and were settled before: a squared limit (103 to 132 for 25 pixels), and short rows with no lengths (188 to 254 for 31).

### What was tried
All of it went through a separate caller, with a simulator written for this review.
- About 15,000 drawn loops with lengths, counting up and down under five relations, with regular setups and any alignment. Each was compared with the loop, and with the code for no lengths at every cap. About one in 600 broke rule 7 or 8, in the ways above.
- About 5,000 drawn loops at tight and roomy limits. The accesses, stored values and kept registers matched, on rows of 0 to 65,535. `is_aligned` and the filler were right. No lower cap, size or register count gave an aligned answer where the higher one didn't, or a clearly faster one.
- About 25,000 loops that README.md says gain from groups. All did.
- Nine loops at the largest limits, with lengths and without, among them a setup of 60,000 lines. None took over 1.4 s.
- Odd text for the parser, empty bodies, a single register, and a size of 0.
