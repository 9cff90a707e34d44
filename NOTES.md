# Notes

## Open questions
- Does the compiler write setups that keep a counter from landing on its limit by irregular arithmetic? Rules 7 and 8 can fail for those, if the step is above 1 and the exit test is `counter_might_wrap`. The pass follows sums, multiples, left shifts, masks of the lowest bits, `min` and `max`, and otherwise supposes that a row can land. After `mul r1, r1, r1`, with a step of 2, the row of 25 pixels that ends at 49 goes from 103 instructions to 132. Being sure would take a search of all the setup's inputs. The alternative is to judge each length by its dearest row, which would rule out 71 instructions for 31 pairs.
- Which row counts when none of that length lands, as when a counter goes from 3 by 4 to a multiple of 4? The pass takes the one that comes nearest. It reads "without wrapping" to cover the setup's multiplications too, so a counter that goes from 1 by 3 to `3 * r1` never lands.
- Should a length count if the loop can only have it by wrapping, such as 30,000 pixels of 3 bytes under `r0 < r1`? It does, as rules 7 and 8 ask. Such a row runs mostly in the tail, so a range that includes many can get fewer copies than its other rows would. The alternative is to leave them out.

## Rules that always hold
1. The new loop touches exactly the same addresses in the same order, for every row length, including zero.
2. It stores the same values, and leaves the same values in the registers that I asked to keep.
3. The exit test is rewritten only when wraparound can't change it.
4. The code never uses a register that the processor lacks, is never longer than the size limit, and never has more copies in a trip than I allow.
5. If my loop fits the limits, I get code back, and its main loop takes no more instructions per pixel than mine.
6. The pass finishes, and doesn't panic, whatever loop I give it.
7. If my loop fits the limits and can have the row lengths that I give, the code costs no more than my loop does. Its cost is all the instructions that it runs on one row of each length.
8. Nor, with a cap of 32 or less, does it cost more than the code that I'd get without lengths, at that cap or any lower one.
9. Lengths are advice. Whichever I give, rules 1 to 6 hold for rows of every length.

## Other rules
- A loop that never ends still never ends, and makes the same accesses as it goes.
- A load stays even if nothing reads its value. Arithmetic that nothing reads is removed.
- A loop is unrolled only if its test compares a counter that has a constant step with a fixed limit, by any relation but `==`. Except under `!=`, the counter also has to move toward its limit, so a loop that ends by wrapping isn't unrolled. Other loops still get stepping pointers.
- An exit test that's reported as kept is in the tail. The unrolled trips before it compare the counter with the value at which they end, and if they cover a known length, there's no tail.
- `!=` with an even step keeps its test and its tail, even if both ends are constants.
- With no lengths, unrolling finds the most copies that fit, up to 32, even where fewer would be a little faster. Above that it tries only some numbers, among them those that divide a known row length, so it can miss one that fits by coincidence.
- Lengths that the pass can tell are too short or too long for my loop are left out of the cost. If that's all of them, it goes by the nearest length that isn't.
- With lengths and a cap above 32, it also tries the most copies that fit, and between each halving of that, the number that leaves the fewest pixels to the tail.
- The copies of the body reuse its temporaries, so registers limit unrolling only where a copy needs an offset that isn't a constant.
- A counter counts as dropped unless some register of its own still steps through its values. If a new pointer has the values of several counters, the lowest-numbered one counts as staying.
- Registers are never spilled, since that would touch other addresses. If nothing better fits, the loop comes back as it was.
- A loop that's over the size limit is accepted if it fits once it's tightened.
- A value whose formula has more than 64 terms is left for the body to compute.
