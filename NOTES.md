# Notes

## Open questions
None.

## Rules that always hold
1. The new loop touches exactly the same addresses in the same order, for every row length, including zero.
2. It stores the same values, and leaves the same values in the registers that I asked to keep.
3. The exit test is rewritten only when wraparound can't change it.
4. The code never uses a register that the processor lacks, is never longer than the size limit, filler included, and never has more copies in a trip than I allow.
5. If my loop fits the limits, I get code back, and its main loop takes no more instructions per pixel than mine.
6. The pass finishes, and doesn't panic, whatever loop I give it.
7. If my loop fits the limits and can have the row lengths that I give, the code costs no more than my loop does without filler. Its cost is all the instructions that it runs on one row of each length, filler included. Where rows of one length differ, it goes by the one that lands on its limit, so another may be slower. The only exceptions are those that README.md gives under "Row lengths".
8. Nor, with a cap of 32 or less, does it cost more than the code that I'd get without lengths, with the same alignment, at that cap or any lower one. README.md gives the exceptions to this too.
9. Lengths are advice. Whichever I give, rules 1 to 6 hold for rows of every length.
10. A main loop of whole groups never makes my code worse than it would be without one. It has no more instructions per pixel if I give no lengths, and no higher cost if I do, on the terms of rule 7 and with the exceptions to rule 8.
11. The main loop's first line has a number that's a multiple of the alignment that I give, from 1 to 16. The exception is when no aligned form would keep rules 4, 5 and 7. Then my loop comes back as it stands, with no filler.
12. The filler is `mov r0, r0`, just before the first branch, and there's no more of it than it takes. So an alignment of 1, which is what I get if I give none, changes nothing.
13. The main loop does all of a row's pixels but at most one trip's worth, unless the counter steps over its limit and goes round again. So the report and the alignment are those of the loop that really does the pixels.

## Other rules
- A loop that never ends still never ends, and makes the same accesses as it goes.
- A load stays even if nothing reads its value. Arithmetic that nothing reads is removed, unless the loop comes back as it stands.
- A loop is unrolled only if its test compares a counter that has a constant step with a fixed limit, by any relation but `==`. Except under `!=`, the counter also has to move toward its limit, so a loop that ends by wrapping isn't unrolled, and gets no groups. Other loops still get stepping pointers.
- An exit test that's reported as kept is in the tail. The unrolled trips before it compare the counter with the value at which they end, and if they cover a known length, there's no tail.
- With no lengths, a trip has no more copies than the longest row that the setup allows, as far as the pass can tell.
- `!=` with an even step keeps its test and its tail, even if both ends are constants.
- With no lengths, unrolling finds the most copies that fit, up to 32, even where fewer would be a little faster. Above that it tries only some numbers, among them those that divide a known row length, so it can miss one that fits by coincidence.
- Lengths that the pass can tell are too short or too long for my loop are left out of the cost. If that's all of them, it goes by the nearest length that isn't.
- Where no row of a length lands on its limit, the one that comes nearest counts. A row for which the setup's multiplications have to wrap counts only if its length has no other.
- Lengths that my loop can only have by wrapping count toward the cost.
- With lengths and a cap above 32, it also tries the most copies that fit, and between each halving of that, the number that leaves the fewest pixels to the tail.
- The copies of the body reuse its temporaries, so registers limit unrolling only where a copy needs an offset that isn't a constant.
- A counter counts as dropped unless some register of its own still steps through its values. If a new pointer has the values of several counters, the lowest-numbered one counts as staying.
- Registers are never spilled, since that would touch other addresses. If nothing better fits, the loop comes back as it was.
- A loop that's over the size limit is accepted if it fits once it's tightened and aligned.
- A value whose formula has more than 64 terms is left for the body to compute.
- A grouped value that nothing reads, or whose counter's start isn't known well enough, doesn't count toward the size of a group. One that might wrap does, though it's still worked out for each pixel.
- A main loop of whole groups steps every pointer that single pixels would need, once for each trip, even if the row leaves nothing to a tail. So a counter that the tail steps, or would, isn't dropped.
- `xor r2, r2, r2` doesn't start a counter at a constant.
- A group may be a single pixel, as when a counter that steps by 2 is halved. Then even one copy has a tail, if the counter might wrap.
- If a form with groups ties with one without, in speed and in length, I get the one without, or given lengths, the one with fewer copies first.
- The pass takes each form with its filler, my loop as it stands among them. So filler counts toward a form's length and cost, but not toward its trip. An aligned form that only ties with my unaligned loop is still the one that I get.
- Whether an aligned form would break rule 7 goes by the pass's estimate of cost, even for lengths that my loop can't have.
