# Notes

## Open questions
None.

## Rules that always hold
1. On a row of any length, including zero, the code touches the same addresses as my loop in the same order, stores the same values, and leaves the same values in the registers that I asked to keep. Lengths are advice, so whichever I give, this and rules 2 to 5 hold for every row.
2. The exit test is rewritten only when wraparound can't change it.
3. The code never uses a register that the processor lacks, is never longer than the size limit, filler included, and never has more copies in a trip than I allow.
4. If my loop fits the limits, I get code back, and its main loop takes no more instructions per pixel than mine.
5. The pass finishes, and doesn't panic, whatever loop I give it.
6. Neither lengths nor groups make my code worse. With no lengths, groups never add to the instructions per pixel. If my loop fits the limits and can have the lengths that I give, the code costs no more than any of the following. README.md defines cost, and gives the only exceptions.
   - My loop, without filler.
   - The code that I'd get without groups.
   - With a cap of 32 or less, the code that I'd get without lengths, with the same alignment, at that cap or any lower one.
7. The main loop's first line has a number that's a multiple of the alignment that I give, from 1 to 16. The filler is `mov r0, r0`, just before the first branch, and there's no more of it than that takes. The exception is when no aligned form would fit, keep rule 4 and, given lengths, cost no more than my loop. Then my loop comes back as it stands, with no filler.
8. The main loop does all of a row's pixels but at most one trip's worth, unless the counter steps over its limit and goes round again. So the report and the alignment are those of the loop that really does the pixels.

## Other rules
Unrolling:
- A loop is unrolled only if its test compares a counter that has a constant step with a fixed limit, by any relation but `==`. Except under `!=`, the counter also has to move toward its limit. Other loops still get stepping pointers.
- With no lengths, each form gets the most copies that the pass finds room for, even where fewer would be a little faster. It finds any number up to 32 that fits, except in a huge body: it first limits the copies to what 65,536 lines could hold, and counts moves that it later removes. So a body of 900 loads, 900 moves and 900 sums gets 24 copies, though 32 would fit.
- Above 32 it tries only some numbers, among them those that divide a known row length, so it can miss one that fits by coincidence.
- With no lengths, a trip has no more copies than the longest row that the setup allows, as far as the pass can tell.
- The copies of the body reuse its temporaries, so registers limit unrolling only where a copy needs an offset that isn't a constant.

The code and its report:
- Arithmetic that nothing reads is removed, unless the loop comes back as it stands.
- Registers are never spilled, since that would touch other addresses.
- A value whose formula has more than 64 terms is left for the body to compute.
- An exit test that's reported as kept is in the tail. The unrolled trips before it compare the counter with the value at which they end, and if they cover a known length, there's no tail. Under `!=` with an even step, there's always a tail, even if both ends are constants.
- A counter counts as dropped unless some register of its own still steps through its values. If a new pointer has the values of several counters, the lowest-numbered one counts as staying.

Row lengths:
- Lengths that the pass can tell are too short or too long for my loop are left out of the cost. If that's all of them, it goes by the nearest length that isn't. Lengths that my loop can only have by wrapping count.
- A row for which the setup's multiplications have to wrap counts only if its length has no other.
- With a cap above 32, the pass also tries the most copies that fit, and between each halving of that, the number that leaves the fewest pixels to the tail.

Groups:
- A grouped value that nothing reads, or whose counter's start isn't known well enough, doesn't count toward the size of a group. One that might wrap does, though it's still worked out for each pixel.
- A main loop of whole groups steps every pointer that single pixels would need, once for each trip, even if the row leaves nothing to a tail. So a counter that the tail steps, or would, isn't dropped.
- A group may be a single pixel, as when a counter that steps by 2 is halved. Then even one copy has a tail, if the counter might wrap.
- If a form with groups ties with one without, in speed and in length, I get the one without, or given lengths, the one with fewer copies first.

Alignment:
- An aligned form that only ties with my unaligned loop is still the one that I get.
- Whether an aligned form costs more than my loop goes by the pass's estimate, even for lengths that my loop can't have.
