# Notes

## Open questions
- SPEC.md doesn't describe the processor. This package takes it to have unsigned 16-bit words that wrap, 64 KiB of data, room for 65,536 instructions, and addresses that add a constant or a register to a register. Is that the camera's?
- Does a loop's body ever branch? Here it's straight-line code, with `min`, `max` and `less` for thresholds.
- Should each copy of the body get temporaries of its own, for a later scheduler? Here the copies reuse them, since the goal is fewer instructions. So registers limit unrolling only where a copy needs an offset that isn't a constant.
- How long are real rows? Unrolling stops at 32 copies unless the caller raises `Limits.copies`, since a trip that's longer than the row leaves every pixel to the tail. That suits rows of some hundreds of pixels.
- May a short row get slower? The pass judges code by its main loop alone. With three counters and six addresses, a row of 31 pixels went from 312 instructions to 416, while one of 640 went from 6,402 to 3,993. With a stride in a register and 64 registers, one pixel went from 7 to 41. The alternative is to take a usual row length in `Limits`, and judge the whole row.
- Does the compiler write loops that end by wrapping, such as `while r2 < r1` with `r2` counting down past 0? They aren't unrolled, so one over 640 pixels runs 3,204 instructions, where the same work under `while r1 > 0` runs 1,330. The alternative is to count them too.
- Does it write `!=` with an even step, as in `while r0 != r1` over RGBA pixels? That's always treated as a counter that might wrap, even if both ends are constants. The loop is unrolled, but keeps its test and a tail. The alternative is to work out whether the step divides the distance.
- Will anyone raise `Limits.copies` into the tens of thousands? The pass writes out that many copies before it finds that they don't fit. At 65,535, a stride that's the sum of 2 registers took 0.3 s, and a sum of 30 took 15 s and 1.6 GB. At 32, each takes milliseconds. The alternative is to search upward from one copy, which slows the usual case.

## Rules that always hold
1. The new loop touches exactly the same addresses in the same order, for every row length, including zero.
2. It stores the same values, and leaves the same values in the registers that I asked to keep.
3. The exit test is rewritten only when wraparound can't change it.
4. The code never uses a register that the processor lacks, is never longer than the size limit, and never has more copies in a trip than I allow.
5. If my loop fits the limits, I get code back, and its main loop takes no more instructions per pixel than mine.
6. The pass finishes, and doesn't panic, whatever loop I give it.

## Other rules
- A loop that never ends still never ends, and makes the same accesses as it goes.
- A load stays even if nothing reads its value. Arithmetic that nothing reads is removed.
- A loop is unrolled only if its test compares a counter that has a constant step with a fixed limit, by any relation but `==`. Except under `!=`, the counter also has to move toward its limit. Other loops still get stepping pointers.
- An exit test that's reported as kept is in the tail. The unrolled trips before it compare the counter with the value at which they end, and if they cover a known length, there's no tail.
- Unrolling finds the most copies that fit, up to 32. Above that it tries only some numbers, among them those that divide a known row length, so it can miss one that fits by coincidence.
- A counter counts as dropped unless some register of its own still steps through its values. If a new pointer has the values of several counters, the lowest-numbered one counts as staying.
- Registers are never spilled, since that would touch other addresses. If nothing better fits, the loop comes back as it was.
- A loop that's over the size limit is accepted if it fits once it's tightened.
- A value whose formula has more than 64 terms is left for the body to compute.
