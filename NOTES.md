# Notes

## Open questions
- SPEC.md doesn't describe the processor. This package takes it to have unsigned 16-bit words that wrap, 64 KiB of data, room for 65,536 instructions, and addresses that add a constant or a register to a register. Is that the camera's?
- Does a loop's body ever branch? Here it's straight-line code, with `min`, `max` and `less` for thresholds.
- Should each copy of the body get temporaries of its own, for a later scheduler? Here the copies reuse them, since the goal is fewer instructions. So registers limit unrolling only where a copy needs an offset that isn't a constant.

## Rules that always hold
1. The new loop touches exactly the same addresses in the same order, for every row length, including zero.
2. It stores the same values, and leaves the same values in the registers that I asked to keep.
3. The exit test is rewritten only when wraparound can't change it.
4. The code never uses a register that the processor lacks, and is never longer than the size limit.
5. If my loop fits the limits, I get code back, and its main loop takes no more instructions per pixel than mine.
