// Tightens loops whose setups fill the processor's program space. The pass traces each limit back
// through its setup. With lengths, it also searches for a row that lands, and there's none.

import ./largest { check }

const row = "shl r1, r1, 1\nmov r2, 1\nwhile r2 < r1\nstb [r0 + r2], 0\nadd r2, r2, 2\nend"

fn main() {
  sum = List.filled_by(30, at => "add r1, r1, r{at + 3}\n").join("")
  check("one input", "add r1, r1, 1\n".repeat(65_000) + "xor r1, r1, 5\n".repeat(60) + row, 300)
  check("many inputs", "add r3, r3, 1\n".repeat(65_000) + sum + row, 300)
  check("many loads", "ldb r3, [r0]\nxor r1, r1, r3\n".repeat(32_500) + row, 300)
}
