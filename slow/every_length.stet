// Runs tightened loops on rows of all 65,536 lengths, and checks each address that they touch.

import tighten { Limits }
import tighten/assembly
import tighten/isa { Word }
import tighten/machine { Access, Machine }

const limits = Limits { registers: 8, size: 40 }
const row_address = 1000

fn check_every_length(pixel_size: Int, longest: Int) {
  source = assembly.parse("""
    min r1, r1, {longest}
    mov r2, 0
    while r2 < r1
      mul r3, r2, {pixel_size}
      stb [r0 + r3], 255
      add r2, r2, 1
    end
    """)

  tightened = tighten.tighten(source, limits)
  var camera = Machine.new(limits.registers)
  for length in 0..=65_535 {
    camera.registers[0] = row_address
    camera.registers[1] = Word(length)
    var pixel = 0
    _ = camera.watch(tightened.code, 1_000_000, access => {
      expected = Access.store(:byte, Word.wrap(row_address + pixel_size * pixel), 255)
      if access != expected { panic("wrong access for pixel {pixel} of {length}") }
      pixel += 1
    })

    if pixel != min(length, longest) { panic("{pixel} accesses for a row of {length}") }
  }

  Console.print(
    "Up to {longest} pixels of {pixel_size} bytes: right, with the test {tightened.exit_test.description}"
  )
}

fn main() {
  check_every_length(3, 65_535)
  check_every_length(4, 65_535)
  check_every_length(4, 16_383)
}
