// Tightens loops that fill the processor's program space, in the shapes that make the pass work
// hardest.

import tighten { Limits, RowLengths }
import tighten/assembly
import tighten/isa { Code, LoopAlignment, Word }
import tighten/machine { Access, Machine }

const limits = Limits { registers: isa.max_registers, size: isa.max_code_size, copies: 65_535 }

// The counter and the two branches take the rest.
const body_size = isa.max_code_size - 3

type Shape = one_store | many_fields | many_steps | growing_formula | carried_chain | many_moves

fn line(shape: Shape, at: Int) -> Text {
  match shape {
    :one_store => if at == 0 { "stb [r0 + r2], 0" } else { "" }
    :many_fields => if at % 2 == 0 { "mul r3, r2, 3" } else { "ldb r4, [r3 + {at}]" }
    :many_steps => if at % 2 == 0 { "mul r3, r2, {at % 400}" } else { "ldb r4, [r0 + r3]" }
    :growing_formula => if at % 50 == 49 {
      "ldb r4, [r3 + r2]"
    } else {
      "xor r3, r{if at % 50 == 0 { 0 } else { 3 }}, {at}"
    }
    :carried_chain => if at % 251 == 0 {
      "stb [r2], r4"
    } else {
      "add r{3 + at % 251}, r{4 + at % 251}, r2"
    }
    :many_moves => if at == 0 {
      "ldb r3, [r2]"
    } else if at == body_size - 1 {
      "stb [r2], r3"
    } else {
      "mov r3, r3"
    }
  }
}

fn accesses(code: Code, length: Word) -> List<Access> {
  var camera = Machine.new(limits.registers), seen = List<Access>()
  for at in 0..limits.registers { camera.registers[at] = Word(at * 101) }
  camera.registers[1] = camera.registers[2] + length
  _ = camera.watch(code, 2 * Int(length) * limits.size, access => seen.push(access))
  seen
}

pub fn check(name: Str, text: Str, length: Word, alignment: LoopAlignment = 1) {
  source = assembly.parse(text)
  for lengths in [none, some(RowLengths(0, 65_535))] {
    started = Clock.monotonic()
    tightened = tighten.tighten(source, Limits { ..limits, alignment }, lengths)
    label = if lengths is none { "no lengths" } else { "all lengths" }
    Console.print("{name}, {label}: {tightened.copies} copies in {Clock.monotonic() - started}")
    if accesses(tightened.code, length) != accesses(source.code(), length) {
      panic("the accesses differ")
    }

    if tightened.code.lines.size > limits.size { panic("the code is too long") }
    if not tightened.is_aligned(alignment) and tightened.code != source.code() {
      panic("a new form isn't aligned")
    }
  }
}

fn main() {
  for shape in Shape.all {
    body = List.filled_by(body_size, at => line(shape, at))
    check(shape.name, "while r2 < r1\n{body.join("\n")}\nadd r2, r2, 1\nend", 5)
  }

  // The same, with three lines given over to the largest group.
  for shape in [Shape.one_store, :many_fields, :many_steps, :carried_chain, :many_moves] {
    var body = List.filled_by(body_size, at => line(shape, at))
    body.remove_range(1, 4)
    head = "mov r2, 202\nwhile r2 < r1\nand r255, r2, 31\nldb r255, [r255]"
    check("{shape} in groups", "{head}\n{body.join("\n")}\nadd r2, r2, 1\nend", 300)
  }

  // As they stand, the last two have no room for filler.
  for shape in [Shape.one_store, :many_fields, :carried_chain] {
    body = List.filled_by(body_size, at => line(shape, at))
    check("{shape}, aligned", "while r2 < r1\n{body.join("\n")}\nadd r2, r2, 1\nend", 5, 16)
  }
}
