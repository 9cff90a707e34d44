import ../isa { Loop, RegisterCount }
import ../tests/rows { from_lines }
import ../tighten { TightenError }

// The pass's stages rely on `tighten` to refuse a register that doesn't exist, so their tests do
// too. A slash or a newline parts the lines.
pub fn parse_checked(text: Str, registers: RegisterCount) -> Loop {
  source = from_lines(text)
  if source.missing_register(registers) is some(register) {
    fail TightenError.no_such_register(register)
  }

  source
}
