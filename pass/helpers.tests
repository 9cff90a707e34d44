import ../assembly
import ../isa { Loop, RegisterCount }
import ../tighten { TightenError }

// The pass's stages rely on `tighten` to refuse a register that doesn't exist, so their tests do
// too.
pub fn parse_checked(text: Str, registers: RegisterCount) -> Loop {
  source = assembly.parse(text)
  if source.missing_register(registers) is some(register) {
    fail TightenError.no_such_register(register)
  }

  source
}
