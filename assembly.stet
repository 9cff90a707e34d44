// Reads a loop from text. README.md describes the notation.

pub module

import ./isa { Address, Condition, Instruction, Loop, Op, Operand, Register, Relation, Width, Word }

pub data SyntaxError { line_number: Int, expected: Text }

pub SyntaxError is Shown {
  fn text(self) -> Text { "line {@line_number}: expected {@expected}" }
}

// A line that isn't blank, without its comment.
data Statement { line_number: Int, keyword: Str, rest: Str }

type Reader { statements: List<Statement>, end_line_number: Int, at: Size = 0 }

pub fn parse(text: Str) -> Loop fails SyntaxError {
  var reader = Reader.new(text)
  setup = reader.instructions_until("while")
  header = reader.next("while")
  condition = parse_condition(header.rest) else fail header.error("a condition, such as r2 < r1")
  body = reader.instructions_until("end")
  footer = reader.next("end")
  keep =
    parse_keep(footer.rest) else fail footer.error("`end`, or a list such as `end keep r1, r2`")
  if reader.statements.get(reader.at) is some(extra) { fail extra.error("nothing after `end`") }
  Loop { setup, condition, body, keep }
}

fn Statement.error(self, expected: Str) -> SyntaxError {
  SyntaxError { line_number: @line_number, expected }
}

const blank = ascii_set(" \t")

fn Reader.new(text: Str) -> Reader {
  lines = text.lines()
  var statements = List<Statement>()
  for index, line in lines {
    code = line.cut(';').0.trim()
    if code.is_empty() { continue }
    gap = code.find_in(blank) else code.size
    statements.push(Statement {
      line_number: index + 1,
      keyword: code[..gap],
      rest: code[gap..].trim(),
    })
  }

  Reader { statements, end_line_number: lines.size + 1 }
}

// `awaited` is the keyword to ask for if the text has run out.
fn Reader.next(edit self, awaited: Str) -> Statement {
  statement = @statements.get(@at)
    else fail SyntaxError { line_number: @end_line_number, expected: "`{awaited}`" }

  @at += 1
  statement
}

fn Reader.instructions_until(edit self, keyword: Str) -> List<Instruction> {
  var instructions = List<Instruction>()
  while @statements.get(@at) is some(statement) and statement.keyword != keyword {
    instruction = parse_instruction(statement.keyword, statement.rest)
      else fail statement.error("an instruction or `{keyword}`")

    instructions.push(instruction)
    @at += 1
  }

  instructions
}

fn parse_instruction(mnemonic: Str, operands: Str) -> Instruction? {
  match operands.split(',').list() {
    [to, a, b] => {
      op = try Op.all.first_where(each_op => each_op.mnemonic == mnemonic)
      :compute(op, try parse_register(to), try parse_operand(a), try parse_operand(b))
    }
    [to, from] if mnemonic == "mov" => :move(try parse_register(to), try parse_operand(from))
    [to, at] if parse_width(mnemonic, "ld") is some(width) => {
      :load(width, try parse_register(to), try parse_address(at))
    }
    [at, value] if parse_width(mnemonic, "st") is some(width) => {
      :store(width, try parse_address(at), try parse_operand(value))
    }
    else => none
  }
}

fn parse_width(mnemonic: Str, prefix: Str) -> Width? {
  suffix = try mnemonic.strip_prefix(prefix)
  Width.all.first_where(width => width.suffix == suffix)
}

fn parse_condition(text: Str) -> Condition? {
  Relation.all
    .filter_map(relation => {
      (left, right) = text.cut_text(relation.symbol)
      Condition { left: try parse_operand(left), relation, right: try parse_operand(try right) }
    })
    .first()
}

fn parse_keep(text: Str) -> List<Register>? {
  var registers = List<Register>()
  if text.is_empty() { return registers }
  for name in (try text.strip_prefix("keep")).split(',') {
    registers.push(try parse_register(name))
  }

  registers
}

fn parse_address(text: Str) -> Address? {
  inside = try (try text.trim().strip_prefix("[")).strip_suffix("]")
  if inside.cut('+') is (base, some(offset)) {
    Address { base: try parse_register(base), offset: try parse_operand(offset) }
  } else if inside.cut('-') is (base, some(offset)) {
    Address { base: try parse_register(base), offset: :constant(0 -% (try parse_word(offset))) }
  } else {
    Address { base: try parse_register(inside) }
  }
}

fn parse_operand(text: Str) -> Operand? {
  if parse_register(text) is some(register) { return :register(register) }
  if text.trim().strip_prefix("-") is some(digits) {
    return :constant(0 -% (try parse_word(digits)))
  }

  :constant(try parse_word(text))
}

fn parse_register(text: Str) -> Register? {
  Register.of(try (try text.trim().strip_prefix("r")).to_u64())
}

fn parse_word(text: Str) -> Word? {
  digits = text.trim()
  if digits.strip_prefix("0x") is some(hex) { return Word.of(try hex.parse_digits(16)) }
  Word.of(try digits.to_u64())
}
