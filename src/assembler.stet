// Turns text into a byte program. README.md gives the syntax.
import ./instruction { Instruction, Op, Register, Unit }
import ./program { MemorySize, Program }

const default_memory_size = 1 << 20

pub table Problem   | message: Str {
  unknown_word      | "there's no such instruction or directive"
  wrong_operands    | "the number of operands is wrong"
  bad_register      | "expected a register from r0 to r15"
  bad_number        | "expected a number that fits in 32 bits"
  bad_byte          | "expected a number from 0 to 255"
  bad_address       | "expected an address such as [r1+4]"
  bad_label         | "a label is one word before a colon"
  repeated_label    | "this label is already defined"
  unknown_target    | "the target isn't a label, or an instruction of this program"
  repeated_memory   | "the size of memory is already given"
  memory_too_large  | "memory can be at most 16777216 bytes"
  data_out_of_range | "the data doesn't fit in memory"
}

pub data Mistake { line_number: Int, problem: Problem }

type Statement { line_number: Int, word: Str, operands: List<Str> }

// What the first pass finds, which is all that a line may need to know about later ones.
type Outline {
  statements: List<Statement> = [],
  labels: Map<Text, Int> = Map(),
  instruction_count: Int = 0,
  memory_size: MemorySize? = none,
}

pub fn assemble(source: Str) -> Program {
  outline = read_outline(source)
  memory_size = outline.memory_size else default_memory_size
  var code = List<Instruction>(), image = List<u8>()
  for statement in outline.statements {
    {
      match statement.word {
        ".bytes" => place_data(edit image, memory_size, statement.operands, :byte)
        ".words" => place_data(edit image, memory_size, statement.operands, :word)
        else => code.push(parse_instruction(statement, outline))
      }
    } catch problem {
      fail Mistake { line_number: statement.line_number, problem }
    }
  }

  Program { code, memory_size, image }
}

fn read_outline(source: Str) -> Outline {
  var outline = Outline {}
  for index, line in lines_of(source) {
    line_number = index + 1
    var text = line.cut(';').0.trim()
    if text.cut(':') is (label, some(rest)) {
      outline.add_label(label) catch problem { fail Mistake { line_number, problem } }
      text = rest.trim()
    }

    if text.is_empty() { continue }
    (word, after_word) = text.cut_in(ascii_set(" \t"))
    operands = if after_word is some(list) { list.split(',').map(each => each.trim()) } else { [] }
    if word == ".memory" {
      outline.set_memory_size(operands) catch problem { fail Mistake { line_number, problem } }
      continue
    }

    if not word.starts_with(".") { outline.instruction_count += 1 }
    outline.statements.push(Statement { line_number, word, operands })
  }

  outline
}

// A line ends at LF, CR LF or a lone CR.
fn lines_of(source: Str) -> List<Str> { source.lines().flat_map(line => line.split('\r').list()) }

fn Outline.add_label(edit self, label: Str) {
  if label.words().count() != 1 { fail Problem.bad_label }
  if @labels.has(label.trim()) { fail Problem.repeated_label }
  @labels[label.trim()] = @instruction_count
}

fn Outline.set_memory_size(edit self, operands: [Str]) {
  [size] = operands else fail Problem.wrong_operands
  if @memory_size is not none { fail Problem.repeated_memory }
  @memory_size = MemorySize.of(parse_number(size)) else fail Problem.memory_too_large
}

fn Outline.target(self, text: Str) -> u32 {
  index = @labels.get(text) else text.parse_digits(10) else fail Problem.unknown_target
  if index > @instruction_count { fail Problem.unknown_target }
  u32(index)
}

fn place_data(edit image: List<u8>, memory_size: MemorySize, operands: [Str], unit: Unit) {
  if operands.size < 2 { fail Problem.wrong_operands }
  start = Int(parse_number(operands[0]))
  values = operands[1..].map(each => parse_number(each))
  end = start + values.size * unit.size()
  if end > memory_size { fail Problem.data_out_of_range }
  if end > image.size { image.grow_to(end, 0) }
  for index, value in values {
    match unit {
      :byte => image[start + index] = u8.of(value) else fail Problem.bad_byte
      :word => image.store_le32(start + 4 * index, value)
    }
  }
}

fn parse_instruction(statement: Statement, outline: Outline) -> Instruction {
  op = Op.all.first_where(each => each.mnemonic == statement.word) else fail Problem.unknown_word
  match (op.form, statement.operands[..]) {
    (:halt, []) => Instruction { op }
    (:output, [a]) => Instruction { op, a: parse_register(a) }
    (:arithmetic, [d, a, sum]) => {
      (b, k) = parse_sum(sum)
      Instruction { op, d: parse_register(d), a: parse_register(a), b, k }
    }
    (:load, [d, address]) => {
      (a, k) = parse_address(address)
      Instruction { op, d: parse_register(d), a, k }
    }
    (:store, [b, address]) => {
      (a, k) = parse_address(address)
      Instruction { op, a, b: parse_register(b), k }
    }
    (:branch, [a, b, target]) => {
      Instruction { op, a: parse_register(a), b: parse_register(b), k: outline.target(target) }
    }
    else => fail Problem.wrong_operands
  }
}

fn parse_address(text: Str) -> (Register, u32) {
  inside = text.strip_prefix("[")?.strip_suffix("]") else fail Problem.bad_address
  parse_sum(inside.trim())
}

// Reads a register, a number, or both, as in r1+4 or r1-4.
fn parse_sum(text: Str) -> (Register, u32) {
  if not text.starts_with("r") { return (0, parse_number(text)) }
  sign_at = text.bytes.find_in(ascii_set("+-")) else return (parse_register(text), 0)
  (parse_register(text[..sign_at].trim()), parse_number(text[sign_at..]))
}

fn parse_register(text: Str) -> Register {
  number = text.strip_prefix("r")?.parse_digits(10) else fail Problem.bad_register
  Register.of(number) else fail Problem.bad_register
}

// A negative number stands for its two's complement.
fn parse_number(text: Str) -> u32 {
  is_negative = text.starts_with("-")
  digits = (text.strip_prefix("-") else text.trim_prefix("+")).trim()
  parsed = if digits.strip_prefix("0x") is some(hex) {
    hex.parse_digits(16)
  } else {
    digits.parse_digits(10)
  }

  magnitude = parsed else fail Problem.bad_number
  if not is_negative { return u32.of(magnitude) else fail Problem.bad_number }
  u32.wrap(i32.of(-magnitude) else fail Problem.bad_number)
}
