import random
import ./samples { wild_program }

test "labels, comments, data and every form" {
  source = """
    ; A comment may have a colon: like this one.
    start:  ldw r1, [r2 + 0x10]
            add r1, r1, r3-1  ; and so may this: one
            stb r1, [8]
            beq r1, r0, end
            blt r1, r2, start
            out r15
            halt
    end:
    .words 4, 0x01020304, -1
    .bytes 1, 255
    .memory 12
    """

  assembled = assemble(source)
  expect assembled.listing().lines() == [
    ".memory 12",
    "0: ldw r1, [r2+16]",
    "1: add r1, r1, r3-1",
    "2: stb r1, [8]",
    "3: beq r1, r0, 7",
    "4: blt r1, r2, 0",
    "5: out r15",
    "6: halt",
    "7:",
    ".bytes 0, 0, 255, 0, 0, 4, 3, 2, 1, 255, 255, 255, 255",
  ]

  expect assembled.memory_size == 12
  expect assembled.image == [0, 255, 0, 0, 4, 3, 2, 1, 255, 255, 255, 255]
}

test "any instruction's text assembles to that instruction" (original: Instruction) {
  var usable = original
  match usable.op.form {
    :halt => usable = Instruction { op: :halt }
    :output => usable = Instruction { op: :output, a: original.a }
    :arithmetic => {}
    :load => usable.b = 0
    :store => usable.d = 0
    :branch => usable = Instruction { ..original, d: 0, k: original.k % 2 }
  }

  expect assemble("{usable}").code == [usable]
}

fn listing_of(source: Str) -> Text { assemble(".memory 64\n{source}").listing() }

test listing_of {
  ""                               => ".memory 64\n"
  "add r1, r0, 1"                  => ".memory 64\n0: add r1, r0, 1\n"
  "beq r0, r0, 0"                  => ".memory 64\n0: beq r0, r0, 0\n"
  "beq r0, r0, 1\nbne r0, r0, 2\n" => ".memory 64\n0: beq r0, r0, 1\n1: bne r0, r0, 2\n2:\n"
  ".bytes 16, 0"                   => ".memory 64\n.bytes 16, 0\n"
  ".bytes 31, 0"                   => ".memory 64\n.bytes 16{", 0".repeat(16)}\n"
}

// Data comes in pieces, so that it has gaps of any length at any place, and may end in one.
type Piece = zeros(u8) | bytes(List<u8>)

test "any program's listing assembles to the same bytes" (
  seed: u32,
  pieces: List<Piece>,
  memory_size: MemorySize,
) {
  var rng = random.new(seed), image = List<u8>()
  for piece in pieces {
    match piece {
      :zeros(count) => image.grow_by(count, 0)
      :bytes(bytes) => image.extend(bytes)
    }
  }

  image.truncate(memory_size)
  original = Program { code: wild_program(edit rng).code, memory_size, image }
  expect assemble(original.listing()).encode() == original.encode()
}

test "every branch keeps its target when a line is added above a listing" (seed: u32) {
  var rng = random.new(seed)
  original = wild_program(edit rng)
  moved = original.code.map(each => {
    if each.op.form == :branch { Instruction { ..each, k: each.k + 1 } } else { each }
  })

  expect assemble("out r0\n{original.listing()}").code[1..] == moved
}

// The decoder's claims take "valid" from its own helper, so this says it another way.
test "an instruction decodes just if it can be written in a source" {
  (d, a, b, k) = (u8(each(0, 1)), u8(each(0, 1)), u8(each(0, 1)), u32(each(0, 1)))
  for op in Op.all {
    original = Instruction { op, d, a, b, k }
    can_be_written = assemble("{original}").code == [original]
    expect (Instruction.decode(original.encode()) is not none) == can_be_written
  }
}

fn mistake_in(source: Str) -> (Int, Problem)? {
  _ = assemble(source) catch mistake { return (mistake.line_number, mistake.problem) }
  none
}

test mistake_in {
  "halt\n\njump 0"          => (3, :unknown_word)
  ".word 0, 1"              => (1, :unknown_word)
  "add r1, r2"              => (1, :wrong_operands)
  ".words 0"                => (1, :wrong_operands)
  "out r16"                 => (1, :bad_register)
  "add r1, r1, 4294967295"  => none
  "add r1, r1, 4294967296"  => (1, :bad_number)
  "add r1, r1, -2147483648" => none
  "add r1, r1, -2147483649" => (1, :bad_number)
  "add r1, r1, r2+-1"       => (1, :bad_number)
  ".bytes 0, 256"           => (1, :bad_byte)
  "ldw r1, r2"              => (1, :bad_address)
  "two words: halt"         => (1, :bad_label)
  "a:\na:"                  => (2, :repeated_label)
  "beq r0, r0, nowhere"     => (1, :unknown_target)
  "beq r0, r0, 2"           => (1, :unknown_target)
  ".memory 1\n.memory 1"    => (2, :repeated_memory)
  ".memory 16777217"        => (1, :memory_too_large)
  ".words 1, 0\n.memory 4"  => (1, :data_out_of_range)
}

test "a comment ends at a lone carriage return" {
  expect assemble("; Prints a zero.\rout r1\rhalt\r").listing()
    == ".memory 1048576\n0: out r1\n1: halt\n"
}

table LineEnding | text: Str {
  lf             | "\n"
  cr_lf          | "\r\n"
  cr             | "\r"
}

type Comment = Text where not it.has('\n') and not it.has('\r')
type SourceLine { printed: Register?, has_label: Bool, comment: Comment?, ending: LineEnding }

test "no line is lost or miscounted, whatever its comment and ending" (lines: List<SourceLine>) {
  var source = "", expected = List<Instruction>()
  for index, line in lines {
    source.add(if line.has_label { "line{index}:" } else { " " })
    if line.printed is some(a) {
      source.add("out r{a}")
      expected.push(Instruction { op: :output, a })
    }

    if line.comment is some(comment) { source.add(";{comment}") }
    source.add(line.ending.text)
  }

  expect assemble(source).code == expected
  expect mistake_in("{source}jump") == (lines.size + 1, :unknown_word)
}
