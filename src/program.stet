// A byte program. Its file has these parts, and its numbers are little-endian.
//
//   4 bytes       "GUES"
//   4 bytes       the size of its memory
//   4 bytes       the number of instructions
//   8 bytes each  the instructions
//   the rest      the first bytes of its memory, which is zero after them
import ./instruction { Instruction, encoded_size }

must not panic

const magic = "GUES"
const header_size = 12
const row_size = 16  // Of the data in a listing.

// The machine has 24 address lines.
pub const max_memory_size = 1 << 24

pub type MemorySize = Int where 0 <= it <= max_memory_size

// The code is kept apart from memory, so a program can't read or change it.
pub data Program { code: List<Instruction>, memory_size: MemorySize, image: List<u8> }
  where code.size <= u32.max_value() and image.size <= memory_size

pub type Damaged =
  | not_a_program
  | truncated
  | memory_too_large
  | image_too_large
  | bad_instruction(Int)
  | bad_target(Int)

pub Damaged is Shown {
  fn text(self) -> Text {
    match self {
      :not_a_program => "this isn't a byte program (assemble a source file first)"
      :truncated => "the program is cut short"
      :memory_too_large => "the program asks for more than {max_memory_size} bytes of memory"
      :image_too_large => "the program's data doesn't fit in its memory"
      :bad_instruction(index) => "instruction {index} isn't valid"
      :bad_target(index) => "instruction {index} branches outside the program"
    }
  }
}

pub fn Program.decode(bytes: [u8]) -> Program {
  // No file can crash the reader, or keep it busy forever.
  claim never panics
  claim terminates

  // It refuses just the ill-formed ones. A file that's cut short within its data isn't one of them.
  claim succeeds == is_well_formed(bytes)

  // The program has the file's memory size, instructions and data, and nothing else.
  claim if succeeds {
    result.memory_size == bytes.load_le32(4)
      and result.code.size == bytes.load_le32(8)
      and result.image == bytes[12 + 8 * result.code.size..]
      and every index in 0..result.code.size {
        Instruction.decode(bytes.load_le64(12 + 8 * index)) == result.code[index]
      }
  }

  if not bytes.starts_with(magic) { fail Damaged.not_a_program }
  if bytes.size < header_size { fail Damaged.truncated }
  memory_size = MemorySize.of(bytes.load_le32(4)) else fail Damaged.memory_too_large
  count = Int(bytes.load_le32(8))
  code_end = header_size + count * encoded_size
  if code_end > bytes.size { fail Damaged.truncated }
  if bytes.size - code_end > memory_size { fail Damaged.image_too_large }

  var code = List<Instruction>()
  for index in 0..count {
    word = bytes.load_le64(header_size + index * encoded_size)
    decoded = Instruction.decode(word) else fail Damaged.bad_instruction(index)
    if decoded.op.form == :branch and decoded.k > count { fail Damaged.bad_target(index) }
    code.push(decoded)
  }

  Program { code, memory_size, image: bytes[code_end..] }
}

spec fn is_well_formed(bytes: [u8]) -> Bool {
  if bytes.size < 12 or not bytes.starts_with("GUES") { return false }
  (memory_size, count) = (Int(bytes.load_le32(4)), Int(bytes.load_le32(8)))
  0 <= bytes.size - 12 - 8 * count <= memory_size <= 1 << 24
    and every index in 0..count { has_instruction(bytes, index, count) }
}

spec fn has_instruction(bytes: [u8], index: Int, count: Int) -> Bool {
  0 <= index
    and 20 + 8 * index <= bytes.size
    and Instruction.decode(bytes.load_le64(12 + 8 * index)) is some(found)
    and (found.op.form != :branch or found.k <= count)
}

pub fn Program.encode(self) -> List<u8> {
  var bytes = copy magic.bytes
  bytes.put_le32(u32(@memory_size))
  bytes.put_le32(u32(@code.size))
  for each in @code { bytes.put_le64(each.encode()) }
  bytes.extend(@image)
  bytes
}

// Returns a source that assembles to this program. Each instruction's number is its label.
pub fn Program.listing(self) -> Text {
  var text = ".memory {@memory_size}\n"
  for index, each in @code { text.add("{index}: {each}\n") }
  if @code.any(each => each.op.form == :branch and each.k == @code.size) {
    text.add("{@code.size}:\n")
  }

  for address in 0..@image.size by row_size {
    row = @image[address..].first_items(row_size)

    // The last row gives the data its length, so it stays even if it's all zeros.
    if row.all(byte => byte == 0) and address + row.size < @image.size { continue }
    text.add(".bytes {address}")
    for byte in row { text.add(", {byte}") }
    text.add("\n")
  }

  text
}
