// The instruction set. An instruction takes 8 bytes: its opcode, the registers d, a and b, and a
// little-endian constant k. All values are unsigned 32-bit words.

must not panic

pub const register_count = 16
pub const encoded_size = 8

// Register 0 always reads as 0.
pub type Register = u8 where it < register_count

// Every instruction reads a and b, and writes d. It leaves the fields that it doesn't need at 0.
pub type Form =
  | halt
  | output      // prints a
  | arithmetic  // d = a op (b + k)
  | load        // d = memory[a + k]
  | store       // memory[a + k] = b
  | branch      // goes to instruction k if the comparison of a with b holds

// An opcode is a position in this table, so add new ones at the end.
pub table Op  | mnemonic: Str | form: Form {
  halt        | "halt"        | :halt
  output      | "out"         | :output
  add         | "add"         | :arithmetic
  subtract    | "sub"         | :arithmetic
  multiply    | "mul"         | :arithmetic
  divide      | "div"         | :arithmetic
  remainder   | "rem"         | :arithmetic
  bit_and     | "and"         | :arithmetic
  bit_or      | "or"          | :arithmetic
  bit_xor     | "xor"         | :arithmetic
  shift_left  | "shl"         | :arithmetic
  shift_right | "shr"         | :arithmetic
  load_byte   | "ldb"         | :load
  load_word   | "ldw"         | :load
  store_byte  | "stb"         | :store
  store_word  | "stw"         | :store
  if_equal    | "beq"         | :branch
  if_unequal  | "bne"         | :branch
  if_less     | "blt"         | :branch
  if_at_least | "bge"         | :branch
}

// What a load or a store moves. Its values wrap round at `modulus`.
pub table Unit | modulus: Int {
  byte         | 1 << 8
  word         | 1 << 32
}

// In bytes. The machine runs a little faster with this than with a column of the table.
pub fn Unit.size(self) -> Int {
  if self == :word { 4 } else { 1 }
}

// This only has a meaning for a load or a store. It uses `|` to spare the machine a branch.
pub fn Op.unit(self) -> Unit {
  if (self == :load_word) | (self == :store_word) { :word } else { :byte }
}

pub inline fn Unit.wrap(self, value: u32) -> u32 {
  claim result == value % @modulus

  if self == :byte { value & 0xff } else { value }
}

pub data Instruction { op: Op, d: Register = 0, a: Register = 0, b: Register = 0, k: u32 = 0 }

// The machine relies on this, since a stray register would count as a dependency.
pub fn Instruction.has_only_needed_fields(self) -> Bool {
  match @op.form {
    :halt => @d == 0 and @a == 0 and @b == 0 and @k == 0
    :output => @d == 0 and @b == 0 and @k == 0
    :arithmetic => true
    :load => @b == 0
    :store | :branch => @d == 0
  }
}

pub fn Instruction.encode(self) -> u64 {
  u64(Int(@op)) | (u64(@d) << 8) | (u64(@a) << 16) | (u64(@b) << 24) | (u64(@k) << 32)
}

pub fn Instruction.decode(word: u64) -> Instruction? {
  instruction = Instruction {
    op: try Op.all.get(u8.wrap(word)),
    d: try Register.of(u8.wrap(word >> 8)),
    a: try Register.of(u8.wrap(word >> 16)),
    b: try Register.of(u8.wrap(word >> 24)),
    k: u32(word >> 32),
  }

  if instruction.has_only_needed_fields() { instruction } else { none }
}

// Every valid instruction reads back as it was written.
claim every instruction: Instruction {
  if instruction.has_only_needed_fields() {
    Instruction.decode(instruction.encode()) == instruction
  }
}

// Nothing else decodes, so no bit of a word is ever ignored.
claim every word: u64 {
  if Instruction.decode(word) is some(found) {
    found.has_only_needed_fields() and found.encode() == word
  }
}

pub Instruction is Shown {
  fn text(self) -> Text {
    name = @op.mnemonic
    match @op.form {
      :halt => name
      :output => "{name} r{@a}"
      :arithmetic => "{name} r{@d}, r{@a}, {sum_text(@b, @k)}"
      :load => "{name} r{@d}, [{sum_text(@a, @k)}]"
      :store => "{name} r{@b}, [{sum_text(@a, @k)}]"
      :branch => "{name} r{@a}, r{@b}, {@k}"
    }
  }
}

fn sum_text(register: Register, constant: u32) -> Text {
  signed = i32.wrap(constant)
  if register == 0 { return "{signed}" }
  if signed == 0 { return "r{register}" }
  if signed < 0 { "r{register}{signed}" } else { "r{register}+{signed}" }
}
