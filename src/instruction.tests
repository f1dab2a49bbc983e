test "an instruction's bytes, worked by hand" {
  sum = Instruction { op: :add, d: 1, a: 2, b: 15, k: 0x0a0b_0c0d }
  expect sum.encode().le_bytes() == [2, 1, 2, 15, 0x0d, 0x0c, 0x0b, 0x0a]
}

test "an instruction reads back, unless it has a stray field" (original: Instruction) {
  expected: Instruction? = if original.has_only_needed_fields() { original } else { none }
  expect Instruction.decode(original.encode()) == expected
}

test "unknown opcodes, unknown registers and stray fields are refused" {
  expect Instruction.decode(each(20, 0xff, 0x10_02, 0x10_00_02, 0x10_00_00_02)) is none
  expect Instruction.decode(Instruction { op: :load_word, b: 1 }.encode()) is none
  expect Instruction.decode(Instruction { op: :store_word, d: 1 }.encode()) is none
}

test "each form is shown as it's written" {
  minus_4 = u32.wrap(-4)
  expect "{Instruction { op: :output, a: 3 }}" == "out r3"
  expect "{Instruction { op: :add, d: 1, a: 2, k: minus_4 }}" == "add r1, r2, -4"
  expect "{Instruction { op: :bit_or, d: 1, a: 2, b: 3 }}" == "or r1, r2, r3"
  expect "{Instruction { op: :load_word, d: 1, a: 2, k: 4 }}" == "ldw r1, [r2+4]"
  expect "{Instruction { op: :store_byte, a: 2, b: 1, k: minus_4 }}" == "stb r1, [r2-4]"
  expect "{Instruction { op: :if_less, a: 1, b: 2, k: 7 }}" == "blt r1, r2, 7"
}
