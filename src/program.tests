fn file(memory_size: u32, count: u32, rest: [u8]) -> List<u8> {
  concat(["GUES", memory_size.le_bytes(), count.le_bytes(), rest])
}

test "a file's bytes, worked by hand" {
  bytes = file(16, 1, [1, 0, 3, 0, 0, 0, 0, 0, 7, 8])
  expected = Program { code: [Instruction { op: :output, a: 3 }], memory_size: 16, image: [7, 8] }
  expect Program.decode(bytes) == expected
  expect expected.encode() == bytes
}

test "a damaged file is refused" {
  expect Program.decode("halt") fails :not_a_program
  expect Program.decode("GUES1234567") fails :truncated
  expect Program.decode(file(0, each(1, u32.max_value()), [0; 7])) fails :truncated
  expect Program.decode(file(max_memory_size + 1, 0, [])) fails :memory_too_large
  expect Program.decode(file(1, 0, [1, 2])) fails :image_too_large
  expect Program.decode(file(0, 1, [99, 0, 0, 0, 0, 0, 0, 0])) fails :bad_instruction(0)
  expect Program.decode(file(0, 1, [16, 0, 0, 0, 2, 0, 0, 0])) fails :bad_target(0)
}

test "each kind of damage has its own message" {
  expect "{Damaged.not_a_program}" == "this isn't a byte program (assemble a source file first)"
  expect "{Damaged.memory_too_large}" == "the program asks for more than 16777216 bytes of memory"
  expect "{Damaged.image_too_large}" == "the program's data doesn't fit in its memory"
  expect "{Damaged.bad_instruction(3)}" == "instruction 3 isn't valid"
  expect "{Damaged.bad_target(4)}" == "instruction 4 branches outside the program"
}

test "each limit itself is allowed" {
  expect Program.decode(file(max_memory_size, 0, [])) succeeds
  expect Program.decode(file(2, 0, [1, 2])) succeeds
  expect Program.decode(file(0, 1, [16, 0, 0, 0, 1, 0, 0, 0])) succeeds
}
