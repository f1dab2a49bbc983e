test calculate {
  :add, 0xffff_ffff, 2          => 1
  :subtract, 1, 2               => 0xffff_ffff
  :multiply, 0x8000_0001, 2     => 2
  :divide, 0xffff_ffff, 2       => 0x7fff_ffff
  :divide, 1, 0                 => none
  :remainder, 7, 4              => 3
  :remainder, 0, 0              => none
  :shift_left, 0xc000_0001, 33  => 0x8000_0002
  :shift_right, 0x8000_0000, 31 => 1
}

test is_taken {
  :if_less, 1, 0xffff_ffff => true
  :if_less, 1, 1           => false
  :if_at_least, 1, 1       => true
}

fn word(address: u32) -> Access { Access { address, unit: :word } }
fn byte(address: u32) -> Access { Access { address, unit: :byte } }

test "an access has to be inside memory, and a word has to be aligned" {
  expect word(4).fault(8) is none and byte(7).fault(8) is none
  expect word(each(8, 0xffff_fffc)).fault(11) == :outside_memory
  expect byte(8).fault(8) == :outside_memory
  expect word(2).fault(8) == :misaligned
}

test "a load reads from a store only if that has all of its bytes" {
  expect word(4).read_from(word(4), 0x0102_0304) == 0x0102_0304
  expect byte(6).read_from(word(4), 0x0102_0304) == 2
  expect byte(6).read_from(byte(6), 0x0102_0304) == 4
  expect word(4).overlaps(byte(7)) and word(4).read_from(byte(each(4, 7)), 1) is none
  expect not word(4).overlaps(byte(each(3, 8)))
}

test "a store overwrites just the bytes that it shares with a load" {
  (value, stored) = (u32(0x0102_0304), u32(0x0a0b_0c0d))
  expect word(4).overwrite(value, word(4), stored) == stored
  expect word(4).overwrite(value, byte(6), stored) == 0x010d_0304
  expect byte(6).overwrite(4, word(4), stored) == 0x0b
  expect word(4).overwrite(value, byte(each(3, 8)), stored) == value

  // These stores will fault, but they become certain first.
  expect word(4).overwrite(value, word(1), stored) == 0x0102_030a
  expect word(4).overwrite(value, word(6), stored) == 0x0c0d_0304
}
