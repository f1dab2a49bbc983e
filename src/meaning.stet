// What a program means, by README.md: one instruction at a time, in exact arithmetic. The machine
// is proved against this, so it calls none of the machine's code.
import ./instruction { Instruction, Op, register_count }
import ./operations { Fault }
import ./state { Outcome }

const word_values = 1 << 32

// Returns none for a division by zero.
pub spec fn arithmetic(op: Op, a: u32, b: u32) -> u32? {
  opaque
  match op {
    :add => word(a + b)
    :subtract => word(a - b + word_values)
    :multiply => word(a * b)
    :divide => if b == 0 { none } else { word(a / b) }
    :remainder => if b == 0 { none } else { word(a % b) }
    :bit_and => a & b
    :bit_or => a | b
    :bit_xor => a ^ b
    :shift_left => word(a << (b % 32))
    else => a >> (b % 32)
  }
}

pub spec fn word(number: Int) -> u32 {
  require number >= 0

  u32(number % word_values)
}

pub spec fn holds(op: Op, a: u32, b: u32) -> Bool {
  match op {
    :if_equal => a == b
    :if_unequal => a != b
    :if_less => a < b
    else => a >= b
  }
}

pub spec fn size_of(op: Op) -> Int {
  if op is :load_word | :store_word { 4 } else { 1 }
}

pub spec fn fault_of(op: Op, address: u32, memory_size: Int) -> Fault? {
  if address + size_of(op) > memory_size { return :outside_memory }
  if size_of(op) == 4 and address % 4 != 0 { :misaligned } else { none }
}

// What any instruction but a load comes to, given the values of its registers a and b.
pub spec fn computed(instruction: Instruction, a: u32, b: u32, memory_size: Int) -> Outcome {
  opaque
  Instruction { op, k, .. } = instruction
  match op.form {
    :arithmetic => match arithmetic(op, a, word(b + k)) {
      some(value) => Outcome { value }
      none => Outcome { fault: :division_by_zero }
    }
    :branch => Outcome { value: if holds(op, a, b) { 1 } else { 0 } }
    :store => Outcome {
      value: b,
      address: word(a + k),
      fault: fault_of(op, word(a + k), memory_size),
    }
    :halt | :output | :load => Outcome { value: a }
  }
}

// A word's bytes are numbered from the lowest.
pub spec fn byte_of(value: u32, number: Int) -> u8 {
  opaque
  u8.wrap(match number {
    0 => value
    1 => value >> 8
    2 => value >> 16
    else => value >> 24
  })
}

pub spec fn byte_at(memory: [u8], address: Int) -> u8 { memory.get(address) else 0 }

// What a load makes of the four bytes that start at its address.
pub spec fn loaded(op: Op, first: u8, second: u8, third: u8, fourth: u8) -> u32 {
  if size_of(op) == 1 {
    first
  } else {
    u32(first + 0x100 * second + 0x1_0000 * third + 0x100_0000 * fourth)
  }
}

pub spec fn read(memory: [u8], op: Op, at: Int) -> u32 {
  loaded(
    op,
    byte_at(memory, at),
    byte_at(memory, at + 1),
    byte_at(memory, at + 2),
    byte_at(memory, at + 3),
  )
}

pub spec fn outcome_of(
  instruction: Instruction,
  registers: [u32; register_count],
  memory: [u8],
) -> Outcome {
  Instruction { op, a, b, k, .. } = instruction
  if op.form != :load {
    return computed(instruction, registers[a], registers[b], memory.size)
  }

  address = word(registers[a] + k)
  match fault_of(op, address, memory.size) {
    some(fault) => Outcome { fault }
    none => Outcome { value: read(memory, op, address) }
  }
}

pub spec fn writes(op: Op, outcome: Outcome, at: Int) -> Bool {
  op.form == :store and outcome.address <= at < outcome.address + size_of(op)
}

// Returns a byte of memory as it is after an instruction that doesn't fault.
pub spec fn byte_after(memory: [u8], op: Op, outcome: Outcome, at: Int) -> u8 {
  if writes(op, outcome, at) {
    byte_of(outcome.value, at - outcome.address)
  } else {
    byte_at(memory, at)
  }
}

// What a load gets from a value that's being stored, if it starts `offset` bytes in.
pub spec fn read_from(stored: u32, op: Op, offset: Int) -> u32 {
  loaded(
    op,
    byte_of(stored, offset),
    byte_of(stored, offset + 1),
    byte_of(stored, offset + 2),
    byte_of(stored, offset + 3),
  )
}
