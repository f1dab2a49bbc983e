// What a program means, by README.md: one instruction at a time, in exact arithmetic. The machine
// is proved against this, so it calls none of the machine's code.
import ./instruction { Instruction, Op }
import ./operations { Fault }
import ./state { Outcome }

const word_values = 1 << 32

// Returns none for a division by zero.
pub spec fn arithmetic(op: Op, a: u32, b: u32) -> u32? {
  opaque
  match op {
    :add => word(a + b)
    :subtract => word(a - b + word_values)
    :multiply => word(a * b)
    :divide => if b == 0 { none } else { word(a / b) }
    :remainder => if b == 0 { none } else { word(a % b) }
    :bit_and => a & b
    :bit_or => a | b
    :bit_xor => a ^ b
    :shift_left => word(a << (b % 32))
    else => a >> (b % 32)
  }
}

pub spec fn word(number: Int) -> u32 {
  require number >= 0

  u32(number % word_values)
}

pub spec fn holds(op: Op, a: u32, b: u32) -> Bool {
  match op {
    :if_equal => a == b
    :if_unequal => a != b
    :if_less => a < b
    else => a >= b
  }
}

pub spec fn size_of(op: Op) -> Int {
  if op is :load_word | :store_word { 4 } else { 1 }
}

pub spec fn fault_of(op: Op, address: u32, memory_size: Int) -> Fault? {
  if address + size_of(op) > memory_size { return :outside_memory }
  if size_of(op) == 4 and address % 4 != 0 { :misaligned } else { none }
}

// What any instruction but a load comes to, given the values of its registers a and b.
pub spec fn computed(instruction: Instruction, a: u32, b: u32, memory_size: Int) -> Outcome {
  opaque
  Instruction { op, k, .. } = instruction
  match op.form {
    :arithmetic => match arithmetic(op, a, word(b + k)) {
      some(value) => Outcome { value }
      none => Outcome { fault: :division_by_zero }
    }
    :branch => Outcome { value: if holds(op, a, b) { 1 } else { 0 } }
    :store => Outcome {
      value: b,
      address: word(a + k),
      fault: fault_of(op, word(a + k), memory_size),
    }
    :halt | :output | :load => Outcome { value: a }
  }
}
