// What a program means, by README.md: one instruction at a time, in exact arithmetic. The machine
// is proved against this, so it calls none of the machine's code.
import ./instruction { Instruction, Op, register_count }
import ./operations { Fault }
import ./program { Program }
import ./state { Ending, Outcome, State }

const word_values = 1 << 32

// A program between two of its instructions. `index` is that of the next one.
pub spec data Snapshot {
  index: Int,
  registers: List<u32>,
  memory: List<u8>,
  output: List<u32>,
  instruction_count: Int,
  ending: Ending?,
}

pub spec fn Snapshot.matches(self, state: State) -> Bool {
  @registers == state.registers[..]
    and @memory == state.memory
    and @output == state.output
    and @instruction_count == state.instruction_count
    and @ending == state.ending
}

// Runs a program for this many instructions, or until it ends.
pub spec fn run(program: Program, count: Int) -> Snapshot {
  opaque

  claim if result.ending is none { result.instruction_count == max(count, 0) }

  if count <= 0 { return start(program) }
  now = run(program, count - 1)
  if now.ending is none { step(now, instruction_at(program, now.index)) } else { now }
}

pub spec fn start(program: Program) -> Snapshot {
  Snapshot {
    index: 0,
    registers: range_list(0, register_count).map(_ => u32(0)),
    memory: range_list(0, program.memory_size).map(at => byte_at(program.image, at)),
    output: [],
    instruction_count: 0,
    ending: none,
  }
}

pub spec fn instruction_at(program: Program, index: Int) -> Instruction {
  program.code.get(index) else Instruction { op: :halt }
}

pub spec fn step(now: Snapshot, instruction: Instruction) -> Snapshot {
  Instruction { op, d, k, .. } = instruction
  outcome = outcome_of(instruction, now.registers, now.memory)
  if outcome.fault is some(fault) {
    return Snapshot { ..now, ending: :faulted(fault, now.index) }
  }

  Snapshot {
    index: if op.form == :branch and outcome.value != 0 { k } else { now.index + 1 },
    registers: if 0 < d < now.registers.size {
      now.registers.with_item_at(d, outcome.value)
    } else {
      now.registers
    },
    memory: range_list(0, now.memory.size).map(at => byte_after(now.memory, op, outcome, at)),
    output: if op == :output { now.output + [outcome.value] } else { now.output },
    instruction_count: now.instruction_count + 1,
    ending: if op == :halt { :halted } else { none },
  }
}

pub proof fn stays_ended(program: Program, count: Int, more: Int) {
  require run(program, count).ending is not none, count <= more
  decreases more - count
  claim run(program, more) == run(program, count)

  if count < more { stays_ended(program, count, more - 1) }
}

// Returns none for a division by zero.
pub spec fn arithmetic(op: Op, a: u32, b: u32) -> u32? {
  opaque
  match op {
    :add => word(a + b)
    :subtract => word(a - b + word_values)
    :multiply => word(a * b)
    :divide => if b == 0 { none } else { word(a / b) }
    :remainder => if b == 0 { none } else { word(a % b) }
    :bit_and => a & b
    :bit_or => a | b
    :bit_xor => a ^ b
    :shift_left => word(a << (b % 32))
    else => a >> (b % 32)
  }
}

pub spec fn word(number: Int) -> u32 {
  require number >= 0

  u32(number % word_values)
}

pub spec fn holds(op: Op, a: u32, b: u32) -> Bool {
  match op {
    :if_equal => a == b
    :if_unequal => a != b
    :if_less => a < b
    else => a >= b
  }
}

pub spec fn size_of(op: Op) -> Int {
  if op is :load_word | :store_word { 4 } else { 1 }
}

pub spec fn fault_of(op: Op, address: u32, memory_size: Int) -> Fault? {
  if address + size_of(op) > memory_size { return :outside_memory }
  if size_of(op) == 4 and address % 4 != 0 { :misaligned } else { none }
}

// What any instruction but a load comes to, given the values of its registers a and b.
pub spec fn computed(instruction: Instruction, a: u32, b: u32, memory_size: Int) -> Outcome {
  opaque
  Instruction { op, k, .. } = instruction
  match op.form {
    :arithmetic => match arithmetic(op, a, word(b + k)) {
      some(value) => Outcome { value }
      none => Outcome { fault: :division_by_zero }
    }
    :branch => Outcome { value: if holds(op, a, b) { 1 } else { 0 } }
    :store => Outcome {
      value: b,
      address: word(a + k),
      fault: fault_of(op, word(a + k), memory_size),
    }
    :halt | :output | :load => Outcome { value: a }
  }
}

// A word's bytes are numbered from the lowest.
pub spec fn byte_of(value: u32, number: Int) -> u8 {
  opaque
  u8.wrap(match number {
    0 => value
    1 => value >> 8
    2 => value >> 16
    else => value >> 24
  })
}

pub spec fn byte_at(memory: [u8], address: Int) -> u8 { memory.get(address) else 0 }

// What a load makes of the four bytes that start at its address.
pub spec fn loaded(op: Op, first: u8, second: u8, third: u8, fourth: u8) -> u32 {
  if size_of(op) == 1 {
    first
  } else {
    u32(first + 0x100 * second + 0x1_0000 * third + 0x100_0000 * fourth)
  }
}

pub spec fn read(memory: [u8], op: Op, at: Int) -> u32 {
  loaded(
    op,
    byte_at(memory, at),
    byte_at(memory, at + 1),
    byte_at(memory, at + 2),
    byte_at(memory, at + 3),
  )
}

pub spec fn outcome_of(instruction: Instruction, registers: [u32], memory: [u8]) -> Outcome {
  Instruction { op, k, .. } = instruction
  (a, b) = (registers.get(instruction.a) else 0, registers.get(instruction.b) else 0)
  if op.form != :load { return computed(instruction, a, b, memory.size) }

  address = word(a + k)
  match fault_of(op, address, memory.size) {
    some(fault) => Outcome { fault }
    none => Outcome { value: read(memory, op, address) }
  }
}

pub spec fn writes(op: Op, outcome: Outcome, at: Int) -> Bool {
  op.form == :store and outcome.address <= at < outcome.address + size_of(op)
}

// Returns a byte of memory as it is after an instruction that doesn't fault.
pub spec fn byte_after(memory: [u8], op: Op, outcome: Outcome, at: Int) -> u8 {
  if writes(op, outcome, at) {
    byte_of(outcome.value, at - outcome.address)
  } else {
    byte_at(memory, at)
  }
}

// What a load gets from a value that's being stored, if it starts `offset` bytes in.
pub spec fn read_from(stored: u32, op: Op, offset: Int) -> u32 {
  loaded(
    op,
    byte_of(stored, offset),
    byte_of(stored, offset + 1),
    byte_of(stored, offset + 2),
    byte_of(stored, offset + 3),
  )
}

// One byte of the value that a load has, once a store has had its say.
pub spec fn byte_left(
  value: u32,
  load: Op,
  at: Int,
  store: Op,
  stored: Outcome,
  number: Int,
) -> u8 {
  if number < size_of(load) and writes(store, stored, at + number) {
    byte_of(stored.value, at + number - stored.address)
  } else {
    byte_of(value, number)
  }
}

// A load's value, with the bytes that it shares with a store taken from that store.
pub spec fn overwritten(value: u32, load: Op, at: Int, store: Op, stored: Outcome) -> u32 {
  opaque
  loaded(
    :load_word,
    byte_left(value, load, at, store, stored, 0),
    byte_left(value, load, at, store, stored, 1),
    byte_left(value, load, at, store, stored, 2),
    byte_left(value, load, at, store, stored, 3),
  )
}

// Whether each byte that a load shares with a store is the same in both of their values.
pub spec fn agrees(value: u32, load: Op, at: Int, store: Op, stored: Outcome) -> Bool {
  opaque
  every number in 0..4 {
    if number < size_of(load) and writes(store, stored, at + number) {
      byte_of(value, number) == byte_of(stored.value, at + number - stored.address)
    }
  }
}

pub proof fn is_its_bytes(value: u32) { claim value == read_from(value, :load_word, 0) }

pub proof fn agreeing_changes_nothing(value: u32, load: Op, at: Int, store: Op, stored: Outcome) {
  claim agrees(value, load, at, store, stored)
    == (overwritten(value, load, at, store, stored) == value)
}

pub proof fn read_after_store(
  earlier: [u8],
  later: [u8],
  load: Op,
  at: Int,
  store: Op,
  stored: Outcome,
) {
  require later.size == earlier.size, 0 <= at <= later.size - size_of(load)
  require every each in 0..later.size { later[each] == byte_after(earlier, store, stored, each) }
  claim read(later, load, at) == overwritten(read(earlier, load, at), load, at, store, stored)
}
