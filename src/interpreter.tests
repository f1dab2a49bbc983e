// The plain meaning of a program: one instruction at a time, in exact arithmetic. It's written from
// README.md, and calls nothing of the machine's.
import ./program { Program }
import ./state { Ending, State }

const word_values = 1 << 32

pub data Finish {
  registers: List<Int>,
  memory: List<u8>,
  output: List<Int> = [],
  instruction_count: Int = 0,
  ending: Ending? = none,
}

pub fn Finish.of(state: State) -> Finish {
  Finish {
    registers: state.registers.map(value => Int(value)),
    memory: state.memory,
    output: state.output.map(value => Int(value)),
    instruction_count: state.instruction_count,
    ending: state.ending,
  }
}

pub fn interpret(program: Program, limit: Int) -> Finish {
  var now = Finish { registers: List.filled(16, 0), memory: program.image }, index = 0
  now.memory.grow_to(program.memory_size, 0)
  while now.instruction_count < limit {
    if index == program.code.size or program.code[index].op == :halt {
      return Finish { ..now, instruction_count: now.instruction_count + 1, ending: :halted }
    }

    step = program.code[index]
    name = step.op.mnemonic
    (a, b, k) = (now.registers[step.a], now.registers[step.b], Int(step.k))
    var next = index + 1, value = 0
    match name {
      "out" => now.output.push(a)
      "beq" | "bne" | "blt" | "bge" => if compare(name, a, b) { next = k }
      "ldb" | "ldw" | "stb" | "stw" => {
        (address, size) = ((a + k) % word_values, if name.ends_with("w") { 4 } else { 1 })
        if address + size > program.memory_size {
          return Finish { ..now, ending: :faulted(:outside_memory, index) }
        }

        if address % size != 0 {
          return Finish { ..now, ending: :faulted(:misaligned, index) }
        }

        for i in 0..size {
          if name.starts_with("st") { now.memory[address + i] = u8(b / 256.pow(i) % 256) }
          value += Int(now.memory[address + i]) * 256.pow(i)
        }
      }
      else => {
        value = arithmetic(name, a, (b + k) % word_values)
          else return Finish { ..now, ending: :faulted(:division_by_zero, index) }
      }
    }

    if step.d != 0 { now.registers[step.d] = value }
    now.instruction_count += 1
    index = next
  }

  now
}

pub fn compare(name: Str, a: Int, b: Int) -> Bool {
  match name {
    "beq" => a == b
    "bne" => a != b
    "blt" => a < b
    else => a >= b
  }
}

pub fn arithmetic(name: Str, a: Int, b: Int) -> Int? {
  if b == 0 and name is "div" | "rem" { return none }
  exact: i128 = match name {
    "add" => a + b
    "sub" => a - b + word_values
    "mul" => i128(a) * b
    "div" => a / b
    "rem" => a % b
    "and" => a & b
    "or" => a | b
    "xor" => a ^ b
    "shl" => i128(a) * 2.pow(b % 32)
    else => a / 2.pow(b % 32)
  }

  Int(exact % word_values)
}
