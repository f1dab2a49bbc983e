// All that's permanent: what the program can see, and what it leaves behind. Other modules can read
// it, but only `commit` changes it.
import ./instruction { Instruction, register_count }
import ./meaning
import ./operations { Access, Fault }
import ./program { Program }

// A fault has the index of its instruction.
pub type Ending = halted | faulted(Fault, Int)

pub type State {
  pub readonly registers: [u32; register_count],
  pub readonly memory: List<u8>,
  pub readonly output: List<u32>,
  pub readonly instruction_count: Int,
  pub readonly ending: Ending?,
}
  claim @registers[0] == 0

// What running an instruction came to. The value is the one to be written, stored or printed.
pub data Outcome { value: u32 = 0, address: u32 = 0, fault: Fault? = none }

pub fn State.new(program: Program) -> State {
  var memory = List.filled(program.memory_size, u8(0))
  memory[..program.image.size].copy_from(program.image)
  State { registers: [0; register_count], memory, output: [], instruction_count: 0, ending: none }
}

pub inline fn State.read(self, access: Access) -> u32 {
  claim result == meaning.read(@memory, access.as_load(), access.address)

  if access.is_word { @memory.load_le32(access.address) } else { @memory[access.address] }
}

// Makes an outcome permanent, or delivers its fault.
pub inline fn State.commit(edit self, index: Int, instruction: Instruction, outcome: Outcome) {
  // Whatever was guessed, this is what the instruction comes to on the permanent state.
  proved require outcome == meaning.outcome_of(instruction, @registers, @memory)

  // An instruction that faults changes nothing else.
  claim if outcome.fault is some(fault) {
    identical(self, State { ..old self, ending: :faulted(fault, index) })
  }

  claim @memory.size == old @memory.size
  claim if outcome.fault is none {
    every register in 0..register_count {
      @registers[register]
        == if register == instruction.d and register != 0 {
          outcome.value
        } else {
          (old @registers)[register]
        }
    }
  }

  claim if outcome.fault is none {
    every at in 0..@memory.size {
      @memory[at] == meaning.byte_after(old @memory, instruction.op, outcome, at)
    }
  }

  if outcome.fault is some(fault) {
    @ending = :faulted(fault, index)
    return
  }

  @instruction_count += 1
  if instruction.d != 0 { @registers[instruction.d] = outcome.value }
  match instruction.op {
    :halt => @ending = :halted
    :output => @output.push(outcome.value)
    :store_byte => @memory[outcome.address] = u8.wrap(outcome.value)
    :store_word => @memory.store_le32(outcome.address, outcome.value)
    else => {}
  }
}
