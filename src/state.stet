// All that's permanent: what the program can see, and what it leaves behind. Other modules can read
// it, but only `commit` changes it.
import ./instruction { Instruction, register_count }
import ./meaning
import ./operations { Access, Fault }
import ./program { Program }

// A fault has the index of its instruction.
pub type Ending = halted | faulted(Fault, Int)

pub type State {
  pub readonly registers: [u32; register_count],
  pub readonly memory: List<u8>,
  pub readonly output: List<u32>,
  pub readonly instruction_count: Int,
  pub readonly ending: Ending?,
}
  claim @registers[0] == 0

// What running an instruction came to. The value is the one to be written, stored or printed.
pub data Outcome { value: u32 = 0, address: u32 = 0, fault: Fault? = none }

pub fn State.new(program: Program) -> State {
  claim meaning.start(program).matches(result)

  var memory = List.filled(program.memory_size, u8(0))
  memory[..program.image.size].copy_from(program.image)
  State { registers: [0; register_count], memory, output: [], instruction_count: 0, ending: none }
}

pub inline fn State.read(self, access: Access) -> u32 {
  claim result == meaning.read(@memory, access.as_load(), access.address)

  if access.unit == :word { @memory.load_le32(access.address) } else { @memory[access.address] }
}

// Makes an outcome permanent, or delivers its fault.
pub inline fn State.commit(edit self, index: Int, instruction: Instruction, outcome: Outcome) {
  // Whatever was guessed, this is what the instruction comes to on the permanent state.
  proved require outcome == meaning.outcome_of(instruction, @registers, @memory)

  // An instruction that faults changes nothing else.
  claim if outcome.fault is some(fault) {
    identical(self, State { ..old self, ending: :faulted(fault, index) })
  }

  claim @is_after(old self, index, instruction, outcome)

  if outcome.fault is some(fault) {
    @ending = :faulted(fault, index)
    return
  }

  @instruction_count += 1
  if instruction.d != 0 { @registers[instruction.d] = outcome.value }
  match instruction.op {
    :halt => @ending = :halted
    :output => @output.push(outcome.value)
    :store_byte => @memory[outcome.address] = u8.wrap(outcome.value)
    :store_word => @memory.store_le32(outcome.address, outcome.value)
    else => {}
  }
}

// Whether this is the earlier state with just that outcome applied.
pub spec fn State.is_after(
  self,
  earlier: State,
  index: Int,
  instruction: Instruction,
  outcome: Outcome,
) -> Bool {
  Instruction { op, d, .. } = instruction
  if outcome.fault is some(fault) {
    return self == State { ..earlier, ending: :faulted(fault, index) }
  }

  @instruction_count == earlier.instruction_count + 1
    and @ending == (if op == :halt { some(Ending.halted) } else { earlier.ending })
    and @output == (if op == :output { earlier.output + [outcome.value] } else { earlier.output })
    and (every each in 0..register_count {
      @registers[each] == if each == d and d != 0 { outcome.value } else { earlier.registers[each] }
    })
    and @memory.size == earlier.memory.size
    and every at in 0..@memory.size {
      @memory[at] == meaning.byte_after(earlier.memory, op, outcome, at)
    }
}
