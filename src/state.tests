fn started() -> State { State.new(Program { code: [], memory_size: 8, image: [9] }) }

test "committing writes registers, memory and output, but never r0" {
  var state = started()
  state.commit(0, Instruction { op: :add, d: 1 }, Outcome { value: 5 })
  state.commit(1, Instruction { op: :add, d: 0 }, Outcome { value: 6 })
  state.commit(2, Instruction { op: :store_word }, Outcome { value: 0x0102_0304, address: 4 })
  state.commit(3, Instruction { op: :store_byte }, Outcome { value: 0x1ff, address: 1 })
  state.commit(4, Instruction { op: :output }, Outcome { value: 7 })
  expect state.registers[..3] == [0, 5, 0] and state.output == [7]
  expect state.memory == [9, 255, 0, 0, 4, 3, 2, 1]
  expect state.read(Access { address: 0, unit: :word }) == 0xff09
  expect state.instruction_count == 5 and state.ending is none
}

test "a halt or a fault ends the program" {
  var halted = started(), faulted = started()
  halted.commit(3, Instruction { op: :halt }, Outcome {})
  faulted.commit(3, Instruction { op: :load_word, d: 1 }, Outcome { value: 1, fault: :misaligned })
  expect halted.ending == :halted
  expect faulted == State { ..started(), ending: :faulted(:misaligned, 3) }
}
