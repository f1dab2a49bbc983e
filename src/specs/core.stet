// The machine as its claims see it: a `Core`, with a `Work` for each instruction in flight.
part of machine

// The parts of the machine that can affect what a program does.
spec data Core {
  program: Program,
  limit: Int,
  early_loads: Bool,
  compare_values: Bool,
  state: State,
  window: Window,
  guesses: Guesses,
  running: Slots,
  mispredicted: Slots,
  uncertain_stores: Slots,
  fetched_as_taken: Slots,
  fetch_index: Int,
  feeders: [Id; slot_count],
  replies: [Reply; slot_count],
}

spec fn Machine.core(self) -> Core {
  Core {
    program: @program,
    limit: @limit,
    early_loads: @design.early_loads,
    compare_values: @design.compare_values,
    state: @state,
    window: @window,
    guesses: @guesses,
    running: @timers.running,
    mispredicted: @mispredicted,
    uncertain_stores: @uncertain_stores,
    fetched_as_taken: @fetched_as_taken,
    fetch_index: @fetch_index,
    feeders: @feeders,
    replies: @replies,
  }
}

// One instruction in flight, gathered from the machine's sets and arrays.
spec data Work {
  index: Int,
  instruction: Instruction,
  a_producer: Int,
  b_producer: Int,
  feeder: Int,
  outcome: Outcome,
  held: u32,         // For a guessed load, what memory will answer.
  replacement: u32,  // The same, with the bytes of the stores that spared it.
  is_waiting: Bool,
  is_running: Bool,
  is_usable: Bool,
  is_mispredicted: Bool,
  is_uncertain_store: Bool,
  is_fetched_as_taken: Bool,
  own_guess: Mask,
  mask: Mask,
}

spec fn Core.work(self, id: Int) -> Work {
  opaque
  entry = @window.entry(id)
  Work {
    index: entry.index,
    instruction: entry.instruction,
    a_producer: entry.a_producer,
    b_producer: entry.b_producer,
    feeder: @feeders[spec_slot_of(id)],
    outcome: entry.outcome,
    held: @replies[spec_slot_of(id)].held,
    replacement: @replies[spec_slot_of(id)].replacement,
    is_waiting: has(@window.waiting, id),
    is_running: has(@running, id),
    is_usable: has(@window.usable, id),
    is_mispredicted: has(@mispredicted, id),
    is_uncertain_store: has(@uncertain_stores, id),
    is_fetched_as_taken: has(@fetched_as_taken, id),
    own_guess: @guesses.own[spec_slot_of(id)],
    mask: @guesses.masks[spec_slot_of(id)],
  }
}

// It has no value to use, none on its way, no guess of its own and no say in where fetch goes.
spec fn Work.without_result(self) -> Work {
  Work {
    ..self,
    is_running: false,
    is_usable: false,
    is_mispredicted: false,
    own_guess: 0,
    mask: 0,
  }
}

spec fn Work.is_vacant(self) -> Bool {
  self == @without_result() and not @is_waiting and not @is_uncertain_store
}

spec fn Work.successor(self) -> Int {
  if @instruction.op.form == :branch and @is_fetched_as_taken { @instruction.k } else { @index + 1 }
}

spec fn Work.true_value(self) -> u32 {
  if @own_guess == 0 { @outcome.value } else { @replacement }
}

spec fn Core.has_started(self, id: Int) -> Bool {
  @window.oldest <= id < @window.next and not @work(id).is_waiting
}

spec fn Core.has_started_load(self, id: Int) -> Bool {
  @has_started(id) and @work(id).instruction.op.form == :load
}

spec fn Core.has_value(self, id: Int) -> Bool { id < @window.oldest or @work(id).is_usable }

spec fn Core.mask_of(self, id: Int) -> Mask {
  if id < @window.oldest { 0 } else { @work(id).mask }
}

spec fn Core.value_from(self, producer: Int, register: Register) -> u32 {
  if producer < @window.oldest { @state.registers[register] } else { @work(producer).outcome.value }
}

spec fn Core.a_of(self, id: Int) -> u32 {
  @value_from(@work(id).a_producer, @work(id).instruction.a)
}

spec fn Core.b_of(self, id: Int) -> u32 {
  @value_from(@work(id).b_producer, @work(id).instruction.b)
}

spec fn Core.address_of(self, id: Int) -> u32 { meaning.word(@a_of(id) + @work(id).instruction.k) }
