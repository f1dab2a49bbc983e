// What's true of the machine between its steps. Each step requires this, and proves it again.
part of machine

import ./meaning

// The parts of the machine that can affect what a program does.
spec data Core {
  program: Program,
  limit: Int,
  early_loads: Bool,
  compare_values: Bool,
  state: State,
  window: Window,
  guesses: Guesses,
  running: Slots,
  mispredicted: Slots,
  uncertain_stores: Slots,
  fetched_as_taken: Slots,
  fetch_index: Int,
  feeders: [Id; slot_count],
  replies: [Reply; slot_count],
}

spec fn Machine.core(self) -> Core {
  Core {
    program: @program,
    limit: @limit,
    early_loads: @design.early_loads,
    compare_values: @design.compare_values,
    state: @state,
    window: @window,
    guesses: @guesses,
    running: @timers.running,
    mispredicted: @mispredicted,
    uncertain_stores: @uncertain_stores,
    fetched_as_taken: @fetched_as_taken,
    fetch_index: @fetch_index,
    feeders: @feeders,
    replies: @replies,
  }
}

// One instruction in flight, gathered from the machine's sets and arrays.
spec data Work {
  index: Int,
  instruction: Instruction,
  a_producer: Int,
  b_producer: Int,
  feeder: Int,
  outcome: Outcome,
  held: u32,         // For a guessed load, what memory will answer.
  replacement: u32,  // The same, with the bytes of the stores that spared it.
  is_waiting: Bool,
  is_running: Bool,
  is_usable: Bool,
  is_mispredicted: Bool,
  is_uncertain_store: Bool,
  is_fetched_as_taken: Bool,
  own_guess: Mask,
  mask: Mask,
}

spec fn Core.work(self, id: Int) -> Work {
  opaque
  entry = @window.entry(id)
  Work {
    index: entry.index,
    instruction: entry.instruction,
    a_producer: entry.a_producer,
    b_producer: entry.b_producer,
    feeder: @feeders[spec_slot_of(id)],
    outcome: entry.outcome,
    held: @replies[spec_slot_of(id)].held,
    replacement: @replies[spec_slot_of(id)].replacement,
    is_waiting: has(@window.waiting, id),
    is_running: has(@running, id),
    is_usable: has(@window.usable, id),
    is_mispredicted: has(@mispredicted, id),
    is_uncertain_store: has(@uncertain_stores, id),
    is_fetched_as_taken: has(@fetched_as_taken, id),
    own_guess: @guesses.own[spec_slot_of(id)],
    mask: @guesses.masks[spec_slot_of(id)],
  }
}

// It has no value to use, none on its way, no guess of its own and no say in where fetch goes.
spec fn Work.without_result(self) -> Work {
  Work {
    ..self,
    is_running: false,
    is_usable: false,
    is_mispredicted: false,
    own_guess: 0,
    mask: 0,
  }
}

spec fn Work.restarted(self) -> Work { Work { ..@without_result(), is_waiting: true } }

spec fn Work.is_vacant(self) -> Bool {
  self == @without_result() and not @is_waiting and not @is_uncertain_store
}

spec fn Core.has_started(self, id: Int) -> Bool {
  @window.oldest <= id < @window.next and not @work(id).is_waiting
}

spec fn Core.has_value(self, id: Int) -> Bool { id < @window.oldest or @work(id).is_usable }

spec fn Core.mask_of(self, id: Int) -> Mask {
  if id < @window.oldest { 0 } else { @work(id).mask }
}

spec fn Core.is_sound(self) -> Bool {
  opaque
  @is_up_to_date()
    and @fetch_index == @index_at(@window.next)
    and (every id in @window.oldest..@window.next { @is_sound_at(id) })
    and every id in @window.next..@window.oldest + slot_count { @work(id).is_vacant() }
}

spec fn Core.is_sound_at(self, id: Int) -> Bool {
  @has_exact_mask(id)
    and @has_current_outcome(id)
    and @is_certain_for_good(id)
    and @keeps_order(id)
    and @is_on_path(id)
}

// The permanent state is that of running the committed instructions one at a time.
spec fn Core.is_up_to_date(self) -> Bool {
  @window.oldest <= max(@limit, 0) and meaning.run(@program, @window.oldest).matches(@state)
}

// The window goes on from there, the way that each branch was predicted, and no wrong prediction is
// overlooked.
spec fn Core.is_on_path(self, id: Int) -> Bool {
  work = @work(id)
  work.index == @index_at(id)
    and work.instruction == meaning.instruction_at(@program, work.index)
    and work.is_mispredicted == work.has_gone_the_other_way()
}

spec fn Core.index_at(self, id: Int) -> Int {
  if id == @window.oldest { meaning.run(@program, id).index } else { @work(id - 1).successor() }
}

spec fn Work.successor(self) -> Int {
  if @instruction.op.form == :branch and @is_fetched_as_taken { @instruction.k } else { @index + 1 }
}

spec fn Work.has_gone_the_other_way(self) -> Bool {
  @instruction.op.form == :branch
    and not @is_waiting
    and not @is_running
    and (@outcome.value != 0) != @is_fetched_as_taken
}

spec fn Core.has_resolved_branches(self) -> Bool {
  every id in @window.oldest..@window.next { not @work(id).is_mispredicted or @may_be_undone(id) }
}

spec fn Core.may_be_undone(self, id: Int) -> Bool {
  @work(id).mask != 0 or (@early_loads and not @follows_certain_stores(id))
}

// A result's mask is its own guess, and the guesses of its operands, of the store that fed it and
// of the stored values that it was spared on. None of those values has been taken back.
spec fn Core.has_exact_mask(self, id: Int) -> Bool {
  work = @work(id)
  if work.a_producer >= id or work.b_producer >= id { return false }
  if work.is_waiting { return work == work.without_result() }
  work.feeder < id
    and @has_value(work.feeder)
    and @has_value(work.a_producer)
    and @has_value(work.b_producer)
    and work.mask
      == work.own_guess
        | @mask_of(work.feeder)
        | @mask_of(work.a_producer)
        | @mask_of(work.b_producer)
        | @compared_mask(id)
}

spec fn Core.compared_mask(self, id: Int) -> Mask {
  if @has_started_load(id) { @compared_mask_before(id, id) } else { 0 }
}

// The guesses under the values of the stores before `end` that have spared a load.
spec fn Core.compared_mask_before(self, load: Int, end: Int) -> Mask {
  opaque

  decreases max(end - @window.oldest, 0)

  if end <= @window.oldest { return 0 }
  mask = @compared_mask_before(load, end - 1)
  if @has_spared(end - 1, load) { mask | @mask_of(@work(end - 1).b_producer) } else { mask }
}

// Whether it's a certain store that the load has missed, and yet the load wasn't undone.
spec fn Core.has_spared(self, store: Int, load: Int) -> Bool {
  Work { instruction, outcome, feeder, .. } = @work(load)
  @has_started_load(load)
    and outcome.fault is none
    and feeder < store
    and @work(store).is_certain_store_to(@address_of(load), meaning.size_of(instruction.op))
}

spec fn Core.value_from(self, producer: Int, register: Register) -> u32 {
  if producer < @window.oldest { @state.registers[register] } else { @work(producer).outcome.value }
}

spec fn Core.a_of(self, id: Int) -> u32 {
  @value_from(@work(id).a_producer, @work(id).instruction.a)
}

spec fn Core.b_of(self, id: Int) -> u32 {
  @value_from(@work(id).b_producer, @work(id).instruction.b)
}

// An instruction that has started has the outcome of the values that its operands have now.
spec fn Core.has_current_outcome(self, id: Int) -> Bool {
  work = @work(id)
  form = work.instruction.op.form
  if work.is_uncertain_store and form != :store { return false }
  if work.is_waiting { return true }
  if form == :load { return @has_current_load(id) }
  work.own_guess == 0
    and work.feeder < @window.oldest
    and work.outcome == meaning.computed(work.instruction, @a_of(id), @b_of(id), @state.memory.size)
}

spec fn Core.address_of(self, id: Int) -> u32 { meaning.word(@a_of(id) + @work(id).instruction.k) }

// Once a store is certain, no repair can change its address.
spec fn Core.is_certain_for_good(self, id: Int) -> Bool {
  work = @work(id)
  work.instruction.op.form != :store
    or work.is_uncertain_store
    or (@has_value(work.a_producer)
      and @mask_of(work.a_producer) == 0
      and work.outcome.address == @address_of(id))
}

// Stores become certain in order, and a load only gets ahead of that if early loads are allowed.
spec fn Core.keeps_order(self, id: Int) -> Bool {
  work = @work(id)
  is_certain_store = work.instruction.op.form == :store and not work.is_uncertain_store
  is_plain_load = work.instruction.op.form == :load and not work.is_waiting and not @early_loads
  if is_certain_store or is_plain_load { @follows_certain_stores(id) } else { true }
}

// A load has, or is about to get from memory, the bytes that the stores before it leave there,
// apart from those that aren't certain yet.
spec fn Core.has_current_load(self, id: Int) -> Bool {
  opaque
  @is_load_of(id, @work(id), @value_left(id, id)) and every store in @window.oldest..id {
    if @has_spared(store, id) { @compare_values and @has_value(@work(store).b_producer) }
  }
}

// A load that's just starting misses no certain store.
spec fn Core.is_fresh_load(self, id: Int, work: Work) -> Bool {
  (op, at) = (work.instruction.op, @address_of(id))
  @is_load_of(id, work, @value_fed(work.feeder, op, at))
    and (work.outcome.fault is not none or every other in @window.oldest..id {
      other <= work.feeder or not @work(other).is_certain_store_to(at, meaning.size_of(op))
    })
}

// It has its address's fault, or else this value. So has a guess that will be scored as right.
spec fn Core.is_load_of(self, id: Int, work: Work, value: u32) -> Bool {
  (op, at, feeder) = (work.instruction.op, @address_of(id), work.feeder)
  if meaning.fault_of(op, at, @state.memory.size) is some(fault) {
    return work.outcome == Outcome { fault } and work.own_guess == 0 and feeder < @window.oldest
  }

  work.outcome == Outcome { value: work.outcome.value }
    and work.true_value() == value
    and (work.outcome.value != work.held or work.outcome.value == value)
    and (feeder < @window.oldest or @work(feeder).covers(at, meaning.size_of(op)))
}

// What a load was fed, as it's left by the stores before `end` that have spared it.
spec fn Core.value_left(self, load: Int, end: Int) -> u32 {
  opaque

  decreases max(end - @window.oldest, 0)

  Work { instruction, feeder, .. } = @work(load)
  if end <= @window.oldest { return @value_fed(feeder, instruction.op, @address_of(load)) }
  value = @value_left(load, end - 1)
  if not @has_spared(end - 1, load) { return value }
  @overwritten(load, value, end - 1, @work(end - 1).outcome.address)
}

// The store needn't have started, so this takes its value from its register.
spec fn Core.overwritten(self, load: Int, value: u32, store: Int, address: u32) -> u32 {
  meaning.overwritten(
    value,
    @work(load).instruction.op,
    @address_of(load),
    @work(store).instruction.op,
    Outcome { value: @b_of(store), address },
  )
}

spec fn Work.true_value(self) -> u32 {
  if @own_guess == 0 { @outcome.value } else { @replacement }
}

spec fn Core.value_fed(self, feeder: Int, op: Op, at: Int) -> u32 {
  if feeder < @window.oldest { return meaning.read(@state.memory, op, at) }
  Outcome { value, address, .. } = @work(feeder).outcome
  meaning.read_from(value, op, at - address)
}

spec fn Work.covers(self, at: Int, size: Int) -> Bool {
  meaning.writes(@instruction.op, @outcome, at)
    and meaning.writes(@instruction.op, @outcome, at + size - 1)
}

// Whether it's a certain store that writes any of these bytes.
spec fn Work.is_certain_store_to(self, at: Int, size: Int) -> Bool {
  @instruction.op.form == :store
    and not @is_uncertain_store
    and @outcome.address < at + size
    and at < @outcome.address + meaning.size_of(@instruction.op)
}

spec fn Core.follows_certain_stores(self, id: Int) -> Bool {
  every other in @window.oldest..id { not @work(other).is_uncertain_store }
}

spec fn Core.may_load(self, id: Int) -> Bool { @early_loads or @follows_certain_stores(id) }

// Whether it's the oldest store that isn't certain, and has an address that rests on no guess.
spec fn Core.is_becoming_certain(self, store: Int) -> Bool {
  work = @work(store)
  @window.oldest <= store < @window.next
    and work.is_uncertain_store
    and @follows_certain_stores(store)
    and @has_value(work.a_producer)
    and @mask_of(work.a_producer) == 0
}

spec fn Core.clashes(self, load: Int, store: Int) -> Bool {
  @has_missed(load, store) and not (@compare_values and @has_stored_bytes(load, store))
}

// Whether the load's result and the store's register can both be used, and each byte that they
// share is the same.
spec fn Core.has_stored_bytes(self, load: Int, store: Int) -> Bool {
  work = @work(load)
  stored = Outcome { value: @b_of(store), address: @address_of(store) }
  work.is_usable
    and @has_value(@work(store).b_producer)
    and meaning.agrees(
      work.outcome.value,
      work.instruction.op,
      @address_of(load),
      @work(store).instruction.op,
      stored,
    )
}

// Whether a later load has started without a fault, shares a byte with the store, and took its
// value neither from that store nor from one between them.
spec fn Core.has_missed(self, load: Int, store: Int) -> Bool {
  Work { instruction, outcome, feeder, .. } = @work(load)
  store < load
    and @has_started_load(load)
    and outcome.fault is none
    and feeder < store
    and @address_of(store) < @address_of(load) + meaning.size_of(instruction.op)
    and @address_of(load) < @address_of(store) + meaning.size_of(@work(store).instruction.op)
}

spec fn Core.has_started_load(self, id: Int) -> Bool {
  @has_started(id) and @work(id).instruction.op.form == :load
}

// Whether it rests on a load that has a store before it that isn't certain yet.
spec fn Core.awaits_stores(self, id: Int) -> Bool {
  any load in @window.oldest..id {
    @has_started_load(load) and @rests_on(id, load) and not @follows_certain_stores(load)
  }
}

// Whether an instruction's mask has another load's guess.
spec fn Core.has_used(self, id: Int, load: Int) -> Bool {
  id != load and @work(id).mask & @work(load).own_guess != 0
}

// Whether an instruction has started on a load's value, or on one that was worked out from it,
// through registers or memory. A spared load counts as worked out from the store's value. This
// looks at no mask.
spec fn Core.rests_on(self, id: Int, load: Int) -> Bool {
  opaque

  decreases max(id - load, 0)

  if id <= load or not @has_started(id) { return false }
  Work { a_producer, b_producer, feeder, .. } = @work(id)
  a_producer == load
    or b_producer == load
    or feeder == load
    or (a_producer < id and @rests_on(a_producer, load))
    or (b_producer < id and @rests_on(b_producer, load))
    or (feeder < id and @rests_on(feeder, load))
    or any store in @window.oldest..id {
      source = @work(store).b_producer
      @has_spared(store, id) and source < id and (source == load or @rests_on(source, load))
    }
}

// Whether an instruction has started on a value that came straight from one of these.
spec fn Core.reads_from(self, id: Int, slots: Slots) -> Bool {
  Work { a_producer, b_producer, feeder, .. } = @work(id)
  @has_started(id)
    and ((@window.oldest <= a_producer < id and has(slots, a_producer))
      or (@window.oldest <= b_producer < id and has(slots, b_producer))
      or (@window.oldest <= feeder < id and has(slots, feeder)))
}

// Whether `found` is the sources and all that read from it.
spec fn Core.has_spread(self, sources: Slots, found: Slots) -> Bool {
  every id in @window.oldest..@window.oldest + slot_count {
    has(found, id) == (has(sources, id) or @reads_from(id, found))
  }
}

// What an instruction should be like once a load's wrong guess has been repaired.
spec fn Core.repaired(self, id: Int, load: Int) -> Work {
  work = @work(id)
  if @has_used(id, load) { return work.restarted() }
  if id != load { return work }
  Work { ..work, outcome: Outcome { value: work.replacement }, is_usable: false, is_running: true }
}
