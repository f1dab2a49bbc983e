// What's true of the machine between its steps. Each step requires this, and proves it again.
// core.stet defines `Core` and `Work`, and terms.stet has words such as "certain" and "spared".
part of machine

spec fn Core.is_sound(self) -> Bool {
  opaque
  @is_up_to_date()
    and @fetch_index == @index_at(@window.next)
    and (every id in @window.oldest..@window.next { @is_sound_at(id) })
    and every id in @window.next..@window.oldest + slot_count { @work(id).is_vacant() }
}

spec fn Core.is_sound_at(self, id: Int) -> Bool {
  @has_exact_mask(id)
    and @has_current_outcome(id)
    and @is_certain_for_good(id)
    and @keeps_order(id)
    and @is_on_path(id)
}

// The permanent state is that of running the committed instructions one at a time.
spec fn Core.is_up_to_date(self) -> Bool {
  @window.oldest <= max(@limit, 0) and meaning.run(@program, @window.oldest).matches(@state)
}

// The window goes on from there, the way that each branch was predicted, and no wrong prediction is
// overlooked.
spec fn Core.is_on_path(self, id: Int) -> Bool {
  work = @work(id)
  work.index == @index_at(id)
    and work.instruction == meaning.instruction_at(@program, work.index)
    and work.is_mispredicted == work.has_gone_the_other_way()
}

spec fn Core.index_at(self, id: Int) -> Int {
  if id == @window.oldest { meaning.run(@program, id).index } else { @work(id - 1).successor() }
}

spec fn Work.has_gone_the_other_way(self) -> Bool {
  @instruction.op.form == :branch
    and not @is_waiting
    and not @is_running
    and (@outcome.value != 0) != @is_fetched_as_taken
}

// A result's mask is its own guess, and the guesses of its operands, of the store that fed it and
// of the stored values that it was spared on. None of those values has been taken back.
spec fn Core.has_exact_mask(self, id: Int) -> Bool {
  work = @work(id)
  if work.a_producer >= id or work.b_producer >= id { return false }
  if work.is_waiting { return work == work.without_result() }
  work.feeder < id
    and @has_value(work.feeder)
    and @has_value(work.a_producer)
    and @has_value(work.b_producer)
    and work.mask
      == work.own_guess
        | @mask_of(work.feeder)
        | @mask_of(work.a_producer)
        | @mask_of(work.b_producer)
        | @compared_mask(id)
}

spec fn Core.compared_mask(self, id: Int) -> Mask {
  if @has_started_load(id) { @compared_mask_before(id, id) } else { 0 }
}

// The guesses under the values of the stores before `end` that have spared a load.
spec fn Core.compared_mask_before(self, load: Int, end: Int) -> Mask {
  opaque

  decreases max(end - @window.oldest, 0)

  if end <= @window.oldest { return 0 }
  mask = @compared_mask_before(load, end - 1)
  if @has_spared(end - 1, load) { mask | @mask_of(@work(end - 1).b_producer) } else { mask }
}

// An instruction that has started has the outcome of the values that its operands have now.
spec fn Core.has_current_outcome(self, id: Int) -> Bool {
  work = @work(id)
  form = work.instruction.op.form
  if work.is_uncertain_store and form != :store { return false }
  if work.is_waiting { return true }
  if form == :load { return @has_current_load(id) }
  work.own_guess == 0
    and work.feeder < @window.oldest
    and work.outcome == meaning.computed(work.instruction, @a_of(id), @b_of(id), @state.memory.size)
}

// Once a store is certain, no repair can change its address.
spec fn Core.is_certain_for_good(self, id: Int) -> Bool {
  work = @work(id)
  work.instruction.op.form != :store
    or work.is_uncertain_store
    or (@has_value(work.a_producer)
      and @mask_of(work.a_producer) == 0
      and work.outcome.address == @address_of(id))
}

// Stores become certain in order, and a load only gets ahead of that if early loads are allowed.
spec fn Core.keeps_order(self, id: Int) -> Bool {
  work = @work(id)
  is_certain_store = work.instruction.op.form == :store and not work.is_uncertain_store
  is_plain_load = work.instruction.op.form == :load and not work.is_waiting and not @early_loads
  if is_certain_store or is_plain_load { @follows_certain_stores(id) } else { true }
}

// A load has, or is about to get from memory, the bytes that the stores before it leave there,
// apart from those that aren't certain yet.
spec fn Core.has_current_load(self, id: Int) -> Bool {
  opaque
  @is_load_of(id, @work(id), @value_left(id, id)) and every store in @window.oldest..id {
    if @has_spared(store, id) { @compare_values and @has_value(@work(store).b_producer) }
  }
}

// A load that's just starting misses no certain store.
spec fn Core.is_fresh_load(self, id: Int, work: Work) -> Bool {
  (op, at) = (work.instruction.op, @address_of(id))
  @is_load_of(id, work, @value_fed(work.feeder, op, at))
    and (work.outcome.fault is not none or every other in @window.oldest..id {
      other <= work.feeder or not @work(other).is_certain_store_to(at, meaning.size_of(op))
    })
}

// It has its address's fault, or else this value. So has a guess that will be scored as right.
spec fn Core.is_load_of(self, id: Int, work: Work, value: u32) -> Bool {
  (op, at, feeder) = (work.instruction.op, @address_of(id), work.feeder)
  if meaning.fault_of(op, at, @state.memory.size) is some(fault) {
    return work.outcome == Outcome { fault } and work.own_guess == 0 and feeder < @window.oldest
  }

  work.outcome == Outcome { value: work.outcome.value }
    and work.true_value() == value
    and (work.outcome.value != work.held or work.outcome.value == value)
    and (feeder < @window.oldest or @work(feeder).covers(at, meaning.size_of(op)))
}

// What a load was fed, as it's left by the stores before `end` that have spared it.
spec fn Core.value_left(self, load: Int, end: Int) -> u32 {
  opaque

  decreases max(end - @window.oldest, 0)

  Work { instruction, feeder, .. } = @work(load)
  if end <= @window.oldest { return @value_fed(feeder, instruction.op, @address_of(load)) }
  value = @value_left(load, end - 1)
  if not @has_spared(end - 1, load) { return value }
  @overwritten(load, value, end - 1, @work(end - 1).outcome.address)
}

spec fn Core.value_fed(self, feeder: Int, op: Op, at: Int) -> u32 {
  if feeder < @window.oldest { return meaning.read(@state.memory, op, at) }
  Outcome { value, address, .. } = @work(feeder).outcome
  meaning.read_from(value, op, at - address)
}

spec fn Work.covers(self, at: Int, size: Int) -> Bool {
  meaning.writes(@instruction.op, @outcome, at)
    and meaning.writes(@instruction.op, @outcome, at + size - 1)
}
