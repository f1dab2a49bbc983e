// How loads keep their order with stores, which don't reach memory until they're committed.
part of machine

// Makes stores certain, oldest first, without waiting for the values to be stored. A clash can take
// away the next store's address, so it's undone before that store is looked at.
inline fn Machine.make_stores_certain(edit self) {
  proved require @core().is_sound()
  claim @core().is_sound()

  while @window.oldest_of(@uncertain_stores) is some(id) {
    proof @core().look_at(id)
    entry = @window.entries[slot_of(id)]
    if not @window.has_value(entry.a_producer) or @rests_on_guess(entry.a_producer) { return }

    // That's the test above in the claims' words. Without it, the proof needs the longer search.
    prove @core().has_value(entry.a_producer) and @core().mask_of(entry.a_producer) == 0

    @undo_clashes(id)
    @make_certain(id)
  }
}

inline fn Machine.make_certain(edit self, id: Id) {
  spec earlier = (old self).core()
  proved require earlier.is_sound(), earlier.is_becoming_certain(id)

  // No load is left with a stale value.
  proved require every load in id + 1..@window.next { not earlier.clashes(load, id) }
  claim @core().is_sound()

  proof earlier.look_at(id)
  if @design.compare_values { @spare_loads(id) }

  // With nothing compared, any load that missed the store has been undone, so this holds too.
  spec spared = @core()
  prove spared.has_spared_loads(earlier, id)

  outcome = @window.entries[slot_of(id)].outcome
  @window.set_outcome(id, Outcome { ..outcome, address: @access_of(id).address })
  @uncertain_stores &= ~only(id)

  // Sparing left the store and its address register alone, so only its certainty has changed.
  proof {
    prove spared.work(id) == earlier.work(id)
    prove spared.a_of(id) == earlier.a_of(id)
    prove not has(@uncertain_stores, id)
    prove @core().work(id) == spared.work(id).made_certain(spared.address_of(id))

    became_certain(earlier, spared, @core(), id)
  }
}

// Returns the loads that have to wait, since an older store might write what they read.
inline fn Machine.held_loads(self) -> Slots {
  claim every id in @window.oldest..@window.next {
    if has(@window.loads, id) { has(result, id) or @core().may_load(id) }
  }

  var stores = @uncertain_stores
  while @window.oldest_of(stores) is some(store) {
    invariant @design.early_loads or stores == @uncertain_stores

    if not (@design.early_loads and @window.has_value(@window.entries[slot_of(store)].a_producer)) {
      return @window.loads & @window.younger_than(store)
    }

    stores &= ~only(store)
  }

  0
}

// Returns the bytes that a load or a store touches, by the value that its address register has now.
inline fn Machine.access_of(self, id: Id) -> Access {
  claim result == Access.by(@core().work(id).instruction.op, @core().address_of(id))

  Entry { instruction, a_producer, .. } = @window.entries[slot_of(id)]
  Access.by(instruction.op, @operand(a_producer, instruction.a) +% instruction.k)
}

// A store's address is only kept once it's certain.
inline fn Machine.stored_by(self, store: Id) -> Access {
  if includes(@uncertain_stores, store) { return @access_of(store) }
  entry = @window.entries[slot_of(store)]
  Access.by(entry.instruction.op, entry.outcome.address)
}

// Returns the last store before a load that writes any of its bytes.
inline fn Machine.store_feeding(self, load: Id, access: Access) -> Id? {
  proved require @window.oldest <= load < @window.next
  claim if result is some(store) {
    @window.oldest <= store < load and @core().work(store).instruction.op.form == :store
  }

  claim every other in @window.oldest..load {
    if @core().work(other).is_certain_store_to(access.address, access.size()) {
      result is some(store) and other <= store
    }
  }

  var stores = @window.stores & @window.older_than(load)
  while @window.youngest_of(stores) is some(store) {
    invariant every id in @window.oldest..@window.oldest + slot_count {
      if has(stores, id) { id < load and has(@window.stores, id) }
    }

    invariant every other in @window.oldest..load {
      if @core().work(other).is_certain_store_to(access.address, access.size()) {
        has(stores, other)
      }
    }

    proof unfold @core().work(store)
    if access.overlaps(@stored_by(store)) { return store }
    stores &= ~only(store)
  }

  none
}

// Returns how long the load takes, or none if it has to wait for a store.
inline fn Machine.execute_load(edit self, id: Id, access: Access) -> Delay? {
  proved require @core().is_sound(),
    @window.oldest <= id < @window.next,
    @core().work(id) == @core().work(id).without_result()
  proved require @core().work(id).instruction.op.form == :load, @core().may_load(id)
  proved require access == Access.by(@core().work(id).instruction.op, @core().address_of(id))
  claim if result is none {
    @core() == (old self).core()
  } else {
    @core().has_executed((old self).core(), id)
  }

  // A load is guessed only if it has to wait for memory, and its own values have earned that.
  claim before Guesses.begin(_, slot) {
    index = (old @window).entries[slot].index
    slot == slot_of(id)
      and (old @cache).is_slow(access.address, old @now)
      and (old @histories).get(index) is some(history)
      and history.has_earned(old @design.confidence)
  }

  // A byte load is never guessed to hold more than 255.
  claim if @guesses.own[spec_slot_of(id)] != 0 and access.unit == :byte {
    @core().work(id).outcome.value <= 255
  }

  // Its guess isn't due to be checked before its line has come from memory.
  claim if @guesses.own[spec_slot_of(id)] != 0 {
    @cache.has_line_by(access.address, @replies[spec_slot_of(id)].arrives_at)
  }

  spec earlier = @core()
  @started_early &= ~only(id)
  if @uncertain_stores & @window.older_than(id) != 0 { @started_early |= only(id) }
  if access.fault(@state.memory.size) is some(fault) {
    @record(id, Outcome { fault }, no_feeder)
    return 1
  }

  if @store_feeding(id, access) is some(store) {
    if not @window.has_value(store) { return none }
    proof earlier.started_store_has_address(store)
    value = try access.read_from(@stored_by(store), @window.entries[slot_of(store)].outcome.value)
    @record(id, Outcome { value }, store)
    return hit_cycles
  }

  value = @state.read(access)
  @record(id, Outcome { value }, no_feeder)

  // No store in the window overlaps it, so memory's value is the right one, guessed or not.
  prove earlier.is_fresh_load(id, @core().work(id))
  spec recorded = @core()
  cycles = @cache.load(access.address, @now)
  if cycles == hit_cycles { return cycles }

  @slow_loads |= only(id)
  reply = Reply { held: value, replacement: value, arrives_at: @now + cycles }
  if not @try_guess(id, reply) { return cycles }
  proof guessed(earlier, recorded, @core(), id)
  hit_cycles
}
