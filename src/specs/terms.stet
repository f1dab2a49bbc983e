// What README.md's words mean: resting on a guess, a certain store, a clash and a spared load.
part of machine

// Resting on a guess, or on an early load

// Whether an instruction has started on a load's value, or on one that was worked out from it,
// through registers or memory. A spared load counts as worked out from the store's value. This
// looks at no mask.
spec fn Core.rests_on(self, id: Int, load: Int) -> Bool {
  opaque

  decreases max(id - load, 0)

  if id <= load or not @has_started(id) { return false }
  Work { a_producer, b_producer, feeder, .. } = @work(id)
  a_producer == load
    or b_producer == load
    or feeder == load
    or (a_producer < id and @rests_on(a_producer, load))
    or (b_producer < id and @rests_on(b_producer, load))
    or (feeder < id and @rests_on(feeder, load))
    or any store in @window.oldest..id {
      source = @work(store).b_producer
      @has_spared(store, id) and source < id and (source == load or @rests_on(source, load))
    }
}

// Whether an instruction's mask has another load's guess.
spec fn Core.has_used(self, id: Int, load: Int) -> Bool {
  id != load and @work(id).mask & @work(load).own_guess != 0
}

// Whether an instruction has started on a value that came straight from one of these.
spec fn Core.reads_from(self, id: Int, slots: Slots) -> Bool {
  Work { a_producer, b_producer, feeder, .. } = @work(id)
  @has_started(id)
    and ((@window.oldest <= a_producer < id and has(slots, a_producer))
      or (@window.oldest <= b_producer < id and has(slots, b_producer))
      or (@window.oldest <= feeder < id and has(slots, feeder)))
}

// Whether `found` is the sources and all that read from it.
spec fn Core.has_spread(self, sources: Slots, found: Slots) -> Bool {
  every id in @window.oldest..@window.oldest + slot_count {
    has(found, id) == (has(sources, id) or @reads_from(id, found))
  }
}

// Certain stores

// Whether it's the oldest store that isn't certain, and has an address that rests on no guess.
spec fn Core.is_becoming_certain(self, store: Int) -> Bool {
  work = @work(store)
  @window.oldest <= store < @window.next
    and work.is_uncertain_store
    and @follows_certain_stores(store)
    and @has_value(work.a_producer)
    and @mask_of(work.a_producer) == 0
}

spec fn Core.follows_certain_stores(self, id: Int) -> Bool {
  every other in @window.oldest..id { not @work(other).is_uncertain_store }
}

// Whether it's a certain store that writes any of these bytes.
spec fn Work.is_certain_store_to(self, at: Int, size: Int) -> Bool {
  @instruction.op.form == :store
    and not @is_uncertain_store
    and @outcome.address < at + size
    and at < @outcome.address + meaning.size_of(@instruction.op)
}

spec fn Core.may_load(self, id: Int) -> Bool { @early_loads or @follows_certain_stores(id) }

// Clashing and sparing

spec fn Core.clashes(self, load: Int, store: Int) -> Bool {
  @has_missed(load, store) and not (@compare_values and @has_stored_bytes(load, store))
}

// Whether a later load has started without a fault, shares a byte with the store, and took its
// value neither from that store nor from one between them.
spec fn Core.has_missed(self, load: Int, store: Int) -> Bool {
  Work { instruction, outcome, feeder, .. } = @work(load)
  store < load
    and @has_started_load(load)
    and outcome.fault is none
    and feeder < store
    and @address_of(store) < @address_of(load) + meaning.size_of(instruction.op)
    and @address_of(load) < @address_of(store) + meaning.size_of(@work(store).instruction.op)
}

// Whether the load's result and the store's register can both be used, and each byte that they
// share is the same.
spec fn Core.has_stored_bytes(self, load: Int, store: Int) -> Bool {
  work = @work(load)
  stored = Outcome { value: @b_of(store), address: @address_of(store) }
  work.is_usable
    and @has_value(@work(store).b_producer)
    and meaning.agrees(
      work.outcome.value,
      work.instruction.op,
      @address_of(load),
      @work(store).instruction.op,
      stored,
    )
}

// Whether it's a certain store that the load has missed, and yet the load wasn't undone.
spec fn Core.has_spared(self, store: Int, load: Int) -> Bool {
  Work { instruction, outcome, feeder, .. } = @work(load)
  @has_started_load(load)
    and outcome.fault is none
    and feeder < store
    and @work(store).is_certain_store_to(@address_of(load), meaning.size_of(instruction.op))
}

// The store needn't have started, so this takes its value from its register.
spec fn Core.overwritten(self, load: Int, value: u32, store: Int, address: u32) -> u32 {
  meaning.overwritten(
    value,
    @work(load).instruction.op,
    @address_of(load),
    @work(store).instruction.op,
    Outcome { value: @b_of(store), address },
  )
}

// When a branch may turn fetch

// Whether it rests on a load that has a store before it that isn't certain yet.
spec fn Core.awaits_stores(self, id: Int) -> Bool {
  any load in @window.oldest..id {
    @has_started_load(load) and @rests_on(id, load) and not @follows_certain_stores(load)
  }
}

spec fn Core.may_be_undone(self, id: Int) -> Bool {
  @work(id).mask != 0 or (@early_loads and not @follows_certain_stores(id))
}

spec fn Core.has_resolved_branches(self) -> Bool {
  every id in @window.oldest..@window.next { not @work(id).is_mispredicted or @may_be_undone(id) }
}
