// Following operands and feeders finds just the work that rests on a load, and undoing it is sound.
part of machine

proof fn Core.reads_only_older(self, slots: Slots, added: Id) {
  require @window.oldest <= added < @window.next
  claim every id in @window.oldest..added + 1 {
    @reads_from(id, slots | only(added)) == @reads_from(id, slots)
  }
}

proof fn Core.users_are_found(
  self,
  store: Int,
  sources: Slots,
  found: Slots,
  source: Int,
  id: Int,
) {
  require @is_sound(), @window.oldest <= store < source, @work(store).is_uncertain_store
  require @has_spread(sources, found), has(found, source)
  decreases max(id - source, 0)
  claim if @rests_on(id, source) { source < id and @has_started(id) and has(found, id) }

  Work { a_producer, b_producer, feeder, .. } = @work(id)
  unfold @rests_on(id, source)
  if id > source {
    // Nothing rests on the source by having been compared with it, so following operands is enough.
    @compared_values_are_older(store, id)
    if a_producer < id { @users_are_found(store, sources, found, source, a_producer) }
    if b_producer < id { @users_are_found(store, sources, found, source, b_producer) }
    if feeder < id { @users_are_found(store, sources, found, source, feeder) }
  }
}

// Returns a source that a found instruction is, or rests on.
spec fn Core.origin(self, sources: Slots, found: Slots, id: Int) -> Int {
  decreases max(id - @window.oldest, 0)

  if has(sources, id) { return id }
  Work { a_producer, b_producer, feeder, .. } = @work(id)
  if @window.oldest <= a_producer < id and has(found, a_producer) {
    return @origin(sources, found, a_producer)
  }

  if @window.oldest <= b_producer < id and has(found, b_producer) {
    return @origin(sources, found, b_producer)
  }

  if @window.oldest <= feeder < id { @origin(sources, found, feeder) } else { id }
}

proof fn Core.found_are_users(self, sources: Slots, found: Slots, id: Int) {
  spec source = @origin(sources, found, id)

  require @has_spread(sources, found),
    @window.oldest <= id < @window.oldest + slot_count,
    has(found, id)
  decreases id - @window.oldest

  claim @window.oldest <= source <= id
    and has(sources, source)
    and (source == id or @rests_on(id, source))

  Work { a_producer, b_producer, feeder, .. } = @work(id)
  if @window.oldest <= a_producer < id and has(found, a_producer) {
    @found_are_users(sources, found, a_producer)
  }

  if @window.oldest <= b_producer < id and has(found, b_producer) {
    @found_are_users(sources, found, b_producer)
  }

  if @window.oldest <= feeder < id and has(found, feeder) {
    @found_are_users(sources, found, feeder)
  }
}

proof fn Core.users_of_one(self, store: Int, load: Id, found: Slots) {
  require @is_sound(), @window.oldest <= store < load, @work(store).is_uncertain_store
  require @has_started(load), @has_spread(only(load), found)
  claim every id in @window.oldest..@window.oldest + slot_count {
    has(found, id) == (id == load or @rests_on(id, load))
      and (not has(found, id) or (load <= id and @has_started(id)))
  } by {
    @users_are_found(store, only(load), found, load, id)
  }
}

// What's found from the loads after the oldest uncertain store is just what awaits stores.
proof fn Core.users_await_stores(self, store: Int, loads: Slots, found: Slots, id: Int) {
  require @is_sound(), @has_spread(loads, found), @window.oldest <= id < @window.next
  require @work(id).instruction.op.form != :load
  require @window.oldest <= store, store >= @window.next or @work(store).is_uncertain_store
  require @follows_certain_stores(min(store, @window.next))
  require every load in @window.oldest..@window.oldest + slot_count {
    has(loads, load) == (store < load and @has_started_load(load))
  }

  claim has(found, id) == @awaits_stores(id)
  claim if has(found, id) { @may_be_undone(id) }

  if has(found, id) {
    @found_are_users(loads, found, id)

    load = @origin(loads, found, id)

    // That is the early load that it waits for.
    prove @has_started_load(load) and @rests_on(id, load) and not @follows_certain_stores(load)
  } else {
    prove every load in @window.oldest..id {
      not (@has_started_load(load) and @rests_on(id, load) and not @follows_certain_stores(load))
    } by {
      if store < load and has(found, load) { @users_are_found(store, loads, found, load, id) }
    }
  }
}

// Whatever has a found load's guess in its mask is found too.
proof fn Core.spread_is_self_contained(self, store: Int, sources: Slots, found: Slots) {
  require @is_sound(), @has_spread(sources, found)
  require @window.oldest <= store, @work(store).is_uncertain_store
  require every id in @window.oldest..@window.oldest + slot_count {
    if has(found, id) { store < id }
  }

  claim @guesses.is_self_contained(found)

  prove every load in 0..slot_count {
    every user in 0..slot_count {
      if has(found, load) and @guesses.masks[user] & @guesses.own[load] != 0 { has(found, user) }
    }
  } by {
    @guess_is_followed(load, user)
    @look_at(@id_in(load))
    prove @work(@id_in(load)).own_guess == @guesses.own[load]
    prove @work(@id_in(user)).mask == @guesses.masks[user]
    @masks_are_truthful(@id_in(user), @id_in(load))
    @users_are_found(store, sources, found, @id_in(load), @id_in(user))
  }
}

// Some work after an uncertain store waits again, along with all that read from it.
proof fn clash_undone(earlier: Core, later: Core, store: Int, undone: Slots) {
  spec oldest = earlier.window.oldest

  require earlier.is_sound(), earlier.is_becoming_certain(store)
  require later.has_committed_as(earlier), later.fetch_index == earlier.fetch_index
  require later.window.next == earlier.window.next
  require every id in oldest..oldest + slot_count {
    if has(undone, id) {
      store < id < earlier.window.next and later.work(id) == earlier.work(id).restarted()
    } else {
      not earlier.reads_from(id, undone) and later.work(id) == earlier.work(id)
    }
  }

  claim later.is_sound() and later.is_becoming_certain(store)
  claim every id in oldest..later.window.next {
    if later.clashes(id, store) { earlier.clashes(id, store) }
  }

  unfold earlier.is_sound()
  unfold later.is_sound()
  prove earlier.is_sound_at(store)
  prove every id in oldest..later.window.next {
    later.work(id).has_footprint_of(earlier.work(id))
      and later.work(id).outcome == earlier.work(id).outcome
  }

  prove every id in oldest..later.window.next {
    later.a_of(id) == earlier.a_of(id) and later.b_of(id) == earlier.b_of(id)
  } by {
    prove earlier.is_sound_at(id)
  }

  prove every id in oldest..later.window.next { later.is_sound_at(id) } by {
    prove earlier.is_sound_at(id)
    earlier.compared_values_are_older(store, id)
    if later.has_started_load(id) { load_is_undisturbed(earlier, later, id, 0) }
  }
}

proof fn Core.started_store_has_address(self, store: Int) {
  spec work = @work(store)

  require @is_sound(), @window.oldest <= store < @window.next, work.instruction.op.form == :store
  require work.is_usable

  claim work.outcome.address == @address_of(store)

  @look_at(store)
  unfold meaning.computed(work.instruction, @a_of(store), @b_of(store), @state.memory.size)
}
