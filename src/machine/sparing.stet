// Sparing a load that would clash, when it already has the bytes that the store writes.
part of machine

// Whether both values can be used now, and agree in the bytes that they share.
fn Machine.has_stored_bytes(self, load: Id, store: Id) -> Bool {
  spec core = @core()
  proved require @window.oldest <= load
  proved require core.work(load).instruction.op.form == :load
  proved require core.work(store).instruction.op.form == :store
  claim result == core.has_stored_bytes(load, store)

  proof meaning.agreeing_changes_nothing(
    core.work(load).outcome.value,
    core.work(load).instruction.op,
    core.address_of(load),
    core.work(store).instruction.op,
    Outcome { value: core.b_of(store), address: core.address_of(store) },
  )

  value = @window.entries[slot_of(load)].outcome.value
  producer = @window.entries[slot_of(store)].b_producer
  @window.has_value(load)
    and @window.has_value(producer)
    and @overwritten(load, value, store) == value
}

// Returns a value for a load, with the bytes that it shares with a store taken from that store.
inline fn Machine.overwritten(self, load: Id, value: u32, store: Id) -> u32 {
  proved require @core().work(load).instruction.op.form == :load
  proved require @core().work(store).instruction.op.form == :store
  claim result == @core().overwritten(load, value, store, @core().address_of(store))

  Entry { instruction, b_producer, .. } = @window.entries[slot_of(store)]
  @access_of(load).overwrite(value, @access_of(store), @operand(b_producer, instruction.b))
}

// Spares the loads that have missed a store, now that those that clash with it are undone. Either
// of the values that were compared may yet turn out to be a wrong guess.
fn Machine.spare_loads(edit self, store: Id) {
  spec earlier = (old self).core()
  proved require earlier.is_sound(), earlier.is_becoming_certain(store)
  claim @core().has_spared_loads(earlier, store)

  proof earlier.look_at(store)
  spared = @loads_that_missed(store)
  users = @with_users(spared)
  proof earlier.users_follow(store, spared, users)
  @pass_on_guesses(@window.entries[slot_of(store)].b_producer, users)
  spec passed = @core()
  @overwrite_replies(spared, store)
  proof loads_spared(earlier, passed, @core(), store, spared, users)
}

fn Machine.loads_that_missed(self, store: Id) -> Slots {
  proved require @window.oldest <= store
  claim every id in @window.oldest..@window.oldest + slot_count {
    has(result, id) == @core().has_missed(id, store)
  }

  var loads = @loads_started_after(store), missed: Slots = 0
  while @window.oldest_of(loads) is some(load) {
    invariant every id in @window.oldest..@window.oldest + slot_count {
      if has(loads, id) {
        store < id and @core().has_started_load(id) and not has(missed, id)
      } else {
        has(missed, id) == @core().has_missed(id, store)
      }
    }

    loads &= ~only(load)
    if @has_missed(load, store) { missed |= only(load) }
  }

  missed
}

// A spared load is only right if the store's value is, so it and its users rest on those guesses.
fn Machine.pass_on_guesses(edit self, producer: Id, users: Slots) {
  spec earlier = (old self).core()
  proved require producer < @window.oldest or not has(users, producer)
  claim @core() == Core { ..earlier, guesses: @guesses } and @guesses.own == old @guesses.own
  claim every slot in 0..slot_count {
    was = earlier.guesses.masks[slot]
    @guesses.masks[slot] == if has(users, slot) { was | earlier.mask_of(producer) } else { was }
  }

  var remaining = users
  while remaining != 0 {
    invariant every slot in 0..slot_count {
      was = earlier.guesses.masks[slot]
      (has(users, slot) or not has(remaining, slot))
        and @guesses.masks[slot]
          == if has(users & ~remaining, slot) { was | earlier.mask_of(producer) } else { was }
    }

    @inherit_guesses(pop_slot(edit remaining), producer)
  }
}

// Whatever replaces a spared load's own guess has to have the store's bytes.
fn Machine.overwrite_replies(edit self, loads: Slots, store: Id) {
  spec earlier = (old self).core()
  proved require earlier.work(store).instruction.op.form == :store
  proved require every id in @window.oldest..@window.oldest + slot_count {
    if has(loads, id) { earlier.work(id).instruction.op.form == :load }
  }

  claim @core().has_overwritten_replies(earlier, loads, store)

  var remaining = loads
  while @window.oldest_of(remaining) is some(load) {
    invariant @core().has_overwritten_replies(earlier, loads & ~remaining, store)
    invariant every id in @window.oldest..@window.oldest + slot_count {
      if has(remaining, id) { has(loads, id) }
    }

    proof replies_are_no_operands(earlier, @core(), load, store)
    remaining &= ~only(load)
    @replies[slot_of(load)].replacement =
      @overwritten(load, @replies[slot_of(load)].replacement, store)
  }
}
