// The words in which the machine's steps say what they change.
part of machine

spec fn Core.has_committed_as(self, earlier: Core) -> Bool {
  @program == earlier.program
    and @limit == earlier.limit
    and @early_loads == earlier.early_loads
    and @compare_values == earlier.compare_values
    and @state == earlier.state
    and @window.oldest == earlier.window.oldest
}

// Nothing has changed but one instruction that was already in the window.
spec fn Core.is_step_of(self, earlier: Core, id: Int) -> Bool {
  earlier.window.oldest <= id < earlier.window.next
    and @window.next == earlier.window.next
    and @fetch_index == earlier.fetch_index
    and @differs_only_at(earlier, id)
}

spec fn Core.differs_only_at(self, earlier: Core, id: Int) -> Bool {
  @has_committed_as(earlier)
    and agree(@window.waiting, earlier.window.waiting, id)
    and agree(@window.usable, earlier.window.usable, id)
    and agree(@running, earlier.running, id)
    and agree(@mispredicted, earlier.mispredicted, id)
    and agree(@fetched_as_taken, earlier.fetched_as_taken, id)
    and agree(@uncertain_stores, earlier.uncertain_stores, id)
    and every slot in 0..slot_count { slot == spec_slot_of(id) or @stores_the_same(earlier, slot) }
}

spec fn Core.stores_the_same(self, earlier: Core, slot: window.Slot) -> Bool {
  Entry { ..@window.entries[slot], consumers: 0 }
      == Entry { ..earlier.window.entries[slot], consumers: 0 }
    and @guesses.masks[slot] == earlier.guesses.masks[slot]
    and @guesses.own[slot] == earlier.guesses.own[slot]
    and @feeders[slot] == earlier.feeders[slot]
    and @replies[slot] == earlier.replies[slot]
}

spec fn agree(a: Slots, b: Slots, apart_from: Int) -> Bool {
  every slot in 0..slot_count {
    slot == spec_slot_of(apart_from) or has(a, slot) == has(b, slot)
  }
}

// Only its outcome, its mask and its guess have changed.
spec fn Core.has_executed(self, earlier: Core, id: Int) -> Bool {
  Work { instruction, outcome, held, replacement, feeder, own_guess, mask, .. } = @work(id)
  @is_step_of(earlier, id)
    and @work(id)
      == Work { ..earlier.work(id), outcome, held, replacement, feeder, own_guess, mask }
    and feeder < id
    and earlier.has_value(feeder)
    and mask == own_guess | earlier.mask_of(feeder)
    and if instruction.op.form == :load {
      earlier.is_fresh_load(id, @work(id))
    } else {
      own_guess == 0
        and feeder < @window.oldest
        and outcome
          == meaning.computed(instruction, earlier.a_of(id), earlier.b_of(id), @state.memory.size)
    }
}

// It has a guess for its outcome, and its true value is put by until memory answers.
spec fn Core.has_guessed(self, earlier: Core, id: Int, held: u32) -> Bool {
  Work { outcome, own_guess, .. } = @work(id)
  was = earlier.work(id)
  @is_step_of(earlier, id)
    and own_guess != 0
    and @work(id) == Work {
      ..was,
      outcome: Outcome { value: outcome.value },
      held,
      replacement: held,
      own_guess,
      mask: was.mask | own_guess,
    }
}

spec fn Core.launched(self, id: Int) -> Work {
  work = @work(id)
  mask = work.mask | @mask_of(work.a_producer) | @mask_of(work.b_producer)
  Work { ..work, is_waiting: false, is_running: true, mask }
}

spec fn Work.restarted(self) -> Work { Work { ..@without_result(), is_waiting: true } }

// What an instruction should be like once a load's wrong guess has been repaired.
spec fn Core.repaired(self, id: Int, load: Int) -> Work {
  work = @work(id)
  if @has_used(id, load) { return work.restarted() }
  if id != load { return work }
  Work { ..work, outcome: Outcome { value: work.replacement }, is_usable: false, is_running: true }
}

// A store keeps its address from the cycle in which it becomes certain.
spec fn Work.made_certain(self, address: u32) -> Work {
  Work { ..self, is_uncertain_store: false, outcome: Outcome { ..@outcome, address } }
}

// The loads that missed a store have been spared. Nothing is undone, and no value changes. Their
// replies have the store's bytes, and they and their users have the guesses of its value.
spec fn Core.has_spared_loads(self, earlier: Core, store: Int) -> Bool {
  @has_committed_as(earlier)
    and @window == earlier.window
    and @fetch_index == earlier.fetch_index
    and every id in @window.oldest..@window.oldest + slot_count {
      @work(id) == @spared_work(earlier, store, id)
    }
}

spec fn Core.spared_work(self, earlier: Core, store: Int, id: Int) -> Work {
  was = earlier.work(id)
  if id <= store or not earlier.has_started(id) { return was }
  mask = was.own_guess
    | @mask_of(was.feeder)
    | @mask_of(was.a_producer)
    | @mask_of(was.b_producer)
    | earlier.compared_mask(id)
  if not earlier.has_missed(id, store) { return Work { ..was, mask } }
  Work {
    ..was,
    mask: mask | earlier.mask_of(earlier.work(store).b_producer),
    replacement: earlier.overwritten(id, was.replacement, store, earlier.address_of(store)),
  }
}

spec fn Core.has_overwritten_replies(self, earlier: Core, loads: Slots, store: Int) -> Bool {
  self == Core { ..earlier, replies: @replies }
    and every id in @window.oldest..@window.oldest + slot_count {
      was = earlier.replies[spec_slot_of(id)]
      replacement = earlier.overwritten(id, was.replacement, store, earlier.address_of(store))
      @replies[spec_slot_of(id)] == if has(loads, id) { Reply { ..was, replacement } } else { was }
    }
}
