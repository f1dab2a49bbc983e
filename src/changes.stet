// The words in which the machine's steps say what they change.
part of machine

spec fn Core.has_committed_as(self, earlier: Core) -> Bool {
  @program == earlier.program
    and @limit == earlier.limit
    and @allows_early_loads == earlier.allows_early_loads
    and @state == earlier.state
    and @window.oldest == earlier.window.oldest
}

// Nothing has changed but one instruction that was already in the window.
spec fn Core.is_step_of(self, earlier: Core, id: Int) -> Bool {
  earlier.window.oldest <= id < earlier.window.next
    and @window.next == earlier.window.next
    and @fetch_index == earlier.fetch_index
    and @differs_only_at(earlier, id)
}

spec fn Core.differs_only_at(self, earlier: Core, id: Int) -> Bool {
  @has_committed_as(earlier)
    and agree(@window.waiting, earlier.window.waiting, id)
    and agree(@window.usable, earlier.window.usable, id)
    and agree(@running, earlier.running, id)
    and agree(@mispredicted, earlier.mispredicted, id)
    and agree(@fetched_as_taken, earlier.fetched_as_taken, id)
    and agree(@unplaced, earlier.unplaced, id)
    and every slot in 0..slot_count { slot == place(id) or @stores_the_same(earlier, slot) }
}

spec fn Core.stores_the_same(self, earlier: Core, slot: window.Slot) -> Bool {
  Entry { ..@window.entries[slot], consumers: 0 }
      == Entry { ..earlier.window.entries[slot], consumers: 0 }
    and @guesses.masks[slot] == earlier.guesses.masks[slot]
    and @guesses.own[slot] == earlier.guesses.own[slot]
    and @feeders[slot] == earlier.feeders[slot]
    and @replies[slot] == earlier.replies[slot]
}

spec fn agree(a: Slots, b: Slots, apart_from: Int) -> Bool {
  every slot in 0..slot_count { slot == place(apart_from) or has(a, slot) == has(b, slot) }
}

// Only its outcome, its mask and its guess have changed.
spec fn Core.has_executed(self, earlier: Core, id: Int) -> Bool {
  Work { instruction, outcome, reply, feeder, own_guess, mask, .. } = @work(id)
  @is_step_of(earlier, id)
    and @work(id) == Work { ..earlier.work(id), outcome, reply, feeder, own_guess, mask }
    and feeder < id
    and earlier.has_value(feeder)
    and mask == own_guess | earlier.mask_of(feeder)
    and if instruction.op.form == :load {
      earlier.is_right_load(id, @work(id))
    } else {
      own_guess == 0
        and feeder < @window.oldest
        and outcome
          == meaning.computed(instruction, earlier.a_of(id), earlier.b_of(id), @state.memory.size)
    }
}

// It has a guess for its outcome, and its true value is put by until memory answers.
spec fn Core.has_guessed(self, earlier: Core, id: Int, reply: u32) -> Bool {
  Work { outcome, own_guess, .. } = @work(id)
  was = earlier.work(id)
  @is_step_of(earlier, id)
    and own_guess != 0
    and @work(id) == Work {
      ..was,
      outcome: Outcome { value: outcome.value },
      reply,
      own_guess,
      mask: was.mask | own_guess,
    }
}

spec fn Core.launched(self, id: Int) -> Work {
  work = @work(id)
  mask = work.mask | @mask_of(work.a_producer) | @mask_of(work.b_producer)
  Work { ..work, is_waiting: false, is_running: true, mask }
}
