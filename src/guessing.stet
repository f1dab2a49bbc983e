// Guessing a slow load's value, checking the guess, and repairing the damage if it was wrong.
part of machine

// What memory will answer. Nothing may look at the value before it arrives.
type Reply { value: u32 = 0, arrives_at: Int = 0 }

// Gives a slow load a guess for its outcome, and returns false if it has to wait instead.
inline fn Machine.try_guess(edit self, id: Id, reply: Reply) -> Bool {
  index = @window.entries[slot_of(id)].index
  if @policy.repair is none or @policy.never_guessed == index { return false }
  if @guesses.count() >= @design.guesses { return false }
  if not @histories[index].is_confident(@design.confidence) { return false }

  // The history only has committed values, so look past this load's earlier runs in the window.
  var skipped = 0
  each_slot(@window.loads & @window.older_than(id), slot => {
    skipped += Int(@window.entries[slot].index == index)
  })

  @window.set_outcome(id, Outcome { value: @histories[index].predict(skipped) })
  @replies[slot_of(id)] = reply
  @guesses.begin(slot_of(id))
  @tallies[index].guesses += 1
  true
}

// A guessed load is due twice: when the miss is noticed, and when memory answers.
inline fn Machine.advance_guess(edit self, id: Id) {
  reply = @replies[slot_of(id)]
  if @now < reply.arrives_at {
    @window.publish(id)
    @timers.set(id, @now, reply.arrives_at - @now)
    return
  }

  entry = @window.entries[slot_of(id)]
  if entry.outcome.value == reply.value {
    @tallies[entry.index].right += 1
  } else {
    @repair(id, reply.value)
  }

  @guesses.end(slot_of(id))
}

fn Machine.repair(edit self, load: Id, true_value: u32) {
  // Selective repair makes every user of the guess run again, and nothing else, and discards
  // nothing.
  claim if @policy.repair == :selective {
    @window.waiting == (old @window.waiting) | (old @guesses).users_of(slot_of(load))
      and @window.next == old @window.next
  }

  index = @window.entries[slot_of(load)].index
  users = @guesses.users_of(slot_of(load))
  is_selective = @policy.repair == :selective
  undone = if is_selective { users } else { @window.younger_than(load) & ~@window.waiting }

  edit tally = @tallies[index]
  tally.wrong += 1
  tally.repeated += undone.count_ones()
  each_slot(users, slot => {
    tally.false_faults += Int(@window.entries[slot].outcome.fault is not none)
  })

  @histories[index].lose_confidence()

  @window.set_outcome(load, Outcome { value: true_value })
  @timers.set(load, @now, @design.repair_cycles)
  @window.withdraw(load, users)
  if is_selective { @cancel(users) } else { @refetch_after(load, index + 1) }
}
