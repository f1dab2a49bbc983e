// Guessing a slow load's value, checking the guess, and repairing the damage if it was wrong.
part of machine

// What memory will answer. Nothing may look at it before it arrives. A guess is scored against
// `held`. If it's wrong, its `replacement` also has the bytes of any store that spared the load.
type Reply { held: u32 = 0, replacement: u32 = 0, arrives_at: Int = 0 }

// Gives a slow load a guess for its outcome, and returns false if it has to wait instead.
inline fn Machine.try_guess(edit self, id: Id, reply: Reply) -> Bool {
  spec earlier = (old self).core()
  proved require @window.oldest <= id < @window.next, reply.held == reply.replacement
  claim if result { @core().has_guessed(earlier, id, reply.held) } else { @core() == earlier }

  index = @window.entries[slot_of(id)].index
  if @policy.repair is none or @policy.never_guessed == index { return false }
  if @guesses.count() >= @design.guesses { return false }
  if not @histories[index].is_confident(@design.confidence) { return false }

  // The history only has committed values, so look past this load's earlier runs in the window.
  var skipped = 0
  each_slot(@window.loads & @window.older_than(id), slot => {
    skipped += Int(@window.entries[slot].index == index)
  })

  @window.set_outcome(id, Outcome { value: @histories[index].predict(skipped) })
  @replies[slot_of(id)] = reply
  @guesses.begin(slot_of(id))
  @tallies[index].guesses += 1
  true
}

// A guessed load is due twice: when the miss is noticed, and when memory answers.
inline fn Machine.advance_guess(edit self, id: Id) {
  spec earlier = (old self).core()
  spec guess = earlier.work(id)
  spec is_answered = old @now >= (old @replies)[spec_slot_of(id)].arrives_at
  spec is_refuted = is_answered and guess.outcome.value != guess.held
  proved require earlier.is_sound(),
    earlier.has_started(id),
    guess.own_guess != 0,
    not guess.is_running
  claim @core().is_sound()

  // A wrong guess's bit is freed only once all that rests on it has been restarted or discarded.
  claim (@core().work(id).own_guess == 0) == is_answered
  claim every other in earlier.window.oldest..earlier.window.next {
    if is_refuted and earlier.rests_on(other, id) { not @core().has_started(other) }
  }

  // A right guess undoes nothing, and selective repair undoes nothing else.
  claim if not is_refuted or @policy.repair == :selective {
    @window.next == old @window.next and every other in earlier.window.oldest..earlier.window.next {
      (is_refuted and earlier.rests_on(other, id))
        or @core().has_started(other) == earlier.has_started(other)
    }
  }

  // The claims speak of what rests on the guess, and the code goes by the masks. They agree.
  prove every other in @window.oldest..@window.next {
    earlier.rests_on(other, id) == earlier.has_used(other, id)
  } by {
    earlier.masks_are_truthful(other, id)
  }

  proof earlier.look_at(id)
  reply = @replies[slot_of(id)]
  if @now < reply.arrives_at {
    @window.publish(id)
    @timers.set(id, @now, reply.arrives_at - @now)
    proof moved_on(earlier, @core(), id)
    return
  }

  entry = @window.entries[slot_of(id)]
  if entry.outcome.value == reply.held { @tallies[entry.index].right += 1 } else { @repair(id) }

  // The repair has restarted or discarded each user, before the bit is freed.
  prove every other in earlier.window.oldest..earlier.window.next {
    if is_refuted and earlier.has_used(other, id) { not @core().has_started(other) }
  }

  @confirm(id)
}

// Frees a load's bit, now that its value is the true one.
inline fn Machine.confirm(edit self, load: Id) {
  spec earlier = (old self).core()
  proved require earlier.is_sound(), earlier.has_started(load)
  proved require earlier.work(load).outcome.value == earlier.work(load).replacement
  claim @core().is_sound() and @window == old @window
  claim @core().work(load).own_guess == 0
  claim every id in @window.oldest..@window.next {
    @core().has_started(id) == earlier.has_started(id)
  }

  @guesses.end(slot_of(load))

  // Every mask loses the bit, and no other load's own guess had it.
  spec bit = earlier.work(load).own_guess
  prove every id in @window.oldest..@window.oldest + slot_count {
    was = earlier.work(id)
    @core().work(id) == Work { ..was, mask: was.mask & ~bit, own_guess: was.own_guess & ~bit }
      and (id == load or @core().work(id).own_guess == was.own_guess)
  } by {
    prove id == load or earlier.work(id).own_guess & bit == 0
    union_clears(earlier.work(id).own_guess, 0, 0, 0, 0, bit)
  }

  proof guess_ended(earlier, @core(), load)
}

// Replaces a wrong guess with the true value, which takes `repair_cycles`, and undoes its users.
fn Machine.repair(edit self, load: Id) {
  spec earlier = (old self).core()
  spec guess = earlier.work(load)
  proved require earlier.is_sound(),
    earlier.has_started(load),
    guess.own_guess != 0,
    not guess.is_running
  claim @core().is_sound() and @window.oldest == old @window.oldest

  // Each user of the guess waits again, with no value, guess or timer left from its last try.
  // Nothing else but the load changes, and selective repair discards nothing.
  claim every id in @window.oldest..@window.next { @core().work(id) == earlier.repaired(id, load) }
  claim @window.next == if @policy.repair == :selective { old @window.next } else { load + 1 }

  index = @window.entries[slot_of(load)].index
  @tallies[index].wrong += 1
  @histories[index].lose_confidence()

  users = @guesses.users_of(slot_of(load))
  proof earlier.look_at(load)
  proof earlier.users_are_self_contained(load, users)
  @window.set_outcome(load, Outcome { value: @replies[slot_of(load)].replacement })
  @timers.set(load, @now, @design.repair_cycles)

  // So far, only the load has changed.
  proof others_are_alike(earlier, @core(), load)
  prove @core().work(load) == Work { ..earlier.repaired(load, load), is_usable: guess.is_usable }
  @undo(load, users)
  proof users_restarted(earlier, @core(), load)
  if @policy.repair == :selective { return }

  // Discarding also repeats the later work that had started without the guess.
  @tallies[index].repeated += (@window.younger_than(load) & ~@window.waiting).count_ones()
  @refetch_after(load, index + 1)
}

inline fn Machine.rests_on_guess(self, id: Id) -> Bool {
  if id < @window.oldest { return false }
  @guesses.masks[slot_of(id)] != 0
}
