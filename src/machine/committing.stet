// Making results permanent in program order, and learning from them.
part of machine

inline fn Machine.commit(edit self) {
  proved require @core().is_sound(), @core().has_resolved_branches()
  claim @core().is_up_to_date()
  claim @state.ending is not none or @core().is_sound()

  for done in 0..min(@design.width, @window.size()) {
    invariant @state.ending is not none or @core().is_sound()
    invariant @core().is_up_to_date() and @core().has_resolved_branches()
    invariant @window.oldest == old @window.oldest + done and @window.next == old @window.next

    id = @window.oldest
    if includes(@window.waiting | @timers.running | @uncertain_stores, id) or @has_ended() {
      return
    }

    if @rests_on_guess(id) { return }
    @commit_oldest()
  }
}

inline fn Machine.commit_oldest(edit self) {
  spec earlier = (old self).core()
  spec oldest = earlier.work(earlier.window.oldest)

  // No result becomes permanent, and no fault is delivered, while it depends on a guess.
  proved require earlier.is_sound(), earlier.has_started(@window.oldest)
  proved require not oldest.is_running and oldest.mask == 0
  proved require earlier.has_resolved_branches(), not @has_ended()

  // Nothing after a store becomes permanent, or has its fault delivered, until the store is
  // certain.
  proved require not oldest.is_uncertain_store
  claim before State.commit(_, _, instruction, outcome) {
    instruction == oldest.instruction and outcome == oldest.outcome
  }

  claim @state.ending is not none or @core().is_sound()
  claim @core().is_up_to_date() and @core().has_resolved_branches()
  claim @window.oldest == old @window.oldest + 1 and @window.next == old @window.next

  id = @window.oldest
  entry = @window.entries[slot_of(id)]
  proof {
    earlier.look_at(id)
    earlier.oldest_is_right()
  }

  @state.commit(entry.index, entry.instruction, entry.outcome)
  proof takes_plain_step(earlier, @state)
  if entry.outcome.fault is none { @learn_from(id) }
  @slow_loads &= ~only(id)
  @window.remove_oldest()
  @is_active = true

  // The rest of the window is as it was.
  prove every kept in id + 1..id + slot_count { @core().work(kept) == earlier.work(kept) }

  // Its slot is now the ring's last, and is empty.
  prove @core().work(id + slot_count).is_vacant()
  proof if entry.outcome.fault is none { oldest_committed(earlier, @core()) }
}

// The predictors only learn from committed instructions, so a wrong guess can't teach them.
inline fn Machine.learn_from(edit self, id: Id) {
  claim @core() == (old self).core()

  Entry { index, instruction, outcome, .. } = @window.entries[slot_of(id)]
  match instruction.op.form {
    :load => {
      @histories[index].learn(outcome.value)
      @tallies[index].runs += 1
      @tallies[index].slow += Int(includes(@slow_loads, id))
      @tallies[index].early += Int(includes(@started_early, id))
    }
    :store => @cache.store(outcome.address)
    :branch => {
      edit counter = @branch_counters[index]
      counter = if outcome.value != 0 { min(counter + 1, 3) } else { max(counter, 1) - 1 }
    }
    :halt | :output | :arithmetic => {}
  }
}
