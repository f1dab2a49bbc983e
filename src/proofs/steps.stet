// Each kind of step keeps the machine sound. A lemma takes the machine before and after the step.
part of machine

spec fn Core.has_committed_as(self, earlier: Core) -> Bool {
  @program == earlier.program
    and @limit == earlier.limit
    and @state == earlier.state
    and @window.oldest == earlier.window.oldest
}

spec fn Core.differs_only_at(self, earlier: Core, id: Int) -> Bool {
  @has_committed_as(earlier)
    and agree(@window.waiting, earlier.window.waiting, id)
    and agree(@window.usable, earlier.window.usable, id)
    and agree(@running, earlier.running, id)
    and agree(@mispredicted, earlier.mispredicted, id)
    and agree(@fetched_as_taken, earlier.fetched_as_taken, id)
    and agree(@unplaced, earlier.unplaced, id)
    and every slot in 0..slot_count { slot == place(id) or @stores_the_same(earlier, slot) }
}

spec fn Core.stores_the_same(self, earlier: Core, slot: window.Slot) -> Bool {
  Entry { ..@window.entries[slot], consumers: 0 }
      == Entry { ..earlier.window.entries[slot], consumers: 0 }
    and @guesses.masks[slot] == earlier.guesses.masks[slot]
    and @guesses.own[slot] == earlier.guesses.own[slot]
    and @feeders[slot] == earlier.feeders[slot]
    and @replies[slot] == earlier.replies[slot]
}

spec fn agree(a: Slots, b: Slots, apart_from: Int) -> Bool {
  every slot in 0..slot_count { slot == place(apart_from) or has(a, slot) == has(b, slot) }
}

proof fn others_are_alike(earlier: Core, later: Core, id: Int) {
  spec oldest = earlier.window.oldest

  require later.differs_only_at(earlier, id), oldest <= id < oldest + slot_count

  claim every other in oldest..oldest + slot_count {
    other == id or later.work(other) == earlier.work(other)
  } by {
    earlier.is_by_slot(other)
    later.is_by_slot(other)
    prove place(other) != place(id)
    unfold earlier.work(place(other))
    unfold later.work(place(other))
  }
}

proof fn Core.is_by_slot(self, id: Int) {
  claim @work(id) == @work(place(id))

  unfold @work(id)
  unfold @work(place(id))
}

// One instruction changes, and takes back nothing that others may have used.
proof fn one_changed(earlier: Core, later: Core, id: Int) {
  spec was = earlier.work(id)
  spec now = later.work(id)
  spec oldest = earlier.window.oldest

  require earlier.is_sound(), later.window.oldest == oldest, later.has_committed_as(earlier)
  require oldest <= id <= earlier.window.next, later.window.next == max(earlier.window.next, id + 1)
  require every other in oldest..oldest + slot_count {
    other == id or later.work(other) == earlier.work(other)
  }

  require later.is_sound_at(id)
  require if was.is_usable {
    now.is_usable and now.mask == was.mask and now.outcome == was.outcome
  }

  require if id < earlier.window.next { now.has_footprint_of(was) }
  require if id == later.window.next - 1 {
    later.fetch_index == now.successor()
  } else {
    later.fetch_index == earlier.fetch_index and now.successor() == was.successor()
  }

  claim later.is_sound()

  unfold earlier.is_sound()
  unfold later.is_sound()
  prove every other in oldest..later.window.next { later.is_sound_at(other) } by {
    if other != id {
      prove earlier.is_sound_at(other)
      if earlier.has_started_load(other) { load_is_undisturbed(earlier, later, other) }
    }
  }
}

spec fn Core.has_started_load(self, id: Int) -> Bool {
  @has_started(id) and @work(id).instruction.op.form == :load
}

// It's the same instruction, and if it was a placed store, it still is, at the same address.
spec fn Work.has_footprint_of(self, was: Work) -> Bool {
  @instruction == was.instruction
    and (was.is_unplaced
      or (not @is_unplaced
        and (@instruction.op.form != :store or @outcome.address == was.outcome.address)))
}

// A load stays right while its address, its feeder and the stores that it passed stay as they are.
proof fn load_is_undisturbed(earlier: Core, later: Core, id: Int) {
  spec was = earlier.work(id)
  spec now = later.work(id)
  spec oldest = earlier.window.oldest

  require earlier.has_current_load(id),
    later.has_committed_as(earlier),
    later.window.oldest == oldest
  require now.instruction == was.instruction,
    now.feeder == was.feeder,
    later.a_of(id) == earlier.a_of(id)
  require now.true_value() == was.true_value(), now.own_guess == 0 or was.own_guess != 0
  require now.outcome == was.outcome
    or (was.own_guess != 0 and now.outcome == Outcome { value: was.reply })
  require was.feeder < id,
    was.feeder < oldest or later.work(was.feeder).outcome == earlier.work(was.feeder).outcome
  require every other in oldest..id { later.work(other).has_footprint_of(earlier.work(other)) }

  claim later.has_current_load(id)

  unfold earlier.has_current_load(id)
  unfold later.has_current_load(id)
}

spec fn Core.is_step_of(self, earlier: Core, id: Int) -> Bool {
  earlier.window.oldest <= id < earlier.window.next
    and @window.next == earlier.window.next
    and @fetch_index == earlier.fetch_index
    and @differs_only_at(earlier, id)
}

proof fn fetched_one(earlier: Core, later: Core) {
  spec id = earlier.window.next
  spec now = later.work(id)

  require earlier.is_sound(), later.window.next == id + 1, later.differs_only_at(earlier, id)
  require now.is_waiting, now == now.without_result(), now.a_producer < id, now.b_producer < id
  require now.is_unplaced == (now.instruction.op.form == :store)
  require now.index == earlier.fetch_index, later.fetch_index == now.successor()
  require now.instruction == meaning.instruction_at(earlier.program, now.index)

  claim later.is_sound()

  earlier.look_at(id)
  others_are_alike(earlier, later, id)
  one_changed(earlier, later, id)
}

// Only its outcome, its mask and its guess have changed.
spec fn Core.has_executed(self, earlier: Core, id: Int) -> Bool {
  Work { instruction, outcome, reply, feeder, own_guess, mask, .. } = @work(id)
  @is_step_of(earlier, id)
    and @work(id) == Work { ..earlier.work(id), outcome, reply, feeder, own_guess, mask }
    and feeder < id
    and earlier.has_value(feeder)
    and mask == own_guess | earlier.mask_of(feeder)
    and if instruction.op.form == :load {
      earlier.is_right_load(id, @work(id))
    } else {
      own_guess == 0
        and feeder < @window.oldest
        and outcome
          == meaning.computed(instruction, earlier.a_of(id), earlier.b_of(id), @state.memory.size)
    }
}

// It has a guess for its outcome, and its true value is put by until memory answers.
spec fn Core.has_guessed(self, earlier: Core, id: Int, reply: u32) -> Bool {
  Work { outcome, own_guess, .. } = @work(id)
  was = earlier.work(id)
  @is_step_of(earlier, id)
    and own_guess != 0
    and @work(id) == Work {
      ..was,
      outcome: Outcome { value: outcome.value },
      reply,
      own_guess,
      mask: was.mask | own_guess,
    }
}

proof fn guessed(earlier: Core, recorded: Core, later: Core, id: Int) {
  spec unguessed = recorded.work(id)

  require recorded.has_executed(earlier, id),
    later.has_guessed(recorded, id, unguessed.outcome.value)
  require unguessed.instruction.op.form == :load,
    unguessed.outcome.fault is none,
    unguessed.own_guess == 0,
    unguessed.mask == 0
  require unguessed.feeder < earlier.window.oldest

  claim later.has_executed(earlier, id)
}

spec fn Core.launched(self, id: Int) -> Work {
  work = @work(id)
  mask = work.mask | @mask_of(work.a_producer) | @mask_of(work.b_producer)
  Work { ..work, is_waiting: false, is_running: true, mask }
}

proof fn started(earlier: Core, executed: Core, later: Core, id: Int) {
  require earlier.is_sound(), executed.has_executed(earlier, id)
  require has(earlier.window.ready, id)
  require later.is_step_of(executed, id), later.work(id) == executed.launched(id)
  claim later.is_sound()

  spec was = earlier.work(id)
  prove was.is_waiting
      and earlier.has_value(was.a_producer)
      and earlier.has_value(was.b_producer) by {
    unfold earlier.work(id)
    unfold earlier.work(was.a_producer)
    unfold earlier.work(was.b_producer)
  }

  earlier.look_at(id)
  others_are_alike(earlier, executed, id)
  others_are_alike(executed, later, id)
  prove later.a_of(id) == earlier.a_of(id) and later.b_of(id) == earlier.b_of(id)
  unfold meaning.computed(
    was.instruction,
    earlier.a_of(id),
    earlier.b_of(id),
    earlier.state.memory.size,
  )
  prove if was.instruction.op.form == :load { later.has_current_load(id) } by {
    unfold later.has_current_load(id)
  }

  one_changed(earlier, later, id)
}

// A timer goes off or is set again, a value is published, or a branch is checked.
proof fn moved_on(earlier: Core, later: Core, id: Int) {
  spec was = earlier.work(id)
  spec now = later.work(id)

  require earlier.is_sound(), later.is_step_of(earlier, id), not was.is_waiting
  require now == Work {
    ..was,
    is_running: now.is_running,
    is_usable: was.is_usable or now.is_usable,
    is_mispredicted: now.has_gone_the_other_way(),
  }

  claim later.is_sound()

  earlier.look_at(id)
  others_are_alike(earlier, later, id)
  if earlier.has_started_load(id) { load_is_undisturbed(earlier, later, id) }
  one_changed(earlier, later, id)
}

// The youngest instruction is a mispredicted branch, and fetch now goes its way.
proof fn turned(earlier: Core, later: Core, id: Int) {
  spec was = earlier.work(id)

  require earlier.is_sound(), earlier.window.oldest <= id, was.is_mispredicted
  require earlier.window.next == id + 1,
    later.window.next == id + 1,
    later.differs_only_at(earlier, id)
  require later.work(id)
    == Work { ..was, is_mispredicted: false, is_fetched_as_taken: was.outcome.value != 0 }
  require later.fetch_index == later.work(id).successor()

  claim later.is_sound()
  claim every other in earlier.window.oldest..id { later.work(other) == earlier.work(other) }

  earlier.look_at(id)
  others_are_alike(earlier, later, id)
  one_changed(earlier, later, id)
}

proof fn placed(earlier: Core, later: Core, id: Int) {
  spec was = earlier.work(id)
  spec address = meaning.word(earlier.a_of(id) + was.instruction.k)

  require earlier.is_sound(), later.is_step_of(earlier, id), was.is_unplaced
  require earlier.has_value(was.a_producer), earlier.mask_of(was.a_producer) == 0
  require later.work(id)
    == Work { ..was, is_unplaced: false, outcome: Outcome { ..was.outcome, address } }

  claim later.is_sound()

  earlier.look_at(id)
  unfold meaning.computed(
    was.instruction,
    earlier.a_of(id),
    earlier.b_of(id),
    earlier.state.memory.size,
  )
  others_are_alike(earlier, later, id)
  one_changed(earlier, later, id)
}

// A guess is only in the masks of later instructions, which have all the guesses that it rests on.
proof fn Core.guess_flows_forward(self, load: Int, id: Int) {
  require @is_sound(), @window.oldest <= load < @window.next, id < @window.next
  decreases max(id - @window.oldest + 1, 0)
  claim if @mask_of(id) & @work(load).own_guess != 0 {
    load <= id and @mask_of(load) & ~@mask_of(id) == 0
  }

  if id >= @window.oldest and id != load {
    unfold @is_sound()
    work = @work(id)
    prove @has_exact_mask(id)
    prove work.own_guess & @work(load).own_guess == 0 by {
      unfold @work(id)
      unfold @work(load)
    }

    if not work.is_waiting {
      @guess_flows_forward(load, work.a_producer)
      @guess_flows_forward(load, work.b_producer)
      @guess_flows_forward(load, work.feeder)
      union_flows(
        work.own_guess,
        @mask_of(work.feeder),
        @mask_of(work.a_producer),
        @mask_of(work.b_producer),
        @work(load).own_guess,
        @mask_of(load),
      )
    }
  }
}

// The masks find just the instructions that really rest on a guess.
proof fn Core.masks_are_truthful(self, id: Int, load: Int) {
  require @is_sound(), @has_started(load), @work(load).own_guess != 0, id < @window.next
  decreases max(id - @window.oldest + 1, 0)
  claim @rests_on(id, load) == (id >= @window.oldest and @has_used(id, load))

  unfold @rests_on(id, load)
  @guess_flows_forward(load, id)
  if id > load {
    work = @work(id)
    @look_at(id)
    prove work.own_guess & @work(load).own_guess == 0
        and @mask_of(load) & @work(load).own_guess != 0 by {
      unfold @work(id)
      unfold @work(load)
    }

    if not work.is_waiting {
      @masks_are_truthful(work.a_producer, load)
      @masks_are_truthful(work.b_producer, load)
      @masks_are_truthful(work.feeder, load)
      union_flows(
        work.own_guess,
        @mask_of(work.feeder),
        @mask_of(work.a_producer),
        @mask_of(work.b_producer),
        @work(load).own_guess,
        0,
      )
    }
  }
}

proof fn union_flows(own: Mask, a: Mask, b: Mask, c: Mask, bit: Mask, some_of: Mask) {
  spec all = own | a | b | c
  claim (all & bit != 0) == (own & bit != 0 or a & bit != 0 or b & bit != 0 or c & bit != 0)
  claim if some_of & ~a == 0 or some_of & ~b == 0 or some_of & ~c == 0 { some_of & ~all == 0 }
}

// A guess's bit leaves every mask.
proof fn guess_ended(earlier: Core, later: Core, load: Int) {
  spec bit = earlier.work(load).own_guess

  require earlier.is_sound(), earlier.has_started(load)
  require earlier.work(load).outcome.value == earlier.work(load).reply
  require later.fetch_index == earlier.fetch_index
  require later.window == earlier.window, later.has_committed_as(earlier)
  require every id in earlier.window.oldest..earlier.window.oldest + slot_count {
    was = earlier.work(id)
    later.work(id) == Work { ..was, mask: was.mask & ~bit, own_guess: was.own_guess & ~bit }
      and (id == load or later.work(id).own_guess == was.own_guess)
  }

  claim later.is_sound()

  unfold earlier.is_sound()
  unfold later.is_sound()
  prove every id in later.window.oldest..later.window.next { later.is_sound_at(id) } by {
    work = earlier.work(id)
    prove earlier.is_sound_at(id)
    union_clears(
      work.own_guess,
      earlier.mask_of(work.feeder),
      earlier.mask_of(work.a_producer),
      earlier.mask_of(work.b_producer),
      bit,
    )
    if earlier.has_started_load(id) { load_is_undisturbed(earlier, later, id) }
  }
}

proof fn union_clears(own: Mask, a: Mask, b: Mask, c: Mask, bit: Mask) {
  claim (own | a | b | c) & ~bit == (own & ~bit) | (a & ~bit) | (b & ~bit) | (c & ~bit)
  claim if own & bit == 0 { own & ~bit == own }
}

// A wrong guess is taken back, and its users wait again.
proof fn users_restarted(earlier: Core, later: Core, load: Int) {
  require earlier.is_sound(), earlier.has_started(load), earlier.work(load).own_guess != 0
  require later.window.oldest == earlier.window.oldest, later.window.next == earlier.window.next
  require later.has_committed_as(earlier), later.fetch_index == earlier.fetch_index
  require every id in earlier.window.oldest..earlier.window.oldest + slot_count {
    later.work(id) == earlier.repaired(id, load)
  }

  claim later.is_sound()

  unfold earlier.is_sound()
  unfold later.is_sound()
  prove earlier.is_sound_at(load)
  prove earlier.mask_of(load) != 0
  prove every id in later.window.oldest..later.window.next {
    later.work(id).has_footprint_of(earlier.work(id))
  }

  prove every id in later.window.oldest..later.window.next { later.is_sound_at(id) } by {
    work = earlier.work(id)
    prove earlier.is_sound_at(id)
    if not work.is_waiting and not earlier.has_used(id, load) {
      earlier.sources_are_spared(id, load)
      if earlier.has_started_load(id) { load_is_undisturbed(earlier, later, id) }
    }
  }
}

proof fn Core.sources_are_spared(self, id: Int, load: Int) {
  spec work = @work(id)

  require @is_sound(), @has_started(id), @has_started(load), not @has_used(id, load)
  require @work(load).own_guess != 0

  claim @is_spared(work.feeder, load),
    @is_spared(work.a_producer, load),
    @is_spared(work.b_producer, load)

  unfold @is_sound()
  prove @has_exact_mask(id)
  prove @mask_of(load) & @work(load).own_guess != 0 by { unfold @work(load) }
  @guess_flows_forward(load, work.feeder)
  @guess_flows_forward(load, work.a_producer)
  @guess_flows_forward(load, work.b_producer)
  union_flows(
    work.own_guess,
    @mask_of(work.feeder),
    @mask_of(work.a_producer),
    @mask_of(work.b_producer),
    @work(load).own_guess,
    0,
  )
}

spec fn Core.is_spared(self, id: Int, load: Int) -> Bool {
  id < @window.oldest or (id != load and not @has_used(id, load))
}

// All the work after `last` is discarded.
proof fn younger_discarded(earlier: Core, later: Core, last: Int) {
  require earlier.is_sound(), earlier.window.oldest <= last < earlier.window.next
  require later.window.oldest == earlier.window.oldest, later.window.next == last + 1
  require later.fetch_index == earlier.work(last).successor()
  require later.has_committed_as(earlier)
  require every id in earlier.window.oldest..earlier.window.oldest + slot_count {
    if id <= last { later.work(id) == earlier.work(id) } else { later.work(id).is_vacant() }
  }

  claim later.is_sound()

  unfold earlier.is_sound()
  unfold later.is_sound()
  prove every id in later.window.oldest..later.window.next { later.is_sound_at(id) } by {
    prove earlier.is_sound_at(id)
    if earlier.has_started_load(id) { load_is_undisturbed(earlier, later, id) }
  }
}

// The oldest instruction is committed.
proof fn oldest_committed(earlier: Core, later: Core) {
  spec oldest = earlier.window.oldest

  require earlier.is_sound(), earlier.has_started(oldest), earlier.work(oldest).mask == 0
  require later.window.oldest == oldest + 1, later.window.next == earlier.window.next
  require every id in oldest + 1..oldest + slot_count { later.work(id) == earlier.work(id) }
  require later.work(oldest + slot_count).is_vacant()
  require later.has_memory_after(earlier)
  require later.program == earlier.program,
    later.fetch_index == earlier.fetch_index,
    later.is_up_to_date()
  require later.index_at(oldest + 1) == earlier.work(oldest).successor()
  require every register in 0..register_count {
    later.state.registers[register]
      == if register == earlier.work(oldest).instruction.d and register != 0 {
        earlier.work(oldest).outcome.value
      } else {
        earlier.state.registers[register]
      }
  }

  claim later.is_sound()

  unfold earlier.is_sound()
  unfold later.is_sound()
  prove every id in later.window.oldest..later.window.next { later.is_sound_at(id) } by {
    prove earlier.is_sound_at(id)
    earlier.reads_from_oldest(id)
    prove later.a_of(id) == earlier.a_of(id) and later.b_of(id) == earlier.b_of(id)
    if earlier.has_started_load(id) { load_survives_commit(earlier, later, id) }
  }
}

spec fn Core.has_memory_after(self, earlier: Core) -> Bool {
  Work { instruction, outcome, .. } = earlier.work(earlier.window.oldest)
  @state.memory.size == earlier.state.memory.size and every at in 0..@state.memory.size {
    @state.memory[at] == meaning.byte_after(earlier.state.memory, instruction.op, outcome, at)
  }
}

// If its feeder is committed, memory now has its bytes. Any other store leaves them alone.
proof fn load_survives_commit(earlier: Core, later: Core, id: Int) {
  spec oldest = earlier.window.oldest

  require earlier.has_current_load(id), oldest < id, later.window.oldest == oldest + 1
  require later.has_memory_after(earlier),
    later.a_of(id) == earlier.a_of(id),
    earlier.work(id).feeder < id
  require every other in oldest + 1..id + 1 { later.work(other) == earlier.work(other) }

  claim later.has_current_load(id)

  unfold earlier.has_current_load(id)
  unfold later.has_current_load(id)
  spec work = earlier.work(id)
  prove later.work(id) == work
  cases work.feeder < oldest, work.feeder == oldest, meaning.size_of(work.instruction.op) == 1
}

// Committing the oldest instruction is the plain run's next step.
proof fn takes_plain_step(earlier: Core, state: State) {
  spec id = earlier.window.oldest
  spec oldest = earlier.work(id)
  spec plain = meaning.run(earlier.program, id + 1)

  require earlier.is_sound(), earlier.has_started(id), earlier.state.ending is none
  require oldest.mask == 0, not oldest.is_running, not oldest.is_mispredicted
  require state.is_after(earlier.state, oldest.index, oldest.instruction, oldest.outcome)

  claim plain.matches(state)
  claim if oldest.outcome.fault is none { plain.index == oldest.successor() }

  earlier.look_at(id)
  earlier.oldest_is_right()
  unfold meaning.run(earlier.program, id + 1)
  prove plain == meaning.step(meaning.run(earlier.program, id), oldest.instruction)
  cases oldest.outcome.fault is none
}

// An instruction that rests on no guess, and has nothing older, has the outcome of the permanent
// state.
proof fn Core.oldest_is_right(self) {
  spec oldest = @work(@window.oldest)

  require @is_sound(), @has_started(@window.oldest), oldest.mask == 0

  claim oldest.outcome == meaning.outcome_of(oldest.instruction, @state.registers, @state.memory)

  @look_at(@window.oldest)
  unfold @has_current_load(@window.oldest)
}

// An operand that comes from the oldest instruction is in the register that it writes, and one
// that's already committed isn't.
proof fn Core.reads_from_oldest(self, id: Int) {
  spec oldest = @window.oldest
  spec written = @work(oldest).instruction.d
  spec work = @work(id)

  require oldest < id < @window.next

  claim if work.a_producer <= oldest {
    (work.a_producer == oldest) == (work.instruction.a == written and written != 0)
  }

  claim if work.b_producer <= oldest {
    (work.b_producer == oldest) == (work.instruction.b == written and written != 0)
  }

  unfold @work(oldest)
  unfold @work(id)
}

spec fn Core.id_in(self, slot: Int) -> Int { @window.oldest + place(slot - @window.oldest) }

// What `is_sound` says of any one slot.
proof fn Core.look_at(self, id: Int) {
  require @is_sound(), @window.oldest <= id < @window.oldest + slot_count
  claim if id < @window.next { @is_sound_at(id) } else { @work(id).is_vacant() }
  claim @is_up_to_date() and @fetch_index == @index_at(@window.next)

  unfold @is_sound()
}

proof fn Core.guess_is_followed(self, load: window.Slot, user: window.Slot) {
  spec masks = @guesses.masks

  require @is_sound(), masks[user] & @guesses.own[load] != 0

  claim @id_in(load) <= @id_in(user) < @window.next and masks[load] & ~masks[user] == 0

  @look_at(@id_in(load))
  @look_at(@id_in(user))
  prove @work(@id_in(load)).own_guess == @guesses.own[load]
      and @work(@id_in(load)).mask == masks[load] by {
    unfold @work(@id_in(load))
  }

  prove @work(@id_in(user)).mask == masks[user] by { unfold @work(@id_in(user)) }
  @guess_flows_forward(@id_in(load), @id_in(user))
}

// Dropping the guesses of all later work, or of a guess's users, disturbs nothing else.
proof fn Core.younger_are_self_contained(self, last: Int, slots: Slots) {
  require @is_sound()
  require every id in @window.oldest..@window.oldest + slot_count {
    has(slots, id) == (last < id < @window.next)
  }

  claim @guesses.is_self_contained(slots)

  prove every load in 0..slot_count {
    every user in 0..slot_count {
      if has(slots, load) and @guesses.masks[user] & @guesses.own[load] != 0 { has(slots, user) }
    }
  } by {
    @guess_is_followed(load, user)
    prove has(slots, @id_in(load))
    prove has(slots, @id_in(user))
  }
}

proof fn Core.users_are_self_contained(self, guess: Int, users: Slots) {
  spec bit = @guesses.own[place(guess)]

  require @is_sound(), @has_started(guess)
  require every slot in 0..slot_count {
    has(users, slot) == (slot != place(guess) and @guesses.masks[slot] & bit != 0)
  }

  claim @guesses.is_self_contained(users)
  claim every id in @window.oldest..@window.oldest + slot_count {
    has(users, id) == @has_used(id, guess) and (not has(users, id) or guess < id < @window.next)
  }

  prove every load in 0..slot_count {
    every user in 0..slot_count {
      if has(users, load) and @guesses.masks[user] & @guesses.own[load] != 0 { has(users, user) }
    }
  } by {
    @guess_is_followed(load, user)
    @guess_is_followed(place(guess), load)
    union_flows(@guesses.masks[user], @guesses.masks[load], 0, 0, bit, 0)
  }

  prove every id in @window.oldest..@window.oldest + slot_count {
    has(users, id) == @has_used(id, guess) and (not has(users, id) or guess < id < @window.next)
  } by {
    unfold @work(id)
    unfold @work(guess)
    prove has(users, id) == has(users, place(id))
    if has(users, id) { @guess_is_followed(place(guess), place(id)) }
  }
}
