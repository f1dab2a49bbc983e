// Each kind of step keeps the machine sound. A lemma takes the machine before and after the step.
part of machine

// What `is_sound` says of any one slot.
proof fn Core.look_at(self, id: Int) {
  require @is_sound(), @window.oldest <= id < @window.oldest + slot_count
  claim if id < @window.next { @is_sound_at(id) } else { @work(id).is_vacant() }
  claim @is_up_to_date() and @fetch_index == @index_at(@window.next)
}

proof fn others_are_alike(earlier: Core, later: Core, id: Int) {
  spec oldest = earlier.window.oldest

  require later.differs_only_at(earlier, id), oldest <= id < oldest + slot_count

  claim every other in oldest..oldest + slot_count {
    other == id or later.work(other) == earlier.work(other)
  } by {
    earlier.is_by_slot(other)
    later.is_by_slot(other)
    prove spec_slot_of(other) != spec_slot_of(id)
  }
}

proof fn Core.is_by_slot(self, id: Int) { claim @work(id) == @work(spec_slot_of(id)) }

// One instruction changes, and takes back nothing that others may have used.
proof fn one_changed(earlier: Core, later: Core, id: Int) {
  spec was = earlier.work(id)
  spec now = later.work(id)
  spec oldest = earlier.window.oldest

  require earlier.is_sound(), later.window.oldest == oldest, later.has_committed_as(earlier)
  require oldest <= id <= earlier.window.next, later.window.next == max(earlier.window.next, id + 1)
  require every other in oldest..oldest + slot_count {
    other == id or later.work(other) == earlier.work(other)
  }

  require later.is_sound_at(id)
  require if was.is_usable {
    now.is_usable and now.mask == was.mask and now.outcome == was.outcome
  }

  require if id < earlier.window.next { now.has_footprint_of(was) }
  require if id == later.window.next - 1 {
    later.fetch_index == now.successor()
  } else {
    later.fetch_index == earlier.fetch_index and now.successor() == was.successor()
  }

  claim later.is_sound()

  unfold earlier.is_sound()
  unfold later.is_sound()
  prove every other in oldest..later.window.next { later.is_sound_at(other) } by {
    if other != id {
      prove earlier.is_sound_at(other)
      if earlier.has_started_load(other) { load_is_undisturbed(earlier, later, other, 0) }
    }
  }
}

// It's the same instruction, and if it's a certain store, it was before, at the same address.
spec fn Work.has_footprint_of(self, was: Work) -> Bool {
  @instruction == was.instruction
    and @b_producer == was.b_producer
    and @is_uncertain_store == was.is_uncertain_store
    and (@is_uncertain_store
      or @instruction.op.form != :store
      or @outcome.address == was.outcome.address)
}

// A load stays right while its address, its feeder and the stores that it passed stay as they are.
proof fn load_is_undisturbed(earlier: Core, later: Core, id: Int, cleared: Mask) {
  spec was = earlier.work(id)
  spec now = later.work(id)
  spec oldest = earlier.window.oldest

  require earlier.has_started_load(id), later.has_started_load(id), now.held == was.held
  require earlier.has_current_load(id),
    later.has_committed_as(earlier),
    later.window.oldest == oldest
  require now.instruction == was.instruction,
    now.feeder == was.feeder,
    later.a_of(id) == earlier.a_of(id)
  require now.true_value() == was.true_value(), now.own_guess == 0 or was.own_guess != 0
  require now.outcome == was.outcome
    or (was.own_guess != 0 and now.outcome == Outcome { value: was.replacement })
  require was.feeder < id,
    was.feeder < oldest or later.work(was.feeder).outcome == earlier.work(was.feeder).outcome
  require every other in oldest..id { later.work(other).has_footprint_of(earlier.work(other)) }
  require every store in oldest..id {
    source = earlier.work(store).b_producer
    if earlier.has_spared(store, id) and earlier.has_value(source) {
      later.has_value(source)
        and later.b_of(store) == earlier.b_of(store)
        and later.mask_of(source) == earlier.mask_of(source) & ~cleared
    }
  }

  claim later.has_current_load(id)
  claim later.compared_mask(id) == earlier.compared_mask(id) & ~cleared

  unfold earlier.has_current_load(id)
  spared_alike(earlier, later, id, id, cleared)
}

proof fn fetched_one(earlier: Core, later: Core) {
  spec id = earlier.window.next
  spec now = later.work(id)

  require earlier.is_sound(), later.window.next == id + 1, later.differs_only_at(earlier, id)
  require now.is_waiting, now == now.without_result(), now.a_producer < id, now.b_producer < id
  require now.is_uncertain_store == (now.instruction.op.form == :store)
  require now.index == earlier.fetch_index, later.fetch_index == now.successor()
  require now.instruction == meaning.instruction_at(earlier.program, now.index)

  claim later.is_sound()

  others_are_alike(earlier, later, id)
  one_changed(earlier, later, id)
}

proof fn guessed(earlier: Core, recorded: Core, later: Core, id: Int) {
  spec unguessed = recorded.work(id)

  require recorded.has_executed(earlier, id),
    later.has_guessed(recorded, id, unguessed.outcome.value)
  require unguessed.instruction.op.form == :load,
    unguessed.outcome.fault is none,
    unguessed.own_guess == 0,
    unguessed.mask == 0
  require unguessed.feeder < earlier.window.oldest

  claim later.has_executed(earlier, id)
}

proof fn started(earlier: Core, executed: Core, later: Core, id: Int) {
  require earlier.is_sound(), executed.has_executed(earlier, id)
  require has(earlier.window.ready, id)
  require if earlier.work(id).instruction.op.form == :load { earlier.may_load(id) }
  require later.is_step_of(executed, id), later.work(id) == executed.launched(id)
  claim later.is_sound()

  spec was = earlier.work(id)
  prove was.is_waiting
      and earlier.has_value(was.a_producer)
      and earlier.has_value(was.b_producer) by {
    unfold earlier.work(id)
    unfold earlier.work(was.a_producer)
    unfold earlier.work(was.b_producer)
  }

  earlier.look_at(id)
  others_are_alike(earlier, executed, id)
  others_are_alike(executed, later, id)
  prove later.a_of(id) == earlier.a_of(id) and later.b_of(id) == earlier.b_of(id)
  unfold meaning.computed(
    was.instruction,
    earlier.a_of(id),
    earlier.b_of(id),
    earlier.state.memory.size,
  )
  prove if was.instruction.op.form == :load {
    later.has_current_load(id) and later.compared_mask(id) == 0
  } by {
    later.none_spared(id, later.window.oldest, id)
    unfold later.value_left(id, later.window.oldest)
    unfold later.compared_mask_before(id, later.window.oldest)
    unfold later.has_current_load(id)
  }

  one_changed(earlier, later, id)
}

// A timer goes off or is set again, a value is published, or a branch is checked.
proof fn moved_on(earlier: Core, later: Core, id: Int) {
  spec was = earlier.work(id)
  spec now = later.work(id)

  require earlier.is_sound(), later.is_step_of(earlier, id), not was.is_waiting
  require now == Work {
    ..was,
    is_running: now.is_running,
    is_usable: was.is_usable or now.is_usable,
    is_mispredicted: now.has_gone_the_other_way(),
  }

  claim later.is_sound()

  earlier.look_at(id)
  others_are_alike(earlier, later, id)
  if earlier.has_started_load(id) { load_is_undisturbed(earlier, later, id, 0) }
  one_changed(earlier, later, id)
}

// The youngest instruction is a mispredicted branch, and fetch now goes its way.
proof fn turned(earlier: Core, later: Core, id: Int) {
  spec was = earlier.work(id)

  require earlier.is_sound(), earlier.window.oldest <= id, was.is_mispredicted
  require earlier.window.next == id + 1,
    later.window.next == id + 1,
    later.differs_only_at(earlier, id)
  require later.work(id)
    == Work { ..was, is_mispredicted: false, is_fetched_as_taken: was.outcome.value != 0 }
  require later.fetch_index == later.work(id).successor()

  claim later.is_sound()
  claim every other in earlier.window.oldest..id { later.work(other) == earlier.work(other) }

  earlier.look_at(id)
  others_are_alike(earlier, later, id)
  one_changed(earlier, later, id)
}

proof fn became_certain(earlier: Core, spared: Core, later: Core, id: Int) {
  spec was = earlier.work(id)
  spec oldest = earlier.window.oldest

  require earlier.is_sound(), earlier.is_becoming_certain(id)
  require every load in id + 1..earlier.window.next { not earlier.clashes(load, id) }
  require spared.has_spared_loads(earlier, id), later.is_step_of(spared, id)
  require later.work(id) == was.made_certain(earlier.address_of(id))

  claim later.is_sound()

  earlier.look_at(id)
  unfold meaning.computed(
    was.instruction,
    earlier.a_of(id),
    earlier.b_of(id),
    earlier.state.memory.size,
  )
  others_are_alike(spared, later, id)
  prove if not was.is_waiting { later.work(id).outcome == was.outcome }
  prove every other in oldest..oldest + slot_count {
    if other < id or other >= earlier.window.next {
      later.work(other) == earlier.work(other)
    } else {
      other == id
        or later.work(other) == Work {
          ..earlier.work(other),
          mask: later.work(other).mask,
          replacement: later.work(other).replacement,
        }
    }
  }

  prove every other in oldest..later.window.next { later.is_sound_at(other) } by {
    earlier.look_at(other)
    work = earlier.work(other)
    prove later.a_of(other) == earlier.a_of(other) and later.b_of(other) == earlier.b_of(other)
    if earlier.has_started_load(other) { load_survives_certain_store(earlier, later, id, other) }
    mask_survives_certain_store(earlier, spared, later, id, other)
    prove later.has_current_outcome(other)
    prove later.is_certain_for_good(other)
    prove later.keeps_order(other)
    prove later.is_on_path(other)
  }

  unfold earlier.is_sound()
  unfold later.is_sound()
}

// A guess's bit leaves every mask.
proof fn guess_ended(earlier: Core, later: Core, load: Int) {
  spec bit = earlier.work(load).own_guess

  require earlier.is_sound(), earlier.has_started(load)
  require earlier.work(load).outcome.value == earlier.work(load).replacement
  require later.fetch_index == earlier.fetch_index
  require later.window == earlier.window, later.has_committed_as(earlier)
  require every id in earlier.window.oldest..earlier.window.oldest + slot_count {
    was = earlier.work(id)
    later.work(id) == Work { ..was, mask: was.mask & ~bit, own_guess: was.own_guess & ~bit }
      and (id == load or later.work(id).own_guess == was.own_guess)
  }

  claim later.is_sound()

  unfold earlier.is_sound()
  unfold later.is_sound()
  prove every id in later.window.oldest..later.window.next { later.is_sound_at(id) } by {
    work = earlier.work(id)
    prove earlier.is_sound_at(id)
    union_clears(
      work.own_guess,
      earlier.mask_of(work.feeder),
      earlier.mask_of(work.a_producer),
      earlier.mask_of(work.b_producer),
      earlier.compared_mask(id),
      bit,
    )
    if earlier.has_started_load(id) { load_is_undisturbed(earlier, later, id, bit) }
  }
}

// A wrong guess is taken back, and its users wait again.
proof fn users_restarted(earlier: Core, later: Core, load: Int) {
  require earlier.is_sound(), earlier.has_started(load), earlier.work(load).own_guess != 0
  require later.window.oldest == earlier.window.oldest, later.window.next == earlier.window.next
  require later.has_committed_as(earlier), later.fetch_index == earlier.fetch_index
  require every id in earlier.window.oldest..earlier.window.oldest + slot_count {
    later.work(id) == earlier.repaired(id, load)
  }

  claim later.is_sound()

  unfold earlier.is_sound()
  unfold later.is_sound()
  prove earlier.is_sound_at(load)
  prove earlier.mask_of(load) != 0
  prove every id in later.window.oldest..later.window.next {
    later.work(id).has_footprint_of(earlier.work(id))
  }

  prove every id in later.window.oldest..later.window.next { later.is_sound_at(id) } by {
    work = earlier.work(id)
    prove earlier.is_sound_at(id)
    if not work.is_waiting and not earlier.has_used(id, load) {
      earlier.sources_are_untouched(id, load)
      if earlier.has_started_load(id) { load_is_undisturbed(earlier, later, id, 0) }
    }
  }
}

// All the work after `last` is discarded.
proof fn younger_discarded(earlier: Core, later: Core, last: Int) {
  require earlier.is_sound(), earlier.window.oldest <= last < earlier.window.next
  require later.window.oldest == earlier.window.oldest, later.window.next == last + 1
  require later.fetch_index == earlier.work(last).successor()
  require later.has_committed_as(earlier)
  require every id in earlier.window.oldest..earlier.window.oldest + slot_count {
    if id <= last { later.work(id) == earlier.work(id) } else { later.work(id).is_vacant() }
  }

  claim later.is_sound()

  unfold earlier.is_sound()
  unfold later.is_sound()
  prove every id in later.window.oldest..later.window.next { later.is_sound_at(id) } by {
    prove earlier.is_sound_at(id)
    if earlier.has_started_load(id) { load_is_undisturbed(earlier, later, id, 0) }
  }
}
