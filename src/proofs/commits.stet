// Committing the oldest instruction takes the plain run's next step, and keeps the machine sound.
part of machine

// An instruction that rests on no guess, and has nothing older, has the outcome of the permanent
// state.
proof fn Core.oldest_is_right(self) {
  spec oldest = @work(@window.oldest)

  require @is_sound(), @has_started(@window.oldest), oldest.mask == 0

  claim oldest.outcome == meaning.outcome_of(oldest.instruction, @state.registers, @state.memory)

  @look_at(@window.oldest)
  unfold @has_current_load(@window.oldest)
  unfold @value_left(@window.oldest, @window.oldest)
}

// Committing the oldest instruction is the plain run's next step.
proof fn takes_plain_step(earlier: Core, state: State) {
  spec id = earlier.window.oldest
  spec oldest = earlier.work(id)
  spec plain = meaning.run(earlier.program, id + 1)

  require earlier.is_sound(), earlier.has_started(id), earlier.state.ending is none
  require oldest.mask == 0, not oldest.is_running, not oldest.is_mispredicted
  require state.is_after(earlier.state, oldest.index, oldest.instruction, oldest.outcome)

  claim plain.matches(state)
  claim if oldest.outcome.fault is none { plain.index == oldest.successor() }

  earlier.look_at(id)
  earlier.oldest_is_right()
  unfold meaning.run(earlier.program, id + 1)
}

// The oldest instruction is committed.
proof fn oldest_committed(earlier: Core, later: Core) {
  spec oldest = earlier.window.oldest

  require earlier.is_sound(), earlier.has_started(oldest), earlier.work(oldest).mask == 0
  require not earlier.work(oldest).is_uncertain_store,
    later.early_loads == earlier.early_loads,
    later.compare_values == earlier.compare_values
  require later.window.oldest == oldest + 1, later.window.next == earlier.window.next
  require every id in oldest + 1..oldest + slot_count { later.work(id) == earlier.work(id) }
  require later.work(oldest + slot_count).is_vacant()
  require later.has_memory_after(earlier)
  require later.program == earlier.program,
    later.fetch_index == earlier.fetch_index,
    later.is_up_to_date()
  require later.index_at(oldest + 1) == earlier.work(oldest).successor()
  require every register in 0..register_count {
    later.state.registers[register]
      == if register == earlier.work(oldest).instruction.d and register != 0 {
        earlier.work(oldest).outcome.value
      } else {
        earlier.state.registers[register]
      }
  }

  claim later.is_sound()

  unfold earlier.is_sound()
  unfold later.is_sound()
  prove every id in later.window.oldest..later.window.next {
    later.a_of(id) == earlier.a_of(id) and later.b_of(id) == earlier.b_of(id)
  } by {
    prove earlier.is_sound_at(id)
    earlier.reads_from_oldest(id)
  }

  prove every id in later.window.oldest..later.window.next { later.is_sound_at(id) } by {
    prove earlier.is_sound_at(id)
    if earlier.has_started_load(id) { load_survives_commit(earlier, later, id) }
  }
}

spec fn Core.has_memory_after(self, earlier: Core) -> Bool {
  Work { instruction, outcome, .. } = earlier.work(earlier.window.oldest)
  @state.memory.size == earlier.state.memory.size and every at in 0..@state.memory.size {
    @state.memory[at] == meaning.byte_after(earlier.state.memory, instruction.op, outcome, at)
  }
}

// If its feeder or a store that spared it is committed, memory now has those bytes. Any other store
// leaves them alone.
proof fn load_survives_commit(earlier: Core, later: Core, id: Int) {
  spec oldest = earlier.window.oldest
  spec first = earlier.work(oldest)
  spec op = earlier.work(id).instruction.op

  require earlier.is_sound(), earlier.has_started(oldest), earlier.has_started_load(id)
  require oldest < id, later.window.oldest == oldest + 1, later.window.next == earlier.window.next
  require not first.is_uncertain_store, first.mask == 0
  require later.has_memory_after(earlier), later.compare_values == earlier.compare_values
  require every other in oldest + 1..id + 1 {
    later.work(other) == earlier.work(other)
      and later.a_of(other) == earlier.a_of(other)
      and later.b_of(other) == earlier.b_of(other)
  }

  claim later.has_current_load(id) and later.compared_mask(id) == earlier.compared_mask(id)

  earlier.look_at(id)
  earlier.look_at(oldest)
  unfold earlier.has_current_load(id)
  prove earlier.compared_mask_before(id, oldest + 1) == 0 by {
    unfold earlier.compared_mask_before(id, oldest + 1)
    unfold earlier.compared_mask_before(id, oldest)
  }

  prove if earlier.work(id).outcome.fault is none {
    later.value_left(id, oldest + 1) == earlier.value_left(id, oldest + 1)
  } by {
    unfold later.value_left(id, oldest + 1)
    unfold earlier.value_left(id, oldest + 1)
    unfold earlier.value_left(id, oldest)
    if earlier.has_spared(oldest, id) {
      unfold meaning.computed(
        first.instruction,
        earlier.a_of(oldest),
        earlier.b_of(oldest),
        earlier.state.memory.size,
      )
      meaning.read_after_store(
        earlier.state.memory,
        later.state.memory,
        op,
        earlier.address_of(id),
        first.instruction.op,
        Outcome { value: first.outcome.value, address: first.outcome.address },
      )
    }
  }

  prove every store in oldest + 1..id {
    later.has_spared(store, id) == earlier.has_spared(store, id)
  }

  spared_alike(earlier, later, id, id, 0)
  unfold later.has_current_load(id)
}

// An operand that comes from the oldest instruction is in the register that it writes, and one
// that's already committed isn't.
proof fn Core.reads_from_oldest(self, id: Int) {
  spec oldest = @window.oldest
  spec written = @work(oldest).instruction.d
  spec work = @work(id)

  require oldest < id < @window.next

  claim if work.a_producer <= oldest {
    (work.a_producer == oldest) == (work.instruction.a == written and written != 0)
  }

  claim if work.b_producer <= oldest {
    (work.b_producer == oldest) == (work.instruction.b == written and written != 0)
  }
}
