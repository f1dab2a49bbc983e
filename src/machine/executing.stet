// Starting instructions as their operands come, oldest first, and finishing them when they're due.
part of machine

inline fn Machine.start_ready(edit self) {
  proved require @core().is_sound()
  claim @core().is_sound()

  var candidates = @window.ready & ~@held_loads(), room = @design.width
  while room > 0 and @window.oldest_of(candidates) is some(id) {
    invariant @core().is_sound()
    invariant every each in @window.oldest..@window.oldest + slot_count {
      if has(candidates, each) {
        has(@window.ready, each) and (not has(@window.loads, each) or @core().may_load(each))
      }
    }

    candidates &= ~only(id)
    if @try_start(id) { room -= 1 }
  }
}

// Returns false if it's a load that has to wait for a store.
inline fn Machine.try_start(edit self, id: Id) -> Bool {
  proved require @core().is_sound(), @window.oldest <= id < @window.next, has(@window.ready, id)
  proved require if has(@window.loads, id) { @core().may_load(id) }
  claim @core().is_sound()
  claim @window.oldest == old @window.oldest and @window.next == old @window.next
  claim @window.loads == old @window.loads and @uncertain_stores == old @uncertain_stores
  claim @window.ready == if result { old @window.ready & ~only(id) } else { old @window.ready }

  spec earlier = @core()
  cycles = @execute(id) else return false
  spec executed = @core()
  @launch(id, cycles)
  proof started(earlier, executed, @core(), id)
  true
}

// Works out an instruction's outcome, and returns how long that takes, or none if it can't start.
inline fn Machine.execute(edit self, id: Id) -> Delay? {
  proved require @core().is_sound(),
    @window.oldest <= id < @window.next,
    @core().work(id) == @core().work(id).without_result()
  proved require if @core().work(id).instruction.op.form == :load { @core().may_load(id) }

  claim if result is none {
    @core() == (old self).core()
  } else {
    @core().has_executed((old self).core(), id)
  }

  claim @window.ready == old @window.ready

  entry = @window.entries[slot_of(id)]
  Instruction { op, k, .. } = entry.instruction
  a = @operand(entry.a_producer, entry.instruction.a)
  b = @operand(entry.b_producer, entry.instruction.b)
  outcome = match op.form {
    :halt | :output => Outcome { value: a }
    :arithmetic => match calculate(op, a, b +% k) {
      some(value) => Outcome { value }
      none => Outcome { fault: :division_by_zero }
    }
    :branch => Outcome { value: u32(Int(is_taken(op, a, b))) }
    :store => {
      Outcome { value: b, address: a +% k, fault: Access.by(op, a +% k).fault(@state.memory.size) }
    }
    :load => return @execute_load(id, Access.by(op, a +% k))
  }

  @record(id, outcome, no_feeder)
  cycles_for(op)
}

table cycles_for(op: Op) -> Delay {
  :multiply             => 3
  :divide or :remainder => 12
  else                  => 1
}

inline fn Machine.operand(self, producer: Id, register: Register) -> u32 {
  claim result == @core().value_from(producer, register)

  if producer < @window.oldest { return @state.registers[register] }
  @window.entries[slot_of(producer)].outcome.value
}

// Gives an instruction its outcome, and the guesses of the store that fed it.
inline fn Machine.record(edit self, id: Id, outcome: Outcome, feeder: Id) {
  spec earlier = (old self).core()
  spec was = earlier.work(id)
  proved require @window.oldest <= id < @window.next
  claim @core().is_step_of(earlier, id)
  claim @core().work(id)
    == Work { ..was, outcome, feeder, mask: was.mask | earlier.mask_of(feeder) }

  @window.set_outcome(id, outcome)
  @feeders[slot_of(id)] = feeder
  @inherit_guesses(id, feeder)
}

// Sets an instruction running, with the guesses of its operands.
inline fn Machine.launch(edit self, id: Id, cycles: Delay) {
  spec earlier = (old self).core()
  spec was = earlier.work(id)
  proved require @window.oldest <= id < @window.next, not was.is_running
  claim @core().is_step_of(earlier, id) and @window.ready == old @window.ready & ~only(id)
  claim @core().work(id) == earlier.launched(id)

  @inherit_guesses(id, @window.entries[slot_of(id)].a_producer)
  @inherit_guesses(id, @window.entries[slot_of(id)].b_producer)
  @window.start(id)
  @timers.set(id, @now, cycles)
  @is_active = true

  // It has gone from one set to the other. Without this step, the proof needs the longer search.
  prove has(@timers.running, id) and not has(@window.waiting, id)
}

inline fn Machine.inherit_guesses(edit self, id: Id, producer: Id) {
  spec inherited = if producer < old @window.oldest {
    Mask(0)
  } else {
    (old @guesses).masks[spec_slot_of(producer)]
  }

  claim @guesses.own == old @guesses.own
  claim every slot in 0..slot_count {
    @guesses.masks[slot]
      == if slot == spec_slot_of(id) {
        (old @guesses).masks[slot] | inherited
      } else {
        (old @guesses).masks[slot]
      }
  }

  if producer >= @window.oldest { @guesses.inherit(slot_of(id), slot_of(producer)) }
}

inline fn Machine.finish(edit self, id: Id) {
  proved require @core().is_sound(), @window.oldest <= id < @window.oldest + slot_count
  proved require has(@timers.running, id), @timers.is_due(id, @now)
  claim @core().is_sound()

  spec earlier = @core()
  proof earlier.look_at(id)
  @timers.expire(id, @now)
  @is_active = true
  entry = @window.entries[slot_of(id)]
  if @guesses.is_guess(slot_of(id)) {
    proof moved_on(earlier, @core(), id)
    @advance_guess(id)
    return
  }

  if entry.instruction.op.form == :branch {
    if (entry.outcome.value != 0) != includes(@fetched_as_taken, id) { @mispredicted |= only(id) }
  } else if entry.outcome.fault is none {
    @window.publish(id)
  }

  // `moved_on` compares this instruction's `Work` before and after, field by field.
  proof {
    unfold earlier.work(id)
    unfold @core().work(id)
    moved_on(earlier, @core(), id)
  }
}
