// Sparing a load that would clash, when it already has the bytes that the store writes. This is
// kept out of the cycle's code, where it would cost every run a tenth of its speed.
part of machine

// Whether both values can be used now, and agree in the bytes that they share.
fn Machine.has_stored_bytes(self, load: Id, store: Id) -> Bool {
  hint.no_inline()
  value = @window.entries[slot_of(load)].outcome.value
  producer = @window.entries[slot_of(store)].b_producer
  @window.has_value(load)
    and @window.has_value(producer)
    and @overwritten(load, value, store) == value
}

// Returns a value for a load, with the bytes that it shares with a store taken from that store.
inline fn Machine.overwritten(self, load: Id, value: u32, store: Id) -> u32 {
  Entry { instruction, b_producer, .. } = @window.entries[slot_of(store)]
  @access_of(load).overwrite(value, @access_of(store), @operand(b_producer, instruction.b))
}

// Spares the loads that have missed a store, now that those that clash with it are undone. Either
// of the values that were compared may yet turn out to be a wrong guess.
fn Machine.spare_loads(edit self, store: Id) {
  hint.no_inline()
  var spared = @loads_that_missed(store)

  // They're only right if the store's value is, so they and their users rest on its guesses.
  producer = @window.entries[slot_of(store)].b_producer
  each_slot(@with_users(spared), slot => @inherit_guesses(slot, producer))

  // Whatever replaces a load's own guess has to have the store's bytes.
  while @window.oldest_of(spared) is some(load) {
    spared &= ~only(load)
    @replies[slot_of(load)].value = @overwritten(load, @replies[slot_of(load)].value, store)
  }
}

fn Machine.loads_that_missed(self, store: Id) -> Slots {
  var loads = @loads_started_after(store), missed: Slots = 0
  while @window.oldest_of(loads) is some(load) {
    loads &= ~only(load)
    if @has_missed(load, store) { missed |= only(load) }
  }

  missed
}
