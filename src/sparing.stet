// Sparing a load that would clash, when it already has the bytes that the store writes.
part of machine

// Whether both values can be used now, and agree in the bytes that they share.
fn Machine.has_stored_bytes(self, load: Id, store: Id) -> Bool {
  value = @window.entries[slot_of(load)].outcome.value
  producer = @window.entries[slot_of(store)].b_producer
  @window.has_value(load)
    and @window.has_value(producer)
    and @is_certain(producer)
    and @overwritten(load, value, store) == value
}

// Returns a value for a load, with the bytes that it shares with a store taken from that store.
inline fn Machine.overwritten(self, load: Id, value: u32, store: Id) -> u32 {
  Entry { instruction, b_producer, .. } = @window.entries[slot_of(store)]
  @access_of(load).overwrite(value, @access_of(store), @operand(b_producer, instruction.b))
}

// Spares the loads that have missed a store, now that those that clash with it are undone. A load's
// result may be a guess, and what replaces that mustn't be stale, so its reply gets the bytes.
fn Machine.spare_loads(edit self, store: Id) {
  var loads = @loads_started_after(store)
  while @window.oldest_of(loads) is some(load) {
    loads &= ~only(load)
    if not @has_missed(load, store) { continue }
    @replies[slot_of(load)].value = @overwritten(load, @replies[slot_of(load)].value, store)
  }
}
