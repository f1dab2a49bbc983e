// Sparing a load that would clash, when it already has the bytes that the store writes.
part of machine

// Whether both values can be used now, and agree in the bytes that they share.
fn Machine.has_stored_bytes(self, load: Id, store: Id) -> Bool {
  value = @window.entries[slot_of(load)].outcome.value
  producer = @window.entries[slot_of(store)].b_producer
  @window.has_value(load)
    and @window.has_value(producer)
    and not @guesses.is_guess(slot_of(load))
    and @is_certain(producer)
    and @overwritten(load, value, store) == value
}

// Returns a value for a load, with the bytes that it shares with a store taken from that store.
inline fn Machine.overwritten(self, load: Id, value: u32, store: Id) -> u32 {
  Entry { instruction, b_producer, .. } = @window.entries[slot_of(store)]
  @access_of(load).overwrite(value, @access_of(store), @operand(b_producer, instruction.b))
}
