// What the bit operations mean for a set of slots. No other proof has to look at its bits.
part of window

proof fn union(a: Slots, b: Slots, id: Int) {
  about has(a | b, id)
  claim has(a | b, id) == (has(a, id) or has(b, id))
}

proof fn intersection(a: Slots, b: Slots, id: Int) {
  about has(a & b, id)
  claim has(a & b, id) == (has(a, id) and has(b, id))
}

proof fn complement(slots: Slots, id: Int) {
  about has(~slots, id)
  claim has(~slots, id) == not has(slots, id)
}

proof fn singleton(member: Id, id: Int) {
  about has(only(member), id)
  claim has(only(member), id) == (place(member) == place(id))
}

proof fn empty(slots: Slots, id: Int) {
  about has(slots, id)
  claim if slots == 0 { not has(slots, id) }
}

proof fn same_slot(slots: Slots, a: Int, b: Int) {
  about has(slots, a), has(slots, b)
  claim if place(a) == place(b) { has(slots, a) == has(slots, b) }
}

proof fn rotated(slots: Slots, start: Slot, offset: Slot) {
  claim has(slots.rotate_right(start), offset) == has(slots, start + offset)
}

proof fn ends(slots: Slots) {
  require slots != 0

  spec low = slots.trailing_zeros()
  spec high = 63 - slots.leading_zeros()
  claim 0 <= low <= high < 64 and has(slots, low) and has(slots, high)
  claim every slot in 0..64 {
    if has(slots, slot) { low <= slot <= high }
  }
}

proof fn Window.rotated_ends(self, slots: Slots) {
  require slots != 0

  spec turned = slots.rotate_right(slot_of(@oldest))
  spec first = @oldest + turned.trailing_zeros()
  spec last = @oldest + 63 - turned.leading_zeros()
  claim @oldest <= first <= last < @oldest + 64 and has(slots, first) and has(slots, last)
  claim every id in @oldest..@oldest + 64 {
    if has(slots, id) { first <= id <= last }
  }

  ends(turned)
  rotated(slots, slot_of(@oldest), first - @oldest)
  rotated(slots, slot_of(@oldest), last - @oldest)
  prove every id in @oldest..@oldest + 64 {
    if has(slots, id) { first <= id <= last }
  } by {
    rotated(slots, slot_of(@oldest), id - @oldest)
  }
}

proof fn maybe_singleton(is_member: Bool, slot: Slot, id: Int) {
  about has(u64(Int(is_member)) << slot, id)
  claim has(u64(Int(is_member)) << slot, id) == (is_member and place(id) == slot)
}

proof fn without_lowest(slots: Slots, id: Int) {
  require slots != 0

  about has(slots & (slots - 1), id)
  claim has(slots & (slots - 1), id) == (has(slots, id) and place(id) != slots.trailing_zeros())
}
