// What the bit operations mean for a set of slots. No other proof has to look at its bits.
part of window

proof fn union(a: Slots, b: Slots, at: Int) {
  about has_slot(a | b, at)
  claim has_slot(a | b, at) == (has_slot(a, at) or has_slot(b, at))
}

proof fn intersection(a: Slots, b: Slots, at: Int) {
  about has_slot(a & b, at)
  claim has_slot(a & b, at) == (has_slot(a, at) and has_slot(b, at))
}

proof fn toggled(a: Slots, b: Slots, at: Int) {
  about has_slot(a ^ b, at)
  claim has_slot(a ^ b, at) == (has_slot(a, at) != has_slot(b, at))
}

proof fn complement(slots: Slots, at: Int) {
  about has_slot(~slots, at)
  claim has_slot(~slots, at) == (0 <= at < slot_count and not has_slot(slots, at))
}

proof fn singleton(member: Id, at: Int) {
  about has_slot(only(member), at)
  claim has_slot(only(member), at) == (spec_slot_of(member) == at)
}

proof fn empty(slots: Slots, at: Int) {
  about has_slot(slots, at)
  claim if slots == 0 { not has_slot(slots, at) }
}

proof fn rotated(slots: Slots, start: Slot, offset: Slot) {
  claim has(slots.rotate_right(start), offset) == has(slots, start + offset)
}

proof fn ends(slots: Slots) {
  require slots != 0

  spec low = slots.trailing_zeros()
  spec high = 63 - slots.leading_zeros()
  claim 0 <= low <= high < 64 and has(slots, low) and has(slots, high)
  claim every slot in 0..64 {
    if has(slots, slot) { low <= slot <= high }
  }
}

proof fn Window.rotated_ends(self, slots: Slots) {
  require slots != 0

  spec turned = slots.rotate_right(slot_of(@oldest))
  spec first = @oldest + turned.trailing_zeros()
  spec last = @oldest + 63 - turned.leading_zeros()
  claim @oldest <= first <= last < @oldest + 64 and has(slots, first) and has(slots, last)
  claim every id in @oldest..@oldest + 64 {
    if has(slots, id) { first <= id <= last }
  }

  ends(turned)
  rotated(slots, slot_of(@oldest), first - @oldest)
  rotated(slots, slot_of(@oldest), last - @oldest)
  prove every id in @oldest..@oldest + 64 {
    if has(slots, id) { first <= id <= last }
  } by {
    rotated(slots, slot_of(@oldest), id - @oldest)
  }
}

proof fn maybe_singleton(is_member: Bool, slot: Slot, at: Int) {
  about has_slot(u64(Int(is_member)) << slot, at)
  claim has_slot(u64(Int(is_member)) << slot, at) == (is_member and at == slot)
}

proof fn without_lowest(slots: Slots, at: Int) {
  require slots != 0

  about has_slot(slots & (slots - 1), at)
  claim has_slot(slots & (slots - 1), at) == (has_slot(slots, at) and at != slots.trailing_zeros())
}
