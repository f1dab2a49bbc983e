// The unconfirmed guesses, and the mask that says which of them each result depends on.
import ./window { Slot, Slots, has, only, pop_slot, slot_count }

pub const max_guesses = 16

// A set of unconfirmed guesses, with a bit for each.
pub type Mask = u16

// The masks are kept side by side, so that a few vector instructions search or change them all.
pub type Guesses {
  pub readonly masks: [Mask; slot_count] = [0; slot_count],
  // The bit for a load's own guess, if it has one.
  pub readonly own: [Mask; slot_count] = [0; slot_count],
  open: Mask = 0,
}
  // A bit that's free is in no mask, so a new guess is never blamed for an old one's work.
  claim every slot in 0..slot_count { @masks[slot] & ~@open == 0 }
  // An unconfirmed guess stays in its own load's mask, and no other guess has its bit.
  claim every slot in 0..slot_count { @own[slot] & ~@masks[slot] == 0 }
  claim every slot in 0..slot_count {
    every other in 0..slot_count { other == slot or @own[slot] & @own[other] == 0 }
  }

pub fn Guesses.new() -> Guesses { Guesses {} }

pub inline fn Guesses.count(self) -> Int { @open.count_ones() }

pub inline fn Guesses.is_guess(self, load: Slot) -> Bool { @own[load] != 0 }

// Makes a load's result a guess.
pub inline fn Guesses.begin(edit self, load: Slot) {
  require @open != 0xffff

  // The guess gets a bit that marks this load's result, and no other.
  claim @masks[load] & @own[load] != 0
  claim every slot in 0..slot_count { slot == load or @masks[slot] & @own[load] == 0 }

  bit = ~@open & (@open + 1)
  @open |= bit
  @own[load] = bit
  @masks[load] |= bit
}

// Records that one result was worked out from another.
pub inline fn Guesses.inherit(edit self, user: Slot, source: Slot) {
  claim @masks[user] == (old @masks)[user] | (old @masks)[source]

  @masks[user] |= @masks[source]
}

// Returns the other results that depend on a load's guess.
pub fn Guesses.users_of(self, load: Slot) -> Slots {
  claim every slot in 0..slot_count {
    has(result, slot) == (slot != load and @masks[slot] & @own[load] != 0)
  }

  bit = @own[load]
  var users: Slots = 0
  for slot in 0..slot_count {
    invariant every each in 0..slot_count {
      has(users, each) == (each < slot and @masks[each] & bit != 0)
    }

    users |= u64(Int(@masks[slot] & bit != 0)) << slot
  }

  users & ~only(load)
}

// Frees a load's bit, once its guess has been checked or dropped.
pub inline fn Guesses.end(edit self, load: Slot) {
  // Every mask keeps all of its other guesses.
  claim every slot in 0..slot_count { @masks[slot] == (old @masks)[slot] & ~(old @own)[load] }
  claim every slot in 0..slot_count {
    @own[slot] == if slot == load { 0 } else { (old @own)[slot] }
  }

  bit = replace(edit @own[load], 0)
  for edit mask in @masks { mask &= ~bit }
  @open &= ~bit
}

// Forgets results that are being thrown away, and any guesses that they made.
pub fn Guesses.forget(edit self, slots: Slots) {
  claim every slot in 0..slot_count {
    if has(slots, slot) {
      @masks[slot] == 0 and @own[slot] == 0
    } else {
      @own[slot] == (old @own)[slot]
    }
  }

  claim if (old self).is_self_contained(slots) {
    every slot in 0..slot_count { has(slots, slot) or @masks[slot] == (old @masks)[slot] }
  }

  var remaining = slots
  while remaining != 0 {
    invariant every each in 0..slot_count {
      if has(slots & ~remaining, each) {
        @masks[each] == 0 and @own[each] == 0
      } else {
        @own[each] == (old @own)[each]
      }
    }

    invariant every each in 0..slot_count {
      if has(remaining, each) { has(slots, each) }
    }

    invariant if (old self).is_self_contained(slots) {
      every each in 0..slot_count { has(slots, each) or @masks[each] == (old @masks)[each] }
    }

    slot = pop_slot(edit remaining)

    // No result that's kept has this slot's guess, so ending it leaves their masks alone.
    prove if (old self).is_self_contained(slots) {
      every each in 0..slot_count { has(slots, each) or @masks[each] & @own[slot] == 0 }
    }

    if @is_guess(slot) { @end(slot) }
    @masks[slot] = 0
  }
}

// Whether no other result depends on a guess that one of these made.
pub spec fn Guesses.is_self_contained(self, slots: Slots) -> Bool {
  every load in 0..slot_count {
    every user in 0..slot_count {
      if has(slots, load) and @masks[user] & @own[load] != 0 { has(slots, user) }
    }
  }
}
