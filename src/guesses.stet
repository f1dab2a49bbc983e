// The unconfirmed guesses, and the mask that says which of them each result depends on.
import ./window { Slot, Slots, each_slot, slot_count }

pub const max_guesses = 16

// A set of unconfirmed guesses, with a bit for each.
pub type Mask = u16

// The masks are kept side by side, so that a few vector instructions search or change them all.
pub type Guesses {
  pub readonly masks: [Mask; slot_count] = [0; slot_count],
  own: [Mask; slot_count] = [0; slot_count],  // The bit for a load's own guess, if it has one.
  open: Mask = 0,
}
  // A bit that's free is in no mask, so a new guess is never blamed for an old one's work.
  claim every slot in 0..slot_count { @masks[slot] & ~@open == 0 }

pub fn Guesses.new() -> Guesses { Guesses {} }

pub inline fn Guesses.count(self) -> Int { @open.count_ones() }

pub inline fn Guesses.is_guess(self, load: Slot) -> Bool { @own[load] != 0 }

// Makes a load's result a guess.
pub inline fn Guesses.begin(edit self, load: Slot) {
  require @open != 0xffff

  // The guess gets a bit that marks this load's result, and no other.
  claim @masks[load] & @own[load] != 0
  claim every slot in 0..slot_count { slot == load or @masks[slot] & @own[load] == 0 }

  bit = ~@open & (@open + 1)
  @open |= bit
  @own[load] = bit
  @masks[load] |= bit
}

// Records that one result was worked out from another.
pub inline fn Guesses.inherit(edit self, user: Slot, source: Slot) {
  claim @masks[user] == (old @masks)[user] | (old @masks)[source]

  @masks[user] |= @masks[source]
}

// Returns the other results that depend on a load's guess.
pub fn Guesses.users_of(self, load: Slot) -> Slots {
  claim every slot in 0..64 {
    ((result >> slot) & 1 == 1) == (slot != load and @masks[slot] & @own[load] != 0)
  }

  bit = @own[load]
  var users: Slots = 0
  for slot in 0..slot_count { users |= u64(Int(@masks[slot] & bit != 0)) << slot }
  users & ~(u64(1) << load)
}

// Frees a load's bit, once its guess has been checked or dropped.
pub inline fn Guesses.end(edit self, load: Slot) {
  // Every mask keeps all of its other guesses.
  claim every slot in 0..slot_count { @masks[slot] == (old @masks)[slot] & ~(old @own)[load] }

  bit = replace(edit @own[load], 0)
  for edit mask in @masks { mask &= ~bit }
  @open &= ~bit
}

// Forgets results that are being thrown away, and any guesses that they made.
pub fn Guesses.forget(edit self, slots: Slots) {
  each_slot(slots, slot => {
    @masks[slot] = 0
    if @is_guess(slot) { @end(slot) }
  })
}
