// The instructions that have been fetched but not committed, and which of them wait for which.
//
// They're kept in a ring of 64 slots, so any set of them is one word, and finding the oldest one
// that's ready takes a rotate and a count of zeros.
part proofs/slots

import ./instruction { Instruction, register_count }
import ./state { Outcome }

pub const slot_count = 64

// Ids count up in program order. One that's below the window's has been committed.
pub type Id = Int
pub type Slot = Int where 0 <= it < slot_count

// A set of slots, with a bit for each.
pub type Slots = u64

const long_committed: Id = -1

pub inline fn slot_of(id: Id) -> Slot { id & (slot_count - 1) }
pub inline fn only(id: Id) -> Slots { u64(1) << slot_of(id) }

// This is `slot_of` for proofs, whose ids have no limit.
pub spec fn spec_slot_of(id: Int) -> Int { id & 63 }

pub spec fn has(slots: Slots, id: Int) -> Bool { has_slot(slots, spec_slot_of(id)) }

spec fn has_slot(slots: Slots, slot: Int) -> Bool {
  opaque
  0 <= slot < slot_count and (slots >> slot) & 1 == 1
}

pub inline fn includes(slots: Slots, id: Id) -> Bool {
  claim result == has(slots, id)

  slots & only(id) != 0
}

// Takes the lowest slot out of a set that isn't empty.
pub inline fn pop_slot(edit slots: Slots) -> Slot {
  proved require slots != 0
  claim has(old slots, result)
  claim every slot in 0..slot_count {
    has(slots, slot) == (has(old slots, slot) and slot != result)
  }

  slot = slots.trailing_zeros()
  slots &= slots - 1
  slot
}

pub inline fn each_slot(slots: Slots, visit: fn(Slot)) {
  var remaining = slots
  while remaining != 0 {
    invariant every slot in 0..slot_count {
      if has(remaining, slot) { has(slots, slot) }
    }

    visit(pop_slot(edit remaining))
  }
}

pub data Entry {
  index: Int = 0,  // Its place in the program.
  instruction: Instruction = Instruction { op: :halt },
  a_producer: Id = long_committed,
  b_producer: Id = long_committed,
  previous_writer: Id = long_committed,  // Of its register d, to go back to if it's discarded.
  consumers: Slots = 0,                  // This may also have slots that were discarded.
  outcome: Outcome = Outcome {},
}

pub type Window {
  pub readonly entries: [Entry; slot_count] = [Entry {}; slot_count],
  latest_writer: [Id; register_count] = [long_committed; register_count],
  pub readonly oldest: Id = 0,
  pub readonly next: Id = 0,
  pub readonly waiting: Slots = 0,  // These haven't started.
  pub readonly ready: Slots = 0,    // These are waiting, and have their operands.
  pub readonly usable: Slots = 0,   // These have a value that others may use.
  pub readonly loads: Slots = 0,
  pub readonly stores: Slots = 0,
}
  claim 0 <= @oldest <= @next <= @oldest + slot_count
  // An operand comes from the last earlier instruction that writes its register.
  claim every id in @oldest..@next {
    entry = @entry(id)
    @is_last_writer(entry.a_producer, entry.instruction.a, id)
      and @is_last_writer(entry.b_producer, entry.instruction.b, id)
      and @is_last_writer(entry.previous_writer, entry.instruction.d, id)
  }
  claim every register in 0..register_count {
    @is_last_writer(@latest_writer[register], register, @next)
  }
  // An instruction is ready only if it's waiting and has its operands, and has no value while it
  // waits.
  claim every id in @oldest..@next {
    (not has(@ready, id) or (has(@waiting, id) and @has_operands(id)))
      and not has(@waiting & @usable, id)
  }
  claim every id in @oldest..@next {
    form = @entry(id).instruction.op.form
    has(@loads, id) == (form == :load) and has(@stores, id) == (form == :store)
  }
  // The other slots are in no set.
  claim every id in @next..@oldest + slot_count {
    not (has(@waiting, id)
      or has(@ready, id)
      or has(@usable, id)
      or has(@loads, id)
      or has(@stores, id))
  }

pub spec fn Window.entry(self, id: Int) -> Entry { @entries[spec_slot_of(id)] }

// Whether `writer` is the last instruction before `reader` to write the register. If there's none
// in the window, any committed one will do.
pub spec fn Window.is_last_writer(self, writer: Int, register: Int, reader: Int) -> Bool {
  last_writer_in(@entries, @oldest, writer, register, reader)
}

spec fn last_writer_in(
  entries: [Entry; slot_count],
  oldest: Int,
  writer: Int,
  register: Int,
  reader: Int,
) -> Bool {
  writer < reader
    and (writer < oldest
      or (register != 0 and entries[spec_slot_of(writer)].instruction.d == register))
    and every id in oldest..reader {
      id <= writer or register == 0 or entries[spec_slot_of(id)].instruction.d != register
    }
}

pub spec fn Window.has_operands(self, id: Int) -> Bool {
  Entry { a_producer, b_producer, .. } = @entry(id)
  (a_producer < @oldest or has(@usable, a_producer))
    and (b_producer < @oldest or has(@usable, b_producer))
}

pub fn Window.new() -> Window { Window {} }

pub fn Window.size(self) -> Int { @next - @oldest }

pub inline fn Window.oldest_of(self, slots: Slots) -> Id? {
  claim if result is some(id) { @oldest <= id < @oldest + slot_count and has(slots, id) }
  claim every id in @oldest..@oldest + slot_count {
    if has(slots, id) { result is some(first) and first <= id }
  }

  if slots == 0 { return none }
  proof @rotated_ends(slots)
  @oldest + slots.rotate_right(slot_of(@oldest)).trailing_zeros()
}

pub inline fn Window.youngest_of(self, slots: Slots) -> Id? {
  claim if result is some(id) { @oldest <= id < @oldest + slot_count and has(slots, id) }
  claim every id in @oldest..@oldest + slot_count {
    if has(slots, id) { result is some(last) and id <= last }
  }

  if slots == 0 { return none }
  proof @rotated_ends(slots)
  @oldest + slot_count - 1 - slots.rotate_right(slot_of(@oldest)).leading_zeros()
}

pub inline fn Window.older_than(self, id: Id) -> Slots {
  claim every other in @oldest..@oldest + slot_count { has(result, other) == (other < id) }

  span(@oldest, id - @oldest)
}

pub inline fn Window.younger_than(self, id: Id) -> Slots {
  claim if id >= @oldest {
    every other in @oldest..@oldest + slot_count { has(result, other) == (id < other < @next) }
  }

  span(id + 1, @next - id - 1)
}

inline fn span(first: Id, count: Int) -> Slots {
  claim every id in first - slot_count..first + slot_count {
    has(result, id) == (spec_slot_of(id - first) < count)
  }

  ((u64(1) << count) - 1).rotate_left(slot_of(first))
}

pub inline fn Window.has_value(self, producer: Id) -> Bool {
  claim result == (producer < @oldest or has(@usable, producer))

  (producer < @oldest) | includes(@usable, producer)
}

pub fn Window.count_faults(self, slots: Slots) -> Int {
  var count = 0
  each_slot(slots, slot => { count += Int(@entries[slot].outcome.fault is not none) })
  count
}

pub inline fn Window.add(edit self, index: Int, instruction: Instruction) -> Id {
  require @size() < slot_count
  claim result == old @next and @next == result + 1 and @oldest == old @oldest
  claim @entry(result).index == index and @entry(result).instruction == instruction
  claim has(@waiting, result) and @usable == old @usable

  // The others change only in who waits for them.
  claim every slot in 0..slot_count {
    slot == spec_slot_of(result)
      or (has(@waiting, slot) == has(old @waiting, slot)
        and Entry { ..@entries[slot], consumers: 0 }
          == Entry { ..(old @entries)[slot], consumers: 0 })
  }

  id = @next
  a_producer = @latest_writer[instruction.a]
  b_producer = @latest_writer[instruction.b]
  previous_writer = @latest_writer[instruction.d]
  @entries[slot_of(id)] = Entry { index, instruction, a_producer, b_producer, previous_writer }
  if a_producer >= @oldest { @entries[slot_of(a_producer)].consumers |= only(id) }
  if b_producer >= @oldest { @entries[slot_of(b_producer)].consumers |= only(id) }
  if instruction.d != 0 { @latest_writer[instruction.d] = id }

  @next += 1
  @waiting |= only(id)
  if instruction.op.form == :load { @loads |= only(id) }
  if instruction.op.form == :store { @stores |= only(id) }
  if @has_value(a_producer) & @has_value(b_producer) { @ready |= only(id) }
  id
}

pub inline fn Window.set_outcome(edit self, id: Id, outcome: Outcome) {
  @entries[slot_of(id)].outcome = outcome
}

pub inline fn Window.start(edit self, id: Id) {
  @waiting &= ~only(id)
  @ready &= ~only(id)
}

// Lets other instructions use this one's value.
pub inline fn Window.publish(edit self, id: Id) {
  proved require @oldest <= id < @next and not has(@waiting, id)
  claim every slot in 0..slot_count {
    has(@usable, slot) == (has(old @usable, slot) or slot == spec_slot_of(id))
  }

  @usable |= only(id)
  @wake(@entries[slot_of(id)].consumers)
}

// Takes back a value that was wrong, and makes the instructions that used it wait again.
pub fn Window.withdraw(edit self, id: Id, users: Slots) {
  proved require @oldest <= id < @next
  proved require every user in @next..@oldest + slot_count { not has(users, user) }
  claim every slot in 0..slot_count {
    has(@usable, slot)
        == (has(old @usable, slot) and slot != spec_slot_of(id) and not has(users, slot))
      and has(@waiting, slot) == (has(old @waiting, slot) or has(users, slot))
  }

  @usable &= ~(only(id) | users)
  @waiting |= users
  @ready = 0
  @wake(@waiting)
}

inline fn Window.wake(edit self, candidates: Slots) {
  claim identical(self, Window { ..old self, ready: @ready })

  var woken: Slots = 0
  each_slot(candidates & @waiting, slot => {
    invariant every id in @oldest..@oldest + slot_count {
      if has(woken, id) { has(@waiting, id) and @has_operands(id) }
    }

    entry = @entries[slot]
    is_ready = @has_value(entry.a_producer) & @has_value(entry.b_producer)
    woken |= u64(Int(is_ready)) << slot
  })

  @ready |= woken
}

pub inline fn Window.remove_oldest(edit self) {
  proved require @oldest < @next and not has(@waiting, @oldest)
  claim @oldest == old @oldest + 1
  claim every kept in @oldest..@oldest + slot_count - 1 {
    has(@usable, kept) == has(old @usable, kept)
  }

  @usable &= ~only(@oldest)
  @loads &= ~only(@oldest)
  @stores &= ~only(@oldest)
  @oldest += 1
}

pub fn Window.discard_after(edit self, id: Id) {
  proved require @oldest <= id < @next
  claim @next == id + 1
  claim every kept in @oldest..@next {
    has(@waiting, kept) == has(old @waiting, kept) and has(@usable, kept) == has(old @usable, kept)
  }

  discarded = @younger_than(id)
  @waiting &= ~discarded
  @ready &= ~discarded
  @usable &= ~discarded
  @loads &= ~discarded
  @stores &= ~discarded
  while @next > id + 1 {
    invariant id < @next <= old @next and @oldest == old @oldest and @entries == old @entries

    // Each pass undoes one `add`, so the table is always right for what's left.
    invariant every register in 0..register_count {
      @is_last_writer(@latest_writer[register], register, @next)
    }

    @next -= 1
    entry = @entries[slot_of(@next)]
    @latest_writer[entry.instruction.d] = entry.previous_writer
  }
}
