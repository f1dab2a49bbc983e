// The instructions that have been fetched but not committed, and which of them wait for which.
//
// They're kept in a ring of 64 slots, so any set of them is one word, and finding the oldest one
// that's ready takes a rotate and a count of zeros.
import ./instruction { Instruction, register_count }
import ./state { Outcome }

pub const slot_count = 64

// Ids count up in program order. One that's below the window's has been committed.
pub type Id = Int
pub type Slot = Int where 0 <= it < slot_count

// A set of slots, with a bit for each.
pub type Slots = u64

const long_committed: Id = -1

pub inline fn slot_of(id: Id) -> Slot { id & (slot_count - 1) }
pub inline fn only(id: Id) -> Slots { u64(1) << slot_of(id) }

pub inline fn each_slot(slots: Slots, visit: fn(Slot)) {
  var remaining = slots
  while remaining != 0 {
    visit(remaining.trailing_zeros())
    remaining &= remaining - 1
  }
}

pub data Entry {
  index: Int = 0,  // Its place in the program.
  instruction: Instruction = Instruction { op: :halt },
  a_producer: Id = long_committed,
  b_producer: Id = long_committed,
  previous_writer: Id = long_committed,  // Of its register d, to go back to if it's discarded.
  consumers: Slots = 0,                  // This may also have slots that were discarded.
  outcome: Outcome = Outcome {},
}

pub type Window {
  pub entries: [Entry; slot_count] = [Entry {}; slot_count],
  latest_writer: [Id; register_count] = [long_committed; register_count],
  pub readonly oldest: Id = 0,
  pub readonly next: Id = 0,
  pub readonly waiting: Slots = 0,  // These haven't started.
  pub readonly ready: Slots = 0,    // These are waiting, and have their operands.
  pub readonly usable: Slots = 0,   // These have a value that others may use.
  pub readonly loads: Slots = 0,
  pub readonly stores: Slots = 0,
}

pub fn Window.new() -> Window { Window {} }

pub fn Window.size(self) -> Int { @next - @oldest }

pub inline fn Window.oldest_of(self, slots: Slots) -> Id? {
  if slots == 0 { return none }
  @oldest + slots.rotate_right(slot_of(@oldest)).trailing_zeros()
}

pub inline fn Window.youngest_of(self, slots: Slots) -> Id? {
  if slots == 0 { return none }
  @oldest + slot_count - 1 - slots.rotate_right(slot_of(@oldest)).leading_zeros()
}

pub inline fn Window.older_than(self, id: Id) -> Slots { span(@oldest, id - @oldest) }
pub inline fn Window.younger_than(self, id: Id) -> Slots { span(id + 1, @next - id - 1) }

inline fn span(first: Id, count: Int) -> Slots {
  ((u64(1) << count) - 1).rotate_left(slot_of(first))
}

pub inline fn Window.has_value(self, producer: Id) -> Bool {
  (producer < @oldest) | (@usable & only(producer) != 0)
}

pub inline fn Window.add(edit self, index: Int, instruction: Instruction) -> Id {
  require @size() < slot_count

  id = @next
  a_producer = @latest_writer[instruction.a]
  b_producer = @latest_writer[instruction.b]
  previous_writer = @latest_writer[instruction.d]
  @entries[slot_of(id)] = Entry { index, instruction, a_producer, b_producer, previous_writer }
  if a_producer >= @oldest { @entries[slot_of(a_producer)].consumers |= only(id) }
  if b_producer >= @oldest { @entries[slot_of(b_producer)].consumers |= only(id) }
  if instruction.d != 0 { @latest_writer[instruction.d] = id }

  @next += 1
  @waiting |= only(id)
  if @has_value(a_producer) & @has_value(b_producer) { @ready |= only(id) }
  if instruction.op.form == :load { @loads |= only(id) }
  if instruction.op.form == :store { @stores |= only(id) }
  id
}

pub inline fn Window.start(edit self, id: Id) {
  @waiting &= ~only(id)
  @ready &= ~only(id)
}

// Lets other instructions use this one's value.
pub inline fn Window.publish(edit self, id: Id) {
  @usable |= only(id)
  @wake(@entries[slot_of(id)].consumers & @waiting)
}

// Takes back a value that was wrong, and makes the instructions that used it wait again.
pub fn Window.withdraw(edit self, id: Id, users: Slots) {
  @usable &= ~(only(id) | users)
  @waiting |= users
  @ready = 0
  @wake(@waiting)
}

inline fn Window.wake(edit self, candidates: Slots) {
  each_slot(candidates, slot => {
    entry = @entries[slot]
    is_ready = @has_value(entry.a_producer) & @has_value(entry.b_producer)
    @ready |= u64(Int(is_ready)) << slot
  })
}

pub inline fn Window.remove_oldest(edit self) {
  @forget(only(@oldest))
  @oldest += 1
}

pub fn Window.discard_after(edit self, id: Id) {
  @forget(@younger_than(id))
  while @next > id + 1 {
    @next -= 1
    entry = @entries[slot_of(@next)]
    @latest_writer[entry.instruction.d] = entry.previous_writer
  }
}

inline fn Window.forget(edit self, slots: Slots) {
  @waiting &= ~slots
  @ready &= ~slots
  @usable &= ~slots
  @loads &= ~slots
  @stores &= ~slots
}
