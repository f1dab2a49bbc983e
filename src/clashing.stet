// Finding the early loads that should have read what a store writes, and undoing their work.
part of machine

// Undoes each load that clashes with a store that's about to become certain, oldest first.
inline fn Machine.undo_clashes(edit self, store: Id) {
  var loads = @loads_started_after(store)
  while @window.oldest_of(loads) is some(load) {
    loads &= ~only(load)
    if @clashes(load, store) { @undo_clash(load) }
  }
}

inline fn Machine.loads_started_after(self, store: Id) -> Slots {
  @window.loads & ~@window.waiting & @window.younger_than(store)
}

inline fn Machine.clashes(self, load: Id, store: Id) -> Bool {
  not includes(@window.waiting, load)
    and @window.entries[slot_of(load)].outcome.fault is none
    and @feeders[slot_of(load)] < store
    and @access_of(load).overlaps(@access_of(store))
}

fn Machine.undo_clash(edit self, load: Id) {
  undone = @with_users(only(load))
  edit tally = @tallies[@window.entries[slot_of(load)].index]
  tally.clashes += 1
  tally.repeated += undone.count_ones()
  tally.false_faults += @window.count_faults(undone)
  @window.withdraw(load, undone)
  @cancel(undone)
}

// Whether a branch used an early load that still has a store before it that isn't certain.
fn Machine.awaits_stores(self, branch: Id) -> Bool {
  store = @window.oldest_of(@unplaced) else return false
  includes(@with_users(@loads_started_after(store)), branch)
}

// Returns these instructions, and all that have started on their results, at any remove. An early
// load has no bit in the masks, so this follows the operands and the feeders.
fn Machine.with_users(self, sources: Slots) -> Slots {
  var found = sources
  first = @window.oldest_of(sources) else return found
  for id in first + 1..@window.next {
    if includes(@window.waiting, id) { continue }
    Entry { a_producer, b_producer, .. } = @window.entries[slot_of(id)]
    if @is_among(found, a_producer)
        or @is_among(found, b_producer)
        or @is_among(found, @feeders[slot_of(id)]) {
      found |= only(id)
    }
  }

  found
}

// A committed instruction is in no set, though a later one may have its slot.
inline fn Machine.is_among(self, slots: Slots, id: Id) -> Bool {
  id >= @window.oldest and includes(slots, id)
}
