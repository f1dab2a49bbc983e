// Taking back work that has started, after a wrong guess, a clash or a mispredicted branch.
part of machine

// Takes back a load's value, makes the `undone` instructions wait again, and counts them in the
// load's row. The load itself runs again only if it's one of them.
inline fn Machine.undo(edit self, load: Id, undone: Slots) {
  spec earlier = (old self).core()
  proved require @window.oldest <= load < @window.next, @guesses.is_self_contained(undone)
  proved require every id in @window.next..@window.oldest + slot_count { not has(undone, id) }
  claim @core().has_committed_as(earlier)
    and @window.next == old @window.next
    and @fetch_index == old @fetch_index
  claim every id in @window.oldest..@window.oldest + slot_count {
    was = earlier.work(id)
    @core().work(id)
      == if has(undone, id) {
        was.restarted()
      } else {
        Work { ..was, is_usable: was.is_usable and id != load }
      }
  }

  edit tally = @tallies[@window.entries[slot_of(load)].index]
  tally.repeated += undone.count_ones()
  tally.false_faults += @window.count_faults(undone)
  @window.withdraw(load, undone)

  // Their values are gone, and `cancel` will take their timers and guesses.
  spec withdrawn = @core()
  prove every id in @window.oldest..@window.oldest + slot_count {
    was = earlier.work(id)
    withdrawn.work(id) == Work {
      ..was,
      is_waiting: was.is_waiting or has(undone, id),
      is_usable: was.is_usable and id != load and not has(undone, id),
    }
  } by {
    unfold withdrawn.work(id)

    // The window speaks of slots, and not of ids.
    prove has(undone, id) == has(undone, spec_slot_of(id))
    prove (spec_slot_of(id) == spec_slot_of(load)) == (id == load)
  }

  @cancel(undone)
}

// Stops these instructions, and forgets what came of running them.
fn Machine.cancel(edit self, slots: Slots) {
  proved require @guesses.is_self_contained(slots)
  claim every id in @window.oldest..@window.oldest + slot_count {
    was = (old self).core().work(id)
    @core().work(id)
      == if has(slots, id) {
        Work { ..was.without_result(), is_usable: was.is_usable }
      } else {
        was
      }
  }

  spec earlier = @core()
  @timers.cancel(slots)
  @guesses.forget(slots)
  @mispredicted &= ~slots
  @slow_loads &= ~slots

  // This is the claim again. The timers and guesses speak of slots, so it's shown an id at a time.
  prove every id in @window.oldest..@window.oldest + slot_count {
    was = earlier.work(id)
    @core().work(id)
      == if has(slots, id) {
        Work { ..was.without_result(), is_usable: was.is_usable }
      } else {
        was
      }
  } by {
    unfold @core().work(id)
    prove has(slots, id) == has(slots, spec_slot_of(id))
    prove has(@timers.running, id) == has(@timers.running, spec_slot_of(id))
    prove has(earlier.running, id) == has(earlier.running, spec_slot_of(id))
  }
}

// Discards all the work that's younger than `id`, and sends fetch to the instruction at `index`.
fn Machine.refetch_after(edit self, id: Id, index: Int) {
  proved require @core().is_sound(), @window.oldest <= id < @window.next
  claim @fetch_index == index
    and Core { ..@core(), fetch_index: (old self).core().work(id).successor() }.is_sound()
  claim @window.oldest == old @window.oldest and @window.next == id + 1
  claim every kept in @window.oldest..@window.next {
    @core().work(kept) == (old self).core().work(kept)
  }

  spec earlier = @core()
  discarded = @window.younger_than(id)
  proof earlier.younger_are_self_contained(id, discarded)
  @cancel(discarded)
  @uncertain_stores &= ~discarded
  @window.discard_after(id)
  @fetch_index = index
  @fetch_resumes_at = @now + @design.refetch_cycles

  // The older work is untouched and the other slots are empty, as `younger_discarded` needs.
  prove every each in @window.oldest..@window.oldest + slot_count {
    if each <= id {
      @core().work(each) == earlier.work(each)
    } else {
      @core().work(each).is_vacant()
    }
  } by {
    earlier.look_at(each)
    prove has(@uncertain_stores, each)
      == (has(earlier.uncertain_stores, each) and not has(discarded, each))
  }

  proof younger_discarded(
    earlier,
    Core { ..@core(), fetch_index: earlier.work(id).successor() },
    id,
  )
}
