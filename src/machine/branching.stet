// Turning fetch around after a mispredicted branch, once nothing can undo that branch.
part of machine

// A branch that rests on a guess, or on a load that may yet clash, doesn't turn fetch around. If it
// did, a wrong value would discard work that never used it.
inline fn Machine.resolve_branches(edit self) {
  proved require @core().is_sound()
  claim @core().is_sound() and @core().has_resolved_branches()

  var candidates = @mispredicted
  while @window.oldest_of(candidates) is some(id) {
    invariant every each in @window.oldest..@window.oldest + slot_count {
      work = @core().work(each)
      if has(candidates, each) {
        work.is_mispredicted
      } else {
        not work.is_mispredicted or @core().may_be_undone(each)
      }
    }

    proof @core().look_at(id)

    candidates &= ~only(id)
    if @rests_on_guess(id) or @awaits_stores(id) { continue }
    @turn_around(id)
    return
  }
}

// Whether a branch used an early load that still has a store before it that isn't certain.
fn Machine.awaits_stores(self, branch: Id) -> Bool {
  proved require @core().is_sound(), @window.oldest <= branch < @window.next
  proved require @core().work(branch).instruction.op.form == :branch
  claim result == @core().awaits_stores(branch)
  claim if result { @core().may_be_undone(branch) }

  // This ties the set that the code searches to the stores that the claims speak of.
  prove every id in @window.oldest..@window.next {
    @core().work(id).is_uncertain_store == has(@uncertain_stores, id)
  }

  store = @window.oldest_of(@uncertain_stores) else return false
  loads = @loads_started_after(store)
  users = @with_users(loads)
  proof @core().users_await_stores(store, loads, users, branch)
  includes(users, branch)
}

// Discards the wrong path after a mispredicted branch, and fetches the right one.
inline fn Machine.turn_around(edit self, branch: Id) {
  spec earlier = (old self).core()
  proved require earlier.is_sound(),
    earlier.has_started(branch),
    earlier.work(branch).is_mispredicted

  // No guess sent the branch that way, and no load that may yet clash, so neither can discard
  // independent work through it.
  proved require earlier.work(branch).mask == 0, not earlier.awaits_stores(branch)
  claim @core().is_sound() and @window.oldest == old @window.oldest and @window.next == branch + 1
  claim not @core().work(branch).is_mispredicted
  claim every kept in @window.oldest..branch { @core().work(kept) == earlier.work(kept) }

  proof {
    earlier.look_at(branch)
    unfold earlier.work(branch)
  }

  entry = @window.entries[slot_of(branch)]
  goes_to_target = entry.outcome.value != 0
  @refetch_after(branch, if goes_to_target { entry.instruction.k } else { entry.index + 1 })

  // The proof goes by way of a machine that has dropped the wrong path but not yet turned, since
  // that one is sound. From there, only the branch changes.
  spec cut = Core { ..@core(), fetch_index: earlier.work(branch).successor() }
  prove cut.work(branch) == earlier.work(branch)
  @mispredicted &= ~only(branch)
  @fetched_as_taken ^= only(branch)
  proof {
    unfold cut.work(branch)
    unfold @core().work(branch)
    turned(cut, @core(), branch)
  }
}
